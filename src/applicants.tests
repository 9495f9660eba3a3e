import test_tabs { css }
import server/scenarios { wait }
import ./main { play }
import ./scene { child, open_school }

with scenarios

test "the registrar adds a sibling by picking the family, and removes an applicant" with test_tabs {
  play(() => {
    school = open_school()
    tab = school.registrar.open_tab("/timetable/{school.elm.id}")
    tab.type("First name", "Zara")
    tab.type("Surname", "mar")
    tab.click("Marsh (Pat Marsh)")
    tab.click("Add applicant")
    expect tab.texts(css(".applicants small")) == ["Child of Pat Singh", "Child of Pat Marsh"]
    expect tab.value("Surname") == ""
      and school.registrar.send(Server.applicants.families()).size == 3

    tab.click("Remove Cal Singh")
    tab.click("Timetable")
    expect tab.texts(css("tbody td:last-child"))
      == ["Ada Okafor, Ben Marsh", "Zara Marsh", "Obi Okafor"]
  })
}

test "a child can't be in two groups, however their name is typed" {
  play(() => {
    school = open_school()
    expect school.registrar.send(Server.applicants.add(school.elm.id, child("ada OKAFOR"))) fails e
      and e.message.ends_with("Okafor is already with Oak.")
  })
}

test "a group is closed once it's full, or its panel has begun" {
  play(() => {
    school = open_school()
    for n in 2..=12 {
      school.registrar.send(Server.applicants.add(school.elm.id, child("Child{n} Singh")))
    }

    expect school.registrar.send(Server.applicants.add(school.elm.id, child("Zara Marsh"))) fails e
      and e.message == "A panel can interview up to 12 applicants."
    wait(24h)
    expect school.registrar.send(Server.applicants.add(school.oak.id, child("Zara Marsh"))) fails e
      and e.message == "This panel has begun, so its group is closed."
  })
}

test "a corrected family keeps its declarations, and can't become another" with test_tabs {
  play(() => {
    school = open_school()
    school.ann.declares("Okafor")
    tab = school.registrar.open_tab("/timetable/{school.oak.id}")
    tab.click("Correct Ada Okafor's family")
    tab.type("Family name", "Singh")
    tab.type("Parents", "Pat Singh")
    tab.click("Save family")
    expect tab.is_visible("Another family already has that surname and those parents.")
    tab.type("Family name", "Okafor-Singh")
    tab.click("Save family")
    expect school.registrar.send(Server.applicants.group(school.yew.id))[0].name
      == "Obi Okafor-Singh"
    expect school.ann.takes(school.yew, :chair) fails e and e.message.contains("declared a family")
  })
}

test "a declaration covers a sibling whose family is typed with another apostrophe or space" {
  play(() => {
    school = open_school()
    school.registrar.send(Server.applicants.add(school.oak.id, child("Finn O'Neil")))
    school.ann.declares("O'Neil")
    school.ann.takes(school.elm, :chair)

    sister =
      each(child("Orla O’Neil"), NewApplicant { ..child("Orla O'Neil"), parents: "Pat  O'Neil" })
    expect school.registrar.send(Server.applicants.add(school.elm.id, sister)) fails e
      and e.message.starts_with("Ann is on this panel, and has declared that family.")
  })
}
