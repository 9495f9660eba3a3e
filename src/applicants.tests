import test_tabs { css }
import server/scenarios { TestClient, wait }
import ./fixtures { small_school }
import ./main { play }
import ./scene { child, open_school }

with scenarios

test "the registrar adds a sibling by picking the family, and removes an applicant" with test_tabs {
  play(() => {
    school = open_school()
    tab = school.registrar.open_tab("/timetable/{school.elm.id}")
    tab.type("First name", "Zara")
    tab.type("Surname", "mar")
    tab.click("Marsh (Pat Marsh)")
    tab.click("Add applicant")
    expect tab.texts(css(".applicants small")) == ["Child of Pat Singh", "Child of Pat Marsh"]
    expect tab.value("Surname") == ""
      and school.registrar.send(Server.applicants.families()).size == 3

    tab.click("Remove Cal Singh")
    tab.click("Timetable")
    expect tab.texts(css("tbody td:last-child"))
      == ["Ada Okafor, Ben Marsh", "Zara Marsh", "Obi Okafor"]
  })
}

test "a child can't be in two groups, however their name is typed" {
  play(() => {
    school = open_school()
    expect school.registrar.send(Server.applicants.add(school.elm.id, child("ada OKAFOR"))) fails e
      and e.message.ends_with("Okafor is already with Oak.")
  })
}

test "a group is closed once it's full, or its panel has begun" {
  play(() => {
    school = open_school()
    for n in 2..=12 {
      school.registrar.send(Server.applicants.add(school.elm.id, child("Child{n} Singh")))
    }

    expect school.registrar.send(Server.applicants.add(school.elm.id, child("Zara Marsh"))) fails e
      and e.message == "A panel can interview up to 12 applicants."
    wait(24h)
    expect school.registrar.send(Server.applicants.add(school.oak.id, child("Zara Marsh"))) fails e
      and e.message == "This panel has begun, so its group is closed."
  })
}

test "a child's own entry doesn't stop their move, but a second spelling of them does" {
  var school = small_school()
  kit = school.panel(2).applicants[0]
  check_is_unplaced(school, kit, :moved_from(2))
  panel_id = each(2, 3)
  twice = Applicant { ..kit, id: 9, first_name: "KIT" }
  _ = school.panels.update(panel_id, panel => panel.applicants.push(twice))
  expect check_is_unplaced(school, kit, :moved_from(2)) fails e
    and e.message == "Kit Family 2 is already with Panel {panel_id}."
}
