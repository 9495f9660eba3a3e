import test_tabs { css }
import server/scenarios { wait }
import ./account { signed_in }
import ./applicants
import ./busy_times
import ./grid
import ./main { play }
import ./people
import ./places
import ./scene { child, rescheduling, open_school, put_off_oak }

test "the registrar adds a panel, is told of her mistakes, edits it and deletes it"
    with scenarios, test_tabs {
  play(() => {
    tab = signed_in("registrar").open_tab("/timetable")
    expect tab.is_visible("There are no panels yet.")
    tab.click("Add a panel")
    tab.type("Panel name", "Oak")
    tab.type("Interview subject", "Maths")
    tab.type("Held in", "Library")
    tab.type("Day", "2027-03-01")
    tab.type("From", "08:30")
    tab.type("Until", "08:00")
    tab.click("Add")
    expect tab.is_visible("The end has to be after the start.")
    tab.type("Until", "10:00")
    tab.click("Add")
    expect tab.is_visible("That time has already passed.")
    tab.type("Day", "2027-03-02")
    tab.click("Add")

    tab.type("Held in", "Hall")
    tab.click("Save")
    tab.click("Timetable")
    expect tab.texts(css("tbody td"))[..4] == ["Oak", "Tue 2 Mar, 08:30–10:00", "Maths", "Hall"]

    tab.click("Oak")
    tab.click("Delete this panel")
    tab.click("Delete")
    expect tab.is_visible("There are no panels yet.")
  })
}

test "a panel can't be changed so that one of its members clashes or doesn't qualify"
    with scenarios {
  play(() => {
    school = open_school()
    (id, was) = (school.yew.id, school.yew.details)
    school.di.takes(school.oak, :observer)
    school.di.takes(school.yew, :interviewer)

    clashing = Details { ..was, slot: school_time.slot("2027-03-02", "10:59", "12:00") }
    expect school.registrar.send(Server.timetable.update(id, Edit.of(was, clashing))) fails e
      and e.message == "Di isn't free at that time. Release their place first."
    expect school.registrar.send(Server.timetable.update(id, Edit.of(was, Details {
      ..was,
      subject: :art,
    }))) fails e
      and e.message == "Di wouldn't qualify as subject interviewer. Release their place first."

    back_to_back = Details { ..was, slot: school_time.slot("2027-03-02", "11:00", "12:00") }
    expect school.registrar.send(Server.timetable.update(id, Edit.of(was, back_to_back)))
      == back_to_back
  })
}

test "a panel that has sat keeps its record, even when it's given a new date" with scenarios {
  play(() => {
    school = open_school()
    (registrar, oak) = (school.registrar, school.oak)
    school.bo.takes(oak, :chair)
    school.ann.takes(oak, :interviewer)
    wait(24h)

    seen = Seen.of(registrar.send(Server.timetable.one(oak.id)))
    expect registrar.send(Server.timetable.delete(seen)) fails e and e.message.contains("has sat")

    details = Details { ..oak.details, slot: school_time.slot("2027-03-09", "09:00", "11:00") }
    _ = registrar.send(Server.timetable.update(oak.id, Edit.of(oak.details, details)))
    for sitter in [school.ann, school.bo] {
      registrar.send(Server.places.give_up(sitter.id, oak.id))
    }

    // Cy is still the only senior who could hear the appeals.
    expect school.cy.takes(Sitting { id: oak.id, details }, :chair) fails e
      and e.message.contains("too few uninvolved")
    ada = registrar.send(Server.applicants.group(oak.id))[0].id
    expect registrar.send(Server.applicants.remove(oak.id, ada)) fails e
      and e.message.contains("has sat")
  })
}

test "a panel that has sat gets no more applicants when it's given a new date"
    with scenarios, test_tabs {
  play(() => {
    school = open_school()
    school.ann.takes(school.oak, :chair)
    wait(24h)
    put_off_oak(school)

    expect school.registrar.send(Server.applicants.add(school.oak.id, child("Zara Marsh"))) fails e
      and e.message == "This panel has sat, so its group is closed."
    tab = school.registrar.open_tab("/timetable/{school.oak.id}")
    expect tab.count(css(".applicants li")) == 2 and not tab.is_visible("Add applicant")
  })
}

test "a stand-in can still be recorded once their panel has been given a new date"
    with scenarios, test_tabs {
  play(() => {
    school = open_school()
    school.ann.takes(school.oak, :chair)
    wait(24h)
    put_off_oak(school)

    tab = school.registrar.open_tab("/grid?panel={school.oak.id}")
    tab.press("down")  // From Ann to Bo.
    tab.click("Record as a stand-in")
    tab.click("They sat")
    expect tab.texts(css(".appeals dd")) == ["Cy", "Di, Ed"]
  })
}

test "a panel that has begun can be put off though a member has left, or is busy then"
    with scenarios {
  play(() => {
    school = open_school()
    school.ann.takes(school.oak, :chair)
    school.di.takes(school.oak, :interviewer)
    wait(24h)
    if each(true, false) {
      school.registrar.send(Server.people.disable(school.di.id))
    } else {
      school.di.client.send(Server.busy_times.add(school_time.slot("2027-03-09", "08:00", "17:00")))
    }

    put_off_oak(school)
    oak = school.registrar.send(Server.grid.whole()).columns.last() else never
    expect oak.empty_duties == [:interviewer, :observer]
    expect oak.appeal_chairs == ["Bo", "Cy"] and oak.appeal_others == ["Ed"]
  })
}

test "a panel can't be moved to a time when a member is standing in on another" with scenarios {
  play(() => {
    school = open_school()
    (registrar, di) = (school.registrar, school.di)
    di.takes(school.yew, :observer)
    wait(24h + 15m)
    registrar.send(Server.places.record_stand_in(di.id, school.oak.id))
    expect registrar.send(rescheduling(school.yew, "2027-03-02", "10:00", "11:00")) fails e
      and e.message == "Di isn't free at that time. Release their place first."
    _ = registrar.send(rescheduling(school.yew, "2027-03-02", "11:00", "12:00"))
  })
}

test "standing in on another panel stops no edit that keeps the time" with scenarios {
  play(() => {
    school = open_school()
    (registrar, was) = (school.registrar, school.elm.details)
    school.di.takes(school.elm, :observer)
    wait(24h + 15m)
    registrar.send(Server.places.record_stand_in(school.di.id, school.oak.id))
    edited = Details { ..was, room: "Library" }
    expect registrar.send(Server.timetable.update(school.elm.id, Edit.of(was, edited))) == edited
  })
}

test "a begun panel's new time releases someone who is standing in elsewhere, and nobody else"
    with scenarios {
  play(() => {
    school = open_school()
    (registrar, oak) = (school.registrar, school.oak)
    school.ann.takes(oak, :chair)
    school.di.takes(oak, :observer)
    wait(25h)
    registrar.send(Server.places.record_stand_in(school.ann.id, oak.id))
    registrar.send(Server.places.record_stand_in(school.di.id, school.elm.id))
    _ = registrar.send(rescheduling(oak, "2027-03-02", "10:30", "11:30"))
    moved = registrar.send(Server.grid.whole()).columns[1]
    expect moved.sitting.id == oak.id and moved.empty_duties == [:interviewer, :observer]
  })
}
