import test_tabs { css }
import server/scenarios { wait }
import ./board { places_on }
import ./main { play }
import ./scene { open_school }
import ./school_time { slot }

with scenarios

test "a busy time closes the panels that it overlaps, until it's removed" with test_tabs {
  play(() => {
    tab = open_school().ed.client.open_tab("/")
    tab.click("Add a busy time")
    tab.type("Day", "2027-03-02")
    tab.type("From", "11:00")
    tab.type("Until", "13:00")
    tab.click("Mark as busy")
    expect tab.texts(css(".busy-times li")) == ["Tue 2 Mar, 11:00–13:00"]
    expect places_on(tab, "Oak")[2] == "Sign up" and places_on(tab, "Elm")[2] == "You're busy"
    tab.click("Remove Tue 2 Mar, 11:00–13:00")
    expect places_on(tab, "Elm")[2] == "Sign up"
  })
}

test "a busy time can't be in the past or over a place, and is listed once, until it's over" {
  play(() => {
    school = open_school()
    ed = school.ed.client
    school.ed.takes(school.oak, :observer)
    expect ed.send(Server.busy_times.add(slot("2027-03-01", "08:00", "09:00"))) fails e
      and e.message.contains("passed")
    expect ed.send(Server.busy_times.add(slot("2027-03-02", "08:00", "09:01"))) fails e
      and e.message.contains("You have a place")

    for _ in 0..2 {
      ed.send(Server.busy_times.add(slot("2027-03-01", "08:00", "10:00")))
    }

    expect ed.send(Server.busy_times.list()).size == 1
    wait(1h)
    expect ed.send(Server.busy_times.list()).is_empty()
  })
}

test "nobody is told to give up a place on a panel that has begun" {
  play(() => {
    school = open_school()
    school.ed.takes(school.oak, :observer)
    wait(24h)
    expect school.ed.client.send(
      Server.busy_times.add(slot("2027-03-02", "08:00", "17:00"))
    ) fails e
      and e.message == "That overlaps your place on Oak, which has begun. Choose a later time."
    school.ed.client.send(Server.busy_times.add(slot("2027-03-02", "11:00", "17:00")))
  })
}

test "someone can have 200 busy times, and can still mark one of those again" {
  play(() => {
    di = scene.quiet_school().di.client
    slots = List.filled_by(201, n => slot("{2028 + n}-01-10", "09:00", "10:00"))
    for busy in slots[..200] { di.send(Server.busy_times.add(busy)) }
    expect di.send(Server.busy_times.add(slots[200])) fails e
      and e.message == "You can mark up to 200 busy times."
    di.send(Server.busy_times.add(slots[7]))
    expect di.send(Server.busy_times.list()) == slots[..200]
  })
}
