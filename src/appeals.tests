import test_tabs { BrowserTab, css }
import server/scenarios { anonymous, becomes_true, move_clock, wait }
import server/two_worlds
import ./applicants
import ./busy_times
import ./main { play }
import ./places
import ./round
import ./scene {
  School, Teacher, appealing_school, appointing, booking, clear_round, monday, staffed_appeal,
}
import ./timetable

with scenarios

fn registrars_calls(school: School, hearing: Hearing) -> List<calls.ExportCall<()>> {
  ada = school.registrar.send(Server.applicants.group(school.oak.id))[1]
  [
    Server.appeals.lodge(ada.id, hearing.booking),
    Server.appeals.withdraw(Seen.of(hearing)),
    Server.appeals.empty_seat(school.di.id, hearing.id, :colleague),
    appointing(school.ed, hearing, :colleague),
  ]
}

test "a teacher can't lodge, move or withdraw an appeal, or fill or empty a seat, even their own" {
  play(() => {
    (school, bens) = staffed_appeal()
    later = Edit.of(bens.booking, booking(monday, "14:00", "15:00"))
    for teacher in [school.ed.client, school.di.client] {
      for call in registrars_calls(school, bens) {
        expect teacher.send(call) fails e and e.kind is :forbidden
      }

      expect teacher.send(Server.appeals.move(bens.id, later)) fails e and e.kind is :forbidden
      expect teacher.send(Server.appeals.list()) fails e and e.kind is :forbidden
    }
  })
}

// The calls that the tests below can't make up arguments for.
fn pry(school: School, hearing: Hearing, teacher: Teacher) {
  [marsh, okafor, ..] = school.registrar.send(Server.applicants.families()) else never
  oak = school.registrar.send(Server.timetable.one(school.oak.id))
  for outsider in [teacher.client, anonymous()] {
    for call in registrars_calls(school, hearing) + [
      scene.sign_up_call(teacher, school.elm, :observer),
      Server.places.move(teacher.id, school.elm.id, Seen.of(school.yew), :observer),
      Server.busy_times.add(hearing.booking.slot),
      Server.busy_times.remove(hearing.booking.slot),
      Server.timetable.delete(Seen.of(oak)),
      Server.round.load_sample(),
    ] {
      _ = outsider.post_call(call)
    }

    _ = outsider.post_call(
      Server.appeals.move(hearing.id, Edit.of(hearing.booking, hearing.booking))
    )
    _ = outsider.post_call(Server.applicants.merger(okafor.id, marsh.names))
  }
}

// Each of these plays a scene twice, changing only the secret, and fails if an outsider's replies
// differ.
test "a teacher can't tell whether an appeal has been lodged" {
  set_time_limit(5m)
  two_worlds.run(
    play,
    worlds => {
      (school, bens) = staffed_appeal()
      lodging = registrars_calls(school, bens)[0]
      _ = worlds.secretly(
        owner: school.registrar,
        outsiders: [school.di.client, anonymous()],
        () => school.registrar.post_call(lodging),
      )

      // A gap in the ids would show here.
      _ = scene.add_panel(school.registrar, "Ash", monday, "14:00", "15:00", ["Eve Lim"])
      pry(school, bens, school.di)
    },
    except: ["POST /_calls/account/sign_in"],
  )
}

test "a hearing's chair can't tell that their colleague has declared the family" {
  set_time_limit(5m)
  two_worlds.run(
    play,
    worlds => {
      (school, bens) = staffed_appeal()
      declaring = school.di.declaring("Marsh")
      _ = worlds.secretly(
        owner: school.di.client,
        outsiders: [school.bo.client, anonymous()],
        () => school.di.client.post_call(declaring),
      )
      pry(school, bens, school.bo)
    },
    except: ["POST /_calls/account/sign_in"],
  )
}

// ## Through the page

fn row(tab: BrowserTab, number: Int) -> List<Text> {
  tab.texts(css("tbody tr:nth-child({number}) td"))[..5]
}

fn press_each(tab: BrowserTab, keys: [Str]) {
  for key in keys { tab.press(key) }
}

test "the registrar lodges an appeal and fills and empties its seats from the keyboard"
    with test_tabs {
  play(() => {
    (school, _) = appealing_school()
    tab = school.registrar.open_tab("/appeals")
    tab.press_in("Lodge an appeal", "enter")
    expect tab.is_focused("Child")
    press_each(tab, ["o", "k", "enter"])
    expect tab.value("Child") == "Ada Okafor, child of Pat"
    tab.type("Held in", "Library")
    tab.type("Day", "2027-03-05")
    tab.type("From", "14:00")
    tab.type("Until", "15:00")
    tab.press("enter")
    expect row(tab, 1) == [
      "Ada Okafor Seen by Oak",
      "Fri 5 Mar, 14:00–15:00 Library",
      "Appoint",
      "Appoint",
      "Needs people",
    ]
    expect row(tab, 2)[..2] == ["Ben Marsh Seen by Oak", "Mon 8 Mar, 09:30–10:30 Study"]

    tab.press_in("Chair for Ada Okafor: Appoint", "enter")
    expect tab.texts(css("[role=menuitem]")) == ["Bo", "Cy"]
    press_each(tab, ["down", "enter"])
    expect tab.is_focused("Chair for Ada Okafor: Cy")
    press_each(tab, ["tab", "enter"])
    expect tab.texts(css("[role=menuitem]")) == ["Bo", "Di", "Ed"]
    press_each(tab, ["e", "enter"])
    expect row(tab, 1)[2..] == ["Cy", "Ed", "Ready"]
    wait(1s)  // Any sooner would be taken for a double press.
    press_each(tab, ["enter", "enter"])
    expect tab.is_focused("Colleague for Ada Okafor: Appoint")

    press_each(tab, ["tab", "enter", "w", "enter"])
    tab.press_in("Withdraw it", "enter")
    expect tab.texts(css("tbody strong")) == ["Ben Marsh"]
  })
}

test "the page says why a move is refused, and whether another time would fill a seat"
    with test_tabs {
  play(() => {
    (school, bens) = appealing_school()
    school.appoints(school.di, bens, :colleague)
    school.di.takes(school.elm, :observer)
    school.bo.takes(school.yew, :chair)
    school.cy.declares("Marsh")
    tab = school.registrar.open_tab("/appeals")
    expect row(tab, 1)[2] == "Nobody is free. Someone would qualify at another time."

    tab.click("Actions for Ben Marsh")
    tab.click("Move the hearing")
    tab.type("From", "10:00")
    tab.type("Until", "11:00")
    tab.click("Move it")
    expect tab.is_visible("Di isn't free at that time. Empty their seat first.")
    tab.type("Until", "10:30")
    tab.click("Move it")
    expect row(tab, 1)[1..4] == ["Mon 8 Mar, 10:00–10:30 Study", "Appoint", "Di"]

    school.bo.declares("Marsh")
    expect becomes_true(5s, () => row(tab, 1)[2] == "Nobody would qualify, even at another time.")
  })
}

test "an appointment from a page that missed the hearing's move is turned back" with test_tabs {
  play(() => {
    (school, bens) = appealing_school()
    tab = school.registrar.open_tab("/appeals")
    tab.click("Chair for Ben Marsh: Appoint")
    tab.set_network(:late_request(5s))
    tab.click("Cy")
    _ = school.moves_hearing(bens, booking("2027-03-09", "09:30", "10:30"))
    wait(6s)
    expect tab.has_text(css(".toast"), "That hearing has just been moved.")
    expect school.seats_on(bens).0 == "offers Bo Cy"
  })
}

test "a hearing that has lost a member since it sat needs rehearing, on a new date" with test_tabs {
  play(() => {
    (school, _) = staffed_appeal()
    move_clock(24h * 5 + 3h)
    tab = school.registrar.open_tab("/appeals")
    expect row(tab, 1)[2..] == ["Bo", "Di", "Sat"] and tab.count(css("tbody button")) == 1
    school.bo.declares("Marsh")
    wait(5s)
    expect row(tab, 1)[2..]
      == ["Empty. Someone would qualify at another time.", "Di", "Needs rehearing"]

    tab.click("Actions for Ben Marsh")
    expect tab.texts(css("[role=menuitem]")) == ["Give it a new date"]
    tab.click("Give it a new date")
    expect tab.is_visible("This hearing has begun, so a new date empties both seats.")
    tab.type("Day", "2027-03-09")
    tab.click("Move it")
    expect row(tab, 1)[2..] == ["Appoint", "Appoint", "Needs people"]

    clear_round(school.registrar)
    expect becomes_true(5s, () => tab.is_visible("No appeal has been lodged."))
  })
}
