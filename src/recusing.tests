import calls { Seen }
import test_tabs { css }
import server/scenarios { kill, move_clock, start }
import ./alerts
import ./appeals
import ./applicants
import ./board
import ./main { play }
import ./places
import ./scene { School, appealing_school, appointing, booking, monday, race, staffed_appeal }

with scenarios

// The words of the registrar's alerts, newest first.
fn alerts_shown(school: School) -> List<Text> {
  school.registrar.open_tab("/declarations").texts(css("article h3, article p"))
}

test "a declaration or a merge empties the seat of whoever knows the child's family"
    with test_tabs {
  play(() => {
    (school, bens) = staffed_appeal()
    (registrar, bo) = (school.registrar, school.bo)
    bos_board = bo.client.send(Server.board.mine())
    school.di.declares("Marsh")
    expect bo.client.send(Server.board.mine()) == bos_board
    bo.declares("Okafor")
    expect school.seats_on(bens) == ("Bo", "offers Cy Ed")

    [marsh, okafor, ..] = registrar.send(Server.applicants.families()) else never
    (from, into, surname) = each((marsh, okafor, "Okafor"), (okafor, marsh, "Marsh"))
    merger = registrar.send(Server.applicants.merger(from.id, into.names)) else never
    registrar.send(Server.applicants.merge(Seen.of(merger)))
    expect registrar.send(Server.appeals.list())[0].child == "Ben {surname}"
    expect school.seats_on(bens) == ("offers Cy", "offers Ed")
    expect alerts_shown(school) == [
      "Bo knows the {surname} family",
      "Ben {surname}'s appeal: Their seat as chair was emptied.",
      "Di knows the Marsh family",
      "Ben Marsh's appeal: Their seat as colleague was emptied.",
    ]
  })
}

test "a stand-in on the child's panel loses their seats there, for good" with test_tabs {
  play(() => {
    (school, bens) = staffed_appeal()
    (registrar, di) = (school.registrar, school.di)
    adas = school.lodges(school.oak, "Ada Okafor", booking(monday, "12:00", "13:00"))
    school.appoints(di, adas, :colleague)
    for stand_in in [school.ed, di, di] {
      registrar.send(Server.places.record_stand_in(stand_in.id, school.oak.id))
    }

    kill()
    start([])
    expect school.seats_on(bens) == ("Bo", "offers Cy")
    expect school.appoints(di, bens, :colleague) fails e
      and e.message == "Di sat on this child's panel."
    expect alerts_shown(school) == [
      "Di stood in on Oak",
      "Ben Marsh's appeal: Their seat as colleague was emptied.",
      "Ada Okafor's appeal: Their seat as colleague was emptied.",
    ]
    expect registrar.open_tab("/declarations").is_visible("Dismiss Di, Oak")
  })
}

test "declaring after the hearing empties the seat, and a new date empties both" with test_tabs {
  play(() => {
    (school, bens) = staffed_appeal()
    move_clock(24h * 5 + 3h)
    school.bo.declares("Marsh")
    expect school.seats_on(bens) == ("wrong time", "Di")
    expect alerts_shown(school) == [
      "Bo knows the Marsh family",
      "Ben Marsh's appeal: Their seat as chair was emptied. The hearing had begun, so it needs rehearing.",
    ]

    again = school.moves_hearing(bens, booking("2027-03-09", "09:30", "10:30"))
    expect school.seats_on(again) == ("offers Cy", "offers Di Ed")
    expect school.appoints(school.bo, again, :chair) fails e and e.message.contains("has declared")
    school.appoints(school.cy, again, :chair)
    school.appoints(school.di, again, :colleague)
  })
}

test "a declaration that races an appointment wins, whichever arrives first" {
  play(() => {
    (school, bens) = appealing_school()
    requests = [
      (school.registrar, appointing(school.bo, bens, :chair)),
      (school.bo.client, school.bo.declaring("Marsh")),
    ]
    race(requests, replies => {
      expect replies[1].status() == 200 and school.seats_on(bens).0 == "offers Cy"
      expect school.registrar.send(Server.alerts.waiting()).is_empty()
        == (replies[0].status() == 400)
    })
  })
}
