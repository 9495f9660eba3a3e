// What holding a seat on a hearing means for the rest of the roster.
import calls { Edit, Seen }
import server/scenarios { move_clock }
import ../share/obstacle { Obstacle }
import ./appeals { Booking }
import ./board
import ./busy_times
import ./colleague { Profile }
import ./grid
import ./main { play }
import ./people { listed }
import ./places
import ./scene { School, appealing_school, booking, monday, rescheduling, staffed_appeal }
import ./school_time { slot }

with scenarios

test "a seat takes up its holder's time, but none of their cap" {
  play(() => {
    (school, bens) = appealing_school()
    (registrar, bo) = (school.registrar, school.bo)
    school.edits_profile("Cy", it => { it.cap = 0 })
    school.appoints(school.cy, bens, :colleague)
    school.appoints(bo, bens, :chair)

    not_free = "You have an appeal to hear at this time."
    expect bo.takes(school.yew, :chair) fails e and e.message == not_free
    expect bo.client.send(Server.busy_times.add(slot(monday, "10:00", "11:00"))) fails e
      and e.message.starts_with("You have an appeal to hear")
    mine = bo.client.send(Server.board.mine())
    expect mine.load == 0
    expect mine.coming.map(it => it.places[0].obstacle) == [some(Obstacle.hearing), none]
    row = registrar.send(Server.grid.whole()).rows.first_where(it => it.id == bo.id) else never
    expect row.cells.map(cell => cell.is_engaged) == [false, true, false]

    bo.takes(school.elm, :chair)
    expect bo.client.send(Server.places.destinations(bo.id, school.elm.id)).map(it => it.sitting)
      == [school.elm]
    expect bo.client.send(
      Server.places.move(bo.id, school.elm.id, Seen.of(school.yew), :chair)
    ) fails e and e.message == "{not_free} The place on Elm has been kept."

    // Giving up Elm wouldn't be enough for either of these, so they name the seat.
    expect bo.client.send(Server.busy_times.add(slot(monday, "10:00", "11:00"))) fails e
      and e.message.starts_with("You have an appeal to hear")
    expect school.edits_profile("Bo", it => { it.is_senior = false }) fails e
      and e.message.contains("their seat")

    expect registrar.send(rescheduling(school.elm, monday, "10:00", "11:30")) fails e
      and e.message == "Bo isn't free at that time. Release their place first."
    expect school.moves_hearing(bens, booking(monday, "09:30", "11:00")) fails e
      and e.message == "Bo isn't free at that time. Empty their seat first."
  })
}

test "a begun panel's new date releases a member who has a hearing then" {
  play(() => {
    (school, bens) = staffed_appeal()
    ash = scene.add_panel(school.registrar, "Ash", "2027-03-03", "09:00", "11:00", [])
    school.bo.takes(ash, :chair)
    school.ed.takes(ash, :observer)
    move_clock(1h)
    _ = school.registrar.send(rescheduling(ash, monday, "10:00", "10:15"))
    column = school.registrar.send(Server.grid.whole()).columns[2]
    expect column.sitting.id == ash.id and column.empty_duties == [:chair, :interviewer]
    expect school.seats_on(bens) == ("Bo", "Di")
  })
}

test "a coming hearing takes its members to any time when they're free" {
  play(() => {
    (school, bens) = staffed_appeal()
    (registrar, di) = (school.registrar, school.di)
    adas = school.lodges(school.oak, "Ada Okafor", booking(monday, "12:00", "13:00"))
    school.appoints(di, adas, :colleague)
    di.client.send(Server.busy_times.add(slot(monday, "14:00", "15:00")))
    today = school.moves_hearing(bens, booking("2027-03-03", "10:00", "11:00"))
    ash = scene.add_panel(registrar, "Ash", "2027-03-03", "09:00", "11:00", [])
    move_clock(75m)
    registrar.send(Server.places.record_stand_in(di.id, ash.id))

    // Standing in elsewhere has cost Di no seat, and doesn't stop a change of room.
    in_hall = school.moves_hearing(today, Booking { ..today.booking, room: "Hall" })
    for to in [
      booking(monday, "12:59", "13:30"),
      booking(monday, "13:30", "14:01"),
      booking("2027-03-03", "10:59", "12:00"),
    ] {
      expect school.moves_hearing(in_hall, to) fails e and e.message.starts_with("Di isn't free")
    }

    between = school.moves_hearing(in_hall, booking(monday, "13:00", "14:00"))
    _ = school.moves_hearing(between, booking(monday, "13:30", "14:00"))
    expect school.seats_on(bens) == ("Bo", "Di")
  })
}

test "a member has to stay qualified until their hearing, and a leaver's seat is emptied" {
  play(() => {
    (school, bens) = staffed_appeal()
    expect school.edits_profile("Bo", it => { it.is_senior = false }) fails e
      and e.message == "Bo wouldn't qualify for their seat on Ben Marsh's appeal. Empty it first."
    expect school.edits_profile("Di", it => { it.is_on_roster = false }) fails e
      and e.message.starts_with("Di wouldn't qualify")
    school.edits_profile("Di", it => { it.cap = 0 })
    school.registrar.send(Server.people.disable(school.bo.id))
    expect school.seats_on(bens) == ("offers Cy", "Di")

    school.appoints(school.cy, bens, :chair)
    move_clock(24h * 5 + 90m)
    school.edits_profile("Cy", it => { it.is_senior = false })
    school.registrar.send(Server.people.disable(school.di.id))
    expect school.seats_on(bens) == ("Cy", "Di")
  })
}

test "removing an invitation empties a coming seat, but not one whose hearing has begun" {
  play(() => {
    (school, bens) = appealing_school()
    registrar = school.registrar
    registrar.send(Server.people.invite(Profile { name: "Flo" }, "flo@example.com"))
    flo = listed(registrar, "Flo").id
    registrar.send(Server.appeals.appoint(flo, Seen.of(bens), :colleague))
    if each(true, false) {
      registrar.send(Server.people.withdraw(flo))
      expect school.seats_on(bens).1 == "offers Bo Cy Di Ed"
    } else {
      move_clock(24h * 5 + 90m)
      expect registrar.send(Server.people.withdraw(flo)) fails e
        and e.message.contains("stay on record")
    }
  })
}
