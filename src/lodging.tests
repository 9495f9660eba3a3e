import calls { Edit, Seen }
import server/scenarios { kill, move_clock, start }
import ./appeals { Booking }
import ./main { play }
import ./places
import ./scene { appealing_school, booking, clear_round, monday, open_school, rescheduling }
import ./sitting { Details, Sitting }
import ./timetable

with scenarios

const not_over = "A child can only appeal once their panel has sat and ended."
const has_begun = "This hearing has begun, so it can only be given a new date."

test "a child has one appeal, for a future time, and they're listed earliest first" {
  play(() => {
    (school, bens) = appealing_school()
    (registrar, oak) = (school.registrar, school.oak)
    expect registrar.send(Server.appeals.appellants()).map(it => it.name) == ["Ada Okafor"]
    expect school.lodges(oak, "Ben Marsh", booking(monday, "14:00", "15:00")) fails e
      and e.message == "That child already has an appeal."
    expect school.lodges(school.yew, "Cal Singh", bens.booking) fails e and e.message == not_over
    expect school.lodges(oak, "Ada Okafor", booking("2027-03-03", "08:00", "09:00")) fails e
      and e.message == "That time has already passed."

    adas = school.lodges(oak, "Ada Okafor", booking(monday, "09:00", "12:00"))
    kill()
    start([])
    expect registrar.send(Server.appeals.list()).map(it => (it.hearing, it.child, it.panel))
      == [(adas, "Ada Okafor", "Oak"), (bens, "Ben Marsh", "Oak")]
  })
}

test "a panel has to have sat, and to have ended on its present date" {
  play(() => {
    school = open_school()
    later = booking(monday, "09:00", "10:00")
    school.ann.takes(school.oak, :chair)
    move_clock(25h + 58m)
    expect school.lodges(school.oak, "Ben Marsh", later) fails e and e.message == not_over
    move_clock(2h)
    expect school.registrar.send(Server.appeals.appellants()).size == 2
    scene.put_off_oak(school)
    expect school.lodges(school.oak, "Ben Marsh", later) fails e and e.message == not_over

    // Nobody was on Elm.
    expect school.lodges(school.elm, "Cal Singh", later) fails e and e.message == not_over
    school.registrar.send(Server.places.record_stand_in(school.di.id, school.elm.id))
    _ = school.lodges(school.elm, "Cal Singh", later)
  })
}

test "a panel keeps its date until its children's appeals are withdrawn" {
  play(() => {
    (school, bens) = appealing_school()
    registrar = school.registrar
    details = Details { ..school.oak.details, room: "Library" }
    _ = registrar.send(Server.timetable.update(school.oak.id, Edit.of(school.oak.details, details)))
    putting_off =
      rescheduling(Sitting { id: school.oak.id, details }, "2027-03-09", "09:00", "11:00")
    expect registrar.send(putting_off) fails e and e.message.contains("has an appeal")
    _ = registrar.send(rescheduling(school.yew, "2027-03-09", "09:00", "11:00"))

    moved = school.moves_hearing(bens, booking("2027-03-09", "14:00", "15:00"))
    expect registrar.send(Server.appeals.withdraw(Seen.of(bens))) fails e
      and e.message.contains("just been moved")
    registrar.send(Server.appeals.withdraw(Seen.of(moved)))
    expect registrar.send(Server.appeals.list()).is_empty()
    _ = registrar.send(putting_off)
  })
}

test "a hearing that has begun can only be given a new date, or go with the round" {
  play(() => {
    (school, bens) = appealing_school()
    registrar = school.registrar
    move_clock(24h * 5 + 90m)
    expect registrar.send(Server.appeals.withdraw(Seen.of(bens))) fails e and e.message == has_begun
    expect school.moves_hearing(bens, Booking { ..bens.booking, room: "Hall" }) fails e
      and e.message == has_begun
    expect school.moves_hearing(bens, booking(monday, "09:30", "11:00")) fails e
      and e.message == "That time has already passed."

    moved =
      school.moves_hearing(bens, Booking { ..booking(monday, "14:00", "15:00"), room: "Hall" })
    expect registrar.send(Server.appeals.list()).map(it => (it.hearing, it.has_begun))
      == [(moved, false)]
    clear_round(registrar)
    expect registrar.send(Server.appeals.list()).is_empty()
  })
}
