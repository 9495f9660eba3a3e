import server/scenarios { kill, move_clock, start }
import ./appeals
import ./busy_times
import ./grid
import ./main { play }
import ./people
import ./places
import ./scene {
  appealing_school, appointing, booking, monday, race, rescheduling, staffed_appeal, statuses,
}
import ./school_time { slot }

with scenarios

test "a seat is offered and given to those who are qualified and impartial, one each" {
  play(() => {
    (school, bens) = appealing_school()
    expect school.seats_on(bens) == ("offers Bo Cy", "offers Bo Cy Di Ed")
    for seat in AppealSeat.all {
      expect school.appoints(school.ann, bens, seat) fails e
        and e.message == "Ann sat on this child's panel."
    }

    expect school.appoints(school.di, bens, :chair) fails e
      and e.message == "Only senior staff can chair."
    school.appoints(school.bo, bens, :chair)
    expect school.appoints(school.bo, bens, :colleague) fails e
      and e.message == "Bo has the other seat on this hearing."
    expect school.appoints(school.cy, bens, :chair) fails e
      and e.message == "This seat has been taken."
    school.registrar.send(Server.people.disable(school.ed.id))
    expect school.appoints(school.ed, bens, :colleague) fails e
      and e.message == "Ed is not on the roster."
    expect school.seats_on(bens) == ("Bo", "offers Cy Di")

    school.appoints(school.di, bens, :colleague)
    kill()
    start([])
    expect school.seats_on(bens) == ("Bo", "Di")
  })
}

test "knowing one child's family leaves someone fit for another's appeal, and the last senior chairs" {
  play(() => {
    (school, bens) = appealing_school()
    school.bo.declares("Okafor")
    school.cy.declares("Marsh")
    expect school.registrar.send(Server.grid.whole()).columns[0].shortage == :no_chair
    expect school.appoints(school.bo, bens, :colleague) fails e
      and e.message == "Bo is the only senior colleague who could chair this hearing."
    school.appoints(school.bo, bens, :chair)

    adas = school.lodges(school.oak, "Ada Okafor", bens.booking)
    expect school.seats_on(adas) == ("offers Cy", "offers Di Ed")
    for seat in AppealSeat.all {
      expect school.appoints(school.bo, adas, seat) fails e
        and e.message == "Bo has declared this child's family."
    }

    school.appoints(school.cy, adas, :chair)
    (first, second) = if each(true, false) { (bens, adas) } else { (adas, bens) }
    school.appoints(school.di, first, :colleague)
    expect school.appoints(school.di, second, :colleague) fails e
      and e.message == "Di has an appeal to hear at this time."
  })
}

test "nobody is offered or given a seat over a place, a busy time or standing in" {
  play(() => {
    (school, bens) = appealing_school()
    (registrar, di, ed) = (school.registrar, school.di, school.ed)
    di.takes(school.yew, :observer)
    ed.client.send(Server.busy_times.add(slot(monday, "10:00", "11:00")))
    expect school.seats_on(bens) == ("offers Bo Cy", "offers Bo Cy")
    expect school.appoints(di, bens, :colleague) fails e
      and e.message == "Di has another place at this time."
    expect school.appoints(ed, bens, :colleague) fails e and e.message == "Ed is busy at this time."

    ash = scene.add_panel(registrar, "Ash", "2027-03-03", "09:00", "11:00", [])
    move_clock(75m)
    registrar.send(Server.places.record_stand_in(di.id, ash.id))
    expect registrar.send(rescheduling(school.yew, "2027-03-03", "10:00", "11:00")) fails e
      and e.message.starts_with("Di isn't free")
    _ = registrar.send(rescheduling(school.yew, "2027-03-03", "11:00", "12:00"))
    today = school.moves_hearing(bens, booking("2027-03-03", "10:00", "11:00"))
    expect school.seats_on(today) == ("offers Bo Cy", "offers Bo Cy Ed")
    expect school.appoints(di, today, :colleague) fails e and e.message.contains("standing in")
  })
}

test "an empty seat that nobody could take says whether another time would help" {
  play(() => {
    (school, bens) = appealing_school()
    school.bo.client.send(Server.busy_times.add(bens.booking.slot))

    // Bo isn't free, but Cy isn't the only senior who is impartial.
    school.appoints(school.cy, bens, :colleague)
    expect school.seats_on(bens) == ("wrong time", "Cy")
    school.bo.declares("Marsh")
    expect school.seats_on(bens) == ("nobody", "Cy")

    // From now on, a new date would empty Cy's seat.
    move_clock(24h * 5 + 90m)
    expect school.seats_on(bens) == ("wrong time", "Cy")
  })
}

test "a seat is emptied only for the holder who was shown, and before the hearing begins" {
  play(() => {
    (school, bens) = staffed_appeal()
    registrar = school.registrar
    emptying = Server.appeals.empty_seat(school.di.id, bens.id, :colleague)
    registrar.send(emptying)
    school.appoints(school.ed, bens, :colleague)
    expect registrar.send(emptying) fails e and e.message == "Di no longer has that seat."

    registrar.send(Server.appeals.empty_seat(school.bo.id, bens.id, :chair))
    move_clock(24h * 5 + 90m)
    for call in [
      Server.appeals.empty_seat(school.ed.id, bens.id, :colleague),
      appointing(school.bo, bens, :chair),
    ] {
      expect registrar.send(call) fails e and e.message.contains("has begun")
    }
  })
}

test "nobody is appointed for a time that the registrar wasn't shown" {
  play(() => {
    (school, bens) = appealing_school()
    moved = school.moves_hearing(bens, booking("2027-03-09", "09:30", "10:30"))
    expect school.appoints(school.cy, bens, :chair) fails e
      and e.message.contains("just been moved")
    school.appoints(school.cy, moved, :chair)
  })
}

test "an appointment races a sign-up for the same time, and just one succeeds" {
  play(() => {
    (school, bens) = appealing_school()
    requests = [
      (school.registrar, appointing(school.di, bens, :colleague)),
      (school.di.client, scene.sign_up_call(school.di, school.yew, :observer)),
    ]
    race(requests, replies => {
      expect statuses(replies).sorted() == [200, 400]
      expect (school.seats_on(bens).1 == "Di") == (replies[0].status() == 200)
    })
  })
}
