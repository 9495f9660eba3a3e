// What happens between people who call the server directly, as anyone could.
import calls { Edit }
import server/scenarios { anonymous, kill, start, wait }
import ./grid
import ./main { play }
import ./people
import ./scene { misspelt_school, open_school, put_off_oak, race, sign_up_call, statuses }
import ./school_time { slot }
import ./sitting { Details }
import ./timetable
import ./board

with scenarios

const no_reserve = "That would leave too few uninvolved colleagues to hear this group's appeals."

test "five people race for one place, and just one gets it" {
  play(() => {
    school = open_school()
    racers = [school.ann, school.bo, school.cy, school.di, school.ed]
    race(racers.map(it => (it.client, sign_up_call(it, school.oak, :observer))), replies => {
      expect replies.count(reply => reply.status() == 200) == 1
      expect replies.count(reply => reply.contains("This place has been taken.")) == 4
    })
  })
}

test "the last two seniors race for different places, and one is kept in reserve" {
  play(() => {
    school = open_school()
    school.bo.takes(school.oak, :chair)
    wishes = [(school.ann, Duty.interviewer), (school.cy, Duty.observer)]
    requests =
      wishes.map(((senior, duty)) => (senior.client, sign_up_call(senior, school.oak, duty)))
    race(requests, replies => {
      expect replies.count(reply => reply.status() == 200) == 1
      expect replies.count(reply => reply.contains("too few uninvolved")) == 1
    })
  })
}

test "one person on two devices can't take overlapping places" {
  play(() => {
    school = open_school()
    panels = [school.oak, school.elm]
    race(panels.map(it => (school.ed.client, sign_up_call(school.ed, it, :observer))), replies => {
      expect replies.count(reply => reply.status() == 200) == 1
    })
  })
}

test "two people move to one place together, and the loser keeps their own" {
  play(() => {
    school = open_school()
    movers = [(school.di, school.oak), (school.ed, school.elm)]
    for (mover, from) in movers { mover.takes(from, :observer) }
    requests = movers.map(((mover, from)) => {
      (mover.client, Server.places.move(mover.id, from.id, Seen.of(school.yew), :observer))
    })

    race(requests, replies => {
      expect statuses(replies).sorted() == [200, 400]
      for i, (mover, from) in movers {
        expect mover.client.send(Server.board.mine()).own.map(place => place.sitting)
          == [if replies[i].status() == 200 { school.yew } else { from }]
      }
    })
  })
}

test "a refused move keeps the original place, even after a restart" {
  play(() => {
    school = open_school()
    school.bo.takes(school.oak, :chair)
    school.ann.takes(school.oak, :interviewer)
    school.cy.takes(school.elm, :chair)
    moving = Server.places.move(school.cy.id, school.elm.id, Seen.of(school.oak), :observer)
    expect school.cy.client.send(moving) fails e
      and e.message == "{no_reserve} The place on Elm has been kept."

    kill()
    start([])
    school.cy.client.send(Server.places.give_up(school.cy.id, school.elm.id))
    expect school.cy.client.send(moving) fails e
      and e.message == "That place on Elm has already been released."
  })
}

test "a move is made once, even if the server crashes or its disk fails" {
  play(() => {
    school = open_school()
    school.ann.takes(school.oak, :chair)
    moving = Server.places.move(school.ann.id, school.oak.id, Seen.of(school.elm), :chair)
    same_call = school.ann.client.with_header("idempotency-key", "the-move")
    _ = simulate(() => same_call.post_call(moving))
    same_call.send(moving)
    expect school.bo.takes(school.elm, :chair) fails e and e.message == "This place has been taken."
    school.bo.takes(school.oak, :chair)
  })
}

test "only the registrar acts for someone else, and she's held to the same rules" {
  play(() => {
    school = open_school()
    (ann, ed) = (school.ann, school.ed.client)
    school.registrar.send(sign_up_call(ann, school.oak, :chair))
    expect school.registrar.send(sign_up_call(ann, school.elm, :chair)) fails e
      and e.message == "Ann has another place at this time."

    expect anonymous().send(sign_up_call(ann, school.yew, :chair)) fails e and e.kind is :signed_out
    expect ed.send(Server.places.destinations(ann.id, school.oak.id)) fails e
      and e.kind is :forbidden
    for call in [
      sign_up_call(ann, school.yew, :chair),
      Server.places.give_up(ann.id, school.oak.id),
      Server.places.move(ann.id, school.oak.id, Seen.of(school.yew), :chair),
      Server.places.record_stand_in(school.ed.id, school.oak.id),
    ] {
      expect ed.send(call) fails e and e.kind is :forbidden
    }
  })
}

test "someone who has been disabled can't move a place" {
  play(() => {
    school = open_school()
    ann = school.ann
    ann.takes(school.oak, :chair)
    school.registrar.send(Server.people.disable(ann.id))
    moving = Server.places.move(ann.id, school.oak.id, Seen.of(school.yew), :chair)
    expect ann.client.send(moving) fails e and e.kind is :signed_out
  })
}

test "nobody is signed up for a time that they weren't shown" {
  play(() => {
    school = open_school()
    later = Details { ..school.yew.details, slot: slot("2027-03-05", "09:00", "10:00") }
    _ = school.registrar.send(
      Server.timetable.update(school.yew.id, Edit.of(school.yew.details, later))
    )
    expect school.ann.takes(school.yew, :chair) fails e
      and e.message.contains("details have just changed")
    school.ann.takes(Sitting { id: school.yew.id, details: later }, :chair)
  })
}

test "once a panel has begun, nobody joins it or leaves it" {
  play(() => {
    school = open_school()
    ann = school.ann
    ann.takes(school.oak, :chair)
    expect school.registrar.send(Server.places.record_stand_in(school.ed.id, school.oak.id)) fails e
      and e.message.contains("hasn't begun")
    wait(24h)
    for call in [
      sign_up_call(school.ed, school.oak, :observer),
      Server.places.give_up(ann.id, school.oak.id),
      Server.places.move(ann.id, school.oak.id, Seen.of(school.yew), :chair),
    ] {
      expect school.registrar.send(call) fails e
        and e.message == "This panel has begun, so its places are closed."
    }
  })
}

test "a stand-in isn't free during their panel, until it's given a new date" {
  play(() => {
    school = misspelt_school()
    (registrar, di) = (school.registrar, school.di)
    ash = scene.add_panel(registrar, "Ash", "2027-03-02", "11:00", "12:00", [])
    wait(24h + 15m)
    registrar.send(Server.places.record_stand_in(di.id, school.oak.id))
    expect registrar.send(Server.grid.whole()).rows.all(row => row.load == 0)

    not_free = "You're standing in on another panel at this time."
    elm = di.client.send(Server.board.mine()).coming[0]
    expect elm.sitting == school.elm and elm.places.all(place => place.obstacle is not none)
    expect di.takes(school.elm, :observer) fails e and e.message == not_free

    di.takes(ash, :observer)
    expect di.client.send(Server.places.destinations(di.id, ash.id)).map(it => it.sitting)
      == [ash, school.yew]
    expect di.client.send(Server.places.move(di.id, ash.id, Seen.of(school.elm), :observer)) fails e
      and e.message == "{not_free} The place on Ash has been kept."

    put_off_oak(school)
    di.takes(school.elm, :observer)
  })
}

test "a stand-in who has a place at the same time is still recorded, and keeps it" {
  play(() => {
    school = misspelt_school()
    school.di.takes(school.elm, :observer)
    wait(24h + 15m)
    school.registrar.send(Server.places.record_stand_in(school.di.id, school.oak.id))
    expect school.di.client.send(Server.board.mine()).own.map(it => it.sitting) == [school.elm]
  })
}
