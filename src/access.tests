import calls { Edit, Seen }
import server/access_test { Customer }
import server/scenarios { anonymous }
import server/two_worlds
import ./account { signed_in }
import ./busy_times
import ./main { play }
import ./people { invited, joined }
import ./places
import ./round
import ./scene { Teacher }
import ./school_time { slot }
import ./timetable

// This fails if a teacher can see or change what's another's, or use what's only for the registrar.
// It finds each export by itself.
test "each route keeps users apart" with scenarios {
  set_time_limit(5m)
  access_test.run(play, set_up_users, [
    :shared("/_calls/reset/*"),

    // All staff see the same panels and families, and who is on each coming panel. That these
    // replies give away no declaration is tested in connections.tests.
    :shared_reply("/_calls/board/mine"),
    :shared_reply("/_calls/connections/families"),
    :shared_reply("/_calls/places/destinations"),
    :shared_input("/_calls/connections/declare", "family_id"),
    :shared_input("/_calls/places/*", "id"),
    :shared_table("panels"),
  ])
}

// This plays a scene twice, changing only a secret, and fails if any route then sends an outsider
// something different.
test "only the registrar can tell what someone's email address is" with scenarios {
  set_time_limit(5m)
  two_worlds.run(play, worlds => {
    (registrar, (bo, bo_id)) = (signed_in("registrar"), invited(Profile { name: "bo" }))
    oak = scene.add_panel(registrar, "Oak", "2027-03-02", "09:00", "10:00", [])
    for name in ["cy", "di"] {  // With this reserve, Bo's requests for a place succeed.
      registrar.send(Server.people.invite(Profile { name, is_senior: true }, "{name}@example.com"))
    }

    _ = worlds.secretly_either(
      owner: registrar,
      outsiders: [bo, anonymous()],
      () => registrar.post_call(Server.people.invite(Profile { name: "Ann" }, "ann@example.com")),
      () => registrar.post_call(Server.people.invite(Profile { name: "Ann" }, "amy@example.com")),
    )

    // The test can't make up arguments for these.
    shown = Seen.of(registrar.send(Server.timetable.one(oak.id)))
    for outsider in [bo, anonymous()] {
      _ = outsider.post_call(Server.places.sign_up(bo_id, Seen.of(oak), :observer))
      _ = outsider.post_call(Server.places.move(bo_id, oak.id, Seen.of(oak), :observer))
      _ = outsider.post_call(Server.places.give_up(bo_id, oak.id))
      _ = outsider.post_call(Server.places.record_stand_in(bo_id, oak.id))
      _ = outsider.post_call(Server.busy_times.add(slot("2027-03-05", "09:00", "10:00")))
      _ = outsider.post_call(Server.busy_times.remove(slot("2027-03-05", "09:00", "10:00")))
      _ = outsider.post_call(Server.timetable.add(oak.details))
      _ = outsider.post_call(Server.timetable.update(oak.id, Edit.of(oak.details, oak.details)))
      _ = outsider.post_call(Server.timetable.delete(shown))
      _ = outsider.post_call(Server.round.load_sample())
    }
  })
}

// What a teacher may use is listed after `except`, so that a route that's added later is tested
// too.
const only_for_the_registrar = """
  /_calls/* except /_calls/account/* /_calls/reset/* /_calls/session /_calls/sign_out
  /_calls/alerts/waiting /_calls/board/* /_calls/busy_times/* /_calls/connections/*
  /_calls/places/sign_up /_calls/places/give_up /_calls/places/move /_calls/places/destinations
  """

// This is called for each of two teachers, on one server.
fn set_up_users(name: Str) -> Customer {
  (registrar, signed_out) = (signed_in("registrar"), joined("old-{name}"))
  expect signed_out.post("/_calls/sign_out", "").status() == 204
  (leaver, leaver_id) = invited(Profile { name: "left-{name}", is_senior: true })
  registrar.send(Server.people.set_role(leaver_id, :registrar))

  (client, id) = invited(Profile { name, subject: :maths })
  teacher = Teacher { client, id }

  // Panels and families are for all to see, so they aren't named after the teacher.
  surname = if name == access_test.names[0] { "Marsh" } else { "Singh" }
  first = scene.add_panel(registrar, "Oak", "2027-03-02", "09:00", "10:00", [])
  second = scene.add_panel(registrar, "Elm", "2027-03-03", "09:00", "10:00", [])
  third = scene.add_panel(registrar, "Yew", "2027-03-04", "09:00", "10:00", ["Kit {surname}"])
  for panel in [first, second] { teacher.takes(panel, :observer) }
  teacher.takes(third, :interviewer)
  client.send(Server.places.move(id, second.id, Seen.of(second), :interviewer))
  client.send(teacher.declaring(surname, note: "A note by {name}"))
  client.send(Server.places.give_up(id, second.id))
  client.send(Server.places.move(id, first.id, Seen.of(second), :observer))
  busy = ["2027-03-05", "2027-03-06"].map(day => slot(day, "09:00", "10:00"))
  for time in busy { client.send(Server.busy_times.add(time)) }
  client.send(Server.busy_times.remove(busy[0]))

  Customer {
    people: [client],
    staff: [copy registrar],
    staff_only: [only_for_the_registrar],
    refused: [(signed_out, "/_calls/account/me")],
    leavers: [(leaver, registrar.new_call(Server.people.disable(leaver_id)))],
  }
}
