import server/access_test { Customer }
import server/scenarios { anonymous }
import server/two_worlds
import ./account { signed_in }
import ./main { play }
import ./people { invited, joined }

// This fails if a teacher can see or change what's another's, or use what's only for the registrar.
// It finds each export by itself.
test "each route keeps users apart" with scenarios {
  set_time_limit(5m)
  access_test.run(play, set_up_users, [
    :shared("/_calls/reset/*"),
    :shared_reply("/_calls/board/mine"),  // Everyone sees who is on each coming panel.
    :shared_table("panels"),
  ])
}

// The test above lets a `:shared` route send anything. This one plays a scene twice, changing only
// a secret, and fails if any route then sends an outsider something different.
test "only the registrar can tell what someone's email address is" with scenarios {
  set_time_limit(5m)
  two_worlds.run(play, worlds => {
    (registrar, bo) = (signed_in("registrar"), joined("bo"))
    _ = worlds.secretly_either(
      owner: registrar,
      outsiders: [bo, anonymous()],
      () => registrar.post_call(Server.people.invite(Profile { name: "Ann" }, "ann@example.com")),
      () => registrar.post_call(Server.people.invite(Profile { name: "Ann" }, "amy@example.com")),
    )
  })
}

// This is called for each of two teachers, on one server.
fn set_up_users(name: Str) -> Customer {
  (teacher, signed_out, registrar) = (joined(name), joined("old-{name}"), signed_in("registrar"))
  expect signed_out.post("/_calls/sign_out", "").status() == 204
  (leaver, leaver_id) = invited(Profile { name: "left-{name}" })
  registrar.send(Server.people.set_role(leaver_id, :registrar))
  Customer {
    people: [teacher],
    staff: [copy registrar],
    staff_only: [
      "/_calls/alerts/* except /_calls/alerts/waiting",
      "/_calls/applicants/*",
      "/_calls/grid/*",
      "/_calls/people/*",
      "/_calls/places/record_stand_in",
      "/_calls/round/*",
      "/_calls/timetable/*",
    ],
    refused: [(signed_out, "/_calls/account/me")],
    leavers: [(leaver, registrar.new_call(Server.people.disable(leaver_id)))],
  }
}
