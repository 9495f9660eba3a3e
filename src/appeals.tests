import server/scenarios { anonymous }
import server/two_worlds
import ./applicants
import ./busy_times
import ./main { play }
import ./places
import ./round
import ./scene { School, Teacher, appointing, booking, monday, staffed_appeal }
import ./timetable

with scenarios

fn registrars_calls(school: School, hearing: Hearing) -> List<calls.ExportCall<()>> {
  ada = school.registrar.send(Server.applicants.group(school.oak.id))[1]
  [
    Server.appeals.lodge(ada.id, hearing.booking),
    Server.appeals.withdraw(Seen.of(hearing)),
    Server.appeals.empty_seat(school.di.id, hearing.id, :colleague),
    appointing(school.ed, hearing, :colleague),
  ]
}

test "a teacher can't lodge, move or withdraw an appeal, or fill or empty a seat, even their own" {
  play(() => {
    (school, bens) = staffed_appeal()
    later = Edit.of(bens.booking, booking(monday, "14:00", "15:00"))
    for teacher in [school.ed.client, school.di.client] {
      for call in registrars_calls(school, bens) {
        expect teacher.send(call) fails e and e.kind is :forbidden
      }

      expect teacher.send(Server.appeals.move(bens.id, later)) fails e and e.kind is :forbidden
      expect teacher.send(Server.appeals.list()) fails e and e.kind is :forbidden
    }
  })
}

// The calls that the tests below can't make up arguments for.
fn pry(school: School, hearing: Hearing, teacher: Teacher) {
  [marsh, okafor, ..] = school.registrar.send(Server.applicants.families()) else never
  oak = school.registrar.send(Server.timetable.one(school.oak.id))
  for outsider in [teacher.client, anonymous()] {
    for call in registrars_calls(school, hearing) + [
      scene.sign_up_call(teacher, school.elm, :observer),
      Server.places.move(teacher.id, school.elm.id, Seen.of(school.yew), :observer),
      Server.busy_times.add(hearing.booking.slot),
      Server.busy_times.remove(hearing.booking.slot),
      Server.timetable.delete(Seen.of(oak)),
      Server.round.load_sample(),
    ] {
      _ = outsider.post_call(call)
    }

    _ = outsider.post_call(
      Server.appeals.move(hearing.id, Edit.of(hearing.booking, hearing.booking))
    )
    _ = outsider.post_call(Server.applicants.merger(okafor.id, marsh.names))
  }
}

// Each of these plays a scene twice, changing only the secret, and fails if an outsider's replies
// differ.
test "a teacher can't tell whether an appeal has been lodged" {
  set_time_limit(5m)
  two_worlds.run(
    play,
    worlds => {
      (school, bens) = staffed_appeal()
      lodging = registrars_calls(school, bens)[0]
      _ = worlds.secretly(
        owner: school.registrar,
        outsiders: [school.di.client, anonymous()],
        () => school.registrar.post_call(lodging),
      )

      // A gap in the ids would show here.
      _ = scene.add_panel(school.registrar, "Ash", monday, "14:00", "15:00", ["Eve Lim"])
      pry(school, bens, school.di)
    },
    except: ["POST /_calls/account/sign_in"],
  )
}

test "a hearing's chair can't tell that their colleague has declared the family" {
  set_time_limit(5m)
  two_worlds.run(
    play,
    worlds => {
      (school, bens) = staffed_appeal()
      declaring = school.di.declaring("Marsh")
      _ = worlds.secretly(
        owner: school.di.client,
        outsiders: [school.bo.client, anonymous()],
        () => school.di.client.post_call(declaring),
      )
      pry(school, bens, school.bo)
    },
    except: ["POST /_calls/account/sign_in"],
  )
}
