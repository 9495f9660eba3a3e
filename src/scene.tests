// A small school on a running server, and what its people do, for the scenes.
import calls { Edit, ExportCall, Seen }
import tasks
import test_tabs { css }
import server/scenarios { Reply, TestClient, move_clock }
import ../share/appeal_seat { AppealSeat }
import ../share/duty { Duty }
import ./account { signed_in }
import ./appeals { Booking, Filling, Hearing }
import ./applicants { NewApplicant }
import ./board
import ./colleague { Cap, Profile }
import ./connections
import ./people { invited, listed }
import ./places
import ./round
import ./school_time { slot, Slot }
import ./sitting { Details, Sitting }
import ./timetable

// ## The school

pub data Teacher { client: TestClient, id: Text }

// Ann, Bo and Cy are senior, and Di and Ed aren't. All three panels are for maths.
pub data School {
  registrar: TestClient,
  ann: Teacher,
  bo: Teacher,
  cy: Teacher,
  di: Teacher,
  ed: Teacher,
  oak: Sitting,
  elm: Sitting,
  yew: Sitting,
}

data Plan { slot: Slot, children: List<Text> = [], parents: Text? = none }

// Everyone teaches maths and has a cap of 3, unless this is told otherwise. The panels and the
// people are added out of order, so that a list which isn't sorted shows up.
fn set_up(oak: Plan, yew: Plan, elm: Plan, cap: Cap = 3, teach_english: [Str] = []) -> School {
  registrar = signed_in("registrar")
  [ed, ann, bo, cy, di] = ["Ed", "Ann", "Bo", "Cy", "Di"].map(name => {
    (client, id) = invited(Profile {
      name,
      subject: if teach_english.has(name) { :english } else { :maths },
      is_senior: name is "Ann" | "Bo" | "Cy",
      cap,
    })

    Teacher { client, id }
  }) else never

  school = School {
    elm: add_empty_panel(registrar, "Elm", elm.slot),
    yew: add_empty_panel(registrar, "Yew", yew.slot),
    oak: add_empty_panel(registrar, "Oak", oak.slot),
    registrar,
    ann,
    bo,
    cy,
    di,
    ed,
  }

  for (panel, plan) in [(school.oak, oak), (school.yew, yew), (school.elm, elm)] {
    for name in plan.children {
      registrar.send(Server.applicants.add(panel.id, child(name, parents: plan.parents)))
    }
  }

  school
}

// Scenes start on Monday 1 March. This is the Monday after.
pub const monday = "2027-03-08"

// Oak, Yew and Elm are on successive days, starting tomorrow, and only Oak has a child.
pub fn quiet_school() -> School {
  set_up(
    oak: Plan {
      slot: slot("2027-03-02", "09:00", "10:00"),
      children: ["Ben Marsh"],
      parents: "Pat",
    },
    yew: Plan { slot: slot("2027-03-03", "09:00", "10:00") },
    elm: Plan { slot: slot("2027-03-04", "09:00", "10:00") },
  )
}

// Plenty is refused here. Oak and Elm overlap, Ada's twin is on Yew, only Ann and Di teach maths,
// and each cap is 2.
pub fn open_school() -> School {
  set_up(
    oak: Plan { slot: slot("2027-03-02", "09:00", "11:00"), children: ["Ada Okafor", "Ben Marsh"] },
    yew: Plan { slot: slot("2027-03-03", "09:00", "10:00"), children: ["Obi Okafor"] },
    elm: Plan { slot: slot("2027-03-02", "10:00", "12:00"), children: ["Cal Singh"] },
    cap: 2,
    teach_english: ["Bo", "Cy", "Ed"],
  )
}

// Ben's sister was entered as Zara Marsch. Elm runs for the second of Oak's two hours.
pub fn misspelt_school() -> School {
  set_up(
    oak: Plan {
      slot: slot("2027-03-02", "09:00", "11:00"),
      children: ["Ben Marsh"],
      parents: "Pat",
    },
    yew: Plan {
      slot: slot("2027-03-03", "09:00", "10:00"),
      children: ["Zara Marsch"],
      parents: "Pat",
    },
    elm: Plan { slot: slot("2027-03-02", "10:00", "11:00") },
  )
}

// The panels are next week, and Elm has room for one more child. Ann chairs Oak, and Bo chairs Yew.
pub fn crowded_school() -> School {
  eleven = List.filled_by(11, n => "Kit Other{n}")
  school = set_up(
    oak: Plan { slot: slot(monday, "09:00", "10:00"), children: ["Ben Marsh", "Ada Okafor"] },
    yew: Plan { slot: slot("2027-03-09", "09:00", "10:00"), children: ["Cal Singh"] },
    elm: Plan { slot: slot("2027-03-10", "09:00", "10:00"), children: eleven },
  )

  school.ann.takes(school.oak, :chair)
  school.bo.takes(school.yew, :chair)
  school
}

// It's 08:00 on Wednesday 3 March, and Ann chaired Oak alone yesterday. Ben's appeal is to be heard
// on Monday, at a time that overlaps Yew and ends as Elm begins.
pub fn appealing_school() -> (School, Hearing) {
  school = set_up(
    oak: Plan {
      slot: slot("2027-03-02", "09:00", "11:00"),
      children: ["Ben Marsh", "Ada Okafor"],
      parents: "Pat",
    },
    yew: Plan { slot: slot(monday, "09:00", "10:00"), children: ["Cal Singh"] },
    elm: Plan { slot: slot(monday, "10:30", "11:30"), children: ["Dev Rao"] },
  )

  school.ann.takes(school.oak, :chair)
  move_clock(47h)
  bens = school.lodges(school.oak, "Ben Marsh", booking(monday, "09:30", "10:30"))
  (school, bens)
}

// Bo chairs Ben's appeal, with Di.
pub fn staffed_appeal() -> (School, Hearing) {
  (school, bens) = appealing_school()
  school.appoints(school.bo, bens, :chair)
  school.appoints(school.di, bens, :colleague)
  (school, bens)
}

// ## Staff, panels and children

pub fn School.edits_profile(self, name: Str, make_edit: fn(edit Profile)) {
  person = listed(@registrar, name)
  var profile = copy person.profile
  make_edit(edit profile)
  _ = @registrar.send(Server.people.update(person.id, Edit.of(person.profile, profile)))
}

fn add_empty_panel(registrar: TestClient, name: Str, at: Slot) -> Sitting {
  details = Details { name, subject: :maths, room: "Hall", slot: at }
  Sitting { id: registrar.send(Server.timetable.add(details)), details }
}

pub fn add_panel(
  registrar: TestClient,
  name: Str,
  day: Str,
  from: Str,
  to: Str,
  children: [Str],
) -> Sitting {
  panel = add_empty_panel(registrar, name, slot(day, from, to))
  for full_name in children {
    registrar.send(Server.applicants.add(panel.id, child(full_name)))
  }

  panel
}

// Ben Marsh's parents are "Pat Marsh", unless they're given.
pub fn child(full_name: Str, parents: Text? = none) -> NewApplicant {
  (first_name, some(surname)) = full_name.cut(' ') else never
  NewApplicant { first_name, surname, parents: parents else "Pat {surname}" }
}

pub fn School.child_id(self, name: Str, panel: Sitting) -> Int {
  group = @registrar.send(Server.applicants.group(panel.id))
  group.first_where(it => it.name == name)?.id else never
}

pub fn rescheduling(panel: Sitting, day: Str, from: Str, to: Str) -> ExportCall<Details> {
  details = Details { ..panel.details, slot: slot(day, from, to) }
  Server.timetable.update(panel.id, Edit.of(panel.details, details))
}

// Gives Oak a date in the next week.
pub fn put_off_oak(school: School) {
  _ = school.registrar.send(rescheduling(school.oak, "2027-03-09", "09:00", "11:00"))
}

pub fn clear_round(registrar: TestClient) {
  registrar.send(Server.round.clear(Seen.of(registrar.send(Server.round.current()))))
}

// ## Places and declarations

pub fn sign_up_call(person: Teacher, panel: Sitting, duty: Duty) -> ExportCall<()> {
  Server.places.sign_up(person.id, Seen.of(panel), duty)
}

pub fn Teacher.takes(self, panel: Sitting, duty: Duty) {
  @client.send(sign_up_call(self, panel, duty))
}

pub fn Teacher.gives_up(self, panel: Sitting) { @client.send(Server.places.give_up(@id, panel.id)) }

// Each is like "Oak, observer", and the earliest is first.
pub fn Teacher.places(self) -> List<Text> {
  @client.send(Server.board.mine()).own.map(it => "{it.sitting.details.name}, {it.duty.noun}")
}

pub fn Teacher.declaring(self, surname: Str, note: Str = "") -> ExportCall<()> {
  families = @client.send(Server.connections.families())
  Server.connections.declare(families.first_where(it => it.surname == surname)?.id else never, note)
}

pub fn Teacher.declares(self, surname: Str) { @client.send(@declaring(surname)) }

// ## Appeals

pub fn booking(day: Str, from: Str, to: Str) -> Booking {
  Booking { room: "Study", slot: slot(day, from, to) }
}

pub fn School.lodges(self, panel: Sitting, name: Str, booking: Booking) -> Hearing {
  id = @child_id(name, panel)
  @registrar.send(Server.appeals.lodge(id, booking))
  Hearing { id, booking }
}

pub fn School.moves_hearing(self, hearing: Hearing, to: Booking) -> Hearing {
  moving = Server.appeals.move(hearing.id, Edit.of(hearing.booking, to))
  Hearing { id: hearing.id, booking: @registrar.send(moving) }
}

pub fn appointing(person: Teacher, hearing: Hearing, seat: AppealSeat) -> ExportCall<()> {
  Server.appeals.appoint(person.id, Seen.of(hearing), seat)
}

pub fn School.appoints(self, person: Teacher, hearing: Hearing, seat: AppealSeat) {
  @registrar.send(appointing(person, hearing, seat))
}

// What the registrar is shown of a hearing's chair, and of its colleague.
pub fn School.seats_on(self, hearing: Hearing) -> (Text, Text) {
  appeal =
    @registrar.send(Server.appeals.list()).first_where(it => it.hearing.id == hearing.id) else never
  (describe(appeal.chair), describe(appeal.colleague))
}

fn describe(filling: Filling) -> Text {
  match filling {
    :held(member) => member.name
    :open(members) => "offers {members.map(it => copy it.name).join(" ")}"
    :wrong_time => "wrong time"
    :nobody_qualifies => "nobody"
  }
}

// ## Races and the grid

// Sends the requests together, and checks their replies in each order that they could arrive in.
pub fn race(requests: [(TestClient, ExportCall<()>)], check_replies: fn([Reply])) {
  simulate(only: [], () => {
    check_replies(tasks.map_index(requests.size, i => requests[i].0.post_call(requests[i].1)))
  })
}

pub fn statuses(replies: [Reply]) -> List<Int> { replies.map(reply => Int(reply.status())) }

// The grid's cell whose label begins with this, such as "Ann, Oak".
pub fn square(label: Str) -> Text { css("td[aria-label^='{label}']") }
