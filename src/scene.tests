// A small school on a running server, for the scenes.
import calls { Edit, ExportCall, Seen }
import server/scenarios { TestClient, move_clock }
import ../share/appeal_seat { AppealSeat }
import ../share/duty { Duty }
import ../share/subject { Subject }
import ./account { signed_in }
import ./appeals { Booking, Filling, Hearing }
import ./applicants { NewApplicant }
import ./board
import ./colleague { Cap, Profile }
import ./connections
import ./people { invited }
import ./places
import ./school_time { slot }
import ./sitting { Details, Sitting }
import ./timetable

pub data Teacher { client: TestClient, id: Text }

// Ann, Bo and Cy are senior, and Di and Ed aren't. Ann and Di teach maths, and each cap is 2.
// All three panels are for maths. Oak and Elm overlap tomorrow, and Yew is the day after.
// Oak has Ada Okafor and Ben Marsh, Elm has Cal Singh, and Yew has Ada's twin, Obi.
pub data School {
  registrar: TestClient,
  ann: Teacher,
  bo: Teacher,
  cy: Teacher,
  di: Teacher,
  ed: Teacher,
  oak: Sitting,
  elm: Sitting,
  yew: Sitting,
}

pub fn open_school() -> School {
  registrar = signed_in("registrar")

  // These are added out of order, so that a list which isn't sorted shows up.
  yew = add_panel(registrar, "Yew", "2027-03-03", "09:00", "10:00", ["Obi Okafor"])
  oak = add_panel(registrar, "Oak", "2027-03-02", "09:00", "11:00", ["Ada Okafor", "Ben Marsh"])
  elm = add_panel(registrar, "Elm", "2027-03-02", "10:00", "12:00", ["Cal Singh"])
  School {
    ed: teacher("Ed", :english, is_senior: false),
    ann: teacher("Ann", :maths, is_senior: true),
    bo: teacher("Bo", :english, is_senior: true),
    cy: teacher("Cy", :english, is_senior: true),
    di: teacher("Di", :maths, is_senior: false),
    registrar,
    oak,
    elm,
    yew,
  }
}

// The same people, who here all teach maths and have a cap of 3, unless Ann is given another.
// Oak has Ben Marsh, and Yew has his sister, who was entered as Zara Marsch. Elm has nobody yet,
// and runs for the second of Oak's two hours.
pub fn misspelt_school(anns_cap: Cap = 3) -> School {
  registrar = signed_in("registrar")
  oak = add_panel(registrar, "Oak", "2027-03-02", "09:00", "11:00", [])
  elm = add_panel(registrar, "Elm", "2027-03-02", "10:00", "11:00", [])
  yew = add_panel(registrar, "Yew", "2027-03-03", "09:00", "10:00", [])
  registrar.send(Server.applicants.add(oak.id, pats_child("Ben Marsh")))
  registrar.send(Server.applicants.add(yew.id, pats_child("Zara Marsch")))
  School {
    ann: teacher("Ann", :maths, is_senior: true, cap: anns_cap),
    bo: teacher("Bo", :maths, is_senior: true, cap: 3),
    cy: teacher("Cy", :maths, is_senior: true, cap: 3),
    di: teacher("Di", :maths, is_senior: false, cap: 3),
    ed: teacher("Ed", :maths, is_senior: false, cap: 3),
    registrar,
    oak,
    elm,
    yew,
  }
}

// The same people again. Oak, Yew and Elm run from 09:00 to 10:00 on successive days, starting
// tomorrow. Oak sees Ben Marsh, and the others have nobody yet.
pub fn quiet_school(dis_cap: Cap = 3) -> School {
  registrar = signed_in("registrar")
  oak = add_panel(registrar, "Oak", "2027-03-02", "09:00", "10:00", [])
  registrar.send(Server.applicants.add(oak.id, pats_child("Ben Marsh")))
  School {
    yew: add_panel(registrar, "Yew", "2027-03-03", "09:00", "10:00", []),
    elm: add_panel(registrar, "Elm", "2027-03-04", "09:00", "10:00", []),
    ann: teacher("Ann", :maths, is_senior: true, cap: 3),
    bo: teacher("Bo", :maths, is_senior: true, cap: 3),
    cy: teacher("Cy", :maths, is_senior: true, cap: 3),
    di: teacher("Di", :maths, is_senior: false, cap: dis_cap),
    ed: teacher("Ed", :maths, is_senior: false, cap: 3),
    registrar,
    oak,
  }
}

pub const monday = "2027-03-08"

// The same people again, at 08:00 on Wednesday 3 March. Ann chaired Oak alone yesterday, which had
// Ben Marsh and Ada Okafor. On Monday, Yew sees Cal Singh from 09:00 to 10:00, and Elm sees Dev Rao
// from 10:30 to 11:30. Ben's appeal is to be heard between 09:30 and 10:30.
pub fn appealing_school() -> (School, Hearing) {
  registrar = signed_in("registrar")
  oak = add_panel(registrar, "Oak", "2027-03-02", "09:00", "11:00", [])
  for name in ["Ben Marsh", "Ada Okafor"] {
    registrar.send(Server.applicants.add(oak.id, pats_child(name)))
  }

  school = School {
    ann: teacher("Ann", :maths, is_senior: true, cap: 3),
    bo: teacher("Bo", :maths, is_senior: true, cap: 3),
    cy: teacher("Cy", :maths, is_senior: true, cap: 3),
    di: teacher("Di", :maths, is_senior: false, cap: 3),
    ed: teacher("Ed", :maths, is_senior: false, cap: 3),
    yew: add_panel(registrar, "Yew", monday, "09:00", "10:00", ["Cal Singh"]),
    elm: add_panel(registrar, "Elm", monday, "10:30", "11:30", ["Dev Rao"]),
    registrar,
    oak,
  }

  school.ann.takes(oak, :chair)
  move_clock(47h)
  bens = school.lodges(oak, "Ben Marsh", booking(monday, "09:30", "10:30"))
  (school, bens)
}

// The same people again. Next week, from 09:00 to 10:00, Oak sees Ben Marsh and Ada Okafor on
// Monday, Yew sees Cal Singh on Tuesday, and Elm sees 11 others on Wednesday. Ann chairs Oak, and
// Bo chairs Yew.
pub fn crowded_school() -> School {
  registrar = signed_in("registrar")
  eleven = List.filled_by(11, n => "Kit Other{n}")
  school = School {
    elm: add_panel(registrar, "Elm", "2027-03-10", "09:00", "10:00", eleven.map(it => it[..])),
    oak: add_panel(registrar, "Oak", monday, "09:00", "10:00", ["Ben Marsh", "Ada Okafor"]),
    yew: add_panel(registrar, "Yew", "2027-03-09", "09:00", "10:00", ["Cal Singh"]),
    ann: teacher("Ann", :maths, is_senior: true, cap: 3),
    bo: teacher("Bo", :maths, is_senior: true, cap: 3),
    cy: teacher("Cy", :maths, is_senior: true, cap: 3),
    di: teacher("Di", :maths, is_senior: false, cap: 3),
    ed: teacher("Ed", :maths, is_senior: false, cap: 3),
    registrar,
  }

  school.ann.takes(school.oak, :chair)
  school.bo.takes(school.yew, :chair)
  school
}

pub fn booking(day: Str, from: Str, to: Str) -> Booking {
  Booking { room: "Study", slot: slot(day, from, to) }
}

pub fn School.lodges(self, panel: Sitting, name: Str, booking: Booking) -> Hearing {
  group = @registrar.send(Server.applicants.group(panel.id))
  id = group.first_where(it => it.name == name)?.id else never
  @registrar.send(Server.appeals.lodge(id, booking))
  Hearing { id, booking }
}

pub fn School.moves(self, hearing: Hearing, to: Booking) -> Hearing {
  moving_it = Server.appeals.move(hearing.id, Edit.of(hearing.booking, to))
  Hearing { id: hearing.id, booking: @registrar.send(moving_it) }
}

pub fn appointing(person: Teacher, hearing: Hearing, seat: AppealSeat) -> ExportCall<()> {
  Server.appeals.appoint(person.id, Seen.of(hearing), seat)
}

pub fn School.appoints(self, person: Teacher, hearing: Hearing, seat: AppealSeat) {
  @registrar.send(appointing(person, hearing, seat))
}

// What the registrar is shown of a hearing's chair, and of its colleague.
pub fn School.seats_on(self, hearing: Hearing) -> (Text, Text) {
  listed =
    @registrar.send(Server.appeals.list()).first_where(it => it.hearing.id == hearing.id) else never
  (describe(listed.chair), describe(listed.colleague))
}

fn describe(filling: Filling) -> Text {
  match filling {
    :held(member) => member.name
    :open(members) => "offers {members.map(it => copy it.name).join(" ")}"
    :wrong_time => "wrong time"
    :nobody_qualifies => "nobody"
  }
}

// Bo chairs Ben's appeal, with Di.
pub fn staffed_appeal() -> (School, Hearing) {
  (school, bens) = appealing_school()
  school.appoints(school.bo, bens, :chair)
  school.appoints(school.di, bens, :colleague)
  (school, bens)
}

fn teacher(name: Str, subject: Subject, is_senior: Bool, cap: Cap = 2) -> Teacher {
  (client, id) = invited(Profile { name, subject, is_senior, cap })
  Teacher { client, id }
}

pub fn add_panel(
  registrar: TestClient,
  name: Str,
  day: Str,
  from: Str,
  to: Str,
  children: [Str],
) -> Sitting {
  details = Details { name, subject: :maths, room: "Hall", slot: slot(day, from, to) }
  id = registrar.send(Server.timetable.add(details))
  for full_name in children { registrar.send(Server.applicants.add(id, child(full_name))) }
  Sitting { id, details }
}

pub fn child(full_name: Str) -> NewApplicant {
  (first_name, some(surname)) = full_name.cut(' ') else never
  NewApplicant { first_name, surname, parents: "Pat {surname}" }
}

pub fn pats_child(full_name: Str) -> NewApplicant {
  NewApplicant { ..child(full_name), parents: "Pat" }
}

// Gives Oak a date in the next week.
pub fn put_off_oak(school: School) {
  was = school.oak.details
  details = Details { ..was, slot: slot("2027-03-09", "09:00", "11:00") }
  _ = school.registrar.send(Server.timetable.update(school.oak.id, Edit.of(was, details)))
}

pub fn moving(panel: Sitting, day: Str, from: Str, to: Str) -> ExportCall<Details> {
  details = Details { ..panel.details, slot: slot(day, from, to) }
  Server.timetable.update(panel.id, Edit.of(panel.details, details))
}

pub fn sign_up_call(person: Teacher, panel: Sitting, duty: Duty) -> ExportCall<()> {
  Server.places.sign_up(person.id, Seen.of(panel), duty)
}

pub fn Teacher.takes(self, panel: Sitting, duty: Duty) {
  @client.send(sign_up_call(self, panel, duty))
}

pub fn Teacher.gives_up(self, panel: Sitting) { @client.send(Server.places.give_up(@id, panel.id)) }

// Each is like "Oak, observer", and the earliest is first.
pub fn Teacher.places(self) -> List<Text> {
  @client.send(Server.board.mine()).own.map(it => "{it.sitting.details.name}, {it.duty.noun}")
}

pub fn Teacher.declaring(self, surname: Str, note: Str = "") -> ExportCall<()> {
  families = @client.send(Server.connections.families())
  Server.connections.declare(families.first_where(it => it.surname == surname)?.id else never, note)
}

pub fn Teacher.declares(self, surname: Str) { @client.send(@declaring(surname)) }
