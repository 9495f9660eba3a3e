// Plays generated weeks on the real server beside the model in model.tests. They have to agree on
// which calls succeed, on the grid, the appeals and the alerts after each, and on the teachers'
// boards at the end.
import calls { Edit, Seen }
import server/scenarios { Reply, TestClient, move_clock }
import ../share/appeal_seat { AppealSeat }
import ../share/duty { Duty }
import ../share/subject { Subject }
import ./account { signed_in }
import ./alerts
import ./appeals { Booking, Filling, Hearing }
import ./applicants { ListedFamily }
import ./board
import ./busy_times
import ./colleague { Profile }
import ./connections
import ./grid { Cell, Grid }
import ./main { play }
import ./model {
  AppealStep, Case, Child, Group, Kin, Loss, Model, PersonEdit, Plan, Seat, Place, Step, Time,
  Warning, Who, Word,
}
import ./people
import ./places
import ./scene { Teacher }
import ./school_time { Slot }
import ./sitting { Details, Sitting }
import ./state { Family }
import ./timetable

// The server's side. Each list is in the order of the model's cases.
data Week {
  registrar: TestClient,
  staff: List<Teacher>,
  panel_ids: List<Int>,
  family_ids: List<Int>,
  child_ids: List<Int> = Child.all.map(_ => 0),  // as each was when it last tried to appeal
  model: Model = Model {},
}

fn begin_week() -> Week {
  school = scene.open_school()
  ash = scene.add_panel(school.registrar, "Ash", "2027-03-02", "11:00", "13:00", ["Dev Singh"])
  families = school.registrar.send(Server.applicants.families())
  Week {
    registrar: school.registrar,
    staff: [school.ann, school.bo, school.cy, school.di, school.ed],
    panel_ids: [ash.id, school.elm.id, school.oak.id, school.yew.id],
    family_ids: families.sorted_by(family => Int(kin_named(family.names.surname))).map(it => it.id),
  }
}

fn who_named(name: Str) -> Who { Who.from_name(name.lower_ascii()) else never }
fn kin_named(name: Str) -> Kin { Kin.from_name(name.lower_ascii()) else never }
fn group_named(name: Str) -> Group { Group.from_name(name.lower_ascii()) else never }

fn slot_at(time: Time) -> Slot {
  school_time.slot("2027-03-0{time.day}", "{time.from.zero_pad(2)}:00", "{time.to}:00")
}

fn subject(is_maths: Bool) -> Subject {
  if is_maths { :maths } else { :english }
}

fn details(group: Group, plan: Plan) -> Details {
  Details {
    name: group.title,
    subject: subject(plan.is_maths),
    room: "Hall",
    slot: slot_at(plan.time),
  }
}

fn Week.id(self, who: Who) -> Text { @staff[Int(who)].id }

fn Week.sitting(self, group: Group) -> Sitting {
  Sitting { id: @panel_ids[Int(group)], details: details(group, @model.plan(group)) }
}

fn Week.family(self, kin: Kin) -> ListedFamily {
  id = @family_ids[Int(@model.family(kin))]
  @registrar.send(Server.applicants.families()).first_where(it => it.id == id) else never
}

fn Week.id_if_listed(self, child: Child) -> Int? {
  group = try @model.group_of(child)
  position = @model.plan(group).children.find(child) else never
  @registrar.send(Server.applicants.group(@sitting(group).id))[position].id
}

fn refusal_in(reply: Reply) -> Text? {
  expect reply.status() is 200 | 400
  if reply.status() == 200 { none } else { reply.text_at("message") }
}

// Returns the words of the refusal, if there is one.
fn Week.send(edit self, step: Step, is_by_registrar: Bool) -> Text? {
  call = match step {
    :sign_up(place) =>
      Server.places.sign_up(@id(place.who), Seen.of(@sitting(place.group)), place.duty)
    :move(from, to) =>
      Server.places.move(@id(to.who), @sitting(from).id, Seen.of(@sitting(to.group)), to.duty)
    :give_up(who, group) => Server.places.give_up(@id(who), @sitting(group).id)
    // This keeps to a family's first id, as a screen that was opened before a merge would.
    :declare(_, kin) => Server.connections.declare(@family_ids[Int(kin)], kin.name)
    :mark_busy(_, time) => Server.busy_times.add(slot_at(time))
    :clear_busy(_, time) => Server.busy_times.remove(slot_at(time))
    :strike_out(who, kin) => {
      row = @registrar.send(Server.alerts.declarations())
        .first_where(it => it.declarer_id == @id(who) and it.family_id == @family(kin).id)
      Server.alerts.strike_out(Seen.of(row else return none))
    }
    :stand_in(who, group) => Server.places.record_stand_in(@id(who), @sitting(group).id)
    :dismiss_oldest_alert =>
      Server.alerts.dismiss(@registrar.send(Server.alerts.waiting()).last()?.id else 0)
    :pass_time => return none
    :edit_person(who, change) => return @edit_person(who, change)
    :disable_and_enable(who) => return @disable_and_enable(who)
    :reschedule(group, time) => return @edit_panel(group, Plan { ..@model.plan(group), time })
    :switch_subject(group) => {
      plan = @model.plan(group)
      return @edit_panel(group, Plan { ..plan, is_maths: not plan.is_maths })
    }
    :add_child(group, child) => {
      full_name = "{child.first_name()} {@family(child.kin).names.surname}"
      Server.applicants.add(@sitting(group).id, scene.child(full_name))
    }
    :move_child(child, to) => {
      from = @sitting(@model.group_of(child) else to)
      Server.applicants.move(@id_if_listed(child) else 0, from.id, Seen.of(@sitting(to)))
    }
    :remove_first_child(group) => {
      children = @registrar.send(Server.applicants.group(@sitting(group).id))
      Server.applicants.remove(@sitting(group).id, children.first()?.id else 0)
    }
    :delete_and_add_again(group) => return @delete_and_add_again(group)
    :correct_family(from, to) => return @correct_family(@family(from), @family(to).names)
    :appeal(appeal_step) => return @send_appeal_step(appeal_step)
  }

  sender: Who? = match step {
    :sign_up(place) | :move(_, place) if not is_by_registrar => place.who
    :give_up(who, _) if not is_by_registrar => who
    :declare(who, _) | :mark_busy(who, _) | :clear_busy(who, _) => who
    else => none
  }

  client = if sender is some(who) { @staff[Int(who)].client } else { @registrar }
  refusal_in(client.post_call(call))
}

fn booking_at(time: Time) -> Booking { Booking { room: "Study", slot: slot_at(time) } }

fn Week.child_with(self, id: Int) -> Child { Child.all[@child_ids.find(id) else never] }

fn Week.hearing(self, child: Child) -> Hearing {
  Hearing { id: @child_ids[Int(child)], booking: booking_at(@model.hearing(child) else :last) }
}

fn Week.send_appeal_step(edit self, step: AppealStep) -> Text? {
  if step is :lodge(case) and @id_if_listed(case.child) is some(id) {
    @child_ids[Int(case.child)] = id
  }

  reply = match step {
    :lodge(case) =>
      @registrar.post_call(Server.appeals.lodge(@hearing(case.child).id, booking_at(case.time)))
    :move(case) => {
      was = @hearing(case.child)
      @registrar.post_call(Server.appeals.move(was.id, Edit.of(was.booking, booking_at(case.time))))
    }
    :withdraw(child) => @registrar.post_call(Server.appeals.withdraw(Seen.of(@hearing(child))))
    :appoint(Seat { who, child, role }) =>
      @registrar.post_call(Server.appeals.appoint(@id(who), Seen.of(@hearing(child)), role))
    :empty(Seat { who, child, role }) =>
      @registrar.post_call(Server.appeals.empty_seat(@id(who), @hearing(child).id, role))
  }

  is_missing = match step {
    :lodge(case) => @model.group_of(case.child) is none
    :move(Case { child, .. })
      | :withdraw(child)
      | :appoint(Seat { child, .. })
      | :empty(Seat { child, .. }) => @model.hearing(child) is none
  }

  expect (reply.status() == 404) == is_missing
  if is_missing { reply.text_at("message") } else { refusal_in(reply) }
}

fn Week.edit_person(self, who: Who, change: PersonEdit) -> Text? {
  was = @staff[Int(who)].client.send(Server.board.mine()).profile
  person = @model.person(who).after(change)
  profile = Profile {
    name: was.name,
    subject: subject(person.teaches_maths),
    is_senior: person.is_senior,
    cap: person.cap,
    is_on_roster: person.is_on_roster,
  }

  refusal_in(@registrar.post_call(Server.people.update(@id(who), Edit.of(was, profile))))
}

fn Week.disable_and_enable(edit self, who: Who) -> Text? {
  @registrar.send(Server.people.disable(@id(who)))
  refusal = refusal_in(@registrar.post_call(Server.people.enable(@id(who))))
  @staff[Int(who)].client = signed_in(who.name)
  refusal
}

fn Week.edit_panel(self, group: Group, plan: Plan) -> Text? {
  was = @sitting(group)
  change = Edit.of(was.details, details(group, plan))
  refusal_in(@registrar.post_call(Server.timetable.update(was.id, change)))
}

fn Week.delete_and_add_again(edit self, group: Group) -> Text? {
  seen = Seen.of(@registrar.send(Server.timetable.one(@sitting(group).id)))
  refusal = refusal_in(@registrar.post_call(Server.timetable.delete(seen)))
  if refusal is none {
    @panel_ids[Int(group)] = @registrar.send(Server.timetable.add(details(group, model.new_plan)))
  }

  refusal
}

fn Week.correct_family(self, family: ListedFamily, names: Family) -> Text? {
  if @registrar.send(Server.applicants.merger(family.id, names)) is some(merger) {
    return refusal_in(@registrar.post_call(Server.applicants.merge(Seen.of(merger))))
  }

  change = Edit.of(family.names, names)
  refusal_in(@registrar.post_call(Server.applicants.correct_family(family.id, change)))
}

fn Week.play(edit self, step: Step, is_by_registrar: Bool = false) {
  next = @model.after(step)
  refusal = @send(step, is_by_registrar)
  expect (step, refusal is none) == (step, next is not none)
  if refusal is some(words) { check_advice(words, step, @model) }
  if next is some(changed) {
    if changed.hour > @model.hour { move_clock(1h * (changed.hour - @model.hour)) }
    @model = changed
  }

  @compare_alerts()
  @compare_grid()
  if step is :appeal(_) or not @model.cases.is_empty() { @compare_appeals() }
  if step is :correct_family(_, _) | :declare(_, _) { @compare_register() }
}

// If a refusal says to release a place, then releasing those that can be released has to be enough.
fn check_advice(words: Str, step: Step, model: Model) {
  if not words.contains("Release") and not words.contains("give it up") { return }
  released = Model { ..model, places: model.places.filter(place => model.has_begun(place.group)) }
  expect (step, words, released.after(step) is not none) == (step, words, true)
}

fn Week.compare_alerts(self) {
  shown = @registrar.send(Server.alerts.waiting()).map(alert => Warning {
    who: who_named(alert.colleague),
    kin: if alert.cause is :declared(surname) { kin_named(surname) } else { none },
    seats: alert.seats
      .map(it => Seat {
        who: who_named(alert.colleague),
        child: @child_with(it.child_id),
        role: it.seat,
      })
      .sorted_by(seat => Int(seat.child)),
    losses: alert.effects
      .map(it => Loss {
        group: group_named(it.panel_name),
        released: it.released,
        had_sat: it.had_sat,
        shortage: it.shortage,
      })
      .sorted_by(loss => Int(loss.group)),
  })

  expect shown == @model.alerts.reversed()
}

fn Week.compare_register(self) {
  rows = @registrar.send(Server.alerts.declarations()).sorted_by(row => row.made_at)
  shown = rows.map(row => Word {
    who: who_named(row.declarer),
    kin: kin_named(row.family.cut(' ').0),
    note: row.note,
  })

  expect shown == @model.known
}

// This is in lower case, and has the surname of any family that theirs was merged into.
fn Week.name_of(self, child: Child) -> Text {
  "{child.first_name().lower_ascii()} {@model.family(child.kin).name}"
}

fn Week.compare_grid(self) {
  Grid { columns, rows, needs } = @registrar.send(Server.grid.whole())
  short = @model.cases.filter(case => @model.seats.count(seat => seat.child == case.child) < 2)
  expect needs.size == short.size
  expect needs.count(need => need is :rehearing) == short.count(it => @model.is_heard(it.child))
  expect columns.size == Group.all.size
  listed =
    Who.all.filter(who => @model.person(who).is_on_roster or @model.met.any(it => it.0 == who))
  expect rows.map(row => (who_named(row.profile.name), row.load)).sorted_by(it => Int(it.0))
    == listed.map(who => (who, @model.load(who)))

  for i, column in columns {
    group = group_named(column.sitting.details.name)
    expect column.sitting == @sitting(group) and column.has_begun == @model.has_begun(group)
    expect column.has_sat == @model.has_sat(group)
    expect column.applicants.map(name => name.lower_ascii())
      == @model.plan(group).children.map(child => @name_of(child))
    expect (
      column.appeal_chairs.map(it => who_named(it)),
      column.appeal_others.map(it => who_named(it)),
    ) == @model.reserve(group)
    expect column.shortage == @model.shortage(group)
    expect column.empty_duties == Duty.all.filter(duty => @model.holder(group, duty) is none)
    for row in rows {
      compare_cell(row.cells[i], @model, who_named(row.profile.name), group)
    }
  }
}

fn compare_cell(cell: Cell, model: Model, who: Who, group: Group) {
  if model.duty(who, group) is some(duty) {
    expect cell.standing == :placed(duty)
  } else {
    expect (cell.standing is :sat) == model.met.has((who, group))
  }

  expect cell.known_families.is_empty() != model.knows(who, group)
  freed = model.without_place(who, group) else model
  expect cell.offers.filter(offer => offer.obstacle is none).map(offer => offer.duty)
    == Duty.all.filter(duty => freed.with_place(Place { who, group, duty }) is not none)
}

fn Week.compare_appeals(self) {
  listed = @registrar.send(Server.appeals.list())
  expect listed.size == @model.cases.size
  starts = listed.map(it => (it.hearing.booking.slot.day, it.hearing.booking.slot.from))
  expect starts == starts.sorted()
  for appeal in listed {
    child = @child_with(appeal.hearing.id)
    expect appeal.hearing == @hearing(child) and appeal.has_begun == @model.is_heard(child)
    expect appeal.child.lower_ascii() == @name_of(child)
    compare_filling(appeal.chair, @model, child, :chair)
    compare_filling(appeal.colleague, @model, child, :colleague)
  }
}

fn compare_filling(filling: Filling, model: Model, child: Child, role: AppealSeat) {
  if model.member(child, role) is some(who) {
    expect filling is :held(member) and who_named(member.name) == who
    return
  }

  offered =
    Who.all.filter(who => model.after_appeal_step(:appoint(Seat { who, child, role })) is not none)
  if not offered.is_empty() {
    expect filling is :open(members) and members.map(it => who_named(it.name)) == offered
  } else if model.suits_another_time(child, role) {
    expect filling is :wrong_time
  } else {
    expect filling is :nobody_qualifies
  }
}

fn Week.compare_board(self, who: Who) {
  mine = @staff[Int(who)].client.send(Server.board.mine())
  expect mine.seats.map(it => (it.hearing, it.seat)).sorted_by(it => it.0.id)
    == @model.seats
      .filter(it => it.who == who)
      .map(it => (@hearing(it.child), it.role))
      .sorted_by(it => it.0.id)
  expect mine.own.size == @model.held(who) and mine.load == @model.load(who)
  for place in mine.own {
    group = group_named(place.sitting.details.name)
    expect place.duty == @model.duty(who, group)
    if not place.has_begun {
      @compare_destinations(Place { who, group, duty: place.duty })
    }
  }

  expect mine.coming.size == Group.all.count(group => not @model.has_begun(group))
  for panel in mine.coming {
    group = group_named(panel.sitting.details.name)
    for place in panel.places {
      expect place.holder.map(it => who_named(it)) == @model.holder(group, place.duty)
      expect (place.obstacle is none)
        == (@model.with_offered_place(Place { who, group, duty: place.duty }) is not none)
    }
  }
}

fn Week.compare_destinations(self, from: Place) {
  asking = Server.places.destinations(@id(from.who), @sitting(from.group).id)
  listed = @staff[Int(from.who)].client.send(asking)
  freed = @model.without_place(from.who, from.group) else never
  for group in Group.all {
    for duty in Duty.all {
      to = Place { who: from.who, group, duty }
      expect listed.any(it => it.sitting == @sitting(group) and it.duties.has(duty))
        == (to != from and freed.with_offered_place(to) is not none)
    }
  }
}

// `wish` is a sign-up that follows the step, to show what that has opened or closed.
data Turn { step: Step, pick: u8?, wish: Place, is_by_registrar: Bool }

// The rush of sign-ups gives the later steps some places to act on.
test "the server agrees with a plain model of the brief" (rush: [Place; 12], turns: [Turn; 24])
    with scenarios {
  set_time_limit(10m)
  play(() => {
    var week = begin_week()
    for place in rush { week.play(:sign_up(place)) }
    for Turn { step, pick, wish, is_by_registrar } in turns {
      aimed = if pick is some(n) { week.model.aim(step, n) } else { none }
      week.play(aimed else step, is_by_registrar)
      week.play(:sign_up(wish), is_by_registrar)
    }

    for who in Who.all { week.compare_board(who) }
  })
}

// Among so many kinds of step, a child's move seldom meets a declaration or a panel that has sat.
test "the server agrees with the model when children keep being moved" (
  rush: [Place; 8],
  turns: [(Step, Who, Kin, Group, u8); 10],
) with scenarios {
  set_time_limit(10m)
  play(() => {
    var week = begin_week()
    for place in rush { week.play(:sign_up(place)) }
    for i, (step, who, kin, to, pick) in turns {
      if i % 3 == 0 { week.play(:declare(who, kin)) }
      if i == 6 { week.play(:pass_time) }
      if i == 8 { week.play(:reschedule(:oak, :last)) }
      week.play_aimed(step, pick)
      week.play_aimed(:move_child(:ada, to), pick)
    }

    for who in Who.all { week.compare_board(who) }
  })
}

type OakStep = take_place | change_place | leave | stand_in | put_off_again | wait_for_it

// Oak sits and is put off, and its places change hands. Everyone then turns out to know the
// Marshes.
test "the server agrees with the model on loads once a panel has been put off" (
  rush: [(Who, Duty); 4],
  turns: [(OakStep, Who, Duty, u8); 8],
  is_by_merge: Bool,
) with scenarios {
  set_time_limit(10m)
  play(() => {
    var week = begin_week()
    for (who, duty) in rush { week.play(:sign_up(Place { who, group: :oak, duty })) }
    week.play(:pass_time)
    week.play(:stand_in(turns[0].1, :oak))
    week.play(:reschedule(:oak, :late))
    for (step, who, duty, pick) in turns {
      place = Place { who, group: :oak, duty }
      match step {
        :take_place => week.play(:sign_up(place))
        :change_place => week.play_aimed(:move(:oak, place), pick)
        :leave => week.play_aimed(:give_up(who, :oak), pick)
        :stand_in => week.play(:stand_in(who, :oak))
        :put_off_again => week.play(:reschedule(:oak, :next_day))
        :wait_for_it => for _ in 0..2 { week.play(:pass_time) }
      }
    }

    for who in Who.all {
      week.play(:declare(who, if is_by_merge { :singh } else { :marsh }))
    }

    if is_by_merge { week.play(:correct_family(:singh, :marsh)) }
  })
}

data AppealTurn {
  step: Step,
  appeal_step: AppealStep,
  wishes: [Seat; 2],
  pick: u8,
  is_at_member: Bool,
}

// This week begins with Ada's and Ben's appeals lodged, for times that overlap Yew and each other.
test "the server agrees with the model once there are appeals" (
  rush: [Place; 4],
  turns: [AppealTurn; 16],
) with scenarios {
  set_time_limit(10m)
  play(() => {
    var week = begin_week()
    week.play(:sign_up(Place { who: :ann, group: :oak, duty: :chair }))
    for place in rush { week.play(:sign_up(place)) }
    for _ in 0..3 { week.play(:pass_time) }
    week.play(:appeal(:lodge(Case { child: :ada, time: :next_day })))
    week.play(:appeal(:lodge(Case { child: :ben, time: :long })))
    for AppealTurn { step, appeal_step, wishes, pick, is_at_member } in turns {
      for wish in wishes { week.play_aimed(:appeal(:appoint(wish)), pick) }
      at_member = if is_at_member { week.model.aim_at_member(step, pick) } else { none }
      week.play(at_member else step)
      week.play_aimed(:appeal(appeal_step), pick)
    }

    for who in Who.all { week.compare_board(who) }
  })
}

fn Week.play_aimed(edit self, step: Step, pick: u8) { @play(@model.aim(step, pick) else step) }
