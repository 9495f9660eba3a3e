// A plain model of the brief and of NOTES.md, which weeks.tests compares with the real server.
import ../share/appeal_seat { AppealSeat }
import ../share/duty { Duty }
import ../share/shortage { Shortage }

pub type Who = ann | bo | cy | di | ed
pub type Kin = okafor | marsh | singh

// `day` is in March, and the others are hours.
pub table Time | day: Int | from: Int | to: Int {
  early        | 2        | 9         | 11
  middle       | 2        | 10        | 12
  late         | 2        | 11        | 13
  next_day     | 3        | 9         | 10
  last         | 3        | 10        | 11
  long         | 3        | 9         | 12
}

fn Time.starts(self) -> Int { @day * 24 + @from }
fn Time.ends(self) -> Int { @day * 24 + @to }

fn Time.meets(self, other: Time) -> Bool {
  max(@starts(), other.starts()) < min(@ends(), other.ends())
}

pub table Child | full_name: Str | kin: Kin {
  ada           | "Ada Okafor"   | :okafor
  obi           | "Obi Okafor"   | :okafor
  ben           | "Ben Marsh"    | :marsh
  zara          | "Zara Marsh"   | :marsh
  cal           | "Cal Singh"    | :singh
  dev           | "Dev Singh"    | :singh
  other_ben     | "Ben Singh"    | :singh
}

pub fn Child.first_name(self) -> Text { @full_name.cut(' ').0 }

pub table Group | title: Str {
  ash           | "Ash"
  elm           | "Elm"
  oak           | "Oak"
  yew           | "Yew"
}

type SmallCap = Int where 0 <= it <= 3

pub data Person {
  is_senior: Bool,
  teaches_maths: Bool,
  cap: SmallCap = 2,
  is_on_roster: Bool = true,
}

pub data Plan { time: Time, children: List<Child>, is_maths: Bool = true }
pub data Place { who: Who, group: Group, duty: Duty }

pub data Case { child: Child, time: Time }
pub data Seat { who: Who, child: Child, role: AppealSeat }

pub type AppealStep = lodge(Case) | move(Case) | withdraw(Child) | appoint(Seat) | empty(Seat)

pub type Step =
  | sign_up(Place)
  | move(from: Group, to: Place)
  | give_up(Who, Group)
  | declare(Who, Kin)
  | mark_busy(Who, Time)
  | clear_busy(Who, Time)
  | strike_out(Who, Kin)
  | stand_in(Who, Group)
  | dismiss_oldest_alert
  | pass_time
  | edit_person(Who, PersonEdit)
  | disable_and_enable(Who)
  | reschedule(Group, Time)
  | switch_subject(Group)
  | add_child(Group, Child)
  | move_child(Child, to: Group)
  | remove_first_child(Group)
  | delete_and_add_again(Group)
  | correct_family(from: Kin, to: Kin)
  | appeal(AppealStep)

pub type PersonEdit = seniority | subject | roster | cap(SmallCap)

pub data Loss { group: Group, released: Duty?, had_sat: Bool, shortage: Shortage? }
pub data Word { who: Who, kin: Kin, note: Text }

// `kin` is none for a stand-in.
pub data Warning { who: Who, kin: Kin?, losses: List<Loss>, seats: List<Seat> }

// This begins as the school in scene.tests, with one more panel, Ash, which starts as Oak ends.
pub data Model {
  people: List<Person> = Who.all.map(who => Person {
    is_senior: who is :ann | :bo | :cy,
    teaches_maths: who is :ann | :di,
  }),
  plans: List<Plan> = [
    Plan { time: :late, children: [:dev] },
    Plan { time: :middle, children: [:cal] },
    Plan { time: :early, children: [:ada, :ben] },
    Plan { time: :next_day, children: [:obi] },
  ],
  hour: Int = 24 + 9,
  places: List<Place> = [],
  met: List<(Who, Group)> = [],  // Nothing ever leaves this list.
  sat_in: List<Place> = [],  // the places that have been held ever since their holders sat in them
  spent: List<Who> = [],  // once for each place that they sat in, and lost by declaring
  standing_in: List<(Who, Group)> = [],
  known: List<Word> = [],         // oldest first
  families: List<Kin> = Kin.all,  // what each has become
  busy: List<(Who, Time)> = [],
  alerts: List<Warning> = [],
  cases: List<Case> = [],
  seats: List<Seat> = [],
}

pub fn Model.person(self, who: Who) -> Person { @people[Int(who)] }
pub fn Model.plan(self, group: Group) -> Plan { @plans[Int(group)] }
pub fn Model.family(self, kin: Kin) -> Kin { @families[Int(kin)] }
pub fn Model.has_begun(self, group: Group) -> Bool { @hour >= @plan(group).time.starts() }
pub fn Model.has_sat(self, group: Group) -> Bool { @met.any(it => it.1 == group) }
pub fn Model.held(self, who: Who) -> Int { @places.count(place => place.who == who) }
pub fn Model.load(self, who: Who) -> Int { @held(who) + @spent.count(it => it == who) }

pub fn Model.duty(self, who: Who, group: Group) -> Duty? {
  @places.first_where(place => place.who == who and place.group == group)?.duty
}

pub fn Model.holder(self, group: Group, duty: Duty) -> Who? {
  @places.first_where(place => place.group == group and place.duty == duty)?.who
}

pub fn Model.knows(self, who: Who, group: Group) -> Bool {
  @plan(group).children.any(child => @has_declared(who, @family(child.kin)))
}

fn Model.has_declared(self, who: Who, kin: Kin) -> Bool {
  @known.any(word => word.who == who and word.kin == kin)
}

fn Model.first_names(self, kin: Kin) -> List<Text> {
  children = @plans.flat_map(plan => plan.children.filter(child => @family(child.kin) == kin))
  children.map(child => child.first_name())
}

// The senior people who could hear a group's appeals, and then the others.
pub fn Model.reserve(self, group: Group) -> (List<Who>, List<Who>) {
  free = Who.all.filter(who => {
    @person(who).is_on_roster
      and @duty(who, group) is none
      and not @met.has((who, group))
      and not @knows(who, group)
  })

  (free.filter(who => @person(who).is_senior), free.filter(who => not @person(who).is_senior))
}

pub fn Model.shortage(self, group: Group) -> Shortage? {
  (chairs, others) = @reserve(group)
  if chairs.is_empty() { return :no_chair }
  if chairs.size + others.size < 2 { :no_second } else { none }
}

// Whether a place that's held keeps every rule.
fn Model.is_fair(self, place: Place) -> Bool {
  Place { who, group, duty } = place
  (person, plan) = (@person(who), @plan(group))
  is_qualified = person.is_on_roster
    and (duty != :chair or person.is_senior)
    and (duty != :interviewer or person.teaches_maths == plan.is_maths)
  is_free = @places.count(other => other.who == who and @plan(other.group).time.meets(plan.time))
      == 1
    and not @busy.any(((other, busy)) => other == who and busy.meets(plan.time))
    and @hearings_during(who, plan.time) == 0
  (is_qualified or @has_begun(group))
    and is_free
    and not @knows(who, group)
    and @load(who) <= person.cap
}

// This stops someone from taking a place, but doesn't cost them one that they hold.
fn Model.stands_in_during(self, who: Who, time: Time) -> Bool {
  @standing_in.any(((other, group)) => other == who and @plan(group).time.meets(time))
}

// This tests all but the reserve, which a teacher isn't warned of.
pub fn Model.with_offered_place(take self, place: Place) -> Model? {
  if @has_begun(place.group) or @holder(place.group, place.duty) is not none { return none }
  if @stands_in_during(place.who, @plan(place.group).time) { return none }
  @places.push(place)
  if @is_fair(place) { self } else { none }
}

pub fn Model.with_place(take self, place: Place) -> Model? {
  placed = try @with_offered_place(place)
  if placed.shortage(place.group) is none { placed } else { none }
}

pub fn Model.without_place(take self, who: Who, group: Group) -> Model? {
  if @has_begun(group) or @duty(who, group) is none { return none }
  @places.retain(place => place.who != who or place.group != group)
  @sat_in = @sat_in.filter(place => @places.has(place))
  self
}

// An alert calls the family `shown_as`.
fn Model.declare(edit self, who: Who, kin: Kin, note: Str, shown_as: Kin) {
  if @has_declared(who, kin) { return }
  @known.push(Word { who, kin, note })
  groups = Group.all.filter(group => @plan(group).children.any(child => @family(child.kin) == kin))
  losses = groups
    .map(group => Loss {
      group,
      released: @duty(who, group),
      had_sat: @met.has((who, group)),
      shortage: @shortage(group),
    })
    .filter(loss => loss.released is not none or loss.had_sat or loss.shortage is not none)

  seats = @take_seats(@seats.filter(seat => seat.who == who and @family(seat.child.kin) == kin))
  if not losses.is_empty() or not seats.is_empty() {
    @alerts.push(Warning { who, kin: shown_as, losses, seats })
  }

  released = @places.filter(place => place.who == who and groups.has(place.group))
  @spent += released.filter(place => @sat_in.has(place)).map(_ => who)
  @places.retain(place => not released.has(place))
}

// Returns false if the families have a first name in common.
fn Model.merge(edit self, from: Kin, into: Kin) -> Bool {
  if @first_names(from).any(name => @first_names(into).has(name)) { return false }

  // The server takes people in the order that they joined.
  for who in [Who.ed, Who.ann, Who.bo, Who.cy, Who.di] {
    if @has_declared(who, from) { @declare(who, into, "never kept", into) }
    if @has_declared(who, into) { @declare(who, from, "never kept", into) }
  }

  @families = @families.map(kin => if kin == from { into } else { kin })
  for word in replace(edit @known, []) {
    kin = @family(word.kin)
    if not @has_declared(word.who, kin) { @known.push(Word { ..word, kin }) }
  }

  true
}

// The clock goes on to the next time at which a panel could begin, but never reaches the last.
fn Model.pass_time(edit self) {
  next = Time.all.first_where(time => @hour < time.starts() < Time.last.starts()) else return
  @hour = next.starts()
  sitting = @places.filter(place => @has_begun(place.group))
  @met += sitting.map(place => (place.who, place.group))
  @sat_in += sitting
}

pub fn Person.after(self, change: PersonEdit) -> Person {
  match change {
    :seniority => Person { ..self, is_senior: not @is_senior }
    :subject => Person { ..self, teaches_maths: not @teaches_maths }
    :roster => Person { ..self, is_on_roster: not @is_on_roster }
    :cap(cap) => Person { ..self, cap }
  }
}

pub const new_plan: Plan = Plan { time: :last, children: [] }

// Returns none if the step should be refused.
pub fn Model.after(take self, step: Step) -> Model? {
  match step {
    :sign_up(place) => return @with_place(place)
    :move(from, to) => return (try @without_place(to.who, from)).with_place(to)
    :give_up(who, group) => return @without_place(who, group)
    :declare(who, kin) => @declare(who, @family(kin), kin.name, @family(kin))
    :mark_busy(_, time) if time.ends() <= @hour => return none
    :mark_busy(who, time) => @busy.push((who, time))
    :clear_busy(who, time) => @busy.retain(it => it != (who, time))
    :strike_out(who, kin) => {
      family = @family(kin)
      @known.retain(word => word.who != who or word.kin != family)
    }
    :stand_in(_, group) if not @has_begun(group) and not @has_sat(group) => return none
    :stand_in(who, group) => {
      @met.push((who, group))
      if @has_begun(group) { @standing_in.push((who, group)) }
      seats = @take_seats(@seats.filter(it => it.who == who and @group_of(it.child) == group))
      if not seats.is_empty() { @alerts.push(Warning { who, kin: none, losses: [], seats }) }
    }
    :dismiss_oldest_alert => if not @alerts.is_empty() { @alerts.remove(0) }
    :pass_time => @pass_time()
    :edit_person(who, change) => @people[Int(who)] = @person(who).after(change)
    :disable_and_enable(who) => {
      @places = @places.filter(place => place.who != who or @has_begun(place.group))
      @seats = @seats.filter(seat => seat.who != who or @is_heard(seat.child))
      @people[Int(who)].is_on_roster = false
    }
    :reschedule(group, time) if time != @plan(group).time and time.starts() <= @hour => return none
    :reschedule(group, time) => {
      had_begun = @has_begun(group)
      if time == @plan(group).time { return self }
      if @cases.any(case => @group_of(case.child) == group) { return none }
      @standing_in.retain(it => it.1 != group)
      @plans[Int(group)].time = time
      absent = @places.filter(place => {
        place.group == group and (not @is_fair(place) or @stands_in_during(place.who, time))
      })

      if not had_begun and not absent.is_empty() { return none }
      @places.retain(place => not absent.has(place))
    }
    :switch_subject(group) => @plans[Int(group)].is_maths = not @plan(group).is_maths
    :add_child(group, child) => {
      if @has_begun(group) or @has_sat(group) { return none }
      if @first_names(@family(child.kin)).has(child.first_name()) { return none }
      @plans[Int(group)].children.push(child)
    }
    :move_child(child, to) => {
      from = try @group_of(child)
      if from == to or [from, to].any(group => @has_begun(group) or @has_sat(group)) { return none }
      @plans[Int(from)].children.retain(other => other != child)
      @plans[Int(to)].children.push(child)
    }
    :remove_first_child(group) | :delete_and_add_again(group) if @has_sat(group) => return none
    :remove_first_child(group) => if not @plan(group).children.is_empty() {
      @plans[Int(group)].children.remove(0)
    }
    :delete_and_add_again(group) => {
      @places.retain(place => place.group != group)
      @plans[Int(group)] = new_plan
    }
    :correct_family(from, to) if @family(from) == @family(to) => {}
    :correct_family(from, to) => if not @merge(@family(from), @family(to)) { return none }
    :appeal(appeal_step) => return @after_appeal_step(appeal_step)
  }

  @sat_in = @sat_in.filter(place => @places.has(place))
  if not @seats.all(seat => @may_keep(seat)) { return none }
  are_within_caps = Who.all.all(who => @load(who) <= @person(who).cap)
  if are_within_caps and @places.all(place => @is_fair(place)) { self } else { none }
}

// ## Appeals

pub fn Model.group_of(self, child: Child) -> Group? {
  Group.all.first_where(group => @plan(group).children.has(child))
}

pub fn Model.hearing(self, child: Child) -> Time? {
  @cases.first_where(it => it.child == child)?.time
}

pub fn Model.is_heard(self, child: Child) -> Bool {
  @hearing(child) is some(time) and @hour >= time.starts()
}

pub fn Model.member(self, child: Child, role: AppealSeat) -> Who? {
  @seats.first_where(seat => seat.child == child and seat.role == role)?.who
}

pub fn Model.may_appeal(self, child: Child) -> Bool {
  @hearing(child) is none
    and @group_of(child) is some(group)
    and @has_sat(group)
    and @hour >= @plan(group).time.ends()
}

fn Model.hearings_during(self, who: Who, time: Time) -> Int {
  @seats.count(seat => seat.who == who and @hearing(seat.child)?.meets(time) == true)
}

fn Model.take_seats(edit self, take lost: List<Seat>) -> List<Seat> {
  @seats.retain(seat => not lost.has(seat))
  lost.sorted_by(seat => Int(seat.child))
}

fn Model.is_impartial(self, who: Who, child: Child) -> Bool {
  not @met.has((who, @group_of(child) else never)) and not @has_declared(who, @family(child.kin))
}

fn Model.is_fit_for(self, who: Who, role: AppealSeat) -> Bool {
  @person(who).is_on_roster and (role != :chair or @person(who).is_senior)
}

// Whether a seat that's held keeps every rule.
fn Model.may_keep(self, seat: Seat) -> Bool {
  Seat { who, child, role } = seat
  time = @hearing(child) else never
  (@is_fit_for(who, role) or @is_heard(child))
    and @is_impartial(who, child)
    and @hearings_during(who, time) == 1
    and not @places.any(place => place.who == who and @plan(place.group).time.meets(time))
    and not @busy.any(((other, busy)) => other == who and busy.meets(time))
}

fn Model.may_take_up(self, seat: Seat) -> Bool {
  @may_keep(seat) and not @stands_in_during(seat.who, @hearing(seat.child) else never)
}

fn Model.would_qualify(self, seat: Seat) -> Bool {
  Seat { who, child, role } = seat
  chairs = Who.all.filter(other => @is_fit_for(other, :chair) and @is_impartial(other, child))
  @is_fit_for(who, role)
    and @is_impartial(who, child)
    and not @seats.any(other => other.who == who and other.child == child)
    and not (role == :colleague and @member(child, :chair) is none and chairs == [who])
}

pub fn Model.suits_another_time(take self, child: Child, role: AppealSeat) -> Bool {
  if @is_heard(child) { @seats.retain(seat => seat.child != child) }
  Who.all.any(who => @would_qualify(Seat { who, child, role }))
}

pub fn Model.after_appeal_step(take self, step: AppealStep) -> Model? {
  match step {
    :lodge(case) => {
      if not @may_appeal(case.child) or case.time.starts() <= @hour { return none }
      @cases.push(case)
    }
    :move(Case { child, time }) => {
      if time.starts() <= @hour { return none }
      if time == try @hearing(child) { return self }
      if @is_heard(child) { @seats.retain(seat => seat.child != child) }
      @cases = @cases.map(case => if case.child == child { Case { child, time } } else { case })
      if not @seats.all(seat => seat.child != child or @may_take_up(seat)) { return none }
    }
    :withdraw(child) | :appoint(Seat { child, .. }) | :empty(Seat { child, .. })
      if @hearing(child) is none or @is_heard(child) => return none
    :withdraw(child) => {
      @cases.retain(case => case.child != child)
      @seats.retain(seat => seat.child != child)
    }
    :appoint(seat) => {
      if @member(seat.child, seat.role) is not none or not @would_qualify(seat) { return none }
      @seats.push(seat)
      if not @may_take_up(seat) { return none }
    }
    :empty(seat) => @seats.remove(try @seats.find(seat))
  }

  self
}

// ## Aiming

// A step that's drawn blindly is mostly refused, or does nothing. This points it at something that
// it could change.
pub fn Model.aim(self, step: Step, pick: u8) -> Step? {
  place = picked(@places, pick)
  match step {
    :move(_, to) => :move((try place).group, Place { ..to, who: (try place).who })
    :give_up(_, _) => :give_up((try place).who, (try place).group)
    :declare(_, _) => :declare((try place).who, (try @plan((try place).group).children.first()).kin)
    :strike_out(_, _) => picked(@known, pick).map(word => Step.strike_out(word.who, word.kin))
    :clear_busy(_, _) => picked(@busy, pick).map(((who, time)) => Step.clear_busy(who, time))
    :stand_in(who, _) =>
      :stand_in(who, try picked(Group.all.filter(it => @has_begun(it) or @has_sat(it)), pick))
    :add_child(group, _) => {
      unplaced = Child.all.filter(child => not @plans.any(plan => plan.children.has(child)))
      :add_child(group, try picked(unplaced, pick))
    }
    :move_child(_, to) => {
      others = Child.all.filter(child => @group_of(child) is some(group) and group != to)
      :move_child(try picked(others, pick), to)
    }
    :appeal(appeal_step) => :appeal(try @aim_at_appeal(appeal_step, pick))
    else => none
  }
}

fn Model.aim_at_appeal(self, step: AppealStep, pick: u8) -> AppealStep? {
  lodged = picked(@cases, pick)?.child
  match step {
    :lodge(case) =>
      :lodge(Case { ..case, child: try picked(Child.all.filter(it => @may_appeal(it)), pick) })
    :move(case) => :move(Case { ..case, child: try lodged })
    :withdraw(_) => :withdraw(try lodged)
    :appoint(seat) => :appoint(Seat { ..seat, child: try lodged })
    :empty(_) => :empty(try picked(@seats, pick))
  }
}

// This points a step at someone who holds a seat on an appeal.
pub fn Model.aim_at_member(self, step: Step, pick: u8) -> Step? {
  Seat { who, child, .. } = try picked(@seats, pick)
  match step {
    :sign_up(place) => :sign_up(Place { ..place, who })
    :declare(_, _) => :declare(who, child.kin)
    :mark_busy(_, time) => :mark_busy(who, time)
    :stand_in(_, _) => :stand_in(who, try @group_of(child))
    :edit_person(_, change) => :edit_person(who, change)
    :disable_and_enable(_) => :disable_and_enable(who)
    else => none
  }
}

fn picked<T: Copy>(items: [T], pick: u8) -> T? {
  if items.is_empty() { none } else { items[Int(pick) % items.size] }
}
