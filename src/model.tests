// A plain model of the brief and of NOTES.md, which weeks.tests compares with the real server.
import ../share/duty { Duty }
import ../share/shortage { Shortage }

// These repeat the school in scene.tests, and add Ash, which begins as Oak ends.
pub table Who | is_senior: Bool | teaches_maths: Bool {
  ann         | true            | true
  bo          | true            | false
  cy          | true            | false
  di          | false           | true
  ed          | false           | false
}

// `day` is in March, and the others are hours.
pub table Time | day: Int | from: Int | to: Int {
  early        | 2        | 9         | 11
  middle       | 2        | 10        | 12
  late         | 2        | 11        | 13
  next_day     | 3        | 9         | 10
  last         | 3        | 10        | 11
}

fn Time.starts(self) -> Int { @day * 24 + @from }
fn Time.ends(self) -> Int { @day * 24 + @to }

fn Time.meets(self, other: Time) -> Bool {
  max(@starts(), other.starts()) < min(@ends(), other.ends())
}

pub type Kin = okafor | marsh | singh

pub table Group | title: Str | time: Time | kin: [Kin] {
  ash           | "Ash"      | :late      | [:singh]
  elm           | "Elm"      | :middle    | [:singh]
  oak           | "Oak"      | :early     | [:okafor, :marsh]
  yew           | "Yew"      | :next_day  | [:okafor]
}

pub data Seat { who: Who, group: Group, duty: Duty }

pub type Step =
  | sign_up(Seat)
  | move(from: Group, to: Seat)
  | give_up(Who, Group)
  | declare(Who, Kin)
  | mark_busy(Who, Time)
  | clear_busy(Who, Time)
  | strike_out(Who, Kin)
  | stand_in(Who, Group)
  | dismiss_oldest_alert
  | pass_time

pub data Loss { group: Group, released: Duty?, had_sat: Bool, shortage: Shortage? }
pub data Warning { who: Who, kin: Kin, losses: List<Loss> }

pub data Model {
  hour: Int = 24 + 9,
  seats: List<Seat> = [],
  met: List<(Who, Group)> = [],  // Nothing ever leaves this list.
  known: List<(Who, Kin)> = [],
  busy: List<(Who, Time)> = [],
  alerts: List<Warning> = [],
}

pub fn Model.has_begun(self, group: Group) -> Bool { @hour >= group.time.starts() }
pub fn Model.load(self, who: Who) -> Int { @seats.count(seat => seat.who == who) }

pub fn Model.duty(self, who: Who, group: Group) -> Duty? {
  @seats.first_where(seat => seat.who == who and seat.group == group)?.duty
}

pub fn Model.holder(self, group: Group, duty: Duty) -> Who? {
  @seats.first_where(seat => seat.group == group and seat.duty == duty)?.who
}

pub fn Model.knows(self, who: Who, group: Group) -> Bool {
  group.kin.any(kin => @known.has((who, kin)))
}

// The senior people who could hear a group's appeals, and then the others.
pub fn Model.reserve(self, group: Group) -> (List<Who>, List<Who>) {
  free = Who.all.filter(who => {
    @duty(who, group) is none and not @met.has((who, group)) and not @knows(who, group)
  })

  (free.filter(who => who.is_senior), free.filter(who => not who.is_senior))
}

pub fn Model.shortage(self, group: Group) -> Shortage? {
  (chairs, others) = @reserve(group)
  if chairs.is_empty() { return :no_chair }
  if chairs.size + others.size < 2 { :no_second } else { none }
}

// Whether a place that's held keeps every rule.
fn Model.is_fair(self, seat: Seat) -> Bool {
  Seat { who, group, duty } = seat
  is_qualified = (duty != :chair or who.is_senior) and (duty != :interviewer or who.teaches_maths)
  is_free = @seats.count(other => other.who == who and other.group.time.meets(group.time)) == 1
    and not @busy.any(((other, busy)) => other == who and busy.meets(group.time))
  is_qualified and is_free and not @knows(who, group) and @load(who) <= 2
}

// This tests all but the reserve, which a teacher isn't warned of.
pub fn Model.with_offered_seat(take self, seat: Seat) -> Model? {
  if @has_begun(seat.group) or @holder(seat.group, seat.duty) is not none { return none }
  @seats.push(seat)
  if @is_fair(seat) { self } else { none }
}

pub fn Model.with_seat(take self, seat: Seat) -> Model? {
  seated = try @with_offered_seat(seat)
  if seated.shortage(seat.group) is none { seated } else { none }
}

pub fn Model.without_seat(take self, who: Who, group: Group) -> Model? {
  if @has_begun(group) or @duty(who, group) is none { return none }
  @seats.retain(seat => seat.who != who or seat.group != group)
  self
}

fn Model.declare(edit self, who: Who, kin: Kin) {
  if @known.has((who, kin)) { return }
  @known.push((who, kin))
  groups = Group.all.filter(group => group.kin.has(kin))
  losses = groups
    .map(group => Loss {
      group,
      released: @duty(who, group),
      had_sat: @met.has((who, group)),
      shortage: @shortage(group),
    })
    .filter(loss => loss.released is not none or loss.had_sat or loss.shortage is not none)

  if not losses.is_empty() { @alerts.push(Warning { who, kin, losses }) }
  @seats.retain(seat => seat.who != who or not groups.has(seat.group))
}

// The clock goes on to the next time at which a panel could begin, but never reaches the last.
fn Model.pass_time(edit self) {
  next = Time.all.first_where(time => time != :last and time.starts() > @hour) else return
  @hour = next.starts()
  @met += @seats.filter(seat => @has_begun(seat.group)).map(seat => (seat.who, seat.group))
}

// Returns none if the step should be refused.
pub fn Model.after(take self, step: Step) -> Model? {
  match step {
    :sign_up(seat) => return @with_seat(seat)
    :move(from, to) => return (try @without_seat(to.who, from)).with_seat(to)
    :give_up(who, group) => return @without_seat(who, group)
    :declare(who, kin) => @declare(who, kin)
    :mark_busy(_, time) if time.ends() <= @hour => return none
    :mark_busy(who, time) => @busy.push((who, time))
    :clear_busy(who, time) => @busy.retain(it => it != (who, time))
    :strike_out(who, kin) => @known.retain(it => it != (who, kin))
    :stand_in(_, group) if not @has_begun(group) => return none
    :stand_in(who, group) => @met.push((who, group))
    :dismiss_oldest_alert => if not @alerts.is_empty() { @alerts.remove(0) }
    :pass_time => @pass_time()
  }

  if @seats.all(seat => @is_fair(seat)) { self } else { none }
}

// A step that's drawn blindly seldom names a place or a declaration that exists. This points it at
// one that does.
pub fn Model.aim(self, step: Step, pick: u8) -> Step? {
  seat = picked(@seats, pick)
  match step {
    :move(_, to) => :move((try seat).group, Seat { ..to, who: (try seat).who })
    :give_up(_, _) => :give_up((try seat).who, (try seat).group)
    :strike_out(_, _) => picked(@known, pick).map(((who, kin)) => Step.strike_out(who, kin))
    :clear_busy(_, _) => picked(@busy, pick).map(((who, time)) => Step.clear_busy(who, time))
    :stand_in(who, _) => :stand_in(who, try picked(Group.all.filter(it => @has_begun(it)), pick))
    else => none
  }
}

fn picked<T: Copy>(items: [T], pick: u8) -> T? {
  if items.is_empty() { none } else { items[Int(pick) % items.size] }
}
