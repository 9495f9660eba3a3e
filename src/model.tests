// Plays generated weeks on the real server beside a plain model of the brief. They have to agree on
// which calls succeed, on the alerts, and on what the registrar's grid shows at the end.
import calls { Seen }
import server/scenarios { move_clock }
import ../share/duty { Duty }
import ./alerts
import ./grid
import ./main { play }
import ./places
import ./scene { School, open_school }

// These repeat the school in scene.tests.
table Who | is_senior: Bool | teaches_maths: Bool {
  ann     | true            | true
  bo      | true            | false
  cy      | true            | false
  di      | false           | true
  ed      | false           | false
}

table Group | day: Int {
  oak       | 1
  elm       | 1
  yew       | 2
}

table Kin | surname: Str | groups: [Group] {
  okafor  | "Okafor"     | [:oak, :yew]
  marsh   | "Marsh"      | [:oak]
  singh   | "Singh"      | [:elm]
}

data Seat { who: Who, group: Group, duty: Duty }

type Step =
  | sign_up(Seat)
  | move(from: Group, to: Seat)
  | give_up(Who, Group)
  | declare(Who, Kin)
  | begin_oak

data Model {
  seats: List<Seat> = [],
  sat_on_oak: List<Who> = [],
  known: List<(Who, Kin)> = [],
  has_oak_begun: Bool = false,
  alert_count: Int = 0,
}

fn Model.is_closed(self, group: Group) -> Bool { group is :oak and @has_oak_begun }

fn Model.sits(self, who: Who, group: Group) -> Bool {
  @seats.any(seat => seat.who == who and seat.group == group)
}

fn Model.has_met(self, who: Who, group: Group) -> Bool {
  @sits(who, group) or (group is :oak and @sat_on_oak.has(who))
}

fn Model.knows(self, who: Who, group: Group) -> Bool {
  @known.any(((declarer, kin)) => declarer == who and kin.groups.has(group))
}

fn Model.reserve(self, group: Group) -> List<Who> {
  Who.all.filter(who => not @has_met(who, group) and not @knows(who, group))
}

fn can_hear_appeal(reserve: [Who]) -> Bool {
  reserve.size >= 2 and reserve.any(who => who.is_senior)
}

fn Model.with_seat(take self, seat: Seat) -> Model? {
  Seat { who, group, duty } = seat
  own = @seats.filter(other => other.who == who)
  is_eligible = not @knows(who, group)
    and (duty != :chair or who.is_senior)
    and (duty != :interviewer or who.teaches_maths)
  is_free = own.all(other => other.group.day != group.day)
  is_open =
    not @is_closed(group) and not @seats.any(other => other.group == group and other.duty == duty)

  @seats.push(seat)
  if is_eligible and is_free and own.size < 2 and is_open and can_hear_appeal(@reserve(group)) {
    self
  } else {
    none
  }
}

fn Model.without_seat(take self, who: Who, group: Group) -> Model? {
  if @is_closed(group) or not @sits(who, group) { return none }
  @seats.retain(seat => seat.who != who or seat.group != group)
  self
}

fn Model.with_declaration(take self, who: Who, kin: Kin) -> Model {
  if @known.has((who, kin)) { return self }
  @known.push((who, kin))
  if kin.groups.any(group => @has_met(who, group) or not can_hear_appeal(@reserve(group))) {
    @alert_count += 1
  }

  @seats.retain(seat => seat.who != who or not kin.groups.has(seat.group))
  self
}

// Returns none if the step should be refused.
fn Model.after(self, step: Step) -> Model? {
  match step {
    :sign_up(seat) => @with_seat(seat)
    :move(from, to) => (try @without_seat(to.who, from)).with_seat(to)
    :give_up(who, group) => @without_seat(who, group)
    :declare(who, kin) => @with_declaration(who, kin)
    :begin_oak => Model {
      ..self,
      has_oak_begun: true,
      sat_on_oak: Who.all.filter(who => @has_met(who, :oak)),
    }
  }
}

fn succeeds_on_server(school: School, step: Step) -> Bool {
  staff = [school.ann, school.bo, school.cy, school.di, school.ed]
  panels = [school.oak, school.elm, school.yew]
  (who, call) = match step {
    :sign_up(seat) =>
      (seat.who, scene.sign_up_call(staff[Int(seat.who)], panels[Int(seat.group)], seat.duty))
    :move(from, to) => (
      to.who,
      Server.places.move(
        staff[Int(to.who)].id,
        panels[Int(from)].id,
        Seen.of(panels[Int(to.group)]),
        to.duty,
      ),
    )
    :give_up(leaver, group) =>
      (leaver, Server.places.give_up(staff[Int(leaver)].id, panels[Int(group)].id))
    :declare(declarer, kin) => (declarer, staff[Int(declarer)].declaring(kin.surname))
    :begin_oak => return true
  }

  status = staff[Int(who)].client.post_call(call).status()
  expect status is 200 | 400
  status == 200
}

// The rush of sign-ups gives the later steps some places to act on.
test "the server agrees with a plain model of the brief" (rush: [Seat; 12], steps: [Step; 16])
    with scenarios {
  set_time_limit(10m)
  play(() => {
    school = open_school()
    var model = Model {}
    for step in rush.map(seat => Step.sign_up(seat)) + steps {
      if step is :begin_oak and not model.has_oak_begun { move_clock(24h) }
      next = model.after(step)
      expect succeeds_on_server(school, step) == (next is not none)
      if next is some(changed) { model = changed }
    }

    expect school.registrar.send(Server.alerts.waiting()).size == model.alert_count
    whole = school.registrar.send(Server.grid.whole())
    for group in Group.all {
      column = whole.columns[Int(group)]
      shown = (column.appeal_chairs + column.appeal_others).map(name => name.lower_ascii())
      expect shown == model.reserve(group).map(who => Text(who.name))
      expect (column.shortage is none) == can_hear_appeal(model.reserve(group))
      expect column.empty_duties == Duty.all.filter(
        duty => not model.seats.any(seat => seat.group == group and seat.duty == duty)
      )
    }
  })
}
