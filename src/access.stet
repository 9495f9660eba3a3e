// Who may see and do what. Queries and mutations get their rows from these functions, and don't
// test the user themselves.
part of state

pub fn is_registrar(user: User) -> Bool { user.role >= Role.registrar.rank() }

// ## What all staff may see

pub fn State.colleague(self, id: Str) -> Colleague {
  @colleagues.get(id) else fail calls.not_found("That person is no longer on the staff list.")
}

pub fn State.panel(self, id: Int) -> Panel {
  @panels.get(id) else fail calls.not_found("That panel is no longer on the timetable.")
}

// Every panel with its id, earliest first.
pub fn State.timetable(self) -> List<(Int, Panel)> {
  @panels.all().to_list().sorted_by(((_, panel)) => panel.span.starts)
}

pub fn State.full_name(self, applicant: Applicant) -> Text {
  "{applicant.first_name} {@families.get(applicant.family_id)?.surname else ""}"
}

// ## Acting for someone

// Permission to handle one person's places. Only this module can make one.
pub check Acting { pub readonly id: Text, pub readonly is_for_self: Bool, is_by_registrar: Bool }

pub fn State.acting_for(self, user: User, colleague_id: Str) -> Acting {
  claim succeeds == @may_act_for(user, colleague_id)
  claim if succeeds { result.id == colleague_id }

  is_for_self = colleague_id == user.id
  if not is_for_self and not is_registrar(user) {
    fail calls.forbidden("Only the registrar can change someone else's places.")
  }

  _ = @colleague(colleague_id)
  Acting { id: colleague_id, is_for_self, is_by_registrar: is_registrar(user) }
}

// Why a place would be refused, as far as the asker may know beforehand. A teacher who could watch
// the appeal reserve run out would learn when a colleague had declared a family.
pub fn State.foreseen_obstacle(
  self,
  acting: Acting,
  panel: Panel,
  duty: Duty,
  now: Moment,
) -> Obstacle? {
  if acting.is_by_registrar {
    @obstacle(acting.id, panel, duty, now)
  } else {
    @personal_obstacle(acting.id, panel, duty, now)
  }
}

// ## Declarations

// The school without the alerts, a colleague's declarations or seats, or any appeal that the user
// isn't on, unless they're a registrar. A query that works from this can't give one away, whatever
// it counts, sorts or leaves out.
pub fn State.as_known_to(self, user: User) -> State {
  if is_registrar(user) { return copy self }

  keys = @families.all().keys().map(family_id => (user.id, family_id))
  declarations = table_of(keys, keys.map(key => @declarations.get(key)))
  child_ids = @panels.all().values().flat_map(panel => panel.applicants.map(child => child.id))
  appeals = appeals_table(child_ids, child_ids.map(child_id => @own_part(user.id, child_id)))
  State {
    colleagues: copy @colleagues,
    panels: copy @panels,
    families: copy @families,
    merged_into: copy @merged_into,
    declarations,
    spent_places: only_row(user.id, @spent_places.get(user.id)),
    appeals,
  }
}

// All that someone may know of a child's appeal.
fn State.own_part(self, id: Str, child_id: Int) -> Appeal? {
  appeal = try @appeals.get(child_id)
  if not appeal.seats(id) { return none }
  Appeal {
    ..appeal,
    chair: if appeal.chair == id { id } else { none },
    colleague: if appeal.colleague == id { id } else { none },
  }
}

type Appeals = store.Table<Int, Appeal, store.InMemory, AppealIndexes>

fn appeals_table(child_ids: [Int], rows: [Appeal?]) -> Appeals {
  var appeals: Appeals = store.Table()
  for i, child_id in child_ids {
    if rows[i] is some(row) { appeals.put(child_id, row) }
  }

  appeals
}

fn only_row(id: Str, count: Size?) -> store.Table<Text, Size> {
  var counts: store.Table<Text, Size> = store.Table()
  if count is some(own) { counts.put(id, own) }
  counts
}

type Declarations = store.Table<(Text, Int), Private<Declaration>>

fn table_of(keys: [(Text, Int)], rows: [Private<Declaration>?]) -> Declarations {
  var declarations: Declarations = store.Table()
  for i, key in keys {
    if rows[i] is some(row) { declarations.put(key, row) }
  }

  declarations
}

// This is the only way to read a declaration. To anyone else, it's as if there were none.
pub fn State.declaration(self, user: User, declarer_id: Str, family_id: Int) -> Declaration? {
  claim if result is not none { user.id == declarer_id or user.role >= Role.registrar.rank() }

  if user.id != declarer_id and not is_registrar(user) { return none }
  stored = try @declarations.get((declarer_id, family_id))
  stored.read(private_rows.read_as(declarer_id))
}

pub fn State.waiting_alerts(self, user: User) -> List<(Int, Alert)> {
  claim result.is_empty() or user.role >= Role.registrar.rank()
  claim every id: Int {
    if user.role >= Role.registrar.rank() and @alert(id) is some(alert) { result.has((id, alert)) }
  }

  if not is_registrar(user) { return [] }
  reader = private_rows.read_as(alert_owner)
  @alerts.all().to_list().filter_map(((id, stored)) => (id, copy (try stored.read(reader))))
}

// ## What only the registrar may see
// Each of these depends on people's declarations, so takes a Registrar, which only the server's own
// check of the caller can supply.

pub fn State.holder_who_knows(self, _: Registrar, panel: Panel, family_id: Int) -> Text? {
  duty = try Duty.all.first_where(
    it => panel.holder(it) is some(id) and @declarations.has((id, family_id))
  )
  panel.holder(duty)
}

// Each declarer's id, with the family that they've declared.
pub fn State.connections(self, _: Registrar) -> List<(Text, Int)> { @declarations.all().keys() }

// The surnames of the families on this panel that someone has declared.
pub fn State.families_known(self, _: Registrar, id: Str, panel: Panel) -> List<Text> {
  declared = @declarations.all().under(id).keys().map(key => key.1)
  declared
    .filter(family_id => panel.interviews(family_id))
    .filter_map(family_id => Text((try @families.get(family_id)).surname))
}

// The ids of those who could hear a panel's appeals. `chairs` are the senior ones.
pub data Reserve { chairs: List<Text>, others: List<Text>, shortage: Shortage? }

pub fn State.reserve_for(self, _: Registrar, panel: Panel) -> Reserve {
  // Nobody is offered for the appeal of a child whom they've interviewed or declared, and nobody
  // else is left out.
  claim every id: Text {
    (result.chairs.has(id) or result.others.has(id)) == @is_uninvolved(id, panel)
  }

  claim every id in result.chairs { @colleagues.row(id)?.profile.is_senior == true }
  claim every id in result.others { @colleagues.row(id)?.profile.is_senior == false }
  claim result.chairs.all_distinct(id => id) and result.others.all_distinct(id => id)
  claim result.shortage == @appeals_lack(panel)

  free = @reserve(panel)
  Reserve {
    chairs: free.filter(id => @is_senior(id)),
    others: free.filter(id => not @is_senior(id)),
    shortage: @shortage(panel),
  }
}

// ## Appeals

// The appeals on which the user has a seat, earliest first, with the other seat left empty.
pub fn State.own_appeals(self, user: User) -> List<(Int, Appeal)> {
  @appeals_of(user.id)
    .filter_map(child_id => (child_id, try @own_part(user.id, child_id)))
    .sorted_by(((_, appeal)) => appeal.span.starts)
}

pub fn State.appeal_for(self, _: Registrar, child_id: Int) -> Appeal { @appeal(child_id) }

// Every appeal with its child's id, earliest first.
pub fn State.hearings(self, _: Registrar) -> List<(Int, Appeal)> {
  @appeals.all().to_list().sorted_by(((_, appeal)) => appeal.span.starts)
}

pub fn State.has_appeal_from(self, _: Registrar, panel_id: Int) -> Bool {
  @appeals.all().values().any(appeal => appeal.panel_id == panel_id)
}

// The ids of those who could be given a seat.
pub fn State.candidates(
  self,
  _: Registrar,
  child_id: Int,
  appeal: Appeal,
  seat: AppealSeat,
  now: Moment,
) -> List<Text> {
  claim every id: Text { result.has(id) == @may_hear(id, child_id, appeal, seat, now) }

  @colleagues.all().keys().filter(id => @hindrance(id, child_id, appeal, seat, now) is none)
}

// Whether anyone could be given an empty seat, if the hearing were at a time that suited them.
pub fn State.suits_anyone(
  self,
  _: Registrar,
  child_id: Int,
  appeal: Appeal,
  seat: AppealSeat,
  now: Moment,
) -> Bool {
  spec emptied = Appeal { ..appeal, chair: none, colleague: none }
  spec on_new_date = if now < appeal.span.starts { appeal } else { emptied }
  claim result == any id: Text { @would_qualify(id, child_id, on_new_date, seat) }

  moved = appeal.ready_to_move(now)
  @colleagues.all().keys().any(id => @lasting_hindrance(id, child_id, moved, seat) is none)
}
