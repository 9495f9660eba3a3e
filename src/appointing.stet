// Filling and emptying the seats on an appeal's hearing. brief.stet says when a seat is given.
part of state

// Gives someone a seat, or else changes nothing and says why not.
pub fn State.appoint(
  edit self,
  id: Str,
  child_id: Int,
  seat: AppealSeat,
  now: Moment,
) -> Hindrance? {
  require @appeals.has(child_id)
  claim (result is none) == (old self).may_be_appointed(id, child_id, seat, now)
  claim if result is none {
    @has_seated(id, child_id, seat, old self)
  } else {
    identical(self, old self)
  }

  claim @hears_as_soundly_as(old self, now)

  var appeal = @appeals.get(child_id) else never
  if @hindrance(id, child_id, appeal, seat, now) is some(found) { return found }
  appeal.set_holder(seat, id)
  @appeals.put(child_id, appeal)
  none
}

fn State.hindrance(
  self,
  id: Str,
  child_id: Int,
  appeal: Appeal,
  seat: AppealSeat,
  now: Moment,
) -> Hindrance? {
  claim (result is none) == @may_hear(id, child_id, appeal, seat, now)

  if appeal.has_begun(now) { return :begun }
  if appeal.holder(seat) is not none { return :taken }
  if @lasting_hindrance(id, child_id, appeal, seat) is some(found) { return found }
  :not_free(try @engagement(id, appeal.span))
}

// The reasons that would stand at any other time too.
fn State.lasting_hindrance(
  self,
  id: Str,
  child_id: Int,
  appeal: Appeal,
  seat: AppealSeat,
) -> Hindrance? {
  claim (result is none) == @would_qualify(id, child_id, appeal, seat)

  if not @is_on_roster(id) { return :off_roster }
  if @partiality(id, child_id, appeal) is some(found) { return found }
  if seat is :chair and not @is_senior(id) { return :not_senior }
  if appeal.seats(id) { return :in_other_seat }
  if seat is :colleague and appeal.chair is none and @is_only_chair(id, child_id, appeal) {
    return :needed_to_chair
  }

  none
}

fn State.partiality(self, id: Str, child_id: Int, appeal: Appeal) -> Hindrance? {
  claim (result is none) == @is_impartial_to(id, child_id, appeal)

  panel = try @panels.get(appeal.panel_id)
  if panel.involves(id) { return :interviewed }
  knows_family =
    panel.applicants.any(child => child.id == child_id and @declarations.has((id, child.family_id)))
  if knows_family { :knows_family } else { none }
}

fn State.is_only_chair(self, id: Str, child_id: Int, appeal: Appeal) -> Bool {
  @is_senior(id) and not @colleagues.all().keys().any(other => {
    other != id
      and @is_senior(other)
      and @is_on_roster(other)
      and @partiality(other, child_id, appeal) is none
  })
}

fn State.is_on_roster(self, id: Str) -> Bool { @colleagues.get(id)?.profile.is_on_roster == true }

// Whether someone may keep whatever seat they have on this child's appeal.
pub fn State.suits_hearing(self, id: Str, child_id: Int, now: Moment) -> Bool {
  appeal = @appeals.get(child_id) else return true
  appeal.has_begun(now)
    or not appeal.seats(id)
    or (@is_on_roster(id) and (appeal.chair != id or @is_senior(id)))
}

// This names the holder, so that a stale screen can't take the seat from their successor.
pub fn State.empty_seat(edit self, id: Str, child_id: Int, seat: AppealSeat, now: Moment) {
  claim succeeds
    == ((old @appeals).row(child_id) is some(was)
      and now < was.span.starts
      and occupant(was, seat) == id)
  claim if succeeds {
    @has_seated(none, child_id, seat, old self)
  } else {
    identical(self, old self)
  }

  var appeal = @appeal(child_id)
  check_has_not_begun(appeal, now)
  if appeal.holder(seat) != id {
    fail calls.invalid("{@name_of(id)} no longer has that seat.")
  }

  appeal.set_holder(seat, none)
  @appeals.put(child_id, appeal)
}

pub fn State.empty_coming_seats(edit self, id: Str, now: Moment) {
  claim identical(self, State { ..old self, appeals: @appeals })
  claim @has_left_appeals(id, :not_begun_by(now), old self)
  claim @is_as_sound_as(old self, now)
  claim @hears_as_soundly_as(old self, now)

  coming = @appeals_of(id).filter(child_id => @appeals.get(child_id)?.has_begun(now) == false)
  @unseat(id, coming)
}

fn State.unseat(edit self, id: Str, child_ids: [Int]) {
  claim identical(self, State { ..old self, appeals: @appeals })
  claim @has_unseated(id, child_ids, old self)

  for done, child_id in child_ids {
    invariant @has_unseated(id, child_ids[..done], old self)

    appeal = @appeals.get(child_id) else continue
    @appeals.put(child_id, appeal.without(id))
  }
}

spec fn State.has_unseated(self, id: Str, child_ids: [Int], before: State) -> Bool {
  every child_id: Int {
    match (before.appeals.row(child_id), @appeals.row(child_id)) {
      (some(was), some(appeal)) => appeal
        == if child_ids.has(child_id) { with_seats_vacated(was, id) } else { was }
      (was, appeal) => was is none and appeal is none
    }
  }
}

// The children on whose appeals someone holds a seat.
pub fn State.appeals_of(self, id: Str) -> List<Int> {
  claim every child_id: Int {
    result.has(child_id) == (@appeals.row(child_id) is some(appeal) and holds_seat(id, appeal))
  }

  @appeals.all_with_key(it => it.holder, id).keys()
}
