// Lodging an appeal, moving its hearing and withdrawing it.
part of state

pub fn State.lodge(edit self, child_id: Int, room: Name, span: Span, now: Moment) {
  panel_id = @panel_of(child_id) else fail calls.not_found("That child is no longer applying.")
  if not @panel(panel_id).is_over(now) {
    fail calls.invalid("A child can only appeal once their panel has sat and ended.")
  }

  if @appeals.has(child_id) { fail calls.invalid("That child already has an appeal.") }
  span.check_is_coming(now)
  @appeals.put(child_id, Appeal { panel_id, room, span })
}

fn State.panel_of(self, child_id: Int) -> Int? {
  @panels.all().keys().first_where(panel_id => @panels.get(panel_id)?.lists(child_id) == true)
}

pub fn State.move_hearing(edit self, child_id: Int, room: Name, span: Span, now: Moment) {
  appeal = @appeal(child_id)
  moved = Appeal { ..appeal.ready_to_move(now), room, span }
  if span == appeal.span {
    check_has_not_begun(appeal, now)
  } else {
    span.check_is_coming(now)
    for seat in AppealSeat.all { @check_is_free_for(child_id, moved, seat) }
  }

  @appeals.put(child_id, moved)
}

fn State.check_is_free_for(self, child_id: Int, moved: Appeal, seat: AppealSeat) {
  id = moved.holder(seat) else return
  if not @is_only_hearing(id, child_id, moved.span) or @stands_in_during(id, moved.span) {
    fail calls.invalid("{@name_of(id)} isn't free at that time. Empty their seat first.")
  }
}

pub fn State.withdraw_appeal(edit self, child_id: Int, now: Moment) {
  check_has_not_begun(@appeal(child_id), now)
  @appeals.remove(child_id)
}

fn State.appeal(self, child_id: Int) -> Appeal {
  @appeals.get(child_id) else fail calls.not_found("That appeal has been withdrawn.")
}

fn check_has_not_begun(appeal: Appeal, now: Moment) {
  if appeal.has_begun(now) { fail calls.invalid(hearing_has_begun) }
}

pub fn State.appellant_name(self, child_id: Int, appeal: Appeal) -> Text {
  child = @panels.get(appeal.panel_id)?.applicants.first_where(it => it.id == child_id)
  child.map(it => @full_name(it)) else "A former applicant"
}
