// Lodging an appeal, moving its hearing and withdrawing it.
part of state

pub fn State.lodge(edit self, child_id: Int, room: Name, span: Span, now: Moment) {
  claim succeeds
    == ((old self).panel_of(child_id) is some(found)
      and (old self).can_appeal_from(child_id, found, now)
      and not (old @appeals).has(child_id)
      and now < span.starts)
  claim if fails { identical(self, old self) }
  claim if succeeds {
    @differs_only_in_appeal(child_id, old self)
      and (old self).panel_of(child_id) is some(found)
      and @appeals.row(child_id)
        == Appeal { panel_id: found, room, span, chair: none, colleague: none }
  }

  panel_id = @panel_of(child_id) else fail calls.not_found("That child is no longer applying.")
  if not @panel(panel_id).is_over(now) {
    fail calls.invalid("A child can only appeal once their panel has sat and ended.")
  }

  if @appeals.has(child_id) { fail calls.invalid("That child already has an appeal.") }
  span.check_is_coming(now)
  @appeals.put(child_id, Appeal { panel_id, room, span })
}

pub fn State.panel_of(self, child_id: Int) -> Int? {
  claim if result is some(panel_id) { @panels.row(panel_id)?.lists(child_id) == true }
  claim every panel_id: Int {
    if @panels.row(panel_id)?.lists(child_id) == true { result is not none }
  }

  @panels.all().keys().first_where(panel_id => @panels.get(panel_id)?.lists(child_id) == true)
}

pub fn State.move_hearing(edit self, child_id: Int, room: Name, span: Span, now: Moment) {
  claim succeeds == (old self).may_move_hearing(child_id, span, now)
  claim if fails { identical(self, old self) }
  claim if succeeds and (old @appeals).row(child_id) is some(was) {
    @differs_only_in_appeal(child_id, old self)
      and @appeals.row(child_id)
        == if now < was.span.starts {
          Appeal { ..was, room, span }
        } else {
          Appeal { ..was, room, span, chair: none, colleague: none }
        }
  }

  appeal = @appeal(child_id)
  moved = Appeal { ..appeal.ready_to_move(now), room, span }
  if span == appeal.span {
    check_has_not_begun(appeal, now)
  } else {
    span.check_is_coming(now)
    for seat in AppealSeat.all {
      id = moved.holder(seat) else continue
      if @engagement(id, span, apart_from: :hearing(child_id)) is not none {
        fail calls.invalid("{@name_of(id)} isn't free at that time. Empty their seat first.")
      }
    }
  }

  @appeals.put(child_id, moved)
}

pub fn State.withdraw_appeal(edit self, child_id: Int, now: Moment) {
  claim succeeds == ((old @appeals).row(child_id) is some(was) and now < was.span.starts)
  claim @differs_only_in_appeal(child_id, old self)
  claim if succeeds { not @appeals.has(child_id) } else { identical(self, old self) }

  check_has_not_begun(@appeal(child_id), now)
  @appeals.remove(child_id)
}

fn State.appeal(self, child_id: Int) -> Appeal {
  @appeals.get(child_id) else fail calls.not_found("That appeal has been withdrawn.")
}

fn check_has_not_begun(appeal: Appeal, now: Moment) {
  if appeal.has_begun(now) { fail calls.invalid(hearing_has_begun) }
}

pub fn State.appellant_name(self, child_id: Int, appeal: Appeal) -> Text {
  child = @panels.get(appeal.panel_id)?.applicants.first_where(it => it.id == child_id)
  child.map(it => @full_name(it)) else "A former applicant"
}
