// The rules on appeals and their seats, and the checks that they run.
part of state

fn keep_appeal_rules(before: State, after: State, edit tx: saved_state.Tx) {
  now = tx.now
  kept_appeals = tx.keeps_rule(
    "an appeal follows its child's panel, which has sat and ended",
    after.verify_every_appeal_has_grounds(now) or not before.verify_every_appeal_has_grounds(now),
  )
  proved require kept_appeals

  // An appeal's panel has to have sat for this, or someone could still take a place on it.
  kept_hearings_impartial = tx.keeps_rule(
    "nobody hears the appeal of a child whom they have interviewed or declared",
    after.verify_every_member_is_impartial()
      or not (before.verify_every_member_is_impartial()
        and before.verify_every_appeal_has_grounds(now)),
  )
  proved require kept_hearings_impartial

  kept_seats_apart = tx.keeps_rule(
    "nobody's seat overlaps another, a place or a busy time",
    after.verify_no_seat_overlaps() or not before.verify_no_seat_overlaps(),
  )
  proved require kept_seats_apart

  kept_hearings_qualified = tx.keeps_rule(
    "everyone on a coming hearing is qualified for their seat",
    after.verify_every_member_is_qualified(now) or not before.verify_every_member_is_qualified(now),
  )
  proved require kept_hearings_qualified
}

fn State.verify_every_appeal_has_grounds(self, now: Moment) -> Bool {
  claim result == @every_appeal_has_grounds(now)

  @appeals.all().keys().all(child_id => {
    appeal = @appeals.get(child_id) else return true
    @panels.get(appeal.panel_id) is some(panel) and panel.lists(child_id) and panel.is_over(now)
  })
}

fn State.verify_every_member_is_impartial(self) -> Bool {
  claim result == @every_member_is_impartial()

  @all_seats((id, child_id, appeal) => @partiality(id, child_id, appeal) is none)
}

fn State.verify_no_seat_overlaps(self) -> Bool {
  claim result == @no_seat_overlaps()

  @all_seats((id, child_id, appeal) => {
    appeal.chair != appeal.colleague
      and not @is_booked(id, appeal.span, apart_from: :hearing(child_id))
  })
}

fn State.verify_every_member_is_qualified(self, now: Moment) -> Bool {
  claim result == @every_member_is_qualified(now)

  @all_seats((id, child_id, _) => @suits_hearing(id, child_id, now))
}

// `holds` is given each holder's id, with the child's id and the appeal.
fn State.all_seats(self, holds: fn(Text, Int, Appeal) -> Bool) -> Bool {
  @appeals.all().keys().all(child_id => {
    appeal = @appeals.get(child_id) else return true
    AppealSeat.all.all(seat => if appeal.holder(seat) is some(id) {
      holds(id, child_id, appeal)
    } else {
      true
    })
  })
}
