// The tests of the whole roster that the rules run. promises.stet says what each one means.
part of state

fn State.verify_nobody_is_over_cap(self) -> Bool {
  claim result == @nobody_is_over_cap()

  @all_places((id, _, _, _) => @load(id) <= @cap_of(id))
    and @spent_places.all().keys().all(id => @load(id) <= @cap_of(id))
}

fn State.cap_of(self, id: Str) -> Int { @colleagues.get(id)?.profile.cap else 0 }

fn State.verify_nobody_is_double_booked(self) -> Bool {
  claim result == @nobody_is_double_booked()

  @all_places((id, panel_id, panel, _) => not @is_double_booked(id, panel_id, panel))
}

fn State.verify_nobody_interviews_a_friend(self) -> Bool {
  claim result == @nobody_interviews_a_friend()

  @all_places((id, _, panel, _) => not @knows_family_on(id, panel))
}

fn State.verify_nobody_is_unqualified(self, now: Moment) -> Bool {
  claim result == @nobody_is_unqualified(now)

  @all_places((id, _, panel, duty) => panel.has_begun(now) or @qualifies(id, panel, duty))
}

// `holds` is given each holder's id, with their panel's id, the panel and their duty.
fn State.all_places(self, holds: fn(Text, Int, Panel, Duty) -> Bool) -> Bool {
  @panels.all().keys().all(panel_id => {
    panel = @panels.get(panel_id) else return true
    Duty.all.all(duty => if panel.holder(duty) is some(id) {
      holds(id, panel_id, panel, duty)
    } else {
      true
    })
  })
}

// ## Appeals

fn State.verify_every_appeal_has_grounds(self, now: Moment) -> Bool {
  claim result == @every_appeal_has_grounds(now)

  @appeals.all().keys().all(child_id => {
    appeal = @appeals.get(child_id) else return true
    @panels.get(appeal.panel_id) is some(panel) and panel.lists(child_id) and panel.is_over(now)
  })
}

fn State.verify_every_member_is_impartial(self) -> Bool {
  claim result == @every_member_is_impartial()

  @all_seats((id, child_id, appeal) => @partiality(id, child_id, appeal) is none)
}

fn State.verify_no_seat_overlaps(self) -> Bool {
  claim result == @no_seat_overlaps()

  @all_seats((id, child_id, appeal) => {
    appeal.chair != appeal.colleague
      and not @is_booked(id, appeal.span, apart_from: :hearing(child_id))
  })
}

fn State.verify_every_member_is_qualified(self, now: Moment) -> Bool {
  claim result == @every_member_is_qualified(now)

  @all_seats((id, child_id, _) => @suits_hearing(id, child_id, now))
}

// `holds` is given each holder's id, with the child's id and the appeal.
fn State.all_seats(self, holds: fn(Text, Int, Appeal) -> Bool) -> Bool {
  @appeals.all().keys().all(child_id => {
    appeal = @appeals.get(child_id) else return true
    AppealSeat.all.all(seat => if appeal.holder(seat) is some(id) {
      holds(id, child_id, appeal)
    } else {
      true
    })
  })
}
