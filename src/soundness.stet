// The tests of the whole roster that the rules run. promises.stet says what each one means.
part of state

fn State.caps_hold(self) -> Bool {
  claim result == @nobody_is_over_cap()

  @all_places((id, _, _, _) => @load(id) <= @cap_of(id))
    and @spent_places.all().keys().all(id => @load(id) <= @cap_of(id))
}

fn State.cap_of(self, id: Str) -> Int { @colleagues.get(id)?.profile.cap else 0 }

fn State.diaries_hold(self) -> Bool {
  claim result == @nobody_is_double_booked()

  @all_places((id, panel_id, panel, _) => @is_only_engagement(id, panel_id, panel))
}

fn State.is_impartial(self) -> Bool {
  claim result == @nobody_interviews_a_friend()

  @all_places((id, _, panel, _) => not @knows_family_on(id, panel))
}

fn State.is_qualified(self, now: Moment) -> Bool {
  claim result == @nobody_is_unqualified(now)

  @all_places((id, _, panel, duty) => panel.has_begun(now) or @qualifies(id, panel, duty))
}

// `holds` is given each holder's id, with their panel's id, the panel and their duty.
fn State.all_places(self, holds: fn(Text, Int, Panel, Duty) -> Bool) -> Bool {
  @panels.all().keys().all(panel_id => {
    panel = @panels.get(panel_id) else return true
    Duty.all.all(duty => if panel.holder(duty) is some(id) {
      holds(id, panel_id, panel, duty)
    } else {
      true
    })
  })
}

// Whether someone may keep whatever place they have on this panel.
pub fn State.suits(self, id: Str, panel_id: Int, now: Moment) -> Bool {
  panel = @panels.get(panel_id) else return true
  panel.has_begun(now)
    or Duty.all.all(duty => panel.holder(duty) != id or @qualifies(id, panel, duty))
}

pub fn State.qualifies(self, id: Str, panel: Panel, duty: Duty) -> Bool {
  claim result == (@colleagues.row(id) is some(person) and is_fit_for(person.profile, panel, duty))

  profile = @colleagues.get(id)?.profile else return false
  profile.is_on_roster
    and (duty is not :chair or profile.is_senior)
    and (duty is not :interviewer or profile.subject == panel.subject)
}

// Whether someone has nothing else on while this panel sits, not even a second place on it.
pub fn State.is_only_engagement(self, id: Str, panel_id: Int, panel: Panel) -> Bool {
  claim result == @has_nothing_else_on(id, panel_id, panel)

  not panel.has_holder_twice(id)
    and @colleagues.get(id)?.is_busy_during(panel.span) != true
    and @panels_of(id).all(
      other_id => other_id == panel_id or @panels.get(other_id)?.span.overlaps(panel.span) != true
    )
}

// ## Appeals

fn State.appeals_follow_panels(self, now: Moment) -> Bool {
  claim result == @every_appeal_has_grounds(now)

  @appeals.all().keys().all(child_id => {
    appeal = @appeals.get(child_id) else return true
    @panels.get(appeal.panel_id) is some(panel) and panel.lists(child_id) and panel.is_over(now)
  })
}

fn State.hears_impartially(self) -> Bool {
  claim result == @every_member_is_impartial()

  @all_seats((id, child_id, appeal) => @partiality(id, child_id, appeal) is none)
}

fn State.seats_fit_diaries(self) -> Bool {
  claim result == @no_seat_overlaps()

  @all_seats((id, child_id, appeal) => {
    appeal.chair != appeal.colleague and @is_only_hearing(id, child_id, appeal.span)
  })
}

fn State.hearings_are_qualified(self, now: Moment) -> Bool {
  claim result == @every_member_is_qualified(now)

  @all_seats((id, child_id, _) => @suits_hearing(id, child_id, now))
}

// `holds` is given each holder's id, with the child's id and the appeal.
fn State.all_seats(self, holds: fn(Text, Int, Appeal) -> Bool) -> Bool {
  @appeals.all().keys().all(child_id => {
    appeal = @appeals.get(child_id) else return true
    AppealSeat.all.all(seat => if appeal.holder(seat) is some(id) {
      holds(id, child_id, appeal)
    } else {
      true
    })
  })
}

// Whether someone has no place, busy time or other hearing during this one.
fn State.is_only_hearing(self, id: Str, child_id: Int, span: Span) -> Bool {
  claim result == @has_only_this_hearing(id, child_id, span)

  not @has_place_during(id, span)
    and @colleagues.get(id)?.is_busy_during(span) != true
    and @appeals_of(id)
      .all(other_id => other_id == child_id or @appeals.get(other_id)?.span.overlaps(span) != true)
}

// Whether someone may keep whatever seat they have on this child's appeal.
pub fn State.suits_hearing(self, id: Str, child_id: Int, now: Moment) -> Bool {
  appeal = @appeals.get(child_id) else return true
  appeal.has_begun(now)
    or not appeal.seats(id)
    or (@is_on_roster(id) and (appeal.chair != id or @is_senior(id)))
}
