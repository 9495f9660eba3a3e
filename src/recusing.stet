// Taking a seat from someone who is no longer impartial, even after its hearing.
part of state

fn State.recuse_from_family(edit self, id: Str, family_id: Int, now: Moment) -> List<LostSeat> {
  claim identical(self, State { ..old self, appeals: @appeals })
  claim @has_left_appeals(id, :of_family(family_id), old self)
  claim (old self).lists_each_seat(result, id, :of_family(family_id), now)
  claim result.is_empty() != (old self).has_seat_among(id, :of_family(family_id))

  child_ids = @appeals_of(id).filter(child_id => {
    @appeals.get(child_id) is some(appeal)
      and @panels.get(appeal.panel_id) is some(panel)
      and panel.applicants.any(child => child.id == child_id and child.family_id == family_id)
  })

  seats = @recuse(id, child_ids, now)
  proof report_is_empty_unless_seated(old self, seats, id, :of_family(family_id), now)
  seats
}

pub fn State.recuse_stand_in(edit self, id: Str, panel_id: Int, now: Moment) {
  claim identical(self, State {
    ..old self,
    appeals: @appeals,
    alerts: @alerts,
    last_alert_id: @last_alert_id,
  })

  claim @has_left_appeals(id, :from_panel(panel_id), old self)
  claim @has_reported_stand_in(id, panel_id, old self, now)

  child_ids = @appeals_of(id).filter(child_id => @appeals.get(child_id)?.panel_id == panel_id)
  seats = @recuse(id, child_ids, now)
  proof report_is_empty_unless_seated(old self, seats, id, :from_panel(panel_id), now)
  if seats.is_empty() { return }

  @raise(Alert {
    raised_at: now,
    colleague: @name_of(id),
    cause: :stood_in(@panels.get(panel_id)?.name else ""),
    effects: [],
    seats,
  })
}

fn State.recuse(edit self, id: Str, child_ids: [Int], now: Moment) -> List<LostSeat> {
  claim identical(self, State { ..old self, appeals: @appeals })
  claim @has_unseated(id, child_ids, old self)
  claim every lost in result {
    child_ids.has(lost.child_id) and (old self).describes_seat(lost, id, now)
  }

  claim every child_id in child_ids {
    if (old @appeals).row(child_id) is some(appeal) and holds_seat(id, appeal) {
      any lost in result { lost.child_id == child_id }
    }
  }

  seats = child_ids.filter_map(child_id => {
    appeal = try @appeals.get(child_id)
    LostSeat {
      child_id,
      child: @appellant_name(child_id, appeal),
      seat: try appeal.seat_of(id),
      had_begun: appeal.has_begun(now),
    }
  })

  @unseat(id, child_ids)
  seats
}

proof fn report_is_empty_unless_seated(
  db: State,
  seats: [LostSeat],
  id: Str,
  affected: Affected,
  now: Moment,
) {
  require db.lists_each_seat(seats, id, affected, now)
  claim seats.is_empty() != db.has_seat_among(id, affected)

  prove seats.is_empty() or db.is_seated_among(id, seats[0].child_id, affected)
}

// The stand-in is the only one who may have stopped being impartial, and they've lost those seats.
pub proof fn standing_in_is_sound(
  before: State,
  after: State,
  id: Str,
  panel_id: Int,
  now: Moment,
) {
  require identical(after.colleagues, before.colleagues)
  require identical(after.declarations, before.declarations)
  require after.panels.differs_only_at(before.panels, panel_id)
  require before.panels.row(panel_id) is some(was)
    and after.panels.row(panel_id) is some(panel)
    and identical(panel, Panel { ..was, sitters: panel.sitters })
    and every other: Text {
      panel.sitters.has(other) == (other == id or was.sitters.has(other))
    }

  require after.has_left_appeals(id, :from_panel(panel_id), before)
  claim after.hears_as_soundly_as(before, now) and after.remembers_who_met_whom(before, now)
}
