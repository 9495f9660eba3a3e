// Taking a seat from someone who is no longer impartial, even after its hearing.
part of state

// What an alert says of such a seat.
pub data LostSeat { child_id: Int, child: Text, seat: AppealSeat, had_begun: Bool }

fn State.recuse_from_family(edit self, id: Str, family_id: Int, now: Moment) -> List<LostSeat> {
  child_ids = @appeals_of(id).filter(child_id => {
    @appeals.get(child_id) is some(appeal)
      and @panels.get(appeal.panel_id) is some(panel)
      and panel.applicants.any(child => child.id == child_id and child.family_id == family_id)
  })

  @recuse(id, child_ids, now)
}

pub fn State.recuse_stand_in(edit self, id: Str, panel_id: Int, now: Moment) {
  child_ids = @appeals_of(id).filter(child_id => @appeals.get(child_id)?.panel_id == panel_id)
  seats = @recuse(id, child_ids, now)
  if seats.is_empty() { return }

  @raise(Alert {
    raised_at: now,
    declarer: @name_of(id),
    surname: "",
    effects: [],
    seats,
    stood_in_on: @panels.get(panel_id).map(panel => Text(panel.name)),
  })
}

fn State.recuse(edit self, id: Str, child_ids: [Int], now: Moment) -> List<LostSeat> {
  lost = child_ids.filter_map(child_id => {
    appeal = try @appeals.get(child_id)
    LostSeat {
      child_id,
      child: @appellant_name(child_id, appeal),
      seat: try appeal.seat_of(id),
      had_begun: appeal.has_begun(now),
    }
  })

  @unseat(id, child_ids)
  lost
}
