// How many places count toward each person's cap.
part of state

// This includes their places on panels that have sat, even those that a declaration has released.
pub fn State.load(self, id: Str) -> Int {
  claim result == @places_counted(id)

  held = @panels_of(id)

  // Each list has all of the other's items, and none twice, so they're the same size.
  proof pigeonhole(held, key => key, @panels_held(id))
  proof pigeonhole(@panels_held(id), key => key, held)
  held.size + (@spent_places.get(id) else 0)
}

fn State.cap_of(self, id: Str) -> Int { @colleagues.get(id)?.profile.cap else 0 }

// Takes someone off a panel for a declaration. If they sat in that place, their load is unchanged.
fn State.stand_down(edit self, id: Str, panel_id: Int, now: Moment) {
  claim identical(self, State { ..old self, panels: @panels, spent_places: @spent_places })
  claim State { ..self, spent_places: old @spent_places }.has_left(id, panel_id, old self, now)
  claim @has_only_spent(id, old self)
  claim every other: Text { @places_counted(other) <= (old self).places_counted(other) }
  claim @keeps_places_used(old self, now)

  panel = @panels.get(panel_id) else return
  is_spent = panel.has_sat_in_place(id, now)
  spec before = self
  @release(id, panel_id, now)
  prove every other: Text { @has_lost_only(other, id, panel_id, before, now) } by {
    one_place_released(before, self, id, panel_id, now, other)
  }

  if is_spent { @spent_places.put(id, (@spent_places.get(id) else 0) + 1) }
}

pub fn State.panels_of(self, id: Str) -> List<Int> {
  claim result.all_distinct(key => key)
  claim every panel_id: Int {
    result.has(panel_id) == (@panels.row(panel_id) is some(panel) and holds_place(id, panel))
  }

  @panels.all_with_key(it => it.holder, id).keys()
}

// Panels are saved and removed through these two, whose claims say how the loads can change.
pub fn State.put_panel(edit self, panel_id: Int, panel: Panel) {
  claim identical(self, State { ..old self, panels: @panels })
  claim @panels.differs_only_at(old @panels, panel_id)
  claim identical(@panels.row(panel_id), some(panel))
  claim every id: Text { @load_grows_only_by_joining(id, panel_id, old self) }

  spec before = self
  @panels.put(panel_id, panel)
  prove every id: Text { @load_grows_only_by_joining(id, panel_id, before) } by {
    one_panel_changed(before, self, panel_id, id)
  }
}

pub fn State.remove_panel(edit self, panel_id: Int) {
  claim identical(self, State { ..old self, panels: @panels })
  claim @panels.differs_only_at(old @panels, panel_id) and @panels.row(panel_id) is none
  claim every id: Text { @places_held(id) <= (old self).places_held(id) }

  spec before = self
  @panels.remove(panel_id)
  prove every id: Text { @places_held(id) <= before.places_held(id) } by {
    one_panel_changed(before, self, panel_id, id)
  }
}

spec fn State.load_grows_only_by_joining(self, id: Str, panel_id: Int, before: State) -> Bool {
  @places_held(id)
    <= before.places_held(id) + (if @has_joined(id, panel_id, before) { 1 } else { 0 })
}

spec fn State.has_joined(self, id: Str, panel_id: Int, before: State) -> Bool {
  @panels.row(panel_id)?.has_holder(id) == true
    and before.panels.row(panel_id)?.has_holder(id) != true
}

proof fn one_panel_changed(before: State, after: State, panel_id: Int, id: Text) {
  require after.panels.differs_only_at(before.panels, panel_id)
  claim after.load_grows_only_by_joining(id, panel_id, before)

  if after.has_joined(id, panel_id, before) {
    pigeonhole(after.panels_held(id), key => key, before.panels_held(id) + [panel_id])
  } else {
    pigeonhole(after.panels_held(id), key => key, before.panels_held(id))
  }
}

// How `other`'s places have changed, now that `id` has been released from one panel.
spec fn State.has_lost_only(
  self,
  other: Str,
  id: Str,
  panel_id: Int,
  before: State,
  now: Moment,
) -> Bool {
  had_sat = other == id and before.panels_sat(id, now).has(panel_id)
  lost = if had_sat { 1 } else { 0 }
  @places_held(other) <= before.places_held(other) - lost
    and @panels_sat(other, now).size == before.panels_sat(other, now).size - lost
}

proof fn one_place_released(
  before: State,
  after: State,
  id: Str,
  panel_id: Int,
  now: Moment,
  other: Text,
) {
  require after.has_left(id, panel_id, before, now)
  claim after.has_lost_only(other, id, panel_id, before, now)

  lost = if other == id and before.panels_sat(id, now).has(panel_id) { [panel_id] } else { [] }
  pigeonhole(after.panels_held(other) + lost, key => key, before.panels_held(other))
  pigeonhole(after.panels_sat(other, now) + lost, key => key, before.panels_sat(other, now))
  pigeonhole(before.panels_sat(other, now), key => key, after.panels_sat(other, now) + lost)
}
