// Taking, leaving and moving a place. The claims here are in the terms of brief.stet, which says
// when a place is given, and outcomes.stet, which says what then changes.
part of state

// The reasons for refusing a place that tell its asker nothing of other people's declarations.
fn State.personal_obstacle(self, id: Str, panel: Panel, duty: Duty, now: Moment) -> Obstacle? {
  claim result == @own_reason_against(id, panel, duty, now)

  if panel.has_begun(now) { return :begun }
  person = @colleagues.get(id) else return :off_roster
  if not person.profile.is_on_roster { return :off_roster }
  if @knows_family_on(id, panel) { return :knows_family }
  if duty is :chair and not person.profile.is_senior { return :not_senior }
  if duty is :interviewer and person.profile.subject != panel.subject {
    return :other_subject(panel.subject)
  }

  if panel.holder(duty) is not none { return :taken }
  if @engagement(id, panel.span) is some(found) { return found }
  if @load(id) >= person.profile.cap { return :at_cap }
  none
}

fn State.obstacle(self, id: Str, panel: Panel, duty: Duty, now: Moment) -> Obstacle? {
  if @personal_obstacle(id, panel, duty, now) is some(found) { return found }
  var filled = copy panel
  filled.set_holder(duty, id)
  if @has_reserve(filled) { none } else { :no_reserve }
}

// Gives someone a place, or else changes nothing and says why not.
pub fn State.sign_up(edit self, id: Str, panel_id: Int, duty: Duty, now: Moment) -> Obstacle? {
  require @panels.has(panel_id)
  claim (result is none) == (old self).may_take(id, panel_id, duty, now)
  claim if result is none {
    @has_taken(id, panel_id, duty, old self)
  } else {
    identical(self, old self)
  }

  claim @is_as_sound_as(old self, now)
  claim @hears_as_soundly_as(old self, now)
  claim @filled_places_fairly(old self, now)
  claim @invents_no_sitting(old self, now)
  claim result == (old self).reason_against(id, panel_id, duty, now)
  claim @changes_panels_only_for(id, old self)

  var panel = @panels.get(panel_id) else never
  if @obstacle(id, panel, duty, now) is some(found) { return found }
  panel.give_place(duty, id)
  @put_panel(panel_id, panel)
  none
}

pub fn State.release(edit self, id: Str, panel_id: Int, now: Moment) {
  claim @has_left(id, panel_id, old self, now)
  claim every other: Text { @places_held(other) <= (old self).places_held(other) }
  claim @has_only_released(id, old self, now)
  claim @is_as_sound_as(old self, now)
  claim @hears_as_soundly_as(old self, now)

  var panel = @panels.get(panel_id) else return
  panel.release(id, now)
  @put_panel(panel_id, panel)
}

// The roster as it would be if someone gave up a place.
pub fn State.without_place(self, id: Str, panel_id: Int, now: Moment) -> State {
  claim result.has_left(id, panel_id, self, now)

  var freed = copy self
  freed.release(id, panel_id, now)
  freed
}

// Swaps someone's place on the panel `from` for another place, which is judged as if they had given
// up the first. So it may be at the same time, or on the same panel, or they may be at their cap.
pub fn State.move_place(
  edit self,
  id: Str,
  from: Int,
  to: Int,
  duty: Duty,
  now: Moment,
) -> Obstacle? {
  require @panels.has(to)
  spec left = (old self).without_place(id, from, now)
  claim (result is none) == left.may_take(id, to, duty, now)
  claim if result is none { @has_taken(id, to, duty, left) } else { identical(self, old self) }
  claim result == left.reason_against(id, to, duty, now)

  // Nobody comes out of a move with both places.
  claim if result is none and from != to and @panels.row(from) is some(panel) {
    not holds_place(id, panel)
  }

  claim @is_as_sound_as(old self, now)
  claim @hears_as_soundly_as(old self, now)
  claim @filled_places_fairly(old self, now)
  claim @invents_no_sitting(old self, now)
  claim @changes_panels_only_for(id, old self)
  claim @keeps_each_record(old self, now) and @remembers_who_met_whom(old self, now)

  freed = @without_place(id, from, now)
  if freed.obstacle(id, freed.panels.get(to) else never, duty, now) is some(found) { return found }

  @release(id, from, now)
  @sign_up(id, to, duty, now)
}

// Whether someone may keep whatever place they have on this panel.
pub fn State.suits(self, id: Str, panel_id: Int, now: Moment) -> Bool {
  panel = @panels.get(panel_id) else return true
  panel.has_begun(now)
    or Duty.all.all(duty => panel.holder(duty) != id or @qualifies(id, panel, duty))
}

pub fn State.qualifies(self, id: Str, panel: Panel, duty: Duty) -> Bool {
  claim result == (@colleagues.row(id) is some(person) and is_fit_for(person.profile, panel, duty))

  profile = @colleagues.get(id)?.profile else return false
  profile.is_on_roster
    and (duty is not :chair or profile.is_senior)
    and (duty is not :interviewer or profile.subject == panel.subject)
}

pub fn State.release_coming_places(edit self, id: Str, now: Moment) {
  claim identical(self, State { ..old self, panels: @panels })
  claim @has_only_released(id, old self, now)
  claim @is_as_sound_as(old self, now) and @hears_as_soundly_as(old self, now)
  claim @keeps_each_record(old self, now)
  claim every other: Text { @places_held(other) <= (old self).places_held(other) }
  claim every panel_id: Int {
    if @panels.row(panel_id) is some(panel) and panel.has_holder(id) { panel.has_begun(now) }
  }

  held = @panels_of(id)
  for done, panel_id in held {
    invariant every i in 0..done {
      if @panels.row(held[i]) is some(panel) and panel.has_holder(id) { panel.has_begun(now) }
    }

    if @panels.get(panel_id)?.has_begun(now) == false { @release(id, panel_id, now) }
  }
}
