// Taking a place. brief.stet has the conditions that the claim here uses.
part of state

// The reasons for refusing a place that tell its asker nothing of other people's declarations.
fn State.personal_obstacle(self, id: Str, panel: Panel, duty: Duty, now: Moment) -> Obstacle? {
  if panel.has_begun(now) { return :begun }
  person = @colleagues.get(id) else return :off_roster
  if not person.profile.is_on_roster { return :off_roster }
  if @knows_family_on(id, panel) { return :knows_family }
  if duty is :chair and not person.profile.is_senior { return :not_senior }
  if duty is :interviewer and person.profile.subject != panel.subject {
    return :other_subject(panel.subject)
  }

  if panel.holder(duty) is not none { return :taken }
  if @has_place_during(id, panel.span) { return :clash }
  if person.is_busy_during(panel.span) { return :busy }
  if @load(id) >= person.profile.cap { return :at_cap }
  none
}

pub fn State.has_place_during(self, id: Str, span: Span) -> Bool {
  claim result != @sits_nowhere_during(id, span)

  @panels_of(id).any(panel_id => @panels.get(panel_id) is some(held) and held.span.overlaps(span))
}

fn State.obstacle(self, id: Str, panel: Panel, duty: Duty, now: Moment) -> Obstacle? {
  if @personal_obstacle(id, panel, duty, now) is some(found) { return found }
  var filled = copy panel
  filled.set_holder(duty, id)
  if @has_reserve(filled) { none } else { :no_reserve }
}

// Gives someone a place, or else changes nothing and says why not.
pub fn State.sign_up(edit self, id: Str, panel_id: Int, duty: Duty, now: Moment) -> Obstacle? {
  require @panels.has(panel_id)
  claim if (old @panels).row(panel_id) is some(wanted) {
    (result is none) == (old self).meets_brief(id, wanted, duty, now)
  }

  claim if result is none {
    @panels.row(panel_id)?.holder(duty) == id
  } else {
    identical(self, old self)
  }

  claim identical(self, State { ..old self, panels: @panels })
  claim @panels.differs_only_at(old @panels, panel_id)
  claim @is_as_sound_as(old self, now)
  claim @filled_places_fairly(old self, now)

  var panel = @panels.get(panel_id) else never
  if @obstacle(id, panel, duty, now) is some(found) { return found }
  panel.set_holder(duty, id)
  @put_panel(panel_id, panel)
  none
}

pub fn State.release(edit self, id: Str, panel_id: Int, now: Moment) {
  claim every other: Text { @places_held(other) <= (old self).places_held(other) }
  claim identical(self, State { ..old self, panels: @panels })
  claim @has_only_released(id, old self, now)
  claim @is_as_sound_as(old self, now)

  var panel = @panels.get(panel_id) else return
  panel.release(id, now)
  @put_panel(panel_id, panel)
}

// Each panel is either as it was, or has had this person released from it.
spec fn State.has_only_released(self, id: Str, before: State, now: Moment) -> Bool {
  every panel_id: Int {
    match (before.panels.row(panel_id), @panels.row(panel_id)) {
      (some(was), some(panel)) => panel == was or is_released_from(id, was, panel, now)
      (was, panel) => was is none and panel is none
    }
  }
}

spec fn is_released_from(id: Str, was: Panel, panel: Panel, now: Moment) -> Bool {
  panel.subject == was.subject
    and panel.span == was.span
    and panel.applicants == was.applicants
    and panel.keeps_record_of(was, now)
    and every duty: Duty {
      if was.holder(duty) == id {
        panel.holder(duty) is none
      } else {
        panel.holder(duty) == was.holder(duty)
      }
    }
}

// The roster as it would be if someone gave up a place.
pub fn State.without_place(self, id: Str, panel_id: Int, now: Moment) -> State {
  var freed = copy self
  freed.release(id, panel_id, now)
  freed
}

// Swaps someone's place on the panel `from` for another place, which is judged as if they had given
// up the first. So it may be at the same time, or on the same panel, or they may be at their cap.
pub fn State.move_place(
  edit self,
  id: Str,
  from: Int,
  to: Int,
  duty: Duty,
  now: Moment,
) -> Obstacle? {
  require @panels.has(to)
  claim if result is none { @panels.row(to)?.holder(duty) == id } else { identical(self, old self) }
  claim identical(self, State { ..old self, panels: @panels })
  claim @is_as_sound_as(old self, now)
  claim @filled_places_fairly(old self, now)

  freed = @without_place(id, from, now)
  if freed.obstacle(id, freed.panels.get(to) else never, duty, now) is some(found) { return found }

  @release(id, from, now)
  @sign_up(id, to, duty, now)
}

pub fn State.release_coming_places(edit self, id: Str, now: Moment) {
  claim identical(self, State { ..old self, panels: @panels })
  claim @has_only_released(id, old self, now)
  claim every other: Text { @places_held(other) <= (old self).places_held(other) }
  claim every panel_id: Int {
    if @panels.row(panel_id) is some(panel) and panel.seats(id) { panel.has_begun(now) }
  }

  held = @panels_of(id)
  for done, panel_id in held {
    invariant @has_only_released(id, old self, now)
    invariant every i in 0..done {
      if @panels.row(held[i]) is some(panel) and panel.seats(id) { panel.has_begun(now) }
    }

    if @panels.get(panel_id)?.has_begun(now) == false { @release(id, panel_id, now) }
  }
}
