// Taking a place. brief.stet has the conditions that the claim here uses.
part of state

// How many places someone holds, including those on panels that have sat.
pub fn State.load(self, id: Str) -> Int { @panels.count_by(it => it.holder, id) }

pub fn State.panels_of(self, id: Str) -> List<Int> {
  claim every panel_id: Int {
    result.has(panel_id) == (@panels.row(panel_id) is some(panel) and holds_place(id, panel))
  }

  @panels.all_with_key(it => it.holder, id).keys()
}

// The reasons for refusing a place that tell its asker nothing of other people's declarations.
fn State.personal_obstacle(self, id: Str, panel: Panel, duty: Duty, now: Moment) -> Obstacle? {
  if panel.has_begun(now) { return :begun }
  person = @colleagues.get(id) else return :off_roster
  if not person.profile.is_on_roster { return :off_roster }
  if @knows_family_on(id, panel) { return :knows_family }
  if duty is :chair and not person.profile.is_senior { return :not_senior }
  if duty is :interviewer and person.profile.subject != panel.subject {
    return :other_subject(panel.subject)
  }

  if panel.holder(duty) is not none { return :taken }
  if @has_place_during(id, panel.span) { return :clash }
  if person.is_busy_during(panel.span) { return :busy }
  if @load(id) >= person.profile.cap { return :at_cap }
  none
}

pub fn State.has_place_during(self, id: Str, span: Span) -> Bool {
  claim result != @sits_nowhere_during(id, span)

  @panels_of(id).any(panel_id => @panels.get(panel_id) is some(held) and held.span.overlaps(span))
}

fn State.obstacle(self, id: Str, panel: Panel, duty: Duty, now: Moment) -> Obstacle? {
  if @personal_obstacle(id, panel, duty, now) is some(found) { return found }
  var filled = copy panel
  filled.set_holder(duty, id)
  if @has_reserve(filled) { none } else { :no_reserve }
}

// Gives someone a place, or else changes nothing and says why not.
pub fn State.sign_up(edit self, id: Str, panel_id: Int, duty: Duty, now: Moment) -> Obstacle? {
  require @panels.has(panel_id)
  claim if (old @panels).row(panel_id) is some(wanted) {
    (result is none) == (old self).meets_brief(id, wanted, duty, now)
  }

  claim if result is none {
    @panels.row(panel_id)?.holder(duty) == id
  } else {
    identical(self, old self)
  }

  var panel = @panels.get(panel_id) else never
  if @obstacle(id, panel, duty, now) is some(found) { return found }
  panel.set_holder(duty, id)
  @panels.put(panel_id, panel)
  none
}

pub fn State.release(edit self, id: Str, panel_id: Int, now: Moment) {
  _ = @panels.update(panel_id, panel => panel.release(id, now))
}

// The roster as it would be if someone gave up a place.
pub fn State.without_place(self, id: Str, panel_id: Int, now: Moment) -> State {
  var freed = copy self
  freed.release(id, panel_id, now)
  freed
}

// Swaps someone's place on the panel `from` for another place, which is judged as if they had given
// up the first. So it may be at the same time, or on the same panel, or they may be at their cap.
pub fn State.move_place(
  edit self,
  id: Str,
  from: Int,
  to: Int,
  duty: Duty,
  now: Moment,
) -> Obstacle? {
  require @panels.has(to)
  claim if result is none { @panels.row(to)?.holder(duty) == id } else { identical(self, old self) }

  freed = @without_place(id, from, now)
  if freed.obstacle(id, freed.panels.get(to) else never, duty, now) is some(found) { return found }

  @release(id, from, now)
  @sign_up(id, to, duty, now)
}

pub fn State.release_coming_places(edit self, id: Str, now: Moment) {
  for panel_id in @panels_of(id) {
    if @panels.get(panel_id)?.has_begun(now) == false { @release(id, panel_id, now) }
  }
}
