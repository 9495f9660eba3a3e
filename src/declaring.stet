// Declaring a connection with a family, and the alert that it may raise.
part of state

pub type Note = Text where it.char_count() <= 500, "Keep the note to 500 characters."

// Someone's word that they know a family.
pub data Declaration { note: Note, made_at: Moment }

// This can't be refused. Declaring the same family again, as from a stale screen, keeps the first
// declaration with its note and its date.
pub fn State.declare(edit self, id: Str, family_id: Int, note: Note, now: Moment) fails nothing {
  claim @has_recorded(id, family_id, Declaration { note, made_at: now }, old self)
  claim @has_stepped_aside(id, family_id, old self, now)
  claim @has_alerted(id, family_id, old self, now)
  claim @keeps_places_used(old self, now)
  claim @has_only_added(old self)
  claim @is_as_sound_as(old self, now) and @keeps_each_record(old self, now)
  claim @hears_as_soundly_as(old self, now) and @filled_places_fairly(old self, now)
  claim every other: Text { @places_counted(other) <= (old self).places_counted(other) }

  seats = @recuse_from_family(id, family_id, now)
  is_repeat = @declarations.has((id, family_id))
  if not is_repeat {
    @declarations.put((id, family_id), Private(id, Declaration { note, made_at: now }))
  }

  spec declared = self
  effects = @step_aside(id, family_id, now)
  proof declaring_is_sound(old self, self, id, family_id, Declaration { note, made_at: now }, now)
  if is_repeat or (effects.is_empty() and seats.is_empty()) { return }

  spec reported = effects
  spec lost = seats
  @raise(Alert {
    raised_at: now,
    colleague: @name_of(id),
    cause: :declared(@families.get(family_id)?.surname else ""),
    effects,
    seats,
  })

  proof effects_stand(old self, declared, self, id, family_id, now)
  prove reported.is_empty()
    or @effect_on(reported[0].panel_id, id, family_id, old self, now) is not none
  prove @is_full_report(reported, id, family_id, old self, now)
  prove @alert(@last_alert_id) is some(alert)
    and identical(alert.seats, lost)
    and identical(alert.effects, reported)
  prove (old self).lists_each_seat(lost, id, :of_family(family_id), now)
  prove not reported.is_empty() or (old self).has_seat_among(id, :of_family(family_id))
  prove any panel_id: Int {
    reported.is_empty() or @effect_on(panel_id, id, family_id, old self, now) is not none
  }
}

// Takes someone off a family's panels, and returns what the registrar needs to hear about that.
fn State.step_aside(edit self, id: Str, family_id: Int, now: Moment) -> List<Effect> {
  proved require @declarations.has((id, family_id))
  claim identical(self, State { ..old self, panels: @panels, spent_places: @spent_places })
  claim @has_only_spent(id, old self) and @keeps_places_used(old self, now)
  claim @has_only_released(id, old self, now)
  claim every other: Text { @places_counted(other) <= (old self).places_counted(other) }
  claim @is_clear_of(id, family_id)
  claim @spares_other_panels(family_id, old self)
  claim (old self).is_full_report(result, id, family_id, old self, now)

  var effects = List<Effect>()
  panel_ids = @panels.all().keys()
  for done, panel_id in panel_ids {
    invariant @has_only_released(id, old self, now)
    invariant every i in 0..done {
      if @panels.row(panel_ids[i]) is some(left) and left.interviews(family_id) {
        not left.has_holder(id)
      }
    }

    invariant every i in done..panel_ids.size {
      identical(@panels.row(panel_ids[i]), (old @panels).row(panel_ids[i]))
    }

    // Each effect so far is due, and none that's due has been left out.
    invariant every effect in effects {
      (old self).effect_on(effect.panel_id, id, family_id, old self, now) == effect
    }

    invariant every i in 0..done {
      if (old self).effect_on(panel_ids[i], id, family_id, old self, now) is some(due) {
        effects.has(due)
      }
    }

    panel = @panels.get(panel_id) else continue
    if not panel.interviews(family_id) { continue }

    effect = Effect {
      panel_id,
      panel_name: panel.name,
      released: panel.duty_of(id),
      had_sat: panel.was_met_by(id, now),
      shortage: @shortage(panel),
    }

    spec was = (old @panels).row(panel_id) else never
    proof same_reserve_lacks_the_same(old self, was, self, was)
    prove (old self).effect_on(panel_id, id, family_id, old self, now)
      == if effect.matters() { some(effect) } else { none }
    if effect.matters() { effects.push(effect) }
    @stand_down(id, panel_id, now)
  }

  effects
}

pub fn State.strike_out(edit self, id: Str, family_id: Int) {
  @declarations.remove((id, family_id))
}

proof fn declaring_is_sound(
  before: State,
  after: State,
  id: Str,
  family_id: Int,
  made: Declaration,
  now: Moment,
) {
  require after.has_recorded(id, family_id, made, before)
  require after.has_stepped_aside(id, family_id, before, now)
  claim after.hears_as_soundly_as(before, now)
}

// The effects that were worked out once the declaration was saved are still right at the end.
proof fn effects_stand(
  before: State,
  declared: State,
  after: State,
  id: Str,
  family_id: Int,
  now: Moment,
) {
  require identical(declared.panels, before.panels)
  require identical(after.colleagues, declared.colleagues)
  require identical(after.declarations, declared.declarations)
  claim every panel_id: Int {
    after.effect_on(panel_id, id, family_id, before, now)
      == declared.effect_on(panel_id, id, family_id, declared, now)
  }
}

// The harm is that the registrar finds out too late. So if a declaration, even a repeated one,
// changes a panel at all or changes what its appeals lack, a new alert names that panel.
pub proof fn no_loss_goes_unreported(
  before: State,
  after: State,
  id: Str,
  family_id: Int,
  made: Declaration,
  panel_id: Int,
  was: Panel,
  panel: Panel,
) {
  require before.nobody_interviews_a_friend()
  require after.has_recorded(id, family_id, made, before)
  require after.has_stepped_aside(id, family_id, before, made.made_at)
  require after.has_alerted(id, family_id, before, made.made_at)
  require identical(before.panels.row(panel_id), some(was))
  require identical(after.panels.row(panel_id), some(panel))
  require panel != was or after.appeals_lack(panel) != before.appeals_lack(was)
  claim after.last_alert_id > before.last_alert_id
    and after.alert(after.last_alert_id) is some(alert)
    and any effect in alert.effects { effect.panel_id == panel_id }

  if not has_child_of(family_id, was) or before.declarations.has((id, family_id)) {
    prove every duty: Duty {
      if has_child_of(family_id, was) { was.holder(duty) != id }
    }

    same_reserve_lacks_the_same(before, was, after, panel)
  } else {
    if not holds_place(id, was) {
      prove every other: Text {
        if after.is_uninvolved(other, was) { before.is_uninvolved(other, was) }
      }
    }

    prove after.effect_on(panel_id, id, family_id, before, made.made_at) is not none
  }
}
