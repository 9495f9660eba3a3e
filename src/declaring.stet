// Declaring a connection with a family, and the alert that it may raise.
part of state

pub type Note = Text where it.char_count() <= 500, "Keep the note to 500 characters."

// Someone's word that they know a family.
pub data Declaration { note: Note, made_at: Moment }

// What a declaration did to one panel.
pub data Effect {
  panel_id: Int,
  panel_name: Text,
  released: Duty?,
  had_sat: Bool,
  shortage: Shortage?,
}

// An alert keeps the names as they were, so that it still makes sense after a panel is deleted.
pub data Alert { raised_at: Moment, declarer: Text, surname: Text, effects: List<Effect> }

// The made-up owner of every alert's private row.
const alert_owner = "registrar"

// This can't be refused. Declaring the same family again, as from a stale screen, keeps the first
// declaration with its note and its date.
pub fn State.declare(edit self, id: Str, family_id: Int, note: Note, now: Moment) fails nothing {
  claim @has_recorded(id, family_id, Declaration { note, made_at: now }, old self)
  claim @has_stepped_aside(id, family_id, old self, now)

  is_repeat = @declarations.has((id, family_id))
  if not is_repeat {
    @declarations.put((id, family_id), Private(id, Declaration { note, made_at: now }))
  }

  effects = @step_aside(id, family_id, now)
  if is_repeat or effects.is_empty() { return }

  alert = Alert {
    raised_at: now,
    declarer: @name_of(id),
    surname: @families.get(family_id)?.surname else "",
    effects,
  }

  @last_alert_id += 1
  @alerts.put(@last_alert_id, Private(alert_owner, alert))
}

// Takes someone off a family's panels, and returns what the registrar needs to hear about that.
fn State.step_aside(edit self, id: Str, family_id: Int, now: Moment) -> List<Effect> {
  claim identical(self, State { ..old self, panels: @panels })
  claim @has_only_released(id, old self, now)
  claim every other: Text { @places_held(other) <= (old self).places_held(other) }
  claim @is_clear_of(id, family_id)
  claim @spares_other_panels(family_id, old self)

  var effects = List<Effect>()
  panel_ids = @panels.all().keys()
  for done, panel_id in panel_ids {
    invariant identical(self, State { ..old self, panels: @panels })
    invariant @has_only_released(id, old self, now)
    invariant @spares_other_panels(family_id, old self)
    invariant every other: Text { @places_held(other) <= (old self).places_held(other) }
    invariant every i in 0..done {
      if @panels.row(panel_ids[i]) is some(left) and left.interviews(family_id) {
        not left.seats(id)
      }
    }

    var panel = @panels.get(panel_id) else continue
    if not panel.interviews(family_id) { continue }

    released = panel.duty_of(id)
    panel.release(id, now)
    effect = Effect {
      panel_id,
      panel_name: panel.name,
      released,
      had_sat: panel.also_sat.has(id),
      shortage: @shortage(panel),
    }

    if effect.matters() { effects.push(effect) }
    @put_panel(panel_id, panel)
  }

  effects
}

fn Effect.matters(self) -> Bool { @released is not none or @had_sat or @shortage is not none }

pub fn State.strike_out(edit self, id: Str, family_id: Int) {
  @declarations.remove((id, family_id))
}

pub fn State.dismiss_alert(edit self, id: Int) { @alerts.remove(id) }
