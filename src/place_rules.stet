// The rules on places, and the checks that they run.
part of state

fn keep_cap_rules(before: State, after: State, edit tx: saved_state.Tx) {
  kept_caps = tx.keeps_rule(
    "nobody is over their cap",
    after.verify_nobody_is_over_cap() or not before.verify_nobody_is_over_cap(),
  )
  proved require kept_caps

  stay_spent = after.spent_places.all_changes(before.spent_places, (_, was, changed) => {
    (changed else 0) >= (was else 0)
  })

  kept_spent = tx.keeps_rule(
    "a place that's released after sitting counts until the round is cleared",
    after.is_round_empty() or stay_spent,
  )
  proved require kept_spent
}

fn keep_place_rules(before: State, after: State, edit tx: saved_state.Tx) {
  now = tx.now
  kept_diaries = tx.keeps_rule(
    "nobody is in two places at once",
    after.verify_nobody_is_double_booked() or not before.verify_nobody_is_double_booked(),
  )
  proved require kept_diaries

  kept_impartial = tx.keeps_rule(
    "nobody interviews a family that they have declared",
    after.verify_nobody_interviews_a_friend() or not before.verify_nobody_interviews_a_friend(),
  )
  proved require kept_impartial

  kept_qualified = tx.keeps_rule(
    "everyone on a coming panel is qualified for their place",
    after.verify_nobody_is_unqualified(now) or not before.verify_nobody_is_unqualified(now),
  )
  proved require kept_qualified

  sign_ups_are_sound = after.panels.all_changes(before.panels, (_, was, changed) => {
    panel = changed else return true
    Duty.all.all(duty => {
      panel.holder(duty) is none
        or panel.holder(duty) == was?.holder(duty)
        or (was?.holder(duty) is none and not panel.has_begun(now) and after.has_reserve(panel))
    })
  })

  kept_reserve = tx.keeps_rule(
    "a place is only taken if it's open, and leaves an appeal reserve",
    sign_ups_are_sound,
  )
  proved require kept_reserve
}

fn State.verify_nobody_is_over_cap(self) -> Bool {
  claim result == @nobody_is_over_cap()

  @all_places((id, _, _, _) => @load(id) <= @cap_of(id))
    and @spent_places.all().keys().all(id => @load(id) <= @cap_of(id))
}

fn State.verify_nobody_is_double_booked(self) -> Bool {
  claim result == @nobody_is_double_booked()

  @all_places((id, panel_id, panel, _) => not @is_double_booked(id, panel_id, panel))
}

fn State.verify_nobody_interviews_a_friend(self) -> Bool {
  claim result == @nobody_interviews_a_friend()

  @all_places((id, _, panel, _) => not @knows_family_on(id, panel))
}

fn State.verify_nobody_is_unqualified(self, now: Moment) -> Bool {
  claim result == @nobody_is_unqualified(now)

  @all_places((id, _, panel, duty) => panel.has_begun(now) or @qualifies(id, panel, duty))
}

// `holds` is given each holder's id, with their panel's id, the panel and their duty.
fn State.all_places(self, holds: fn(Text, Int, Panel, Duty) -> Bool) -> Bool {
  @panels.all().keys().all(panel_id => {
    panel = @panels.get(panel_id) else return true
    Duty.all.all(duty => if panel.holder(duty) is some(id) {
      holds(id, panel_id, panel, duty)
    } else {
      true
    })
  })
}
