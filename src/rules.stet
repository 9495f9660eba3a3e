// The rules that every change has to follow, whichever mutation makes it. If one is broken, nothing
// is saved. Each is also proved, for every change but loading the sample.
part of state

pub State is saved_state.Stored {
  keeps_members = true
  keeps_jobs = true
  staff_role = Role.registrar.rank()

  fn rules(before: State, after: State, edit tx: saved_state.Tx) {
    // A new table won't compile until it's listed here.
    State {
      colleagues: _,
      panels,
      families,
      merged_into: _,
      declarations,
      alerts,
      spent_places,
      appeals,
      last_id: _,
      last_alert_id,
    } = after

    now = tx.now

    kept_caps = tx.keeps_rule(
      "nobody is over their cap",
      after.verify_nobody_is_over_cap() or not before.verify_nobody_is_over_cap(),
    )
    proved require kept_caps

    kept_diaries = tx.keeps_rule(
      "nobody is in two places at once",
      after.verify_nobody_is_double_booked() or not before.verify_nobody_is_double_booked(),
    )
    proved require kept_diaries

    kept_impartial = tx.keeps_rule(
      "nobody interviews a family that they have declared",
      after.verify_nobody_interviews_a_friend() or not before.verify_nobody_interviews_a_friend(),
    )
    proved require kept_impartial

    kept_qualified = tx.keeps_rule(
      "everyone on a coming panel is qualified for their place",
      after.verify_nobody_is_unqualified(now) or not before.verify_nobody_is_unqualified(now),
    )
    proved require kept_qualified

    kept_appeals = tx.keeps_rule(
      "an appeal follows its child's panel, which has sat and ended",
      after.verify_every_appeal_has_grounds(now) or not before.verify_every_appeal_has_grounds(now),
    )
    proved require kept_appeals

    // An appeal's panel has to have sat for this, or someone could still take a place on it.
    kept_hearings_impartial = tx.keeps_rule(
      "nobody hears the appeal of a child whom they have interviewed or declared",
      after.verify_every_member_is_impartial()
        or not (before.verify_every_member_is_impartial()
          and before.verify_every_appeal_has_grounds(now)),
    )
    proved require kept_hearings_impartial

    kept_seats_apart = tx.keeps_rule(
      "nobody's seat overlaps another, a place or a busy time",
      after.verify_no_seat_overlaps() or not before.verify_no_seat_overlaps(),
    )
    proved require kept_seats_apart

    kept_hearings_qualified = tx.keeps_rule(
      "everyone on a coming hearing is qualified for their seat",
      after.verify_every_member_is_qualified(now)
        or not before.verify_every_member_is_qualified(now),
    )
    proved require kept_hearings_qualified

    stay_spent = spent_places.all_changes(before.spent_places, (_, was, changed) => {
      (changed else 0) >= (was else 0)
    })

    kept_spent = tx.keeps_rule(
      "a place that's released after sitting counts until the round is cleared",
      after.is_round_empty() or stay_spent,
    )
    proved require kept_spent

    // Otherwise a declaration could use up someone's cap for a place that they never sat in.
    if not tx.skips_proof {
      proved require after.invents_no_sitting(before, now)
    }

    sign_ups_are_sound = panels.all_changes(before.panels, (_, was, changed) => {
      panel = changed else return true
      Duty.all.all(duty => {
        panel.holder(duty) is none
          or panel.holder(duty) == was?.holder(duty)
          or (was?.holder(duty) is none and not panel.has_begun(now) and after.has_reserve(panel))
      })
    })

    kept_reserve = tx.keeps_rule(
      "a place is only taken if it's open, and leaves an appeal reserve",
      sign_ups_are_sound,
    )
    proved require kept_reserve

    sitters_stay_barred = panels.all_changes(before.panels, (_, was, changed) => {
      earlier = was else return true
      not earlier.has_sat(now)
        or (changed is some(panel)
          and panel.keeps_record_of(earlier, now)
          and after.keeps_children_of(earlier, panel))
    })

    kept_record = tx.keeps_rule(
      "whoever has interviewed a child stays barred from their appeal",
      after.is_round_empty() or sitters_stay_barred,
    )
    proved require kept_record

    // That shares `has_sat` with the mutations, so the bar is proved in other words too.
    if not tx.skips_proof {
      proved require (panels.size() == 0 and after.families.size() == 0)
        or after.remembers_who_met_whom(before, now)
    }

    // Otherwise its members would be barred from the appeal of a child whom they never met.
    sat_groups_are_closed = panels.all_changes(before.panels, (_, was, changed) => {
      (some(earlier), some(panel)) = (was, changed) else return true
      not earlier.has_sat(now) or panel.applicants.all(child => after.was_listed(child, earlier))
    })

    kept_closed =
      tx.keeps_rule("a panel that has sat gets no more applicants", sat_groups_are_closed)
    proved require kept_closed

    // The bar is kept for each group, so it only covers a child who is in no other.
    joins_one_group = panels.all_changes(before.panels, (panel_id, was, changed) => {
      panel = changed else return true
      panel.applicants.all(
        child => was?.applicants.has(child) == true or after.may_join(panel_id, child, before)
      )
    })

    kept_groups = tx.keeps_rule("a child is in only one group", joins_one_group)
    proved require kept_groups

    by_registrar = tx.role >= Role.registrar.rank()
    kept_own_rows = tx.keeps_rule(
      "a teacher changes only what's their own",
      by_registrar or after.differs_only_for(tx.user_id, before),
    )
    proved require kept_own_rows

    only_own_seats = appeals.all_changes(before.appeals, (_, was, changed) => {
      changed == was or changed == was?.without(tx.user_id)
    })

    kept_own_seats = tx.keeps_rule(
      "a teacher changes nothing about an appeal, but by losing their own seat",
      by_registrar or only_own_seats,
    )
    proved require kept_own_seats

    // The sample school comes with declarations of its own.
    is_loading_sample = by_registrar and before.families.size() == 0
    only_own_word = declarations.all_changes(before.declarations, (key, _, changed) => {
      row = changed else return by_registrar
      key.0 == tx.user_id
        or is_loading_sample
        or after.verify_was_saved_before_merge(key, row, before)
    })

    kept_own_word = tx.keeps_rule(
      "people declare for themselves, and only the registrar strikes out",
      only_own_word,
    )
    proved require kept_own_word

    declarations_follow = after.is_round_empty()
      or families.all_changes(before.families, (id, was, changed) => {
        was is none or changed is not none or after.verify_keeps_declarers_of(id, before)
      })

    kept_declarations = tx.keeps_rule(
      "a declared family only goes by a merge, which takes its declarations along",
      declarations_follow,
    )
    proved require kept_declarations

    // Each alert gets a number that has never been used, so it can't replace an earlier one.
    alerts_wait = alerts.all_changes(before.alerts, (id, _, changed) => {
      if changed is none { by_registrar } else { before.last_alert_id < id <= last_alert_id }
    })

    kept_alerts = tx.keeps_rule(
      "an alert waits until the registrar dismisses it",
      alerts_wait and last_alert_id >= before.last_alert_id,
    )
    proved require kept_alerts
  }
}

fn State.as_merged(self, child: Applicant) -> Applicant {
  Applicant { ..child, family_id: @current_family(child.family_id) }
}

fn State.keeps_children_of(self, earlier: Panel, panel: Panel) -> Bool {
  earlier.applicants.all(
    child => panel.applicants.has(child) or panel.applicants.has(@as_merged(child))
  )
}

// Whether a panel had this child, perhaps in a family that has now been merged.
fn State.was_listed(self, child: Applicant, earlier: Panel) -> Bool {
  earlier.applicants.any(other => other == child or @as_merged(other) == child)
}

// Whether a row is just what this declarer had saved for a family that's now merged into this one.
fn State.verify_was_saved_before_merge(
  self,
  key: (Text, Int),
  row: Private<Declaration>,
  before: State,
) -> Bool {
  claim result == @was_saved_before_merge(key, row, before)

  before.families.all().keys().any(from => {
    @current_family(from) == key.1 and before.declarations.get((key.0, from)) == row
  })
}

// Whether all who had declared a family have declared the one that it's now merged into.
fn State.verify_keeps_declarers_of(self, family_id: Int, before: State) -> Bool {
  claim result == @keeps_declarers_of(family_id, before)

  into = @current_family(family_id)
  before.declarations.all().keys().all(key => {
    key.1 != family_id or (@families.has(into) and @declarations.has((key.0, into)))
  })
}

// A child who is merged into a family is only compared with those who were in it already, so that
// two look-alike names that were once saved as siblings can't stop a merge.
fn State.may_join(self, panel_id: Int, child: Applicant, before: State) -> Bool {
  claim if @is_merged_safely(panel_id, child, before) { result }

  if before.panels.get(panel_id) is some(earlier) and @was_listed(child, earlier) {
    return before.verify_has_no_namesake_elsewhere(panel_id, child)
  }

  @verify_has_no_namesake_elsewhere(panel_id, child)
}

fn State.verify_has_no_namesake_elsewhere(self, panel_id: Int, child: Applicant) -> Bool {
  claim result == @has_no_namesake_elsewhere(panel_id, child)

  @panels.all().keys().all(other_id => {
    panel = @panels.get(other_id) else return true
    other_id == panel_id or panel.applicants.all(other => {
      other.family_id != child.family_id
        or spelling.key(other.first_name) != spelling.key(child.first_name)
    })
  })
}

// Whether all that has changed, declarations, alerts and appeals aside, is this person's places and
// busy times.
fn State.differs_only_for(self, user_id: Str, before: State) -> Bool {
  only_own_diary = @colleagues.all_changes(before.colleagues, (id, was, changed) => {
    id == user_id and was?.profile == changed?.profile
  })

  only_own_places = @panels.all_changes(before.panels, (_, was, changed) => {
    was?.without(user_id) == changed?.without(user_id)
  })

  only_own_load = @spent_places.all_changes(before.spent_places, (id, _, _) => id == user_id)
  only_own_diary
    and only_own_places
    and only_own_load
    and @families.all_changes(before.families, (_, _, _) => false)
    and @merged_into.all_changes(before.merged_into, (_, _, _) => false)
}
