// The rules that every change has to follow, whichever mutation makes it. If one is broken, nothing
// is saved. Those with a `proved require` are also proved for every mutation.
part of state

pub State is saved_state.Stored {
  keeps_members = true
  keeps_jobs = true
  staff_role = Role.registrar.rank()

  fn rules(before: State, after: State, edit tx: saved_state.Tx) {
    // A new table won't compile until it's listed here.
    State {
      colleagues: _,
      panels,
      families: _,
      declarations,
      alerts: _,
      last_id: _,
      last_alert_id: _,
    } = after

    now = tx.now

    // The first four are true of an empty roster, and these keep them true.
    kept_caps =
      tx.keeps_rule("nobody is over their cap", after.caps_hold() or not before.caps_hold())
    proved require kept_caps

    kept_diaries = tx.keeps_rule(
      "nobody is in two places at once",
      after.diaries_hold() or not before.diaries_hold(),
    )
    proved require kept_diaries

    kept_impartial = tx.keeps_rule(
      "nobody interviews a family that they have declared",
      after.is_impartial() or not before.is_impartial(),
    )
    proved require kept_impartial

    kept_qualified = tx.keeps_rule(
      "everyone on a coming panel is qualified for their place",
      after.is_qualified(now) or not before.is_qualified(now),
    )
    proved require kept_qualified

    sign_ups_are_sound = panels.all_changes(before.panels, (_, was, changed) => {
      panel = changed else return true
      Duty.all.all(duty => {
        panel.holder(duty) is none
          or panel.holder(duty) == was?.holder(duty)
          or (was?.holder(duty) is none and not panel.has_begun(now) and after.has_reserve(panel))
      })
    })

    kept_reserve = tx.keeps_rule(
      "a place is only taken if it's open, and leaves an appeal reserve",
      sign_ups_are_sound,
    )
    proved require kept_reserve

    sitters_stay_barred = panels.all_changes(before.panels, (_, was, changed) => {
      earlier = was else return true
      not earlier.has_sat(now) or (changed is some(panel) and panel.keeps_record_of(earlier, now))
    })

    kept_record = tx.keeps_rule(
      "whoever has interviewed a child stays barred from their appeal",
      after.is_round_empty() or sitters_stay_barred,
    )
    proved require kept_record

    // That rule shares `has_sat` with the mutations, so it's proved in other words too.
    if not tx.skips_proof {
      proved require (panels.size() == 0 and after.families.size() == 0)
        or after.remembers_who_met_whom(before, now)
    }

    by_registrar = tx.role >= Role.registrar.rank()
    tx.guard_rule(
      "a teacher changes only what's their own",
      by_registrar or after.differs_only_for(tx.user_id, before),
    )

    // The sample school comes with declarations of its own.
    is_loading_sample = by_registrar and before.families.size() == 0
    only_own_word = declarations.all_changes(before.declarations, (key, _, changed) => {
      if changed is none { by_registrar } else { key.0 == tx.user_id or is_loading_sample }
    })

    tx.guard_rule(
      "people declare for themselves, and only the registrar strikes out",
      only_own_word,
    )
  }
}

// Whether all that has changed in the public tables is this person's places and busy times.
fn State.differs_only_for(self, user_id: Str, before: State) -> Bool {
  only_own_diary = @colleagues.all_changes(before.colleagues, (id, was, changed) => {
    // The server adds a registrar from its settings, with no user and outside the roster.
    is_from_settings = user_id == "" and was is none and changed?.profile.is_on_roster == false
    is_from_settings or (id == user_id and was?.profile == changed?.profile)
  })

  only_own_places = @panels.all_changes(before.panels, (_, was, changed) => {
    was?.without(user_id) == changed?.without(user_id)
  })

  only_own_diary and only_own_places and @families.all_changes(before.families, (_, _, _) => false)
}
