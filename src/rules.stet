// The rules that every change has to follow, whichever mutation makes it. If one is broken, nothing
// is saved. Each is also proved, for every change but loading the sample.
//
// A rule on the whole roster says that it holds after the change unless it didn't before. Each is
// true of an empty roster, so that keeps it true.
part of state

pub State is saved_state.Stored {
  keeps_members = true
  keeps_jobs = true
  staff_role = Role.registrar.rank()

  fn rules(before: State, after: State, edit tx: saved_state.Tx) {
    // A new table won't compile until it's listed here. Give it a rule too.
    State {
      colleagues: _,
      panels: _,
      families: _,
      merged_into: _,
      declarations: _,
      alerts: _,
      spent_places: _,
      appeals: _,
      last_id: _,
      last_alert_id: _,
    } = after

    keep_cap_rules(before, after, edit tx)
    keep_place_rules(before, after, edit tx)
    keep_appeal_rules(before, after, edit tx)
    keep_group_rules(before, after, edit tx)
    keep_access_rules(before, after, edit tx)
    keep_declaration_rules(before, after, edit tx)

    // These two are only proved, and never run. It's because this function has such lines of its
    // own that the rules above are passed on, to be proved of each change.
    if not tx.skips_proof {
      // Otherwise a declaration could use up someone's cap for a place that they never sat in.
      proved require after.invents_no_sitting(before, tx.now)

      // The rule that bars sitters shares `has_sat` with the mutations, so this says it in other
      // words.
      proved require (after.panels.size() == 0 and after.families.size() == 0)
        or after.remembers_who_met_whom(before, tx.now)
    }
  }
}
