// The rules on who may change a declaration or an alert, and on what a merge has to keep.
part of state

fn keep_declaration_rules(before: State, after: State, edit tx: saved_state.Tx) {
  by_registrar = tx.role >= Role.registrar.rank()

  // The sample school comes with declarations of its own.
  is_loading_sample = by_registrar and before.families.size() == 0
  only_own_word = after.declarations.all_changes(before.declarations, (key, _, changed) => {
    row = changed else return by_registrar
    key.0 == tx.user_id
      or is_loading_sample
      or after.verify_was_saved_before_merge(key, row, before)
  })

  kept_own_word = tx.keeps_rule(
    "people declare for themselves, and only the registrar strikes out",
    only_own_word,
  )
  proved require kept_own_word

  declarations_follow = after.is_round_empty()
    or after.families.all_changes(before.families, (id, was, changed) => {
      was is none or changed is not none or after.verify_keeps_declarers_of(id, before)
    })

  kept_declarations = tx.keeps_rule(
    "a declared family only goes by a merge, which takes its declarations along",
    declarations_follow,
  )
  proved require kept_declarations

  // Each alert gets a number that has never been used, so it can't replace an earlier one.
  alerts_wait = after.alerts.all_changes(before.alerts, (id, _, changed) => {
    if changed is none { by_registrar } else { before.last_alert_id < id <= after.last_alert_id }
  })

  kept_alerts = tx.keeps_rule(
    "an alert waits until the registrar dismisses it",
    alerts_wait and after.last_alert_id >= before.last_alert_id,
  )
  proved require kept_alerts
}

// Whether a row is just what this declarer had saved for a family that's now merged into this one.
fn State.verify_was_saved_before_merge(
  self,
  key: (Text, Int),
  row: Private<Declaration>,
  before: State,
) -> Bool {
  claim result == @was_saved_before_merge(key, row, before)

  before.families.all().keys().any(from => {
    @current_family(from) == key.1 and before.declarations.get((key.0, from)) == row
  })
}

// Whether all who had declared a family have declared the one that it's now merged into.
fn State.verify_keeps_declarers_of(self, family_id: Int, before: State) -> Bool {
  claim result == @keeps_declarers_of(family_id, before)

  into = @current_family(family_id)
  before.declarations.all().keys().all(key => {
    key.1 != family_id or (@families.has(into) and @declarations.has((key.0, into)))
  })
}
