// The rules on what a teacher may change.
part of state

fn keep_access_rules(before: State, after: State, edit tx: saved_state.Tx) {
  by_registrar = tx.role >= Role.registrar.rank()
  kept_own_rows = tx.keeps_rule(
    "a teacher changes only what's their own",
    by_registrar or after.differs_only_for(tx.user_id, before),
  )
  proved require kept_own_rows

  only_own_seats = after.appeals.all_changes(before.appeals, (_, was, changed) => {
    changed == was or changed == was?.without(tx.user_id)
  })

  kept_own_seats = tx.keeps_rule(
    "a teacher changes nothing about an appeal, but by losing their own seat",
    by_registrar or only_own_seats,
  )
  proved require kept_own_seats
}

// Whether all that has changed, declarations, alerts and appeals aside, is this person's places and
// busy times.
fn State.differs_only_for(self, user_id: Str, before: State) -> Bool {
  only_own_diary = @colleagues.all_changes(before.colleagues, (id, was, changed) => {
    id == user_id and was?.profile == changed?.profile
  })

  only_own_places = @panels.all_changes(before.panels, (_, was, changed) => {
    was is some(earlier) and changed is some(panel) and panel.differs_only_for(user_id, earlier)
  })

  only_own_load = @spent_places.all_changes(before.spent_places, (id, _, _) => id == user_id)
  only_own_diary
    and only_own_places
    and only_own_load
    and @families.all_changes(before.families, (_, _, _) => false)
    and @merged_into.all_changes(before.merged_into, (_, _, _) => false)
}
