// The rules on each panel's group of applicants, and on the record of who has met them.
part of state

fn keep_group_rules(before: State, after: State, edit tx: saved_state.Tx) {
  now = tx.now
  sitters_stay_barred = after.panels.all_changes(before.panels, (_, was, changed) => {
    earlier = was else return true
    not earlier.has_sat(now)
      or (changed is some(panel)
        and panel.keeps_record_of(earlier, now)
        and after.keeps_children_of(earlier, panel))
  })

  kept_record = tx.keeps_rule(
    "whoever has interviewed a child stays barred from their appeal",
    after.is_round_empty() or sitters_stay_barred,
  )
  proved require kept_record

  // Otherwise its members would be barred from the appeal of a child whom they never met.
  sat_groups_are_closed = after.panels.all_changes(before.panels, (_, was, changed) => {
    (some(earlier), some(panel)) = (was, changed) else return true
    not earlier.has_sat(now) or panel.applicants.all(child => after.was_listed(child, earlier))
  })

  kept_closed = tx.keeps_rule("a panel that has sat gets no more applicants", sat_groups_are_closed)
  proved require kept_closed

  // The bar is kept for each group, so it only covers a child who is in no other.
  joins_one_group = after.panels.all_changes(before.panels, (panel_id, was, changed) => {
    panel = changed else return true
    panel.applicants.all(
      child => was?.applicants.has(child) == true or after.may_join(panel_id, child, before)
    )
  })

  kept_groups = tx.keeps_rule("a child is in only one group", joins_one_group)
  proved require kept_groups
}

fn State.as_merged(self, child: Applicant) -> Applicant {
  Applicant { ..child, family_id: @current_family(child.family_id) }
}

fn State.keeps_children_of(self, earlier: Panel, panel: Panel) -> Bool {
  earlier.applicants.all(
    child => panel.applicants.has(child) or panel.applicants.has(@as_merged(child))
  )
}

// Whether a panel had this child, perhaps in a family that has now been merged.
fn State.was_listed(self, child: Applicant, earlier: Panel) -> Bool {
  earlier.applicants.any(other => other == child or @as_merged(other) == child)
}

// A child who is merged into a family is only compared with those who were in it already, so that
// two look-alike names that were once saved as siblings can't stop a merge.
fn State.may_join(self, panel_id: Int, child: Applicant, before: State) -> Bool {
  claim if @is_merged_safely(panel_id, child, before) { result }

  if before.panels.get(panel_id) is some(earlier) and @was_listed(child, earlier) {
    return before.verify_has_no_namesake_elsewhere(panel_id, child)
  }

  @verify_has_no_namesake_elsewhere(panel_id, child)
}

fn State.verify_has_no_namesake_elsewhere(self, panel_id: Int, child: Applicant) -> Bool {
  claim result == @has_no_namesake_elsewhere(panel_id, child)

  @panels.all().keys().all(other_id => {
    panel = @panels.get(other_id) else return true
    other_id == panel_id or panel.applicants.all(other => {
      other.family_id != child.family_id
        or spelling.key(other.first_name) != spelling.key(child.first_name)
    })
  })
}
