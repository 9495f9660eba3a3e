// The working for merging.stet's proofs, whose result is `has_merged`. None of this is built.
part of state

// ## What holds between the steps

// Alerts and spent places are only ever added to.
spec fn State.has_only_added(self, before: State) -> Bool {
  @last_alert_id >= before.last_alert_id
    and (every id: Text { @places_spent(id) >= before.places_spent(id) })
    and every alert_id: Int {
      identical(@alerts.row(alert_id), before.alerts.row(alert_id))
        or (@alerts.has(alert_id) and before.last_alert_id < alert_id <= @last_alert_id)
    }
}

// Some of those who must leave a panel have been released, and nobody else.
spec fn State.has_only_released_declarers(
  self,
  from: Int,
  into: Int,
  before: State,
  now: Moment,
) -> Bool {
  identical(self, State {
    ..before,
    panels: @panels,
    declarations: @declarations,
    alerts: @alerts,
    last_alert_id: @last_alert_id,
    spent_places: @spent_places,
    appeals: @appeals,
  })
    and @has_only_added(before)
    and @keeps_places_used(before, now)
    and (every id: Text { @places_counted(id) <= before.places_counted(id) })
    and every panel_id: Int {
      match (before.panels.row(panel_id), @panels.row(panel_id)) {
        (some(was), some(panel)) => has_only_lost_holders(was, panel, now) and every id: Text {
          if holds_place(id, was) {
            holds_place(id, panel) or before.must_leave(id, was, from, into)
          }
        }
        (was, panel) => was is none and panel is none
      }
    }
}

// That stays true when one of those people declares either family.
proof fn releasing_adds_up(
  before: State,
  was: State,
  after: State,
  from: Int,
  into: Int,
  id: Text,
  family_id: Int,
  now: Moment,
) {
  require was.has_only_released_declarers(from, into, before, now)
  require before.has_declared_either(id, from, into) and (family_id == from or family_id == into)
  require after.has_stepped_aside(id, family_id, was, now)
  require after.has_only_added(was) and after.keeps_places_used(was, now)
  require every other: Text { after.places_counted(other) <= was.places_counted(other) }
  claim after.has_only_released_declarers(from, into, before, now)
}

// The same for seats: some of those who must lose one have, and nobody else.
spec fn State.has_only_recused(self, from: Int, into: Int, before: State) -> Bool {
  every child_id: Int {
    match (before.appeals.row(child_id), @appeals.row(child_id)) {
      (some(was), some(appeal)) => has_only_lost_members(was, appeal) and every id: Text {
        if holds_seat(id, was) {
          holds_seat(id, appeal) or before.must_recuse(id, child_id, was, from, into)
        }
      }
      (was, appeal) => was is none and appeal is none
    }
  }
}

spec fn State.hears_none_of(self, id: Str, family_id: Int, before: State) -> Bool {
  every child_id: Int {
    if @appeals.row(child_id) is some(appeal)
        and before.is_among(child_id, appeal, :of_family(family_id)) {
      not holds_seat(id, appeal)
    }
  }
}

proof fn recusing_adds_up(
  before: State,
  was: State,
  after: State,
  from: Int,
  into: Int,
  id: Text,
  family_id: Int,
  now: Moment,
) {
  require was.has_only_released_declarers(from, into, before, now)
    and was.has_only_recused(from, into, before)
  require before.has_declared_either(id, from, into) and (family_id == from or family_id == into)
  require after.has_left_appeals(id, :of_family(family_id), was)
  claim after.has_only_recused(from, into, before) and after.hears_none_of(id, family_id, before)
  claim every other: Text {
    every known: Int {
      if was.hears_none_of(other, known, before) { after.hears_none_of(other, known, before) }
    }
  }
}

spec fn State.differs_only_in_declarations_of(self, from: Int, into: Int, before: State) -> Bool {
  every id: Text {
    every family_id: Int {
      identical(@declarations.row((id, family_id)), before.declarations.row((id, family_id)))
        or (before.has_declared_either(id, from, into) and (family_id == from or family_id == into))
    }
  }
}

spec fn State.has_moved_children_on(
  self,
  panel_id: Int,
  from: Int,
  into: Int,
  before: State,
) -> Bool {
  match (before.panels.row(panel_id), @panels.row(panel_id)) {
    (some(was), some(panel)) => has_moved_children(from, into, was, panel)
      and identical(panel, Panel { ..was, applicants: panel.applicants })
    (was, panel) => was is none and panel is none
  }
}

// ## Why the rules allow a merge

// What the rules ask of each panel, declaration and family that a merge has changed.
spec fn State.accounts_for_merge(self, before: State, now: Moment) -> Bool {
  (every panel_id: Int { @accounts_for_group(panel_id, before) })
    and (every key: (Text, Int) { @accounts_for_declaration(key, before) })
    and (every id: Int {
      if before.families.has(id) and not @families.has(id) { @keeps_declarers_of(id, before) }
    })
    and @keeps_each_record(before, now)
    and @filled_places_fairly(before, now)
    and @remembers_who_met_whom(before, now)
    and @invents_no_sitting(before, now)
}

spec fn State.accounts_for_group(self, panel_id: Int, before: State) -> Bool {
  panel = @panels.row(panel_id) else return true
  was = before.panels.row(panel_id) else return false
  every child in panel.applicants {
    @was_listed(child, was)
      and (was.applicants.has(child) or @is_merged_safely(panel_id, child, before))
  }
}

spec fn State.is_merged_safely(self, panel_id: Int, child: Applicant, before: State) -> Bool {
  opaque

  before.panels.row(panel_id) is some(was)
    and @was_listed(child, was)
    and before.has_no_namesake_elsewhere(panel_id, child)
}

spec fn State.accounts_for_declaration(self, key: (Text, Int), before: State) -> Bool {
  if @declarations.row(key) is some(row) {
    before.declarations.row(key) == row or @was_saved_before_merge(key, row, before)
  }
}

proof fn merge_is_accounted_for(before: State, after: State, from: Int, into: Int, now: Moment) {
  require after.has_merged(from, into, before, now) and before.have_no_namesakes(from, into)
  claim after.accounts_for_merge(before, now)

  prove not after.families.has(from) and after.current_family(from) == into
  prove every panel_id: Int { after.accounts_for_group(panel_id, before) }
  prove every key: (Text, Int) { after.accounts_for_declaration(key, before) } by {
    declaration_is_accounted_for(before, after, from, into, key.0, key.1)
  }

  prove after.keeps_declarers_of(from, before)
  prove every id: Int {
    if before.families.has(id) and not after.families.has(id) { id == from }
  }

  prove after.keeps_each_record(before, now)
  prove after.filled_places_fairly(before, now)
  prove after.remembers_who_met_whom(before, now)
}

proof fn merge_keeps_hearings_sound(
  before: State,
  after: State,
  from: Int,
  into: Int,
  now: Moment,
) {
  require after.has_merged(from, into, before, now)
  claim after.hears_as_soundly_as(before, now)
}

proof fn declaration_is_accounted_for(
  before: State,
  after: State,
  from: Int,
  into: Int,
  id: Text,
  family_id: Int,
) {
  require after.has_merged_declarations(from, into, before)
    and after.has_retired(from, into, before)
  claim after.accounts_for_declaration((id, family_id), before)
}
