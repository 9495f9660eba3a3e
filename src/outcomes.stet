// Just what each change does, for the proofs. None of this is built. Like
// brief.stet, it shares no helper with the code that it describes.
part of state

// ## Places

// Whether this is `before` with one more place filled, and nothing else changed.
pub spec fn State.has_taken(self, id: Str, panel_id: Int, duty: Duty, before: State) -> Bool {
  @differs_only_in_panel(panel_id, before)
    and before.panels.row(panel_id) is some(was)
    and @panels.row(panel_id) is some(panel)
    and identical(panel, Panel { ..with_place(was, id, duty), sitters: panel.sitters })
    and every other: Text {
      panel.sitters.get(other)
        == if other == id and was.sitters.get(id) is some(sitter) {
          Sitter { ..sitter, is_earlier_holder: false }
        } else {
          was.sitters.get(other)
        }
    }
}

spec fn with_place(panel: Panel, id: Str, duty: Duty) -> Panel {
  match duty {
    :chair => Panel { ..panel, chair: id }
    :interviewer => Panel { ..panel, interviewer: id }
    :observer => Panel { ..panel, observer: id }
  }
}

// Whether this is `before` with someone released from one panel, and nothing else changed.
pub spec fn State.has_left(self, id: Str, panel_id: Int, before: State, now: Moment) -> Bool {
  @differs_only_in_panel(panel_id, before)
    and match (before.panels.row(panel_id), @panels.row(panel_id)) {
      (some(was), some(panel)) => is_released_from(id, was, panel, now)
      (was, panel) => was is none and panel is none
    }
}

spec fn State.differs_only_in_panel(self, panel_id: Int, before: State) -> Bool {
  identical(self, State { ..before, panels: @panels })
    and @panels.differs_only_at(before.panels, panel_id)
}

// Each panel is either as it was, or has had this person released from it.
spec fn State.has_only_released(self, id: Str, before: State, now: Moment) -> Bool {
  every panel_id: Int {
    match (before.panels.row(panel_id), @panels.row(panel_id)) {
      (some(was), some(panel)) => identical(panel, was) or is_released_from(id, was, panel, now)
      (was, panel) => was is none and panel is none
    }
  }
}

// Leaving before the panel begins leaves no trace, so they're free to hear its appeals again.
spec fn is_released_from(id: Str, was: Panel, panel: Panel, now: Moment) -> Bool {
  is_newly_barred = holds_place(id, was) and now >= was.span.starts and not was.sitters.has(id)
  identical(panel, Panel {
    ..was,
    chair: vacated(was.chair, id),
    interviewer: vacated(was.interviewer, id),
    observer: vacated(was.observer, id),
    sitters: panel.sitters,
  })
    and if is_newly_barred {
      panel.sitters.keys() == was.sitters.keys() + [id] and every other: Text {
        panel.sitters.get(other) == if other == id { Sitter {} } else { was.sitters.get(other) }
      }
    } else {
      identical(panel.sitters, was.sitters)
    }
}

spec fn vacated(holder: Text?, id: Str) -> Text? {
  if holder == id { none } else { holder }
}

// ## Moving a child

// Whether this is `before` with one child taken from a group and put last in another, and nothing
// else changed.
pub spec fn State.has_moved_child(
  self,
  child: Applicant,
  from_id: Int,
  to_id: Int,
  before: State,
) -> Bool {
  identical(self, State { ..before, panels: @panels }) and every panel_id: Int {
    match (before.panels.row(panel_id), @panels.row(panel_id)) {
      (some(was), some(panel)) => identical(panel, Panel { ..was, applicants: panel.applicants })
        and if panel_id == from_id {
          panel.applicants == was.applicants.filter(other => other.id != child.id)
        } else if panel_id == to_id {
          panel.applicants == was.applicants + [child]
        } else {
          panel.applicants == was.applicants
        }
      (was, panel) => was is none and panel is none
    }
  }
}

// ## Declaring

// The family that has this id, or else the one that it was merged into.
pub spec fn State.family_meant_by(self, id: Int) -> Int? {
  if @families.has(id) { return id }
  into = try @merged_into.row(id)
  if @families.has(into) { into } else { none }
}

// The declaration is saved as its declarer's, unless they'd made it already. No other is touched.
pub spec fn State.has_recorded(
  self,
  id: Str,
  family_id: Int,
  made: Declaration,
  before: State,
) -> Bool {
  @declarations.differs_only_at(before.declarations, (id, family_id))
    and identical(
      @declarations.row((id, family_id)),
      some(before.declarations.row((id, family_id)) else Private(id, made)),
    )
}

spec fn State.has_only_lost_declarations(self, before: State) -> Bool {
  every key: (Text, Int) {
    @declarations.row(key) is none
      or identical(@declarations.row(key), before.declarations.row(key))
  }
}

// The declarer is off that family's panels and appeals, and nothing else that staff can see has
// changed.
pub spec fn State.has_stepped_aside(
  self,
  id: Str,
  family_id: Int,
  before: State,
  now: Moment,
) -> Bool {
  @is_clear_of(id, family_id)
    and @has_only_released(id, before, now)
    and @spares_other_panels(family_id, before)
    and @has_only_spent(id, before)
    and @has_left_appeals(id, :of_family(family_id), before)
    and identical(self, State {
      ..before,
      panels: @panels,
      declarations: @declarations,
      alerts: @alerts,
      last_alert_id: @last_alert_id,
      spent_places: @spent_places,
      appeals: @appeals,
    })
}

spec fn State.has_only_spent(self, id: Str, before: State) -> Bool {
  @spent_places.differs_only_at(before.spent_places, id)
    and @places_spent(id) >= before.places_spent(id)
}

// Everyone has used as much of their cap by sitting as they had before.
pub spec fn State.keeps_places_used(self, before: State, now: Moment) -> Bool {
  every id: Text { @places_used(id, now) == before.places_used(id, now) }
}

spec fn State.is_clear_of(self, id: Str, family_id: Int) -> Bool {
  every panel_id: Int {
    if @panels.row(panel_id) is some(panel) and has_child_of(family_id, panel) {
      not holds_place(id, panel)
    }
  }
}

spec fn State.spares_other_panels(self, family_id: Int, before: State) -> Bool {
  every panel_id: Int {
    if before.panels.row(panel_id) is some(was) and not has_child_of(family_id, was) {
      identical(@panels.row(panel_id), some(was))
    }
  }
}

spec fn has_child_of(family_id: Int, panel: Panel) -> Bool {
  any child in panel.applicants { child.family_id == family_id }
}

// ## Alerts

// A new declaration that affects any panel or seat adds one alert, which tells the registrar all of
// it.
pub spec fn State.has_alerted(self, id: Str, family_id: Int, before: State, now: Moment) -> Bool {
  is_due = before.declarations.row((id, family_id)) is none
    and ((any panel_id: Int { @effect_on(panel_id, id, family_id, before, now) is not none })
      or before.has_seat_among(id, :of_family(family_id)))
  if not is_due { return identical(@alerts, before.alerts) }

  @last_alert_id == before.last_alert_id + 1
    and @alerts.differs_only_at(before.alerts, @last_alert_id)
    and @alert(@last_alert_id) is some(alert)
    and alert.raised_at == now
    and (if before.colleagues.row(id) is some(person) { alert.colleague == person.profile.name })
    and alert.cause is :declared(surname)
    and (if before.families.row(family_id) is some(family) { surname == family.surname })
    and @is_full_report(alert.effects, id, family_id, before, now)
    and before.lists_each_seat(alert.seats, id, :of_family(family_id), now)
}

spec fn State.alert(self, alert_id: Int) -> Alert? {
  (try @alerts.row(alert_id)).read(private_rows.read_as(alert_owner))
}

spec fn State.is_full_report(
  self,
  effects: [Effect],
  id: Str,
  family_id: Int,
  before: State,
  now: Moment,
) -> Bool {
  (every effect in effects {
    @effect_on(effect.panel_id, id, family_id, before, now) == effect
  })
    and every panel_id: Int {
      if @effect_on(panel_id, id, family_id, before, now) is some(due) { effects.has(due) }
    }
}

// A declaration affects one of the family's panels if the declarer held a place on it or has sat on
// it, or if its appeals are now short.
spec fn State.effect_on(
  self,
  panel_id: Int,
  id: Str,
  family_id: Int,
  before: State,
  now: Moment,
) -> Effect? {
  opaque

  panel = try before.panels.row(panel_id)
  (had_sat, shortage) = (has_met(id, panel, now), @appeals_lack(panel))
  is_affected = holds_place(id, panel) or had_sat or shortage is not none
  if not has_child_of(family_id, panel) or not is_affected { return none }

  Effect { panel_id, panel_name: panel.name, released: place_of(id, panel), had_sat, shortage }
}

spec fn place_of(id: Str, panel: Panel) -> Duty? {
  if panel.chair == id { return :chair }
  if panel.interviewer == id { return :interviewer }
  if panel.observer == id { :observer } else { none }
}

// ## Merging

pub spec fn State.have_no_namesakes(self, from: Int, into: Int) -> Bool {
  every one_id: Int {
    every other_id: Int {
      if @panels.row(one_id) is some(one) and @panels.row(other_id) is some(other) {
        every child in one.applicants {
          every namesake in other.applicants {
            if child.family_id == from and namesake.family_id == into {
              spelling.key(child.first_name) != spelling.key(namesake.first_name)
            }
          }
        }
      }
    }
  }
}

// All that a merge does, apart from what its alerts say.
pub spec fn State.has_merged(self, from: Int, into: Int, before: State, now: Moment) -> Bool {
  opaque

  @has_merged_declarations(from, into, before)
    and @has_merged_panels(from, into, before, now)
    and @has_merged_seats(from, into, before)
    and @has_retired(from, into, before)
    and @keeps_places_used(before, now)
    and identical(@colleagues, before.colleagues)
}

spec fn State.has_merged_declarations(self, from: Int, into: Int, before: State) -> Bool {
  every id: Text {
    every family_id: Int {
      identical(
        @declarations.row((id, family_id)),
        before.merged_declaration(id, family_id, from, into),
      )
    }
  }
}

// What a merge should leave of someone's word about a family.
spec fn State.merged_declaration(
  self,
  id: Str,
  family_id: Int,
  from: Int,
  into: Int,
) -> Private<Declaration>? {
  if family_id == from { return none }
  if family_id != into { return @declarations.row((id, family_id)) }
  match (@declarations.row((id, from)), @declarations.row((id, into))) {
    (some(one), some(other)) => if is_earlier(id, one, other) { one } else { other }
    (some(only), none) | (none, some(only)) => only
    (none, none) => none
  }
}

spec fn is_earlier(id: Str, one: Private<Declaration>, other: Private<Declaration>) -> Bool {
  one.read(private_rows.read_as(id)) is some(first)
    and other.read(private_rows.read_as(id)) is some(second)
    and first.made_at < second.made_at
}

// Each child stays where they were, and just those who must leave a panel have left it.
spec fn State.has_merged_panels(self, from: Int, into: Int, before: State, now: Moment) -> Bool {
  every panel_id: Int {
    match (before.panels.row(panel_id), @panels.row(panel_id)) {
      (some(was), some(panel)) => has_moved_children(from, into, was, panel)
        and has_only_lost_holders(Panel { ..was, applicants: panel.applicants }, panel, now)
        and every id: Text {
          holds_place(id, panel)
            == (holds_place(id, was) and not before.must_leave(id, was, from, into))
        }
      (was, panel) => was is none and panel is none
    }
  }
}

// Each appeal stays, and just those who now know its child's family have lost their seats.
spec fn State.has_merged_seats(self, from: Int, into: Int, before: State) -> Bool {
  every child_id: Int {
    match (before.appeals.row(child_id), @appeals.row(child_id)) {
      (some(was), some(appeal)) => has_only_lost_members(was, appeal) and every id: Text {
        holds_seat(id, appeal)
          == (holds_seat(id, was) and not before.must_recuse(id, child_id, was, from, into))
      }
      (was, appeal) => was is none and appeal is none
    }
  }
}

spec fn has_only_lost_members(was: Appeal, appeal: Appeal) -> Bool {
  appeal == Appeal { ..was, chair: appeal.chair, colleague: appeal.colleague }
    and (appeal.chair is none or appeal.chair == was.chair)
    and (appeal.colleague is none or appeal.colleague == was.colleague)
}

spec fn State.must_recuse(
  self,
  id: Str,
  child_id: Int,
  appeal: Appeal,
  from: Int,
  into: Int,
) -> Bool {
  @has_declared_either(id, from, into)
    and (@is_among(child_id, appeal, :of_family(from))
      or @is_among(child_id, appeal, :of_family(into)))
}

spec fn has_moved_children(from: Int, into: Int, was: Panel, panel: Panel) -> Bool {
  panel.applicants.size == was.applicants.size
    and (every child in was.applicants { panel.applicants.has(moved(child, from, into)) })
    and every child in panel.applicants {
      any earlier in was.applicants { child == moved(earlier, from, into) }
    }
}

spec fn moved(child: Applicant, from: Int, into: Int) -> Applicant {
  if child.family_id == from { Applicant { ..child, family_id: into } } else { child }
}

// Places may have been emptied, but the same people have met the applicants.
spec fn has_only_lost_holders(was: Panel, panel: Panel, now: Moment) -> Bool {
  identical(panel, Panel {
    ..was,
    chair: panel.chair,
    interviewer: panel.interviewer,
    observer: panel.observer,
    sitters: panel.sitters,
  })
    and (every duty: Duty {
      panel.holder(duty) is none or panel.holder(duty) == was.holder(duty)
    })
    and (every id: Text {
      panel.sitters.get(id) == was.sitters.get(id)
        or (not was.sitters.has(id) and panel.sitters.get(id) == Sitter {})
    })
    and every id: Text { has_met(id, panel, now) == has_met(id, was, now) }
}

spec fn State.must_leave(self, id: Str, panel: Panel, from: Int, into: Int) -> Bool {
  @has_declared_either(id, from, into) and (has_child_of(from, panel) or has_child_of(into, panel))
}

spec fn State.has_declared_either(self, id: Str, from: Int, into: Int) -> Bool {
  @declarations.has((id, from)) or @declarations.has((id, into))
}

// Only `from` has gone, and each id that meant it now means `into`.
spec fn State.has_retired(self, from: Int, into: Int, before: State) -> Bool {
  before.families.has(from)
    and @families.has(into)
    and @merged_into.row(from) == into
    and every id: Int {
      identical(@families.row(id), if id == from { none } else { before.families.row(id) })
        and if before.family_meant_by(id) is some(meant) {
          @family_meant_by(id) == if meant == from { into } else { meant }
        }
    }
}

// ## Appeals

spec fn State.differs_only_in_appeal(self, child_id: Int, before: State) -> Bool {
  identical(self, State { ..before, appeals: @appeals })
    and @appeals.differs_only_at(before.appeals, child_id)
}

// Whether this is `before` with one seat given to `id`, or emptied, and nothing else changed.
pub spec fn State.has_seated(
  self,
  id: Text?,
  child_id: Int,
  seat: AppealSeat,
  before: State,
) -> Bool {
  @differs_only_in_appeal(child_id, before)
    and before.appeals.row(child_id) is some(was)
    and @appeals.row(child_id) == match seat {
      :chair => Appeal { ..was, chair: id }
      :colleague => Appeal { ..was, colleague: id }
    }
}

// The appeals on which someone has to lose any seat.
pub spec type Affected = of_family(Int) | from_panel(Int) | not_begun_by(Moment)

spec fn State.is_among(self, child_id: Int, appeal: Appeal, affected: Affected) -> Bool {
  match affected {
    :of_family(family_id) => @panels.row(appeal.panel_id) is some(panel)
      and any child in panel.applicants { child.id == child_id and child.family_id == family_id }
    :from_panel(panel_id) => appeal.panel_id == panel_id
    :not_begun_by(now) => now < appeal.span.starts
  }
}

// Their seats on those appeals are empty, and every appeal is otherwise as it was.
pub spec fn State.has_left_appeals(self, id: Str, affected: Affected, before: State) -> Bool {
  every child_id: Int {
    match (before.appeals.row(child_id), @appeals.row(child_id)) {
      (some(was), some(appeal)) => appeal
        == if before.is_among(child_id, was, affected) { with_seats_vacated(was, id) } else { was }
      (was, appeal) => was is none and appeal is none
    }
  }
}

spec fn with_seats_vacated(appeal: Appeal, id: Str) -> Appeal {
  Appeal { ..appeal, chair: vacated(appeal.chair, id), colleague: vacated(appeal.colleague, id) }
}

spec fn State.has_seat_among(self, id: Str, affected: Affected) -> Bool {
  opaque

  any child_id: Int { @is_seated_among(id, child_id, affected) }
}

spec fn State.is_seated_among(self, id: Str, child_id: Int, affected: Affected) -> Bool {
  @appeals.row(child_id) is some(appeal)
    and holds_seat(id, appeal)
    and @is_among(child_id, appeal, affected)
}

// An alert lists each seat that they lose, and no other.
spec fn State.lists_each_seat(
  self,
  seats: [LostSeat],
  id: Str,
  affected: Affected,
  now: Moment,
) -> Bool {
  opaque

  (every lost in seats {
    @is_seated_among(id, lost.child_id, affected) and @describes_seat(lost, id, now)
  })
    and every child_id: Int {
      if @is_seated_among(id, child_id, affected) {
        any lost in seats { lost.child_id == child_id }
      }
    }
}

spec fn State.describes_seat(self, lost: LostSeat, id: Str, now: Moment) -> Bool {
  @appeals.row(lost.child_id) is some(appeal)
    and occupant(appeal, lost.seat) == id
    and lost.had_begun == (now >= appeal.span.starts)
}

// A stand-in who loses a seat adds one alert, which says so.
pub spec fn State.has_reported_stand_in(
  self,
  id: Str,
  panel_id: Int,
  before: State,
  now: Moment,
) -> Bool {
  if not before.has_seat_among(id, :from_panel(panel_id)) {
    return identical(@alerts, before.alerts)
  }

  @last_alert_id == before.last_alert_id + 1
    and @alerts.differs_only_at(before.alerts, @last_alert_id)
    and @alert(@last_alert_id) is some(alert)
    and (if before.colleagues.row(id) is some(person) { alert.colleague == person.profile.name })
    and before.lists_each_seat(alert.seats, id, :from_panel(panel_id), now)
}
