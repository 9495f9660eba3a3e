// What has to be true of the whole roster, for the proofs. None of this is built. Where a
// rule checks one of these as the server runs, that check has the same name after `verify_`.
part of state

spec fn State.nobody_is_over_cap(self) -> Bool {
  every id: Text { @places_counted(id) <= @cap_of(id) }
}

spec fn State.nobody_is_double_booked(self) -> Bool {
  every panel_id: Int {
    every duty: Duty {
      if @panels.row(panel_id) is some(panel) and panel.holder(duty) is some(id) {
        @has_nothing_else_on(id, panel_id, panel)
      }
    }
  }
}

spec fn State.nobody_interviews_a_friend(self) -> Bool {
  every panel_id: Int {
    every duty: Duty {
      if @panels.row(panel_id) is some(panel) and panel.holder(duty) is some(id) {
        @is_stranger_to(id, panel)
      }
    }
  }
}

spec fn State.nobody_is_unqualified(self, now: Moment) -> Bool {
  every panel_id: Int {
    every duty: Duty {
      if @panels.row(panel_id) is some(panel) and panel.holder(duty) is some(id) {
        panel.has_begun(now) or @qualifies(id, panel, duty)
      }
    }
  }
}

spec fn State.has_nothing_else_on(self, id: Str, panel_id: Int, panel: Panel) -> Bool {
  not panel.has_holder_twice(id)
    and (if @colleagues.row(id) is some(person) {
      every busy in person.busy { are_apart(busy, panel.span) }
    })
    and every other_id: Int {
      if other_id != panel_id and @panels.row(other_id) is some(other) and holds_place(id, other) {
        are_apart(other.span, panel.span)
      }
    }
}

pub spec fn State.is_as_sound_as(self, before: State, now: Moment) -> Bool {
  (@nobody_is_over_cap() or not before.nobody_is_over_cap())
    and (@nobody_is_double_booked() or not before.nobody_is_double_booked())
    and (@nobody_interviews_a_friend() or not before.nobody_interviews_a_friend())
    and (@nobody_is_unqualified(now) or not before.nobody_is_unqualified(now))
}

spec fn State.every_appeal_has_grounds(self, now: Moment) -> Bool {
  every child_id: Int {
    if @appeals.row(child_id) is some(appeal) { @can_appeal_from(child_id, appeal.panel_id, now) }
  }
}

spec fn State.every_member_is_impartial(self) -> Bool {
  every child_id: Int {
    every id: Text {
      if @appeals.row(child_id) is some(appeal) and holds_seat(id, appeal) {
        @is_impartial_to(id, child_id, appeal)
      }
    }
  }
}

spec fn State.no_seat_overlaps(self) -> Bool {
  every child_id: Int {
    every id: Text {
      if @appeals.row(child_id) is some(appeal) and holds_seat(id, appeal) {
        appeal.chair != appeal.colleague and @has_only_this_hearing(id, child_id, appeal.span)
      }
    }
  }
}

spec fn State.every_member_is_qualified(self, now: Moment) -> Bool {
  every child_id: Int {
    every id: Text {
      if @appeals.row(child_id) is some(appeal)
          and holds_seat(id, appeal)
          and now < appeal.span.starts {
        @colleagues.row(id) is some(person)
          and person.profile.is_on_roster
          and (appeal.chair != id or person.profile.is_senior)
      }
    }
  }
}

pub spec fn State.hears_as_soundly_as(self, before: State, now: Moment) -> Bool {
  (@every_appeal_has_grounds(now) or not before.every_appeal_has_grounds(now))
    and (@every_member_is_impartial()
      or not (before.every_member_is_impartial() and before.every_appeal_has_grounds(now)))
    and (@no_seat_overlaps() or not before.no_seat_overlaps())
    and (@every_member_is_qualified(now) or not before.every_member_is_qualified(now))
}

// Each place that has a new holder was open, and its panel still has an appeal reserve.
pub spec fn State.filled_places_fairly(self, before: State, now: Moment) -> Bool {
  every panel_id: Int {
    every duty: Duty {
      if @panels.row(panel_id) is some(panel)
          and panel.holder(duty) is some(id)
          and before.panels.row(panel_id)?.holder(duty) != id {
        before.panels.row(panel_id)?.holder(duty) is none
          and not panel.has_begun(now)
          and @leaves_reserve(none, panel)
      }
    }
  }
}

// No panel changes for anyone else.
pub spec fn State.changes_panels_only_for(self, id: Str, before: State) -> Bool {
  every panel_id: Int {
    match (before.panels.row(panel_id), @panels.row(panel_id)) {
      (some(was), some(panel)) => panel.differs_only_for(id, was)
      (was, panel) => was is none and panel is none
    }
  }
}

// Whoever had met a panel's children is still on record as having met them. They stay on the staff
// list too, since otherwise they could be invited again under a new id.
pub spec fn State.remembers_who_met_whom(self, before: State, now: Moment) -> Bool {
  every panel_id: Int {
    every id: Text {
      if before.panels.row(panel_id) is some(was) and has_met(id, was, now) {
        @panels.row(panel_id) is some(panel)
          and has_met(id, panel, now)
          and (every child in was.applicants { @still_lists(child, panel) })
          and (@colleagues.has(id) or not before.colleagues.has(id))
      }
    }
  }
}

// Whoever counts as having sat in a place did so before this change too, in that same place. So
// only a panel's beginning makes a place count as sat in, and only for as long as it's held.
spec fn State.invents_no_sitting(self, before: State, now: Moment) -> Bool {
  every panel_id: Int {
    every duty: Duty {
      if @panels.row(panel_id) is some(panel)
          and panel.holder(duty) is some(id)
          and has_sat_in_place(id, panel, now) {
        before.panels.row(panel_id) is some(was)
          and was.holder(duty) == id
          and has_sat_in_place(id, was, now)
      }
    }
  }
}

spec fn State.has_no_namesake_elsewhere(self, panel_id: Int, child: Applicant) -> Bool {
  every other_id: Int {
    if other_id != panel_id and @panels.row(other_id) is some(panel) {
      every other in panel.applicants {
        other.family_id != child.family_id
          or spelling.key(other.first_name) != spelling.key(child.first_name)
      }
    }
  }
}

// Whether a child is listed just once, and that's in this group, which has at most 12.
pub spec fn State.is_seen_only_by(self, panel_id: Int, child: Applicant) -> Bool {
  @panels.row(panel_id) is some(panel)
    and panel.applicants.count(other => is_same_child(other, child)) == 1
    and panel.applicants.size <= 12
    and @has_no_namesake_elsewhere(panel_id, child)
}

pub spec fn State.keeps_every_load(self, before: State) -> Bool {
  every id: Text { @places_counted(id) == before.places_counted(id) }
}

// Each child who is new to a group is one whom the rules let join it.
pub spec fn State.has_grouped_soundly(self, before: State) -> Bool {
  every panel_id: Int {
    if @panels.row(panel_id) is some(panel) {
      before.panels.row(panel_id) is some(was) and every child in panel.applicants {
        was.applicants.has(child)
          or (not @was_listed(child, was) and @has_no_namesake_elsewhere(panel_id, child))
      }
    }
  }
}

pub proof fn moving_a_child_is_sound(
  before: State,
  after: State,
  child: Applicant,
  from_id: Int,
  to_id: Int,
  now: Moment,
) {
  require from_id != to_id and before.may_move_child(child, from_id, to_id, now)
  require after.has_moved_child(child, from_id, to_id, before)
  claim after.keeps_every_load(before)
  claim after.has_grouped_soundly(before)

  prove every id: Text { after.places_held(id) == before.places_held(id) } by {
    pigeonhole(after.panels_held(id), key => key, before.panels_held(id))
    pigeonhole(before.panels_held(id), key => key, after.panels_held(id))
  }
}

// What the rules need to know of a panel that has been given a new date.
pub spec fn State.may_reschedule(
  self,
  panel_id: Int,
  was: Panel,
  panel: Panel,
  now: Moment,
) -> Bool {
  identical(panel.applicants, was.applicants)
    and panel.keeps_record_of(was, now)
    and (every child_id: Int { @appeals.row(child_id)?.panel_id != panel_id })
    and every duty: Duty {
      panel.holder(duty) is none
        or (panel.holder(duty) == was.holder(duty) and @could_sit(panel_id, panel, duty))
    }
}

pub spec fn State.could_sit(self, panel_id: Int, panel: Panel, duty: Duty) -> Bool {
  if panel.holder(duty) is some(id) {
    @qualifies(id, panel, duty) and @has_no_other_booking(id, panel_id, panel.span)
  }
}

spec fn State.has_no_other_booking(self, id: Str, panel_id: Int, span: Span) -> Bool {
  @hears_nothing_during(id, span)
    and (if @colleagues.row(id) is some(person) {
      every busy in person.busy { are_apart(busy, span) }
    })
    and every other_id: Int {
      if other_id != panel_id and @panels.row(other_id) is some(other) and holds_place(id, other) {
        are_apart(other.span, span)
      }
    }
}

pub proof fn editing_a_panel_is_sound(
  before: State,
  after: State,
  panel_id: Int,
  was: Panel,
  panel: Panel,
  now: Moment,
) {
  require after.differs_only_in_panel(panel_id, before)
  require identical(before.panels.row(panel_id), some(was))
  require identical(after.panels.row(panel_id), some(panel))
  require before.may_reschedule(panel_id, was, panel, now)
    or (identical(panel, Panel {
      ..was,
      name: panel.name,
      subject: panel.subject,
      room: panel.room,
    })
      and every duty: Duty {
        if panel.holder(duty) is some(id) {
          panel.has_begun(now) or before.qualifies(id, panel, duty)
        }
      })

  require every id: Text { after.load_grows_only_by_joining(id, panel_id, before) }
  claim after.is_as_sound_as(before, now)
  claim after.hears_as_soundly_as(before, now)
  claim after.keeps_each_record(before, now)
}

spec fn State.was_saved_before_merge(
  self,
  key: (Text, Int),
  row: Private<Declaration>,
  before: State,
) -> Bool {
  any from: Int {
    before.families.has(from)
      and @current_family(from) == key.1
      and before.declarations.row((key.0, from)) == row
  }
}

spec fn State.keeps_declarers_of(self, family_id: Int, before: State) -> Bool {
  every id: Text {
    if before.declarations.has((id, family_id)) {
      @family_meant_by(family_id) is some(into) and @declarations.has((id, into))
    }
  }
}

pub spec fn State.keeps_each_record(self, before: State, now: Moment) -> Bool {
  every panel_id: Int {
    if before.panels.row(panel_id) is some(was) {
      @panels.row(panel_id) is some(panel)
        and panel.keeps_record_of(was, now)
        and @keeps_children_of(was, panel)
    }
  }
}

// A child is still the same child once their family has been merged into another.
spec fn State.still_lists(self, child: Applicant, panel: Panel) -> Bool {
  panel.applicants.has(child)
    or (@family_meant_by(child.family_id) is some(family_id)
      and panel.applicants.has(Applicant { ..child, family_id }))
}

// That record doesn't lapse between one change and the next, and it keeps them out of the reserve.
pub proof fn having_met_is_a_bar(db: State, id: Str, panel: Panel, now: Moment, later: Moment) {
  require has_met(id, panel, now) and later >= now
  claim has_met(id, panel, later) and not db.is_uninvolved(id, panel)
}

// What someone has used by sitting, which no declaration lessens, leaves that much less of their
// cap.
pub proof fn sitting_uses_up_the_cap(db: State, id: Str, now: Moment) {
  require db.nobody_is_over_cap()
  claim db.places_used(id, now) <= db.cap_of(id)

  pigeonhole(db.panels_sat(id, now), key => key, db.panels_held(id))
}
