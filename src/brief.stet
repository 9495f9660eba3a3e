// When a request about a place, a child's move or an appeal has to succeed, in the owner's own
// terms. None of this is built. It repeats the code on purpose, and shares no test with it, so that
// one slip can't change both.
part of state

pub spec fn State.may_act_for(self, user: User, id: Str) -> Bool {
  @colleagues.row(id) is not none and (user.id == id or user.role >= Role.registrar.rank())
}

pub spec fn State.may_leave(self, id: Str, panel_id: Int, now: Moment) -> Bool {
  @panels.row(panel_id) is some(panel) and holds_place(id, panel) and now < panel.span.starts
}

pub spec fn State.may_take(self, id: Str, panel_id: Int, duty: Duty, now: Moment) -> Bool {
  @panels.row(panel_id) is some(panel) and @meets_brief(id, panel, duty, now)
}

spec fn State.meets_brief(self, id: Str, panel: Panel, duty: Duty, now: Moment) -> Bool {
  @colleagues.row(id) is some(person)
    and @is_eligible(id, person.profile, panel, duty)
    and @is_free(id, person, panel.span)
    and @places_counted(id) < person.profile.cap
    and is_open(panel, duty, now)
    and @leaves_reserve(id, panel)
}

spec fn State.is_eligible(self, id: Str, profile: Profile, panel: Panel, duty: Duty) -> Bool {
  is_fit_for(profile, panel, duty) and @is_stranger_to(id, panel)
}

spec fn is_fit_for(profile: Profile, panel: Panel, duty: Duty) -> Bool {
  profile.is_on_roster and match duty {
    :chair => profile.is_senior
    :interviewer => profile.subject == some(panel.subject)
    :observer => true
  }
}

spec fn State.is_free(self, id: Str, person: Colleague, span: Span) -> Bool {
  @sits_nowhere_during(id, span)
    and @stands_in_nowhere_during(id, span)
    and @hears_nothing_during(id, span)
    and every busy in person.busy { are_apart(busy, span) }
}

spec fn State.stands_in_nowhere_during(self, id: Str, span: Span) -> Bool {
  every panel_id: Int {
    if @panels.row(panel_id) is some(other) and stands_in_on(id, other) {
      are_apart(other.span, span)
    }
  }
}

spec fn State.hears_nothing_during(self, id: Str, span: Span) -> Bool {
  every child_id: Int {
    if @appeals.row(child_id) is some(appeal) and holds_seat(id, appeal) {
      are_apart(appeal.span, span)
    }
  }
}

spec fn State.sits_nowhere_during(self, id: Str, span: Span) -> Bool {
  every panel_id: Int {
    if @panels.row(panel_id) is some(other) and holds_place(id, other) {
      are_apart(other.span, span)
    }
  }
}

spec fn State.places_counted(self, id: Str) -> Int { @places_held(id) + @places_spent(id) }

spec fn State.places_spent(self, id: Str) -> Int { @spent_places.row(id) else 0 }

spec fn State.places_held(self, id: Str) -> Int { @panels_held(id).size }

spec fn State.panels_held(self, id: Str) -> [Int] {
  claim result.all_distinct(key => key)
  claim every key: Int {
    result.has(key) == (@panels.row(key) is some(panel) and holds_place(id, panel))
  }

  @panels.contents()
    .keys()
    .filter(key => @panels.row(key) is some(panel) and holds_place(id, panel))
}

// The part of someone's cap that has gone on places that they've sat in.
spec fn State.places_used(self, id: Str, now: Moment) -> Int {
  @panels_sat(id, now).size + @places_spent(id)
}

spec fn State.panels_sat(self, id: Str, now: Moment) -> [Int] {
  claim result.all_distinct(key => key)
  claim every key: Int {
    result.has(key) == (@panels.row(key) is some(panel) and has_sat_in_place(id, panel, now))
  }

  @panels.contents()
    .keys()
    .filter(key => @panels.row(key) is some(panel) and has_sat_in_place(id, panel, now))
}

// `invents_no_sitting`, and a claim about a panel's new date, say who can be an earlier holder.
pub spec fn has_sat_in_place(id: Str, panel: Panel, now: Moment) -> Bool {
  holds_place(id, panel)
    and (now >= panel.span.starts or panel.sitters.get(id)?.is_earlier_holder == true)
}

spec fn is_open(panel: Panel, duty: Duty, now: Moment) -> Bool {
  now < panel.span.starts and match duty {
    :chair => panel.chair is none
    :interviewer => panel.interviewer is none
    :observer => panel.observer is none
  }
}

// Whether there's an appeal chair and a colleague, not counting `id`.
spec fn State.leaves_reserve(self, id: Str?, panel: Panel) -> Bool {
  any chair: Text {
    chair != id and @could_chair_appeal(chair, panel) and any second: Text {
      second != id and second != chair and @is_uninvolved(second, panel)
    }
  }
}

spec fn State.appeals_lack(self, panel: Panel) -> Shortage? {
  opaque

  if not any chair: Text { @could_chair_appeal(chair, panel) } { return :no_chair }
  if @leaves_reserve(none, panel) { none } else { :no_second }
}

spec fn State.could_chair_appeal(self, id: Str, panel: Panel) -> Bool {
  @colleagues.row(id)?.profile.is_senior == true and @is_uninvolved(id, panel)
}

spec fn State.is_uninvolved(self, id: Str, panel: Panel) -> Bool {
  @colleagues.row(id)?.profile.is_on_roster == true
    and not holds_place(id, panel)
    and not panel.sitters.has(id)
    and @is_stranger_to(id, panel)
}

spec fn State.is_stranger_to(self, id: Str, panel: Panel) -> Bool {
  every applicant in panel.applicants { @declarations.row((id, applicant.family_id)) is none }
}

// Whether someone has been in the room with this panel's applicants.
pub spec fn has_met(id: Str, panel: Panel, now: Moment) -> Bool {
  panel.sitters.has(id) or (holds_place(id, panel) and now >= panel.span.starts)
}

pub spec fn nobody_has_met(panel: Panel, now: Moment) -> Bool {
  every id: Text { not has_met(id, panel, now) }
}

spec fn holds_place(id: Str, panel: Panel) -> Bool {
  panel.chair == id or panel.interviewer == id or panel.observer == id
}

pub spec fn stands_in_on(id: Str, panel: Panel) -> Bool {
  panel.sitters.get(id) is some(sitter) and sitter.is_standing_in
}

spec fn are_apart(a: Span, b: Span) -> Bool { a.ends <= b.starts or b.ends <= a.starts }

// ## Moving a child

pub spec fn State.child_on(self, panel_id: Int, child_id: Int) -> Applicant? {
  (try @panels.row(panel_id)).applicants.first_where(child => child.id == child_id)
}

pub spec fn State.may_move_child(
  self,
  child: Applicant,
  from_id: Int,
  to_id: Int,
  now: Moment,
) -> Bool {
  @panels.row(from_id) is some(from)
    and @panels.row(to_id) is some(to)
    and is_yet_to_sit(from, now)
    and is_yet_to_sit(to, now)
    and to.applicants.size < 12
    and (every other in to.applicants { other.id != child.id })
    and @has_no_double(child, from_id)
    and every id: Text {
      if holds_place(id, to) { @declarations.row((id, child.family_id)) is none }
    }
}

spec fn is_yet_to_sit(panel: Panel, now: Moment) -> Bool {
  now < panel.span.starts and nobody_has_met(panel, now)
}

// Whether no other entry, on their own panel or any other, would be taken for this child.
spec fn State.has_no_double(self, child: Applicant, own_panel_id: Int) -> Bool {
  every panel_id: Int {
    if @panels.row(panel_id) is some(panel) {
      every other in panel.applicants {
        if is_same_child(other, child) { panel_id == own_panel_id and other.id == child.id }
      }
    }
  }
}

spec fn is_same_child(one: Applicant, other: Applicant) -> Bool {
  one.family_id == other.family_id
    and spelling.key(one.first_name) == spelling.key(other.first_name)
}

// ## Appeals

pub spec fn State.saved_appeal(self, child_id: Int) -> Appeal? { @appeals.row(child_id) }

spec fn State.can_appeal_from(self, child_id: Int, panel_id: Int, now: Moment) -> Bool {
  @panels.row(panel_id) is some(panel)
    and (any child in panel.applicants { child.id == child_id })
    and not nobody_has_met(panel, now)
    and now >= panel.span.ends
}

spec fn State.may_move_hearing(self, child_id: Int, to: Span, now: Moment) -> Bool {
  appeal = @appeals.row(child_id) else return false
  now < to.starts
    and (now >= appeal.span.starts or to == appeal.span or every id: Text {
      if holds_seat(id, appeal) {
        @has_only_this_hearing(id, child_id, to) and @stands_in_nowhere_during(id, to)
      }
    })
}

spec fn State.has_only_this_hearing(self, id: Str, child_id: Int, span: Span) -> Bool {
  @sits_nowhere_during(id, span)
    and (if @colleagues.row(id) is some(person) {
      every busy in person.busy { are_apart(busy, span) }
    })
    and every other_id: Int {
      if other_id != child_id and @appeals.row(other_id) is some(other) and holds_seat(id, other) {
        are_apart(other.span, span)
      }
    }
}

pub spec fn State.may_be_appointed(
  self,
  id: Str,
  child_id: Int,
  seat: AppealSeat,
  now: Moment,
) -> Bool {
  @appeals.row(child_id) is some(appeal) and @may_hear(id, child_id, appeal, seat, now)
}

spec fn State.may_hear(
  self,
  id: Str,
  child_id: Int,
  appeal: Appeal,
  seat: AppealSeat,
  now: Moment,
) -> Bool {
  now < appeal.span.starts
    and occupant(appeal, seat) is none
    and @would_qualify(id, child_id, appeal, seat)
    and @colleagues.row(id) is some(person)
    and @is_free(id, person, appeal.span)
}

spec fn State.would_qualify(
  self,
  id: Str,
  child_id: Int,
  appeal: Appeal,
  seat: AppealSeat,
) -> Bool {
  @colleagues.row(id)?.profile.is_on_roster == true
    and @is_impartial_to(id, child_id, appeal)
    and not holds_seat(id, appeal)
    and match seat {
      :chair => @could_chair(id, child_id, appeal)
      :colleague => appeal.chair is not none
        or not @could_chair(id, child_id, appeal)
        or any other: Text { other != id and @could_chair(other, child_id, appeal) }
    }
}

spec fn State.could_chair(self, id: Str, child_id: Int, appeal: Appeal) -> Bool {
  @colleagues.row(id) is some(person)
    and person.profile.is_on_roster
    and person.profile.is_senior
    and @is_impartial_to(id, child_id, appeal)
}

spec fn State.is_impartial_to(self, id: Str, child_id: Int, appeal: Appeal) -> Bool {
  if @panels.row(appeal.panel_id) is some(panel) {
    not holds_place(id, panel) and not panel.sitters.has(id) and every child in panel.applicants {
      if child.id == child_id { @declarations.row((id, child.family_id)) is none }
    }
  }
}

spec fn occupant(appeal: Appeal, seat: AppealSeat) -> Text? {
  if seat == :chair { appeal.chair } else { appeal.colleague }
}

spec fn holds_seat(id: Str, appeal: Appeal) -> Bool { appeal.chair == id or appeal.colleague == id }
