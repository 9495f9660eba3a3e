// An interview panel, with its applicants, its three places and the history of who has sat on it.
part panel_versions

import server/store
import ../share/duty { Duty }
import ../share/subject { Subject }
import ./colleague { Name }
import ./span { Span }
import ./state { has_met, nobody_has_met }

// Siblings share a family, so one declaration can bear on several panels.
pub data Applicant { id: Int, first_name: Name, family_id: Int }

pub data Panel {
  name: Name,
  subject: Subject,
  room: Name,
  span: Span,
  applicants: List<Applicant> = [],

  // Each place has its holder's id.
  chair: Text? = none,
  interviewer: Text? = none,
  observer: Text? = none,

  // The panel's history, which has each person who is on record as having met its applicants, by
  // id. Once it has begun, its holders have met them too. They're written down here when their
  // place would no longer show that, which is when they lose it or the panel is put off.
  sitters: Map<Text, Sitter> = Map(),
}

pub data Sitter {
  // They stood in on its present date, and so aren't free while it sits.
  is_standing_in: Bool = false,

  // They held a place when it was put off, and haven't taken one on it since. So if they hold one
  // now, they've sat in it.
  is_earlier_holder: Bool = false,
}

// ## Places

pub fn Panel.holder(self, duty: Duty) -> Text? {
  match duty {
    :chair => @chair
    :interviewer => @interviewer
    :observer => @observer
  }
}

pub fn Panel.set_holder(edit self, duty: Duty, take id: Text?) {
  match duty {
    :chair => @chair = id
    :interviewer => @interviewer = id
    :observer => @observer = id
  }
}

pub fn Panel.holders(self) -> List<Text> { Duty.all.filter_map(duty => @holder(duty)) }

pub fn Panel.has_holder(self, id: Str) -> Bool {
  @chair == id or @interviewer == id or @observer == id
}

pub fn Panel.has_holder_twice(self, id: Str) -> Bool {
  (@chair == id and (@interviewer == id or @observer == id))
    or (@interviewer == id and @observer == id)
}

pub fn Panel.duty_of(self, id: Str) -> Duty? { Duty.all.first_where(duty => @holder(duty) == id) }

pub fn Panel.empty_duties(self) -> List<Duty> { Duty.all.filter(duty => @holder(duty) is none) }

// ## Applicants

pub fn Panel.interviews(self, family_id: Int) -> Bool {
  claim result == any child in @applicants { child.family_id == family_id }

  @applicants.any(applicant => applicant.family_id == family_id)
}

pub fn Panel.lists(self, child_id: Int) -> Bool { @applicants.any(child => child.id == child_id) }

// ## What its history says

pub fn Panel.has_begun(self, now: Moment) -> Bool { now >= @span.starts }

// Whether anyone has met the applicants. That stays true if the panel is then put off.
pub fn Panel.has_sat(self, now: Moment) -> Bool {
  claim result != nobody_has_met(self, now)

  prove every duty: Duty {
    if @holder(duty) is some(id) and @has_begun(now) { has_met(id, self, now) }
  }

  not @sitters.is_empty() or (@has_begun(now) and Duty.all.any(duty => @holder(duty) is not none))
}

pub fn Panel.is_over(self, now: Moment) -> Bool { @has_sat(now) and now >= @span.ends }

pub fn Panel.involves(self, id: Str) -> Bool { @has_holder(id) or @sitters.has(id) }

pub fn Panel.was_met_by(self, id: Str, now: Moment) -> Bool {
  @sitters.has(id) or (@has_holder(id) and @has_begun(now))
}

pub fn Panel.has_stand_in(self, id: Str) -> Bool { @sitters.get(id)?.is_standing_in == true }

// Whether someone has sat in their place, and has held it ever since.
pub fn Panel.has_sat_in_place(self, id: Str, now: Moment) -> Bool {
  @has_holder(id) and (@has_begun(now) or @sitters.get(id)?.is_earlier_holder == true)
}

// Whether this still has all who had met `earlier`'s applicants.
pub fn Panel.keeps_record_of(self, earlier: Panel, now: Moment) -> Bool {
  earlier.sitters.all((id, _) => @sitters.has(id)) and Duty.all.all(duty => {
    id = earlier.holder(duty) else return true
    not earlier.has_begun(now) or @was_met_by(id, now)
  })
}

// Whether all that has changed is someone's own place, and the record of their sitting. Their
// standing in isn't theirs to change, since only the registrar records that.
pub fn Panel.differs_only_for(self, id: Str, earlier: Panel) -> Bool {
  // A new field won't compile until it's listed here.
  Panel { name, subject, room, span, applicants, chair: _, interviewer: _, observer: _, sitters } =
    earlier

  @name == name
    and @subject == subject
    and @room == room
    and @span == span
    and @applicants == applicants
    and Duty.all.all(duty => @holder_other_than(id, duty) == earlier.holder_other_than(id, duty))
    and @sitters.all((other, _) => other == id or sitters.has(other))
    and sitters.all((other, sitter) => other == id or @sitters.get(other) == sitter)
    and @has_stand_in(id) == earlier.has_stand_in(id)
}

fn Panel.holder_other_than(self, id: Str, duty: Duty) -> Text? {
  if @holder(duty) == id { none } else { @holder(duty) }
}

// ## The four changes that write its history

// This is a new place for them, even if they once sat in it.
pub fn Panel.give_place(edit self, duty: Duty, id: Str) {
  claim if (old self).holder(duty) is none { @differs_only_for(id, old self) }

  @set_holder(duty, id)
  if edit @sitters.get(id) is some(sitter) { sitter.is_earlier_holder = false }
}

// Empties someone's place. If they've met the applicants, they stay barred.
pub fn Panel.release(edit self, id: Str, now: Moment) {
  if @was_met_by(id, now) and not @sitters.has(id) { @sitters[id] = Sitter {} }
  if @chair == id { @chair = none }
  if @interviewer == id { @interviewer = none }
  if @observer == id { @observer = none }
}

// If the panel has been put off and hasn't begun again, they stood in on its earlier date.
pub fn Panel.record_stand_in(edit self, id: Str, now: Moment) {
  claim identical(self, Panel { ..old self, sitters: @sitters })

  has_begun = @has_begun(now)
  edit sitter = @sitters.get_or_insert(id, Sitter {})
  if has_begun { sitter.is_standing_in = true }
}

// Whoever has met the applicants stays on record, but nobody is standing in on the new date.
pub fn Panel.reschedule(edit self, span: Span, now: Moment) {
  claim identical(self, Panel { ..old self, span, sitters: @sitters })
  claim every id: Text { @sitters.get(id) == (old self).carried_over(id, now) }

  var sitters = Map<Text, Sitter>()
  ids = @sitters.keys() + @holders()
  for done, id in ids {
    invariant every other: Text {
      sitters.get(other) == if ids[..done].has(other) { @carried_over(other, now) } else { none }
    }

    if @carried_over(id, now) is some(sitter) { sitters[id] = sitter }
  }

  @sitters = sitters
  @span = span
}

fn Panel.carried_over(self, id: Str, now: Moment) -> Sitter? {
  if not @was_met_by(id, now) { return none }
  Sitter { is_earlier_holder: @has_sat_in_place(id, now) }
}
