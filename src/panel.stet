// An interview panel, with its applicants and its three places.
import server/store
import ../share/duty { Duty }
import ../share/subject { Subject }
import ./colleague { Name }
import ./span { Span }
import ./state { has_met, nobody_has_met }

// Siblings share a family, so one declaration can bear on several panels.
pub data Applicant { id: Int, first_name: Name, family_id: Int }

pub data Panel {
  name: Name,
  subject: Subject,
  room: Name,
  span: Span,
  applicants: List<Applicant> = [],

  // Each place has its holder's id.
  chair: Text? = none,
  interviewer: Text? = none,
  observer: Text? = none,

  // Those who have met the applicants but hold no place now, such as a stand-in on the day.
  also_sat: List<Text> = [],

  // Those of them who stood in on its present date, and so aren't free while it sits.
  stand_ins: List<Text> = [],

  // Those who held a place when it last sat and was put off, and haven't taken one on it since. So
  // any place that they hold here is the one that they sat in.
  earlier_holders: List<Text> = [],
}

pub Panel is store.Row {
  version = 2

  // The first version didn't record which of them had only stood in, so all their places count.
  fn upgrade(take old: PanelV1) -> Panel {
    Panel {
      name: old.name,
      subject: old.subject,
      room: old.room,
      span: old.span,
      applicants: old.applicants,
      chair: old.chair,
      interviewer: old.interviewer,
      observer: old.observer,
      also_sat: old.also_sat,
      stand_ins: old.stand_ins,
      earlier_holders: old.also_sat,
    }
  }
}

data PanelV1 {
  name: Name,
  subject: Subject,
  room: Name,
  span: Span,
  applicants: List<Applicant> = [],
  chair: Text? = none,
  interviewer: Text? = none,
  observer: Text? = none,
  also_sat: List<Text> = [],
  stand_ins: List<Text> = [],
}

pub PanelV1 is store.Row

pub fn Panel.holder(self, duty: Duty) -> Text? {
  match duty {
    :chair => @chair
    :interviewer => @interviewer
    :observer => @observer
  }
}

pub fn Panel.set_holder(edit self, duty: Duty, take id: Text?) {
  match duty {
    :chair => @chair = id
    :interviewer => @interviewer = id
    :observer => @observer = id
  }
}

// This is a new place for them, even if they once sat in it.
pub fn Panel.give_place(edit self, duty: Duty, id: Str) {
  claim if (old self).holder(duty) is none { @without(id) == (old self).without(id) }

  @set_holder(duty, id)
  @earlier_holders.retain(other => other != id)
  proof filter_all(@earlier_holders, other => other != id)
}

pub fn Panel.has_holder(self, id: Str) -> Bool {
  @chair == id or @interviewer == id or @observer == id
}

pub fn Panel.involves(self, id: Str) -> Bool { @has_holder(id) or @also_sat.has(id) }

pub fn Panel.has_begun(self, now: Moment) -> Bool { now >= @span.starts }

pub fn Panel.is_over(self, now: Moment) -> Bool { @has_sat(now) and now >= @span.ends }

pub fn Panel.was_met_by(self, id: Str, now: Moment) -> Bool {
  @also_sat.has(id) or (@has_holder(id) and @has_begun(now))
}

// Whether someone has sat in their place, and has held it ever since.
pub fn Panel.has_sat_in_place(self, id: Str, now: Moment) -> Bool {
  @has_holder(id) and (@has_begun(now) or @earlier_holders.has(id))
}

pub fn Panel.duty_of(self, id: Str) -> Duty? { Duty.all.first_where(duty => @holder(duty) == id) }

pub fn Panel.empty_duties(self) -> List<Duty> { Duty.all.filter(duty => @holder(duty) is none) }

pub fn Panel.interviews(self, family_id: Int) -> Bool {
  claim result == any child in @applicants { child.family_id == family_id }

  @applicants.any(applicant => applicant.family_id == family_id)
}

pub fn Panel.lists(self, child_id: Int) -> Bool { @applicants.any(child => child.id == child_id) }

// Empties someone's place. Once the panel has begun they've met its applicants, so they stay
// barred.
pub fn Panel.release(edit self, id: Str, now: Moment) {
  if @has_holder(id) and @has_begun(now) { @record_sitter(id) }
  if @chair == id { @chair = none }
  if @interviewer == id { @interviewer = none }
  if @observer == id { @observer = none }
}

pub fn Panel.record_sitter(edit self, id: Str) {
  if not @also_sat.has(id) { @also_sat.push(id) }
}

// If the panel has sat and been given a new date, they stood in on the earlier one.
pub fn Panel.record_stand_in(edit self, id: Str, now: Moment) {
  @record_sitter(id)
  if @has_begun(now) and not @stand_ins.has(id) { @stand_ins.push(id) }
}

pub fn Panel.record_holders(edit self) {
  @earlier_holders.clear()
  for duty in Duty.all {
    id = @holder(duty) else continue
    @record_sitter(id)
    @earlier_holders.push(id)
  }
}

pub fn Panel.has_holder_twice(self, id: Str) -> Bool {
  (@chair == id and (@interviewer == id or @observer == id))
    or (@interviewer == id and @observer == id)
}

// Whether anyone has met the applicants. That stays true if the panel is then given a later date.
pub fn Panel.has_sat(self, now: Moment) -> Bool {
  claim result != nobody_has_met(self, now)

  prove every duty: Duty {
    if @holder(duty) is some(id) and @has_begun(now) { has_met(id, self, now) }
  }

  not @also_sat.is_empty() or (@has_begun(now) and Duty.all.any(duty => @holder(duty) is not none))
}

// Whether this still has all who had met `earlier`'s applicants.
pub fn Panel.keeps_record_of(self, earlier: Panel, now: Moment) -> Bool {
  earlier.also_sat.all(id => @also_sat.has(id)) and Duty.all.all(duty => {
    id = earlier.holder(duty) else return true
    not earlier.has_begun(now) or @also_sat.has(id) or (@has_begun(now) and @has_holder(id))
  })
}

// This panel as if someone had never had anything to do with it.
pub fn Panel.without(self, id: Str) -> Panel {
  var rest = copy self
  rest.release(id, @span.starts)
  rest.also_sat.retain(other => other != id)
  rest.earlier_holders.retain(other => other != id)
  rest
}
