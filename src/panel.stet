// An interview panel, with its applicants and its three places.
import ../share/duty { Duty }
import ../share/subject { Subject }
import ./colleague { Name }
import ./span { Span }

// Siblings share a family, so one declaration can bear on several panels.
pub data Applicant { id: Int, first_name: Name, family_id: Int }

pub data Panel {
  name: Name,
  subject: Subject,
  room: Name,
  span: Span,
  applicants: List<Applicant> = [],

  // Each place has its holder's id.
  chair: Text? = none,
  interviewer: Text? = none,
  observer: Text? = none,

  // Those who have met the applicants but hold no place now, such as a stand-in on the day.
  also_sat: List<Text> = [],
}

pub fn Panel.holder(self, duty: Duty) -> Text? {
  match duty {
    :chair => @chair
    :interviewer => @interviewer
    :observer => @observer
  }
}

pub fn Panel.set_holder(edit self, duty: Duty, take id: Text?) {
  match duty {
    :chair => @chair = id
    :interviewer => @interviewer = id
    :observer => @observer = id
  }
}

pub fn Panel.seats(self, id: Str) -> Bool { @chair == id or @interviewer == id or @observer == id }

pub fn Panel.involves(self, id: Str) -> Bool { @seats(id) or @also_sat.has(id) }

pub fn Panel.has_begun(self, now: Moment) -> Bool { now >= @span.starts }

pub fn Panel.duty_of(self, id: Str) -> Duty? { Duty.all.first_where(duty => @holder(duty) == id) }

pub fn Panel.interviews(self, family_id: Int) -> Bool {
  @applicants.any(applicant => applicant.family_id == family_id)
}

// Empties someone's place. Once the panel has begun they've met its applicants, so they stay barred.
pub fn Panel.release(edit self, id: Str, now: Moment) {
  if @seats(id) and @has_begun(now) { @record_sitter(id) }
  if @chair == id { @chair = none }
  if @interviewer == id { @interviewer = none }
  if @observer == id { @observer = none }
}

pub fn Panel.record_sitter(edit self, id: Str) {
  if not @also_sat.has(id) { @also_sat.push(id) }
}
