// A small school for the tests that need no server. Each person's id is their name.
import ../share/subject { Subject }
import ./colleague { Colleague, Profile }
import ./panel { Applicant, Panel }
import ./span { Span }
import ./state { Family, State }

pub fn hour(n: Int) -> Moment { Moment.epoch() + 1h * n }
pub fn hours(from: Int, to: Int) -> Span { Span { starts: hour(from), ends: hour(to) } }

// Ann, Bo and Cy are senior, and Di and Ed aren't. Ann and Di teach maths, and each cap is 2.
// All four panels are for maths. Panel 2 overlaps 1 and 3, which are back to back. Panel n
// interviews a child of family n, and panel 4 also has one of family 1.
pub fn small_school() -> State {
  var school = state.empty_state()
  for name in ["ann", "bo", "cy", "di", "ed"] {
    subject = if name is "ann" | "di" { Subject.maths } else { Subject.english }
    profile = Profile { name, subject, is_senior: name is "ann" | "bo" | "cy", cap: 2 }
    school.colleagues.put(name, Colleague { profile })
  }

  for i, span in [hours(9, 11), hours(10, 12), hours(11, 13), hours(14, 15)] {
    var panel = Panel { name: "Panel {i + 1}", subject: :maths, room: "Hall", span }
    panel.applicants.push(Applicant { id: i + 1, first_name: "Kit", family_id: i + 1 })
    if i == 3 {
      panel.applicants.push(Applicant { id: 5, first_name: "Lou", family_id: 1 })
    }

    school.panels.put(i + 1, panel)
    school.families.put(i + 1, Family { surname: "Family {i + 1}", parents: "Pat" })
  }

  school
}
