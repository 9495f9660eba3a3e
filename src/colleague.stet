// A member of staff, as they're saved.
import ../share/subject { Subject }
import ./span { Span }

// A form shows the message that follows each `where`.
pub type Name = Text
  where not it.is_blank() and it.char_count() <= 60, "Enter a name of up to 60 characters."

// The most places that someone may hold in one round of admissions.
pub type Cap = Int where 0 <= it <= 99, "Choose a cap from 0 to 99."

// What the registrar decides about someone. Off the roster, they neither sit nor hear appeals.
pub data Profile {
  name: Name,
  subject: Subject? = none,
  is_senior: Bool = false,
  cap: Cap = 3,
  is_on_roster: Bool = true,
}

// `busy` has the times at which they've said that they can't sit.
pub data Colleague { profile: Profile, busy: List<Span> = [] }
