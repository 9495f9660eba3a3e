// Why someone can't have a place, and how to tell them.
import ./subject { Subject }

pub type Obstacle =
  | begun
  | off_roster
  | knows_family
  | not_senior
  | other_subject(Subject)
  | taken
  | clash
  | standing_in
  | hearing
  | busy
  | at_cap
  | no_reserve

// `name` is none if the reader is the one who can't have the place.
pub fn Obstacle.explain(self, name: Str?) -> Text {
  (they_are, they_have) = match name {
    some(them) => ("{them} is", "{them} has")
    none => ("You're", "You have")
  }

  match self {
    :begun => "This panel has begun, so its places are closed."
    :off_roster => "{they_are} not on the roster."
    :knows_family => "{they_have} declared a family on this panel."
    :not_senior => "Only senior staff can chair."
    :other_subject(subject) => "This place is for a teacher of {subject.label}."
    :taken => "This place has been taken."
    :clash => "{they_have} another place at this time."
    :standing_in => "{they_are} standing in on another panel at this time."
    :hearing => "{they_have} an appeal to hear at this time."
    :busy => "{they_are} busy at this time."
    :at_cap => "{they_have} reached the cap on places."

    // This mustn't say why the others can't hear the appeals, since that may be a declaration.
    :no_reserve => "That would leave too few uninvolved colleagues to hear this group's appeals."
  }
}

// A few words for a teacher, to go where the button would have been.
pub fn Obstacle.hint(self) -> Text {
  match self {
    :begun | :taken | :no_reserve => "Closed"
    :off_roster => "Open"
    :knows_family => "You know a family"
    :not_senior => "Senior staff"
    :other_subject(subject) => "{subject.label} teachers"
    :clash => "Clashes with your place"
    :standing_in => "Standing in elsewhere"
    :hearing => "Clashes with your hearing"
    :busy => "You're busy"
    :at_cap => "You're at your cap"
  }
}

expect Obstacle.busy.explain(none) == "You're busy at this time."
expect Obstacle.clash.explain("Ann") == "Ann has another place at this time."
