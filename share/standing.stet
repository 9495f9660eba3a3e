// How someone stands toward one panel and its appeals.
import json { Json }
import ./duty { Duty }

pub type Standing = placed(Duty) | sat | knows_family | off_roster | reserve | last_reserve

// A tab that was opened before a deploy knows this case by its earlier name.
pub Standing is Json { placed as "seated" }

pub fn Standing.label(self) -> Text {
  match self {
    :placed(duty) => duty.label
    :sat => "Has sat, so barred"
    :knows_family => "Knows a family"
    :off_roster => "Off the roster"
    :reserve => "Free for appeals"
    :last_reserve => "Needed for appeals"
  }
}
