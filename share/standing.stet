// How someone stands toward one panel and its appeals.
import ./duty { Duty }

pub type Standing = seated(Duty) | sat | knows_family | off_roster | reserve | last_reserve

pub fn Standing.label(self) -> Text {
  match self {
    :seated(duty) => duty.label
    :sat => "Has sat, so barred"
    :knows_family => "Knows a family"
    :off_roster => "Off the roster"
    :reserve => "Free for appeals"
    :last_reserve => "Needed for appeals"
  }
}
