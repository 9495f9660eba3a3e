// Each condition of a sign-up, at its edge.
import ./fixtures { hour, hours, small_school }

test "a chair is senior, an interviewer teaches the subject, and anyone may observe" {
  var school = small_school()
  expect school.sign_up("di", 1, :chair, hour(0)) == :not_senior
  expect school.sign_up("ed", 1, :interviewer, hour(0)) == :other_subject(:maths)
  expect school.sign_up("stranger", 1, :observer, hour(0)) == :off_roster
  expect school.sign_up("bo", 1, :chair, hour(0)) is none
  expect school.sign_up("di", 1, :interviewer, hour(0)) is none
  expect school.sign_up("ed", 1, :observer, hour(0)) is none
}

test "a place closes when it's taken, or at the moment that its panel begins" {
  var school = small_school()
  expect school.sign_up("ann", 1, :chair, hour(9)) == :begun
  expect school.sign_up("ann", 1, :chair, hour(9) - 1ms) is none
  expect school.sign_up("bo", 1, :chair, hour(0)) == :taken
}

test "places may be back to back, up to the cap, but can't overlap" {
  var school = small_school()
  expect school.sign_up("ann", 1, :chair, hour(0)) is none
  expect school.sign_up("ann", each(1, 2), :observer, hour(0)) == :clash
  expect school.sign_up("ann", 3, :observer, hour(0)) is none
  expect school.sign_up("ann", 4, :observer, hour(each(0, 13))) == :at_cap
}

test "a busy time rules out just the panels that it overlaps" {
  var school = small_school()
  _ = school.colleagues.update("ed", ed => ed.busy.push(hours(12, 14)))
  expect school.sign_up("ed", 3, :observer, hour(0)) == :busy
  expect school.sign_up("ed", each(2, 4), :observer, hour(0)) is none
}

test "the last uninvolved senior can't even observe" {
  var school = small_school()
  expect school.sign_up("bo", 1, :chair, hour(0)) is none
  expect school.sign_up("ann", 1, :interviewer, hour(0)) is none
  expect school.sign_up("cy", 1, :observer, hour(0)) == :no_reserve
  expect school.sign_up("di", 1, :observer, hour(0)) is none
}

test "the appeal chair needs a colleague, who may be senior too" {
  var school = small_school()
  for name in ["di", "ed"] {
    _ = school.colleagues.update(name, it => { it.profile.is_on_roster = false })
  }

  expect school.sign_up("ann", 1, :chair, hour(0)) is none
  expect school.sign_up("bo", 1, :observer, hour(0)) == :no_reserve
}

test "a move works at the cap, to an overlapping panel, and within one panel" {
  var school = small_school()
  for panel_id in [1, 4] {
    expect school.sign_up("ann", panel_id, :chair, hour(0)) is none
  }

  expect school.move_place("ann", 1, 2, :chair, hour(0)) is none
  expect school.move_place("ann", 2, 2, :observer, hour(0)) is none
  expect school.panels_of("ann") == [2, 4] and school.panels.get(2)?.duty_of("ann") == :observer
}

test "a refused move keeps the original place" {
  var school = small_school()
  expect school.sign_up("ann", 1, :chair, hour(0)) is none
  expect school.sign_up("bo", 4, :chair, hour(0)) is none
  expect school.move_place("ann", 1, 4, :chair, hour(0)) == :taken
  expect school.panels_of("ann") == [1]
}

test "someone who leaves a coming panel can hear its appeals again, but not once it has begun" {
  var school = small_school()
  at_hour = each(8, 9)
  expect school.sign_up("ann", 1, :chair, hour(0)) is none
  school.release("ann", 1, hour(at_hour))
  expect school.reserve(school.panel(1)).has("ann") == (at_hour == 8)
}
