// These tests break each rule on purpose. The mutations never do, so nothing else would notice if a
// rule were weakened or removed.
import ./fixtures { hour, hours, small_school }

// Returns the name of the rule that an edit breaks, or "". Beforehand, Ann chairs panel 1, and Bo
// has declared family 1, which released his place and raised an alert. Ed has spent a place.
fn broken_by(user_id: Str, at_hour: Int = 0, make_edit: fn(edit State)) -> Text {
  var before = small_school()
  force(edit before, "ann", 1, :chair)
  force(edit before, "bo", 4, :chair)
  before.declare("bo", 1, "", hour(0))
  before.spent_places.put("ed", 1)
  broken_from(before, user_id, at_hour, make_edit)
}

fn broken_from(before: State, user_id: Str, at_hour: Int, make_edit: fn(edit State)) -> Text {
  role = if user_id == "registrar" { Role.registrar } else { Role.teacher }
  var after = copy before, tx = saved_state.fake_tx(user_id, hour(at_hour), role.rank())
  make_edit(edit after)
  saved_state.run_rules(before, after, edit tx)
  if tx.broken_rule is some(rule) { "{rule.text()}" } else { "" }
}

// Sets a place's holder with none of the checks.
fn force(edit school: State, id: Text?, panel_id: Int, duty: Duty) {
  _ = school.panels.update(panel_id, panel => panel.set_holder(duty, id))
}

fn edit_ann(edit school: State, make_edit: fn(edit Colleague)) {
  _ = school.colleagues.update("ann", make_edit)
}

test "nobody is over their cap" {
  expect broken_by("ann", it => force(edit it, "ann", 3, :chair)) == ""
  expect broken_by("ann", it => {
    for id in [3, 4] { force(edit it, "ann", id, :chair) }
  }).contains("cap")

  expect broken_by("registrar", it => edit_ann(edit it, ann => { ann.profile.cap = 0 }))
    .contains("cap")
  expect broken_by("ann", it => it.spent_places.put("ann", 2)).contains("cap")
  expect broken_by("di", it => it.spent_places.put("di", 3)).contains("cap")
}

test "a place that's released after sitting counts until the round is cleared" {
  expect broken_by("registrar", it => it.spent_places.remove("ed")).contains("after sitting")
  expect broken_by("ed", it => it.spent_places.put("ed", 0)).contains("after sitting")
  expect broken_by("registrar", it => it.clear_round()) == ""
}

test "nobody is in two places at once" {
  expect broken_by("ann", it => force(edit it, "ann", each(1, 2), :observer)).contains("at once")
  expect broken_by("ann", it => edit_ann(edit it, ann => ann.busy.push(hours(8, 10))))
    .contains("at once")
}

test "nobody interviews a family that they have declared" {
  expect broken_by("bo", it => force(edit it, "bo", 4, :chair)).contains("have declared")
}

test "everyone on a coming panel is qualified for their place" {
  expect broken_by("ed", it => force(edit it, "ed", 3, each(:chair, :interviewer)))
    .contains("qualified")
  at_hour = each(8, 9)
  broken = broken_by("registrar", at_hour, it => edit_ann(edit it, ann => {
    ann.profile.is_on_roster = false
  }))

  expect broken.contains("qualified") == (at_hour == 8)
}

test "a place is only taken if it's open, and leaves an appeal reserve" {
  expect broken_by("cy", it => force(edit it, "cy", 1, :observer)).contains("reserve")
  expect broken_by("ed", 9, it => force(edit it, "ed", 1, :observer)).contains("open")
  expect broken_by("registrar", it => force(edit it, "cy", 1, :chair)).contains("open")
}

test "whoever has interviewed a child stays barred from their appeal" {
  expect broken_by("ann", 8, it => force(edit it, none, 1, :chair)) == ""
  expect broken_by("ann", 9, it => force(edit it, none, 1, :chair)).contains("barred")
  expect broken_by("registrar", 9, it => it.panels.remove(1)).contains("barred")
  expect broken_by("registrar", 9, it => {
    _ = it.panels.update(1, panel => panel.applicants.clear())
  }).contains("barred")
}

test "a new date or a late declaration doesn't lift that bar" {
  expect broken_by("registrar", 9, it => {
    _ = it.panels.update(1, panel => { panel.span = hours(20, 21) })
  }).contains("barred")

  expect broken_by("ann", 9, it => it.declare("ann", 1, "", hour(9))) == ""
  expect broken_by("ann", 9, it => it.declare("ann", 1, "", hour(8))).contains("barred")
}

test "a panel that has sat gets no more applicants" {
  at_hour = each(8, 9)
  broken = broken_by("registrar", at_hour, it => {
    _ = it.panels.update(1, panel => panel.applicants.push(Applicant {
      id: 9,
      first_name: "Max",
      family_id: 3,
    }))
  })

  expect broken == if at_hour == 8 { "" } else { "a panel that has sat gets no more applicants" }
}

test "a child is in only one group, though a sibling may be in another" {
  first_name = each("KIT", "K\u{ad}it", "Max")
  broken = broken_by("registrar", it => {
    _ = it.panels.update(2, panel => panel.applicants.push(Applicant {
      id: 9,
      first_name,
      family_id: 3,
    }))
  })

  expect broken == if first_name == "Max" { "" } else { "a child is in only one group" }
}

test "a child who was saved under two spellings stops no sign-up, declaration or merge" {
  var before = small_school()
  for (panel_id, first_name) in [(2, "Işık"), (3, "IŞIK")] {
    twice = Applicant { id: 10 + panel_id, first_name, family_id: 9 }
    _ = before.panels.update(panel_id, panel => panel.applicants.push(twice))
  }

  before.families.put(9, Family { surname: "Yılmaz", parents: "Pat" })
  before.families.put(10, Family { surname: "YILMAZ", parents: "Pat" })
  expect broken_from(before, "ann", 0, it => force(edit it, "ann", 2, :chair)) == ""
  expect broken_from(before, "bo", 0, it => it.declare("bo", 9, "", hour(0))) == ""
  (from, into) = each((9, 10), (10, 9))
  expect broken_from(before, "registrar", 0, it => {
    it.move_children(from, into)
    it.retire_family(from, into)
  }) == ""
}

test "a teacher changes only what's their own" {
  user_id = each("di", "registrar")
  expected = if user_id == "di" { "a teacher changes only what's their own" } else { "" }
  expect broken_by(user_id, it => force(edit it, none, 1, :chair)) == expected
  expect broken_by(user_id, it => force(edit it, "ed", 1, :observer)) == expected
  expect broken_by(user_id, it => edit_ann(edit it, ann => { ann.profile.cap = 9 })) == expected
  expect broken_by(user_id, it => edit_ann(edit it, ann => ann.busy.push(hours(1, 2)))) == expected
  expect broken_by(user_id, it => it.spent_places.put("ann", 1)) == expected
  expect broken_by(user_id, it => it.panels.remove(2)) == expected
  expect broken_by(user_id, it => it.families.remove(2)) == expected
  expect broken_by(user_id, it => it.merged_into.put(9, 2)) == expected
  expect broken_by("ann", it => edit_ann(edit it, ann => { ann.profile.cap = 9 })).contains("own")
}

test "a teacher can't record or end their own standing in" {
  var standing_in = small_school()
  _ = standing_in.panels.update(1, panel => panel.record_stand_in("di", hour(9)))
  expect broken_from(small_school(), "di", 9, it => { it = copy standing_in }).contains("own")
  expect broken_from(standing_in, "di", 9, it => {
    _ = it.panels.update(1, panel => { panel.sitters["di"] = Sitter {} })
  }).contains("own")
}

test "a change that has no user can't add to the staff list" {
  stranger = Colleague { profile: Profile { name: "Flo", is_on_roster: false } }
  expect broken_by("", it => it.colleagues.put("flo", stranger)).contains("own")
}

test "people declare for themselves, and only the registrar strikes out" {
  expect broken_by("di", it => it.declare("di", 2, "", hour(0))) == ""
  expect broken_by(each("ed", "registrar"), it => it.declare("di", 2, "", hour(0)))
    .contains("themselves")
  expect broken_by("bo", it => it.declarations.remove(("bo", 1))).contains("strikes out")
  expect broken_by("registrar", it => it.declarations.remove(("bo", 1))) == ""
}

// Merges family 1 into another with none of the checks, and gives Bo's declaration to `declarer`.
fn force_merge(edit school: State, into: Int, declarer: Str?) {
  row = school.declarations.get(("bo", 1)) else never
  if declarer is some(id) { school.declarations.put((id, into), row) }
  school.declarations.remove(("bo", 1))
  school.move_children(1, into)
  school.retire_family(1, into)
}

// Merges family 1 into a new one, which has no children.
fn force_merge_into_new(edit school: State, declarer: Str?) {
  school.families.put(9, Family { surname: "New", parents: "Pat" })
  force_merge(edit school, 9, declarer)
}

test "a declared family only goes by a merge, which takes its declarations along" {
  expect broken_by("registrar", each(0, 9), it => force_merge_into_new(edit it, "bo")) == ""
  expect broken_by("registrar", it => force_merge_into_new(edit it, none)).contains("along")
  expect broken_by("registrar", it => it.families.remove(1)).contains("along")
}

test "a merge is no way to credit a declaration to someone else, or to change it" {
  expect broken_by("registrar", it => {
    force_merge_into_new(edit it, "bo")
    row = Private(each("bo", "di"), Declaration { note: "Made up", made_at: hour(0) })
    it.declarations.put((Text(row.owner), 9), row)
  }).contains("themselves")

  expect broken_by("registrar", it => {
    it.declarations.put(("bo", 2), it.declarations.get(("bo", 1)) else never)
  }).contains("themselves")
}

test "a merge is no way to list a child twice, or to change the family of one who has been met" {
  expect broken_by("registrar", it => force_merge(edit it, 2, "bo")).contains("one group")
  expect broken_by("registrar", 9, it => it.move_children(1, 9)).contains("barred")
}

test "an alert waits until the registrar dismisses it" {
  expect broken_by("bo", it => it.dismiss_alert(1)).contains("alert")
  expect broken_by("registrar", it => it.dismiss_alert(1)) == ""
  expect broken_by("registrar", it => { it.last_alert_id = 0 }).contains("alert")

  blank = Alert { raised_at: hour(0), colleague: "", cause: :declared(""), effects: [], seats: [] }
  expect broken_by("registrar", it => it.alerts.put(each(1, 2), Private(alert_owner, blank)))
    .contains("alert")
}

// ## Appeals

// The same for an edit at 11:00. Ann chaired panel 1, which has just ended. Bo is to chair its
// child's appeal from 14:00, when panel 4 sits too, and Ed has declared that child's family.
fn appeal_broken_by(user_id: Str, make_edit: fn(edit State)) -> Text {
  var before = small_school()
  force(edit before, "ann", 1, :chair)
  before.declare("ed", 1, "", hour(0))
  before.appeals.put(1, Appeal { panel_id: 1, room: "Study", span: hours(14, 16), chair: "bo" })
  broken_from(before, user_id, 11, make_edit)
}

fn force_seat(edit school: State, id: Text?, seat: AppealSeat) {
  _ = school.appeals.update(1, appeal => appeal.set_holder(seat, id))
}

test "an appeal follows its child's panel, which has sat and ended" {
  (child_id, panel_id) = each((2, 2), (2, 1), (9, 9))
  appeal = Appeal { panel_id, room: "Study", span: hours(20, 21) }
  expect appeal_broken_by("registrar", it => it.appeals.put(child_id, appeal)).contains("follows")
  expect appeal_broken_by("registrar", it => {
    _ = it.panels.update(1, panel => { panel.span = hours(9, 12) })
  }).contains("follows")
}

test "nobody hears the appeal of a child whom they have interviewed or declared" {
  expect appeal_broken_by("registrar", it => force_seat(edit it, "di", :colleague)) == ""
  expect appeal_broken_by("registrar", it => force_seat(edit it, each("ann", "ed"), :colleague))
    .contains("nobody hears")
  expect appeal_broken_by("registrar", it => {
    _ = it.panels.update(1, panel => panel.record_stand_in("bo", hour(11)))
  }).contains("nobody hears")

  expect appeal_broken_by("bo", it => it.declare("bo", 1, "", hour(11))) == ""
  expect appeal_broken_by("bo", it => {
    it.declare("bo", 1, "", hour(11))
    force_seat(edit it, "bo", :chair)
  }).contains("nobody hears")
}

test "nobody's seat overlaps another, a place or a busy time" {
  expect appeal_broken_by("registrar", it => force_seat(edit it, "bo", :colleague))
    .contains("overlaps")
  expect appeal_broken_by("bo", it => force(edit it, "bo", 4, :chair)).contains("overlaps")
  expect appeal_broken_by("bo", it => {
    _ = it.colleagues.update("bo", bo => bo.busy.push(hours(15, 17)))
  }).contains("overlaps")

  starts = each(15, 16)
  broken = appeal_broken_by("registrar", it => {
    _ = it.panels.update(1, panel => panel.applicants.push(Applicant {
      id: 9,
      first_name: "Max",
      family_id: 3,
    }))

    it.appeals.put(9, Appeal { panel_id: 1, room: "Study", span: hours(starts, 17), chair: "bo" })
  })

  expect broken.contains("overlaps") == (starts == 15)
}

test "everyone on a coming hearing is qualified for their seat" {
  expect appeal_broken_by("registrar", it => force_seat(edit it, "di", :chair))
    .contains("their seat")
  expect appeal_broken_by("registrar", it => it.colleagues.remove("bo")).contains("their seat")
}

test "a teacher can lose their own seat, and change nothing else about an appeal" {
  expect appeal_broken_by("bo", it => force_seat(edit it, none, :chair)) == ""
  expect appeal_broken_by("di", it => force_seat(edit it, none, :chair)).contains("own")
  expect appeal_broken_by("di", it => force_seat(edit it, "di", :colleague)).contains("own")
  expect appeal_broken_by("bo", it => it.appeals.remove(1)).contains("own")
}
