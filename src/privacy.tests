// The proofs compare schools whose panels are the same. But a late declaration empties a place on a
// panel that has begun, which nothing else can do, so this tests that no reply shows that.
import server/backend { fake_user }
import server/saved_state { fake_tx }
import ./fixtures { hour, small_school }
import ./model { Who }

// The small school's panels and its families both have these numbers.
type Number = Int where 1 <= it <= 4
type Hour = Int where 8 <= it <= 14

// All that a teacher's queries return, and their reply to each request that they could make.
fn expect_same_replies(id: Str, one: State, other: State, now: Now) {
  user = fake_user(id)
  expect board.mine(user, one, now) == board.mine(user, other, now)
  expect connections.families(user, one) == connections.families(user, other)
  expect alerts.waiting(user, one) == alerts.waiting(user, other)

  for from in 1..=4 {
    expect places.destinations(user, one, now, id, from)
      == places.destinations(user, other, now, id, from)
    expect_same_refusal(
      id,
      one,
      other,
      now,
      (db, tx) => places.give_up(user, edit db, edit tx, id, from),
    )
  }

  for (panel_id, panel) in one.timetable() {
    to = Seen.of(Sitting(panel_id, panel))
    for duty in Duty.all {
      expect_same_refusal(
        id,
        one,
        other,
        now,
        (db, tx) => places.sign_up(user, edit db, edit tx, id, to, duty),
      )
      for from in 1..=4 {
        expect_same_refusal(
          id,
          one,
          other,
          now,
          (db, tx) => places.move(user, edit db, edit tx, id, from, to, duty),
        )
      }
    }
  }
}

// `one` has more declarations, so it may refuse for want of a reserve what `other` grants.
fn expect_same_refusal(
  id: Str,
  one: State,
  other: State,
  now: Moment,
  request: fn(edit State, edit Tx) fails CallError | error.Error,
) {
  var first = copy one, second = copy other, tx = fake_tx(id, now)
  replies = (reply(() => request(edit first, edit tx)), reply(() => request(edit second, edit tx)))
  match replies {
    (:refused(refusal), :refused(other_refusal)) => expect refusal == other_refusal
    (:refused(refusal), :answered(_)) =>
      expect refusal.message.cut_text(" The place on ").0 == no_reserve
    else => expect replies is (:answered(_), :answered(_))
  }
}

test "to a colleague, declaring looks like giving up coming places, and nothing more" (
  wishes: [(Who, Number, Duty); 16],
  earlier: [(Who, Number); 2],
  secrets: [(Who, Number); 4],
  at_hour: Hour,
) {
  var declared = small_school()
  for (who, family_id) in earlier { declared.declare(who.name, family_id, "", hour(0)) }
  for (who, panel_id, duty) in wishes { _ = declared.sign_up(who.name, panel_id, duty, hour(0)) }

  now = hour(at_hour)
  var given_up = copy declared, outsiders: List<Who> = Who.all
  for (who, family_id) in secrets {
    declared.declare(who.name, family_id, "A secret", now)
    for (panel_id, panel) in given_up.timetable() {
      if panel.interviews(family_id) and not panel.has_begun(now) {
        given_up.release(who.name, panel_id, now)
      }
    }

    outsiders.retain(other => other != who)
    for outsider in outsiders { expect_same_replies(outsider.name, declared, given_up, now) }
  }
}
