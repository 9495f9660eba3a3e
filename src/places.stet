// Taking, moving and giving up places. Teachers act for themselves, and the registrar for anyone.
// Each mutation is one transaction, so of two that arrive together, the second sees the first.
import calls { Seen }
import server/backend { Now, Tx, User }
import ../share/duty { Duty }
import ../share/obstacle { Obstacle }
import ./roles { Registrar }
import ./sitting { Sitting }
import ./state { Acting, has_met, nobody_has_met, stands_in_on, State }

export mutation sign_up(
  user: User,
  edit db: State,
  edit tx: Tx,
  colleague_id: Text,
  seen: Seen<Sitting>,
  duty: Duty,
) {
  spec before = old db
  claim succeeds
    == (before.may_act_for(user, colleague_id)
      and is_as_shown(before, seen.value)
      and before.may_take(colleague_id, seen.value.id, duty, old tx.now))
  claim if succeeds {
    db.has_taken(colleague_id, seen.value.id, duty, before)
  } else {
    identical(db, before)
  }

  acting = db.acting_for(user, colleague_id)
  check_as_shown(db, seen)
  if db.sign_up(acting.id, seen.value.id, duty, tx.now) is some(obstacle) {
    fail calls.invalid(explain(db, acting, obstacle))
  }
}

export mutation give_up(
  user: User,
  edit db: State,
  edit tx: Tx,
  colleague_id: Text,
  panel_id: Int,
) {
  spec before = old db
  claim succeeds
    == (before.may_act_for(user, colleague_id)
      and before.may_leave(colleague_id, panel_id, old tx.now))
  claim if succeeds {
    db.has_left(colleague_id, panel_id, before, old tx.now)
  } else {
    identical(db, before)
  }

  acting = db.acting_for(user, colleague_id)
  check_can_leave(db, acting, panel_id, tx.now)
  db.release(acting.id, panel_id, tx.now)
}

export mutation move(
  user: User,
  edit db: State,
  edit tx: Tx,
  colleague_id: Text,
  from: Int,
  to: Seen<Sitting>,
  duty: Duty,
) {
  spec before = old db
  spec left = before.without_place(colleague_id, from, old tx.now)
  claim succeeds
    == (before.may_act_for(user, colleague_id)
      and before.may_leave(colleague_id, from, old tx.now)
      and is_as_shown(before, to.value)
      and left.may_take(colleague_id, to.value.id, duty, old tx.now))
  claim if succeeds {
    db.has_taken(colleague_id, to.value.id, duty, left)
  } else {
    identical(db, before)
  }

  acting = db.acting_for(user, colleague_id)
  check_can_leave(db, acting, from, tx.now)
  check_as_shown(db, to)
  if db.move_place(acting.id, from, to.value.id, duty, tx.now) is some(obstacle) {
    fail calls.invalid(
      "{explain(db, acting, obstacle)} The place on {db.panel(from).name} has been kept."
    )
  }
}

// Someone who stepped in on the day has met the applicants, whatever the rules would have said.
export mutation record_stand_in(
  _: Registrar,
  edit db: State,
  edit tx: Tx,
  colleague_id: Text,
  panel_id: Int,
) {
  claim succeeds
    == ((old db.colleagues).has(colleague_id)
      and (old db.panels).row(panel_id) is some(was)
      and (tx.now >= was.span.starts or not nobody_has_met(was, tx.now)))
  claim if succeeds {
    db.panels.row(panel_id) is some(saved) and has_met(colleague_id, saved, tx.now)
  }

  // They're in that room if the panel has begun, and nobody loses a place for it.
  claim if succeeds and (old db.panels).row(panel_id) is some(was) {
    db.panels.differs_only_at(old db.panels, panel_id)
      and db.panels.row(panel_id) is some(saved)
      and stands_in_on(colleague_id, saved)
        == (tx.now >= was.span.starts or stands_in_on(colleague_id, was))
      and every duty: Duty { saved.holder(duty) == was.holder(duty) }
  }

  // They lose their seats on just that panel's appeals, and the registrar is told.
  claim if succeeds {
    db.has_left_appeals(colleague_id, :from_panel(panel_id), old db)
      and db.has_reported_stand_in(colleague_id, panel_id, old db, tx.now)
  }

  claim if succeeds {
    db.is_as_sound_as(old db, tx.now)
      and db.hears_as_soundly_as(old db, tx.now)
      and db.remembers_who_met_whom(old db, tx.now)
  }

  _ = db.colleague(colleague_id)
  var panel = db.panel(panel_id)
  if not panel.has_begun(tx.now) and not panel.has_sat(tx.now) {
    fail calls.invalid("This panel hasn't begun. Give them a place instead.")
  }

  panel.record_stand_in(colleague_id, tx.now)
  db.put_panel(panel_id, panel)
  db.recuse_stand_in(colleague_id, panel_id, tx.now)
  proof state.standing_in_is_sound(old db, db, colleague_id, panel_id, tx.now)
}

pub data Destination { sitting: Sitting, duties: List<Duty> }

// The places that someone could ask for in exchange for theirs on the panel `from`.
export query destinations(
  user: User,
  db: State,
  now: Now,
  colleague_id: Text,
  from: Int,
) -> List<Destination> {
  destinations_in(db.as_known_to(user), user, now, colleague_id, from)
}

fn destinations_in(
  db: State,
  user: User,
  now: Moment,
  colleague_id: Str,
  from: Int,
) -> List<Destination> {
  acting = db.acting_for(user, colleague_id)
  present_duty = db.panels.get(from)?.duty_of(acting.id)
  freed = db.without_place(acting.id, from, now)
  freed.timetable().filter_map(((id, panel)) => {
    duties = Duty.all.filter(duty => {
      (id != from or duty != present_duty)
        and freed.foreseen_obstacle(acting, panel, duty, now) is none
    })

    if duties.is_empty() { none } else { Destination { sitting: Sitting(id, panel), duties } }
  })
}

pub spec fn is_as_shown(db: State, shown: Sitting) -> Bool {
  db.panels.row(shown.id) is some(panel) and Sitting(shown.id, panel) == shown
}

pub fn check_as_shown(db: State, seen: Seen<Sitting>) {
  id = seen.value.id
  seen.check_unchanged(
    Sitting(id, db.panel(id)),
    message: "That panel's details have just changed. Check them, and try again.",
  )
}

fn check_can_leave(db: State, acting: Acting, panel_id: Int, now: Moment) {
  panel = db.panel(panel_id)
  if not panel.has_holder(acting.id) {
    fail calls.invalid("That place on {panel.name} has already been released.")
  }

  if panel.has_begun(now) { fail calls.invalid(explain(db, acting, :begun)) }
}

fn explain(db: State, acting: Acting, obstacle: Obstacle) -> Text {
  if acting.is_for_self { obstacle.explain(none) } else { obstacle.explain(db.name_of(acting.id)) }
}
