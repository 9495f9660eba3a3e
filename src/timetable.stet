// The registrar's timetable of panels.
import calls { Edit, Seen }
import fields
import server/backend { Now, Tx }
import ../share/duty { Duty }
import ./panel { Panel }
import ./roles { Registrar }
import ./school_time
import ./sitting { Details, Sitting }
import ./span { Span }
import ./state { has_sat_in_place, nobody_has_met, State }

pub data ListedPanel { sitting: Sitting, applicants: Text, has_begun: Bool, has_sat: Bool }

pub ListedPanel is fields.Fields

fn listed(db: State, id: Int, panel: Panel, now: Moment) -> ListedPanel {
  ListedPanel {
    sitting: Sitting(id, panel),
    applicants: panel.applicants.map(applicant => db.full_name(applicant)).join(", "),
    has_begun: panel.has_begun(now),
    has_sat: panel.has_sat(now),
  }
}

export query list(_: Registrar, db: State, now: Now) -> List<ListedPanel> {
  db.timetable().map(((id, panel)) => listed(db, id, panel, now))
}

export query one(_: Registrar, db: State, now: Now, id: Int) -> ListedPanel {
  listed(db, id, db.panel(id), now)
}

export mutation add(_: Registrar, edit db: State, edit tx: Tx, details: Details) -> Int {
  Details { name, subject, room, slot } = details
  span = school_time.span_of(slot)
  span.check_is_coming(tx.now)
  id = db.new_id()
  if db.panels.has(id) { panic("ids are never reused") }
  db.put_panel(id, Panel { name, subject, room, span })
  id
}

export mutation update(
  registrar: Registrar,
  edit db: State,
  edit tx: Tx,
  id: Int,
  change: Edit<Details>,
) -> Details {
  // Nobody loses their place on a coming panel by an edit.
  claim every duty: Duty {
    if succeeds and (old db.panels).row(id) is some(was) and tx.now < was.span.starts {
      db.panels.row(id) is some(saved) and saved.holder(duty) == was.holder(duty)
    }
  }

  // Whoever keeps their place has sat in it just if they had before, whatever the new date.
  claim every holder: Text {
    if succeeds
        and (old db.panels).row(id) is some(was)
        and db.panels.row(id) is some(saved)
        and saved.has_holder(holder) {
      has_sat_in_place(holder, saved, tx.now) == has_sat_in_place(holder, was, tx.now)
    }
  }

  claim if succeeds {
    db.is_as_sound_as(old db, tx.now)
      and db.hears_as_soundly_as(old db, tx.now)
      and db.keeps_each_record(old db, tx.now)
  }

  panel = db.panel(id)
  Details { name, subject, room, slot } = change.over(Sitting(id, panel).details)
  span = school_time.span_of(slot)
  var edited = Panel { ..panel, name, subject, room }
  if span != panel.span {
    give_new_date(registrar, db, id, edit edited, span, tx.now)
  } else if not panel.has_begun(tx.now) {
    check_holders(duty => why_unqualified(db, edited, duty))
  }

  spec before = db
  spec saved = edited
  db.put_panel(id, edited)
  proof state.editing_a_panel_is_sound(before, db, id, panel, saved, tx.now)
  Sitting(id, edited).details
}

// A panel that has begun can be put off, as when it snows. Nobody can tell whether its members met
// the applicants, so they stay barred from the appeals. Its places can't be released beforehand, so
// this releases any whose holder couldn't sit on the new date, where a coming panel would refuse.
fn give_new_date(
  registrar: Registrar,
  db: State,
  id: Int,
  edit panel: Panel,
  span: Span,
  now: Moment,
) {
  claim if succeeds { db.may_reschedule(id, old panel, panel, now) }

  if db.has_appeal_from(registrar, id) {
    fail calls.invalid("One of this panel's children has an appeal, so its date can't change.")
  }

  span.check_is_coming(now)
  is_put_off = panel.has_begun(now)
  panel.reschedule(span, now)
  if is_put_off {
    panel = without_absentees(db, id, panel)
  } else {
    check_holders(duty => why_absent(db, id, panel, duty))
  }
}

fn without_absentees(db: State, panel_id: Int, panel: Panel) -> Panel {
  claim identical(result, Panel {
    ..panel,
    chair: result.chair,
    interviewer: result.interviewer,
    observer: result.observer,
  })

  claim every duty: Duty {
    result.holder(duty) is none
      or (result.holder(duty) == panel.holder(duty) and db.could_sit(panel_id, panel, duty))
  }

  var rest = copy panel
  for duty in Duty.all {
    if why_absent(db, panel_id, panel, duty) is not none { rest.set_holder(duty, none) }
  }

  rest
}

fn check_holders(objection: fn(Duty) -> Text?) {
  for duty in Duty.all {
    if objection(duty) is some(reason) { fail calls.invalid("{reason} Release their place first.") }
  }
}

// Why a place's holder couldn't sit on the panel's new date.
fn why_absent(db: State, panel_id: Int, panel: Panel, duty: Duty) -> Text? {
  claim if result is none { db.could_sit(panel_id, panel, duty) }

  id = try panel.holder(duty)
  if db.engagement(id, panel.span, apart_from: :panel(panel_id)) is not none {
    return "{db.name_of(id)} isn't free at that time."
  }

  why_unqualified(db, panel, duty)
}

fn why_unqualified(db: State, panel: Panel, duty: Duty) -> Text? {
  id = try panel.holder(duty)
  if db.qualifies(id, panel, duty) { return none }
  "{db.name_of(id)} wouldn't qualify as {duty.noun}."
}

export mutation delete(_: Registrar, edit db: State, edit tx: Tx, seen: Seen<ListedPanel>) {
  claim succeeds
    == ((old db.panels).row(seen.value.sitting.id) is some(was)
      and nobody_has_met(was, tx.now)
      and seen.value == listed(old db, seen.value.sitting.id, was, tx.now))

  id = seen.value.sitting.id
  panel = db.panel(id)
  if panel.has_sat(tx.now) {
    fail calls.invalid(
      "This panel has sat, so it's kept as the record of who can't hear its appeals."
    )
  }

  seen.check_unchanged(listed(db, id, panel, tx.now))
  db.remove_panel(id)
}
