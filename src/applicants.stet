// Each panel's group of applicants, which the registrar keeps. Their families are in a part.
part families

import calls { Edit, Seen }
import server/backend { Now, Tx }
import ./colleague { Name }
import ./panel { Applicant, Panel }
import ./places
import ./roles { Registrar }
import ./sitting { Sitting }
import ./spelling
import ./state { Family, nobody_has_met, State }

const max_group_size = 12

pub data ListedApplicant { key id: Int, name: Text, family: ListedFamily }
pub data NewApplicant { first_name: Name, surname: Name, parents: Name }

export query group(_: Registrar, db: State, panel_id: Int) -> List<ListedApplicant> {
  db.panel(panel_id).applicants.map(applicant => ListedApplicant {
    id: applicant.id,
    name: db.full_name(applicant),
    family: listed_family(db, applicant.family_id),
  })
}

export mutation add(
  registrar: Registrar,
  edit db: State,
  edit tx: Tx,
  panel_id: Int,
  child: NewApplicant,
) {
  var panel = db.panel(panel_id)
  check_has_room(panel, :added, tx.now)
  NewApplicant { first_name, surname, parents } = child
  family_id = find_or_add(edit db, Family { surname, parents })
  applicant = Applicant { id: db.new_id(), first_name, family_id }
  check_may_join(registrar, db, applicant, panel, :added)
  panel.applicants.push(applicant)
  db.put_panel(panel_id, panel)
}

pub data OtherPanel { sitting: Sitting, group_size: Int }

// The coming panels but `from_id`, earliest first. One that would refuse a child is listed too, so
// that choosing it tells her why.
export query other_panels(_: Registrar, db: State, now: Now, from_id: Int) -> List<OtherPanel> {
  db.timetable()
    .filter(((id, panel)) => id != from_id and not panel.has_begun(now))
    .map(((id, panel)) => OtherPanel {
      sitting: Sitting(id, panel),
      group_size: panel.applicants.size,
    })
}

// This is one transaction, so of two moves that arrive together, the second sees the first.
export mutation move(
  registrar: Registrar,
  edit db: State,
  edit tx: Tx,
  id: Int,
  from_id: Int,
  seen: Seen<Sitting>,
) {
  spec before = old db
  spec to_id = seen.value.id
  claim succeeds
    == (before.child_on(from_id, id) is some(listed)
      and places.is_as_shown(before, seen.value)
      and before.may_move_child(listed, from_id, to_id, old tx.now))
  claim if fails { identical(db, before) }
  claim if succeeds and before.child_on(from_id, id) is some(listed) {
    db.has_moved_child(listed, from_id, to_id, before)
  }

  // No child is lost, listed twice or squeezed into a full group, and nobody's load changes.
  claim if succeeds and before.child_on(from_id, id) is some(listed) {
    db.is_seen_only_by(to_id, listed)
  }

  claim db.keeps_every_load(before)

  // This is what the store's rule about groups needs to know.
  claim db.has_grouped_soundly(before)

  var from = db.panel(from_id)
  child = from.applicants.first_where(applicant => applicant.id == id)
    else fail calls.invalid("That child is no longer with {from.name}.")
  check_is_open(from, from.name, tx.now)
  places.check_as_shown(db, seen)

  var to = db.panel(seen.value.id)
  if to.lists(id) {
    fail calls.invalid("{db.full_name(child)} is already with {to.name}.")
  }

  check_has_room(to, :moved_from(from_id), tx.now)
  check_may_join(registrar, db, child, to, :moved_from(from_id))

  spec moved = child
  from.applicants.retain(applicant => applicant.id != id)
  to.applicants.push(child)
  db.put_panel(from_id, from)
  db.put_panel(seen.value.id, to)
  proof state.moving_a_child_is_sound(before, db, moved, from_id, to_id, tx.now)
}

export mutation remove(_: Registrar, edit db: State, edit tx: Tx, panel_id: Int, id: Int) {
  claim succeeds
    == ((old db.panels).row(panel_id) is some(was)
      and nobody_has_met(was, tx.now)
      and (was.lists(id) or (old db).panel_of(id) is none))

  var panel = db.panel(panel_id)
  if panel.has_sat(tx.now) {
    fail calls.invalid("This panel has sat, so its applicants stay on record.")
  }

  // Otherwise they would vanish from her page as if they'd been removed, and still be expected.
  if not panel.lists(id) and db.panel_of(id) is some(other_id) {
    fail calls.invalid("That child has just been moved to {db.panel(other_id).name}.")
  }

  panel.applicants.retain(applicant => applicant.id != id)
  db.put_panel(panel_id, panel)
}

// ## What adding and moving both check

// She adds a child on the panel's own page, but chooses where to move one from a list. So only a
// move's refusals name the panel.
type Arrival = added | moved_from(panel_id: Int)

fn check_has_room(panel: Panel, arrival: Arrival, now: Moment) {
  check_is_open(panel, if arrival is :added { "This panel" } else { panel.name }, now)
  if panel.applicants.size >= max_group_size {
    limit = "A panel can interview up to {max_group_size} applicants."
    fail calls.invalid(if arrival is :added { limit } else { "{panel.name} is full. {limit}" })
  }
}

// A refusal calls the panel `title`.
fn check_is_open(panel: Panel, title: Str, now: Moment) {
  if panel.has_begun(now) {
    fail calls.invalid("{title} has begun, so its group is closed.")
  }

  // It may have been given a new date since.
  if panel.has_sat(now) {
    fail calls.invalid("{title} has sat, so its group is closed.")
  }
}

fn check_may_join(
  registrar: Registrar,
  db: State,
  child: Applicant,
  panel: Panel,
  arrival: Arrival,
) {
  check_is_unplaced(db, child, arrival)
  if db.holder_who_knows(registrar, panel, child.family_id) is some(id) {
    title: Str = if arrival is :added { "this panel" } else { panel.name }
    fail calls.invalid(
      "{db.name_of(id)} is on {title}, and has declared that family. Release their place first."
    )
  }
}

// A child in two groups could have an appeal heard by someone from their other panel. One who is
// being moved is checked too, but for the entry that they leave, since saved data may have them
// under a second spelling.
fn check_is_unplaced(db: State, child: Applicant, arrival: Arrival) {
  claim succeeds == every panel_id: Int {
    if db.panels.row(panel_id) is some(panel) {
      every other in panel.applicants {
        other.family_id != child.family_id
          or spelling.key(other.first_name) != spelling.key(child.first_name)
          or (arrival == :moved_from(panel_id) and other.id == child.id)
      }
    }
  }

  placed = db.panels.all().keys().first_where(panel_id => {
    db.panels.get(panel_id) is some(panel) and panel.applicants.any(other => {
      other.family_id == child.family_id
        and is_same_name(other.first_name, child.first_name)
        and not (arrival == :moved_from(panel_id) and other.id == child.id)
    })
  })

  if placed is some(panel_id) {
    fail calls.invalid("{db.full_name(child)} is already with {db.panel(panel_id).name}.")
  }
}

fn is_same_name(a: Str, b: Str) -> Bool { spelling.key(a) == spelling.key(b) }
