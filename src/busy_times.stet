// The times at which someone can't sit, such as lessons that nobody else can cover.
import calls
import server/backend { Now, Tx, User }
import ./panel { Panel }
import ./school_time { Slot }
import ./span { Span }
import ./state { State }

const max_busy_times = 200

export query list(user: User, db: State, now: Now) -> List<Slot> {
  coming = db.colleague(user.id).busy.filter(span => span.ends > now)
  coming.sorted_by(span => span.starts).map(school_time.slot_of)
}

export mutation add(user: User, edit db: State, edit tx: Tx, slot: Slot) {
  span = school_time.span_of(slot)
  if span.ends <= tx.now { fail calls.invalid("That time has already passed.") }

  // This comes first, since giving up a place wouldn't help then.
  if db.has_seat_during(user.id, span) {
    fail calls.invalid("You have an appeal to hear at that time. Speak to the registrar first.")
  }

  if db.has_place_during(user.id, span) {
    held = db.panels_of(user.id).filter_map(id => db.panels.get(id))
    fail calls.invalid(explain_overlap(held, span, tx.now))
  }

  var person = db.colleague(user.id)
  person.busy.retain(other => other.ends > tx.now and other != span)
  if person.busy.size >= max_busy_times {
    fail calls.invalid("You can mark up to {max_busy_times} busy times.")
  }

  person.busy.push(span)
  db.colleagues.put(user.id, person)
}

fn explain_overlap(held: [Panel], span: Span, now: Moment) -> Text {
  match held.first_where(panel => panel.span.overlaps(span) and panel.has_begun(now)) {
    some(panel) => "That overlaps your place on {panel.name}, which has begun. Choose a later time."
    none => "You have a place at that time. Move it or give it up first."
  }
}

export mutation remove(user: User, edit db: State, slot: Slot) {
  span = school_time.span_of(slot)
  _ = db.colleagues.update(user.id, person => person.busy.retain(other => other != span))
}
