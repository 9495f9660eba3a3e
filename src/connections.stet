// The applicants' families, and each person's own declarations of those that they know.
import calls
import fields
import server/backend { Tx, User }
import ./state { Declaration, Note, State }

pub data FamilyRow {
  key id: Int,
  surname: Text,
  parents: Text,
  children: Text,
  my_note: Text?,          // It's none unless the user has declared this family.
  my_panels: List<Text>,   // Declaring would release the user's places on these,
  my_appeals: List<Text>,  // and their seats on these children's appeals.
}

pub FamilyRow is fields.Fields

export query families(user: User, db: State) -> List<FamilyRow> {
  family_rows(user, db.as_known_to(user))
}

fn family_rows(user: User, db: State) -> List<FamilyRow> {
  timetable = db.timetable().map(((_, panel)) => panel)
  heard = db.own_appeals(user).map(it => it.0)
  db.families.all().to_list().filter_map(((id, family)) => {
    panels = timetable.filter(panel => panel.interviews(id))
    my_note = db.declaration(user, user.id, id)?.note
    if panels.is_empty() and my_note is none { return none }

    children = panels.flat_map(panel => {
      panel.applicants
        .filter(child => child.family_id == id)
        .map(child => "{child.first_name} ({panel.name})")
    })

    FamilyRow {
      id,
      surname: family.surname,
      parents: family.parents,
      children: children.join(", "),
      my_note,
      my_panels: panels.filter(panel => panel.has_holder(user.id)).map(panel => Text(panel.name)),
      my_appeals: panels.flat_map(panel => {
        panel.applicants
          .filter(child => child.family_id == id and heard.has(child.id))
          .map(child => db.full_name(child))
      }),
    }
  })
}

// This takes no Seen, since a declaration has to go through however stale the screen is.
export mutation declare(user: User, edit db: State, edit tx: Tx, family_id: Int, note: Note) {
  spec id = (old db).family_meant_by(family_id) else family_id
  claim succeeds == (old db.families).has(id)
  claim if fails { identical(db, old db) }
  claim if succeeds {
    db.has_recorded(user.id, id, Declaration { note, made_at: tx.now }, old db)
      and db.has_stepped_aside(user.id, id, old db, tx.now)
      and db.has_alerted(user.id, id, old db, tx.now)
      and db.keeps_places_used(old db, tx.now)
      and db.keeps_each_record(old db, tx.now)
      and db.changes_panels_only_for(user.id, old db)
      and db.hears_as_soundly_as(old db, tx.now)
      and db.filled_places_fairly(old db, tx.now)
  }

  // Otherwise a store that's nearly full would refuse it, as it does a teacher's other changes.
  claim if succeeds { Tx.allow_when_full called }

  current_id = db.current_family(family_id)
  if not db.families.has(current_id) { fail calls.not_found("That family is no longer applying.") }
  tx.allow_when_full()
  db.declare(user.id, current_id, note, tx.now)
}
