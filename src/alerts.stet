// What the registrar sees of people's declarations, and of what those have done to the roster.
import calls { Seen }
import fields
import server/backend { User }
import ../share/alert { ListedAlert }
import ./roles { Registrar }
import ./state { State }

// The alerts that she hasn't dealt with, newest first. To a teacher there are never any.
export query waiting(user: User, db: State) -> List<ListedAlert> {
  db.waiting_alerts(user).reversed().map(((id, alert)) => ListedAlert {
    id,
    raised_at: alert.raised_at,
    colleague: alert.colleague,
    cause: alert.cause,
    effects: alert.effects,
    seats: alert.seats,
  })
}

export mutation dismiss(_: Registrar, edit db: State, id: Int) { db.dismiss_alert(id) }

pub data ListedDeclaration {
  declarer_id: Text,
  family_id: Int,
  merged_ids: List<Int>,  // the families that have been merged into that one
  declarer: Text,
  family: Text,
  panels: Text,
  note: Text,
  made_at: Moment,
}

pub ListedDeclaration is fields.Fields

export query declarations(registrar: Registrar, db: State) -> List<ListedDeclaration> {
  timetable = db.timetable().map(((_, panel)) => panel)
  db.connections(registrar).filter_map(((declarer_id, family_id)) => {
    declaration = try db.declaration(User.of_staff(registrar), declarer_id, family_id)
    family = try db.families.get(family_id)
    ListedDeclaration {
      declarer_id,
      family_id,
      merged_ids: db.ids_merged_into(family_id),
      declarer: db.name_of(declarer_id),
      family: "{family.surname} ({family.parents})",
      panels: timetable
        .filter(panel => panel.interviews(family_id))
        .map(panel => Text(panel.name))
        .join(", "),
      note: declaration.note,
      made_at: declaration.made_at,
    }
  })
}

// For a declaration that was made by mistake. It doesn't give back a place that was released.
export mutation strike_out(registrar: Registrar, edit db: State, seen: Seen<ListedDeclaration>) {
  (declarer_id, family_id) = (seen.value.declarer_id, db.current_family(seen.value.family_id))
  saved = db.declaration(User.of_staff(registrar), declarer_id, family_id) else return

  // After a merge, this row may stand for their declaration of the other family too.
  seen.check_unchanged(
    ListedDeclaration { ..seen.value, family_id, merged_ids: db.ids_merged_into(family_id) },
    message: "That family has been merged with another since. Check it, and try again.",
  )

  seen.check_unchanged(
    ListedDeclaration { ..seen.value, note: saved.note, made_at: saved.made_at },
    message: "They have made a new declaration since. Read it, and try again.",
  )

  db.strike_out(declarer_id, family_id)
}
