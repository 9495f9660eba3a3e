// Starting and ending a round of admissions: loading the sample school, and clearing everything.
import calls { Seen }
import time
import server/backend { Tx }
import server/members
import ./colleague { Colleague, Profile }
import ./panel { Applicant, Panel }
import ./roles { Registrar, Role }
import ./sample
import ./school_time { Slot }
import ./span { Span }
import ./state { database, Family, State }

// `newest_id` changes whenever a panel or an applicant is added.
pub data Round { is_empty: Bool, newest_id: Int }

export query current(_: Registrar, db: State) -> Round {
  Round { is_empty: db.is_round_empty(), newest_id: db.newest_id() }
}

// Most of the sample's panels are in the week after next, so that there's time to try it. One has
// sat already, so that its children can appeal.
export mutation load_sample(_: Registrar, edit db: State, edit tx: Tx) {
  if not db.is_round_empty() {
    fail calls.invalid("The sample can only be loaded into an empty round.")
  }

  // The rules still check this change when it runs, and a test loads it.
  tx.skip_proof()
  monday = school_time.today(tx.now).monday().plus_days(14) else never
  staff = sample.Teacher.all.map(teacher => add_teacher(edit db, edit tx, teacher, monday))
  families = sample.Family.all.map(family => add_family(edit db, family))
  panels = sample.Panel.all.map(panel => add_panel(edit db, panel, families, monday))

  for (panel, teacher) in sample.sitters {
    var sat = db.panel(panels[Int(panel)])
    sat.record_stand_in(staff[Int(teacher)], tx.now)
    db.put_panel(panels[Int(panel)], sat)
  }

  for (panel, duty, teacher) in sample.places {
    // A teacher who is left from an earlier sample may have been edited, and so be refused.
    _ = db.sign_up(staff[Int(teacher)], panels[Int(panel)], duty, tx.now)
  }

  for (teacher, family, note) in sample.declarations {
    db.declare(staff[Int(teacher)], families[Int(family)], note, tx.now)
  }

  (appealed, room, day, from, to) = sample.appeal
  child = db.panel(panels[Int(appealed)]).applicants[0]
  db.lodge(child.id, room, span_in_week(monday, day, from, to), tx.now)
}

// Their account has no password. To sign in as them, the registrar sends them an invitation.
fn add_teacher(edit db: State, edit tx: Tx, teacher: sample.Teacher, monday: time.Date) -> Text {
  if tx.members.by_name(teacher.email()) is some(member) { return member.id }

  member = members.add_account(edit tx, teacher.email(), members.no_password(), database)
  profile = Profile {
    name: teacher.full_name,
    subject: teacher.subject,
    is_senior: teacher.is_senior,
    cap: teacher.cap,
  }

  busy = sample.busy_times
    .filter(it => it.0 == teacher)
    .map(((_, day, from, to)) => span_in_week(monday, day, from, to))
  db.colleagues.insert(member.id, Colleague { profile, busy })
  member.id
}

fn add_family(edit db: State, family: sample.Family) -> Int {
  id = db.new_id()
  db.families.insert(id, Family { surname: family.surname, parents: family.parents })
  id
}

fn add_panel(edit db: State, panel: sample.Panel, family_ids: [Int], monday: time.Date) -> Int {
  applicants = sample.applicants.filter(it => it.0 == panel).map(((_, first_name, family)) => {
    Applicant { id: db.new_id(), first_name, family_id: family_ids[Int(family)] }
  })

  (id, span) = (db.new_id(), span_in_week(monday, panel.day, panel.from, panel.to))
  db.put_panel(id, Panel {
    name: panel.title,
    subject: panel.subject,
    room: panel.room,
    span,
    applicants,
  })

  id
}

fn span_in_week(monday: time.Date, day: Int, from: Str, to: Str) -> Span {
  school_time.span_of(Slot {
    day: monday.plus_days(day) else never,
    from: time.TimeOfDay.parse(from) else never,
    to: time.TimeOfDay.parse(to) else never,
  })
}

// For when the last appeal has been heard. The staff stay, apart from the sample's teachers, who
// would otherwise be counted in a real round's reserve, and could read its families.
export mutation clear(registrar: Registrar, edit db: State, edit tx: Tx, seen: Seen<Round>) {
  seen.check_unchanged(
    current(registrar, db),
    message: "The timetable has just changed. Check it, and try again.",
  )

  db.clear_round()
  for teacher in sample.Teacher.all {
    member = tx.members.by_name(teacher.email()) else continue
    if member.id == registrar.id {
      // She may be the only registrar, so she keeps her account.
      _ = db.colleagues.update(member.id, herself => { herself.profile.is_on_roster = false })
      continue
    }

    // One registrar can't remove another without first demoting them.
    permission = members.as_staff(registrar)
    members.set_role(edit tx, member.id, Role.teacher.rank(), permission, database)
    members.remove_account(edit tx, member.id, permission, database)
    db.colleagues.remove(member.id)
  }
}
