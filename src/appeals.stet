// The registrar's appeals. An appeal has the id of its child.
import calls { Edit, Seen }
import fields
import server/backend { Now, Tx }
import ../share/appeal_seat { AppealSeat }
import ./appeal { Appeal, Need }
import ./colleague { Name }
import ./roles { Registrar }
import ./school_time { Slot }
import ./state { State }

pub data Booking { room: Name, slot: Slot }

// The page passes this back, so that nothing is decided about a hearing that has since been moved.
pub data Hearing { key id: Int, booking: Booking }

pub fn Hearing.new(id: Int, appeal: Appeal) -> Hearing {
  Hearing { id, booking: Booking { room: appeal.room, slot: school_time.slot_of(appeal.span) } }
}

pub data Member { key id: Text, name: Text }

// If nobody could take an empty seat, it's `wrong_time` if someone would qualify at another.
pub type Filling = held(Member) | open(List<Member>) | wrong_time | nobody_qualifies

pub data ListedAppeal {
  hearing: Hearing,
  child: Text,
  panel: Text,
  has_begun: Bool,
  need: Need?,
  chair: Filling,
  colleague: Filling,
}

pub ListedAppeal is fields.Fields

export query list(registrar: Registrar, db: State, now: Now) -> List<ListedAppeal> {
  db.hearings(registrar).map(((id, appeal)) => ListedAppeal {
    hearing: Hearing(id, appeal),
    child: db.appellant_name(id, appeal),
    panel: db.panel(appeal.panel_id).name,
    has_begun: appeal.has_begun(now),
    need: appeal.need(now),
    chair: filling(registrar, db, id, appeal, :chair, now),
    colleague: filling(registrar, db, id, appeal, :colleague, now),
  })
}

fn filling(
  registrar: Registrar,
  db: State,
  child_id: Int,
  appeal: Appeal,
  seat: AppealSeat,
  now: Moment,
) -> Filling {
  if appeal.holder(seat) is some(id) { return :held(member(db, id)) }
  candidates = db.candidates(registrar, child_id, appeal, seat, now).map(id => member(db, id))
  if not candidates.is_empty() { return :open(candidates.sorted_by(it => it.name[..])) }
  if db.suits_anyone(registrar, child_id, appeal, seat, now) {
    :wrong_time
  } else {
    :nobody_qualifies
  }
}

fn member(db: State, id: Str) -> Member { Member { id, name: db.name_of(id) } }

pub data Appellant { key id: Int, name: Text, parents: Text }

// The children for whom an appeal could be lodged.
export query appellants(registrar: Registrar, db: State, now: Now) -> List<Appellant> {
  lodged = Set.of(db.hearings(registrar).map(it => it.0))
  db.timetable().filter(((_, panel)) => panel.is_over(now)).flat_map(((_, panel)) => {
    panel.applicants.filter(child => not lodged.has(child.id)).filter_map(child => Appellant {
      id: child.id,
      name: db.full_name(child),
      parents: (try db.families.get(child.family_id)).parents,
    })
  })
}

export mutation lodge(_: Registrar, edit db: State, edit tx: Tx, child_id: Int, booking: Booking) {
  db.lodge(child_id, booking.room, school_time.span_of(booking.slot), tx.now)
}

export mutation move(
  registrar: Registrar,
  edit db: State,
  edit tx: Tx,
  id: Int,
  change: Edit<Booking>,
) -> Booking {
  booking = change.over(Hearing(id, db.appeal_for(registrar, id)).booking)
  db.move_hearing(id, booking.room, school_time.span_of(booking.slot), tx.now)
  Hearing(id, db.appeal_for(registrar, id)).booking
}

export mutation withdraw(registrar: Registrar, edit db: State, edit tx: Tx, seen: Seen<Hearing>) {
  check_as_shown(registrar, db, seen)
  db.withdraw_appeal(seen.value.id, tx.now)
}

export mutation appoint(
  registrar: Registrar,
  edit db: State,
  edit tx: Tx,
  colleague_id: Text,
  seen: Seen<Hearing>,
  seat: AppealSeat,
) {
  spec before = old db
  claim succeeds
    == (is_as_shown(before, seen.value)
      and before.may_be_appointed(colleague_id, seen.value.id, seat, old tx.now))
  claim if succeeds {
    db.has_seated(colleague_id, seen.value.id, seat, before)
  } else {
    identical(db, before)
  }

  check_as_shown(registrar, db, seen)
  if db.appoint(colleague_id, seen.value.id, seat, tx.now) is some(hindrance) {
    fail calls.invalid(hindrance.explain(db.name_of(colleague_id)))
  }
}

export mutation empty_seat(
  _: Registrar,
  edit db: State,
  edit tx: Tx,
  colleague_id: Text,
  child_id: Int,
  seat: AppealSeat,
) {
  db.empty_seat(colleague_id, child_id, seat, tx.now)
}

spec fn is_as_shown(db: State, shown: Hearing) -> Bool {
  db.saved_appeal(shown.id) is some(appeal) and Hearing(shown.id, appeal) == shown
}

fn check_as_shown(registrar: Registrar, db: State, seen: Seen<Hearing>) {
  id = seen.value.id
  seen.check_unchanged(
    Hearing(id, db.appeal_for(registrar, id)),
    message: "That hearing has just been moved. Check it, and try again.",
  )
}
