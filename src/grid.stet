// The registrar's grid of staff against panels.
import fields
import server/backend { Now, User }
import ../share/duty { Duty }
import ../share/obstacle { Obstacle }
import ../share/shortage { Shortage }
import ../share/standing { Standing }
import ./appeal { Need }
import ./colleague { Profile }
import ./panel { Panel }
import ./roles { Registrar }
import ./sitting { Sitting }
import ./state { Reserve, State }

// `needs` has one for each hearing that has an empty seat.
pub data Grid { columns: List<Column>, rows: List<Row>, needs: List<Need> }

pub data Column {
  sitting: Sitting,
  has_begun: Bool,
  has_sat: Bool,
  applicants: List<Text>,
  empty_duties: List<Duty>,
  appeal_chairs: List<Text>,  // The names of the senior staff who could hear its appeals.
  appeal_others: List<Text>,
  shortage: Shortage?,
}

// `cells` has one for each column.
pub data Row { key id: Text, profile: Profile, load: Int, cells: List<Cell> }

pub Row is fields.Fields

pub data Cell {
  standing: Standing,
  known_families: List<Text>,
  is_engaged: Bool,  // They're busy, or on another panel or a hearing, at this time.
  is_stand_in: Bool,
  offers: List<Offer>,
}

// One of the panel's empty places, and why this person can't have it.
pub data Offer { key duty: Duty, obstacle: Obstacle? }

export query whole(registrar: Registrar, db: State, now: Now) -> Grid {
  panels = db.timetable()
    .map(((id, panel)) => Surveyed { id, panel, reserve: db.reserve_for(registrar, panel) })
  var grid = Grid {
    columns: panels.map(surveyed => column(db, surveyed, now)),
    rows: [],
    needs: db.hearings(registrar).filter_map(((_, appeal)) => appeal.need(now)),
  }

  for (id, person) in db.colleagues.all().to_list() {
    if not person.profile.is_on_roster and not panels.any(it => it.panel.involves(id)) { continue }
    cells = panels.map(surveyed => cell(registrar, db, id, surveyed, now))
    grid.rows.push(Row { id, profile: person.profile, load: db.load(id), cells })
  }

  grid
}

// A panel with its reserve, which is worked out once for the whole column.
data Surveyed { id: Int, panel: Panel, reserve: Reserve }

fn column(db: State, surveyed: Surveyed, now: Moment) -> Column {
  Surveyed { id, panel, reserve } = surveyed
  Column {
    sitting: Sitting(id, panel),
    has_begun: panel.has_begun(now),
    has_sat: panel.has_sat(now),
    applicants: panel.applicants.map(applicant => db.full_name(applicant)),
    empty_duties: panel.empty_duties(),
    appeal_chairs: reserve.chairs.map(it => db.name_of(it)).sorted(),
    appeal_others: reserve.others.map(it => db.name_of(it)).sorted(),
    shortage: reserve.shortage,
  }
}

fn cell(registrar: Registrar, db: State, id: Str, surveyed: Surveyed, now: Moment) -> Cell {
  panel = surveyed.panel
  known_families = db.families_known(registrar, id, panel)
  Cell {
    standing: standing(id, surveyed, knows_family: not known_families.is_empty()),
    known_families,
    is_engaged: is_engaged_elsewhere(db, id, panel),
    is_stand_in: panel.has_stand_in(id),
    offers: if panel.has_holder(id) {
      // For someone who is on the panel already, another of its places would be a move.
      offers(registrar, db.without_place(id, surveyed.id, now), id, surveyed.id, now)
    } else {
      offers(registrar, db, id, surveyed.id, now)
    },
  }
}

fn is_engaged_elsewhere(db: State, id: Str, panel: Panel) -> Bool {
  if panel.has_holder(id) { return false }

  // Its stand-ins are in the room already, so only a booking shows against them.
  if panel.has_stand_in(id) { return db.is_booked(id, panel.span) }
  db.engagement(id, panel.span) is not none
}

fn standing(id: Str, surveyed: Surveyed, knows_family: Bool) -> Standing {
  Surveyed { panel, reserve, .. } = surveyed
  if panel.duty_of(id) is some(duty) { return :placed(duty) }
  if panel.involves(id) { return :sat }
  if knows_family { return :knows_family }
  if not reserve.chairs.has(id) and not reserve.others.has(id) { return :off_roster }

  is_only_chair = reserve.chairs == [id]
  if is_only_chair or reserve.chairs.size + reserve.others.size <= 2 {
    :last_reserve
  } else {
    :reserve
  }
}

fn offers(registrar: Registrar, db: State, id: Str, panel_id: Int, now: Moment) -> List<Offer> {
  (acting, panel) = (db.acting_for(User.of_staff(registrar), id), db.panel(panel_id))
  panel.empty_duties()
    .map(duty => Offer { duty, obstacle: db.foreseen_obstacle(acting, panel, duty, now) })
}
