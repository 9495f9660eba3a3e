// The timetable as one teacher sees it, with their own places and those that they could take.
import server/backend { Now, User }
import ../share/appeal_seat { AppealSeat }
import ../share/duty { Duty }
import ../share/obstacle { Obstacle }
import ./appeals { Hearing }
import ./colleague { Profile }
import ./panel { Panel }
import ./sitting { Sitting }
import ./state { Acting, State }

// `holder` is a name, and `obstacle` is why this teacher can't take the place.
pub data Place { key duty: Duty, holder: Text?, is_mine: Bool, obstacle: Obstacle? }

pub data ComingPanel { sitting: Sitting, applicants: List<Text>, places: List<Place> }
pub data OwnPlace { sitting: Sitting, duty: Duty, has_begun: Bool }
pub data OwnSeat { hearing: Hearing, child: Text, seat: AppealSeat, has_begun: Bool }

pub data Board {
  my_id: Text,
  profile: Profile,
  load: Int,  // This also counts any place that a declaration released after they had sat.
  own: List<OwnPlace> = [],
  seats: List<OwnSeat> = [],
  coming: List<ComingPanel> = [],
}

export query mine(user: User, db: State, now: Now) -> Board {
  board_for(user, db.as_known_to(user), now)
}

fn board_for(user: User, db: State, now: Moment) -> Board {
  acting = db.acting_for(user, user.id)
  var board = Board {
    my_id: user.id,
    profile: db.colleague(user.id).profile,
    load: db.load(user.id),
    seats: db.own_appeals(user).filter_map(((id, appeal)) => OwnSeat {
      hearing: Hearing(id, appeal),
      child: db.appellant_name(id, appeal),
      seat: try appeal.seat_of(user.id),
      has_begun: appeal.has_begun(now),
    }),
  }

  for (id, panel) in db.timetable() {
    has_begun = panel.has_begun(now)
    if panel.duty_of(user.id) is some(duty) {
      board.own.push(OwnPlace { sitting: Sitting(id, panel), duty, has_begun })
    }

    // Only a declaration can empty a place on a panel that has begun, so those aren't shown.
    if not has_begun { board.coming.push(describe(db, acting, id, panel, now)) }
  }

  board
}

fn describe(db: State, acting: Acting, id: Int, panel: Panel, now: Moment) -> ComingPanel {
  ComingPanel {
    sitting: Sitting(id, panel),
    applicants: panel.applicants.map(applicant => db.full_name(applicant)),
    places: Duty.all.map(duty => Place {
      duty,
      holder: panel.holder(duty).map(holder => db.name_of(holder)),
      is_mine: panel.holder(duty) == acting.id,
      obstacle: db.foreseen_obstacle(acting, panel, duty, now),
    }),
  }
}
