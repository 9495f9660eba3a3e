// A child's appeal, with its hearing and its two seats.
import ../share/appeal_seat { AppealSeat }
import ../share/obstacle { Obstacle }
import ./colleague { Name }
import ./span { Span }

pub data Appeal {
  panel_id: Int,  // the panel that interviewed the child
  room: Name,
  span: Span,

  // Each seat has its holder's id.
  chair: Text? = none,
  colleague: Text? = none,
}

pub fn Appeal.has_begun(self, now: Moment) -> Bool { now >= @span.starts }

pub fn Appeal.holder(self, seat: AppealSeat) -> Text? {
  match seat {
    :chair => @chair
    :colleague => @colleague
  }
}

pub fn Appeal.set_holder(edit self, seat: AppealSeat, take id: Text?) {
  match seat {
    :chair => @chair = id
    :colleague => @colleague = id
  }
}

pub fn Appeal.seats(self, id: Str) -> Bool { @chair == id or @colleague == id }

pub fn Appeal.seat_of(self, id: Str) -> AppealSeat? {
  AppealSeat.all.first_where(seat => @holder(seat) == id)
}

// An empty seat can be filled until the hearing begins. After that, it has to be heard again.
pub type Need = people | rehearing

pub fn Appeal.need(self, now: Moment) -> Need? {
  if @chair is not none and @colleague is not none { return none }
  if @has_begun(now) { :rehearing } else { :people }
}

pub fn Appeal.without(self, id: Str) -> Appeal {
  var rest = copy self
  if @chair == id { rest.chair = none }
  if @colleague == id { rest.colleague = none }
  rest
}

// A hearing only takes its members to a new date if it hasn't begun.
pub fn Appeal.ready_to_move(self, now: Moment) -> Appeal {
  if @has_begun(now) { Appeal { ..self, chair: none, colleague: none } } else { copy self }
}

pub const hearing_has_begun = "This hearing has begun, so it can only be given a new date."

// Why someone can't be given a seat.
pub type Hindrance =
  | begun
  | taken
  | off_roster
  | not_senior
  | in_other_seat
  | interviewed
  | knows_family
  | needed_to_chair
  | not_free(Obstacle)

pub fn Hindrance.explain(self, name: Str) -> Text {
  match self {
    :begun => hearing_has_begun
    :taken => "This seat has been taken."
    :off_roster => "{name} is not on the roster."
    :not_senior => "Only senior staff can chair."
    :in_other_seat => "{name} has the other seat on this hearing."
    :interviewed => "{name} sat on this child's panel."
    :knows_family => "{name} has declared this child's family."
    :needed_to_chair => "{name} is the only senior colleague who could chair this hearing."
    :not_free(obstacle) => obstacle.explain(name)
  }
}
