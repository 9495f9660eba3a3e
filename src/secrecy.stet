// What privacy.stet needs to know about the private tables. None of this is built.
part of state

// Whether the user is a teacher, and two schools differ only in what has to be kept from them: the
// alerts, any number of their colleagues' declarations, the places that those have spent, and all
// about the appeals but the user's own seats.
pub spec fn State.looks_alike_to(self, user: User, other: State) -> Bool {
  user.role < Role.registrar.rank()
    and identical(self, State {
      ..other,
      declarations: @declarations,
      alerts: @alerts,
      last_alert_id: @last_alert_id,
      spent_places: @spent_places,
      appeals: @appeals,
    })
    and @gives_same_seats(user.id, other)
    and @spent_places.row(user.id) == other.spent_places.row(user.id)
    and every family_id: Int {
      identical(
        @declarations.row((user.id, family_id)),
        other.declarations.row((user.id, family_id)),
      )
    }
}

// Whether someone has the same seats in both schools, for the same children, times and rooms.
pub spec fn State.gives_same_seats(self, id: Str, other: State) -> Bool {
  every child_id: Int {
    match (@appeals.row(child_id), other.appeals.row(child_id)) {
      (some(one), some(twin)) => (one.chair == id) == (twin.chair == id)
        and (one.colleague == id) == (twin.colleague == id)
        and if holds_seat(id, one) {
          one == Appeal { ..twin, chair: one.chair, colleague: one.colleague }
        }
      (some(only), none) | (none, some(only)) => not holds_seat(id, only)
      (none, none) => true
    }
  }
}

// Lodging, moving or withdrawing an appeal, or filling its seats, shows nothing to a teacher who
// isn't on it.
pub proof fn appeals_are_hidden(user: User, before: State, after: State, child_id: Int) {
  require user.role < Role.registrar.rank() and after.differs_only_in_appeal(child_id, before)
  require if before.appeals.row(child_id) is some(was) { not holds_seat(user.id, was) }
  require if after.appeals.row(child_id) is some(appeal) { not holds_seat(user.id, appeal) }
  claim after.looks_alike_to(user, before)
}

// Nor does someone's losing a seat show to anyone else, even on the same hearing.
pub proof fn lost_seats_are_hidden(
  before: State,
  after: State,
  id: Str,
  affected: Affected,
  onlooker: Str,
) {
  require after.has_left_appeals(id, affected, before) and onlooker != id
  claim after.gives_same_seats(onlooker, before)
}

pub spec fn State.reason_against(
  self,
  id: Str,
  panel_id: Int,
  duty: Duty,
  now: Moment,
) -> Obstacle? {
  opaque

  panel = try @panels.row(panel_id)
  if @own_reason_against(id, panel, duty, now) is some(reason) { return reason }
  if @leaves_reserve(id, panel) { none } else { :no_reserve }
}

spec fn State.own_reason_against(
  self,
  id: Str,
  panel: Panel,
  duty: Duty,
  now: Moment,
) -> Obstacle? {
  if now >= panel.span.starts { return :begun }
  person = @colleagues.row(id) else return :off_roster
  if not person.profile.is_on_roster { return :off_roster }
  if not @is_stranger_to(id, panel) { return :knows_family }
  if not is_fit_for(person.profile, panel, duty) {
    return if duty is :chair { :not_senior } else { :other_subject(panel.subject) }
  }

  if not is_open(panel, duty, now) { return :taken }
  if not @sits_nowhere_during(id, panel.span) { return :clash }
  if not @stands_in_nowhere_during(id, panel.span) { return :standing_in }
  if not @hears_nothing_during(id, panel.span) { return :hearing }
  if not @is_free(id, person, panel.span) { return :busy }
  if @places_counted(id) >= person.profile.cap { :at_cap } else { none }
}

pub proof fn only_the_reserve_differs(
  user: User,
  one: State,
  other: State,
  panel_id: Int,
  duty: Duty,
  now: Moment,
) {
  require one.looks_alike_to(user, other)
  claim match (
    one.reason_against(user.id, panel_id, duty, now),
    other.reason_against(user.id, panel_id, duty, now),
  ) {
    (none, some(reason)) | (some(reason), none) => reason is :no_reserve
    (first, second) => first == second
  }

  panel = one.panels.row(panel_id) else return
  prove one.hears_nothing_during(user.id, panel.span)
    == other.hears_nothing_during(user.id, panel.span)
  prove one.own_reason_against(user.id, panel, duty, now)
    == other.own_reason_against(user.id, panel, duty, now)
}
