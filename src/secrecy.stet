// What privacy.stet needs to know about the private tables. None of this is built.
part of state

// Whether the user is a teacher, and two schools differ only in what has to be kept from them: the
// alerts, any number of their colleagues' declarations, and the places that those have spent.
pub spec fn State.looks_alike_to(self, user: User, other: State) -> Bool {
  user.role < Role.registrar.rank()
    and identical(self, State {
      ..other,
      declarations: @declarations,
      alerts: @alerts,
      last_alert_id: @last_alert_id,
      spent_places: @spent_places,
    })
    and @spent_places.row(user.id) == other.spent_places.row(user.id)
    and every family_id: Int {
      identical(
        @declarations.row((user.id, family_id)),
        other.declarations.row((user.id, family_id)),
      )
    }
}

pub spec fn State.reason_against(
  self,
  id: Str,
  panel_id: Int,
  duty: Duty,
  now: Moment,
) -> Obstacle? {
  opaque

  @obstacle(id, try @panels.row(panel_id), duty, now)
}

pub proof fn only_the_reserve_differs(
  user: User,
  one: State,
  other: State,
  panel_id: Int,
  duty: Duty,
  now: Moment,
) {
  require one.looks_alike_to(user, other)
  claim match (
    one.reason_against(user.id, panel_id, duty, now),
    other.reason_against(user.id, panel_id, duty, now),
  ) {
    (none, some(reason)) | (some(reason), none) => reason is :no_reserve
    (first, second) => first == second
  }
}
