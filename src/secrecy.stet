// What privacy.stet needs to know about the private tables. None of this is built.
part of state

// Whether the user is a teacher, and two schools differ only in what has to be kept from them: the
// alerts, and any number of their colleagues' declarations.
pub spec fn State.looks_alike_to(self, user: User, other: State) -> Bool {
  user.role < Role.registrar.rank()
    and identical(self, State {
      ..other,
      declarations: @declarations,
      alerts: @alerts,
      last_alert_id: @last_alert_id,
    })
    and every family_id: Int {
      identical(
        @declarations.row((user.id, family_id)),
        other.declarations.row((user.id, family_id)),
      )
    }
}
