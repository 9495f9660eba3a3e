// Who may see and do what. Queries and mutations get their rows from these functions, and don't
// test the user themselves.
part of state

pub fn is_registrar(user: User) -> Bool { user.role >= Role.registrar.rank() }

// ## What all staff may see

pub fn State.colleague(self, id: Str) -> Colleague {
  @colleagues.get(id) else fail calls.not_found("That person is no longer on the staff list.")
}

pub fn State.panel(self, id: Int) -> Panel {
  @panels.get(id) else fail calls.not_found("That panel is no longer on the timetable.")
}

// Every panel with its id, earliest first.
pub fn State.timetable(self) -> List<(Int, Panel)> {
  @panels.all().to_list().sorted_by(((_, panel)) => panel.span.starts)
}

pub fn State.full_name(self, applicant: Applicant) -> Text {
  "{applicant.first_name} {@families.get(applicant.family_id)?.surname else ""}"
}

// ## What only the registrar may see
// Each of these depends on people's declarations, so takes a Registrar, which only the server's own
// check of the caller can supply.

pub fn State.holder_who_knows(self, _: Registrar, panel: Panel, family_id: Int) -> Text? {
  duty = try Duty.all.first_where(
    it => panel.holder(it) is some(id) and @declarations.has((id, family_id))
  )
  panel.holder(duty)
}
