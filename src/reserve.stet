// Who is left to hear a panel's appeals. These answers depend on everyone's declarations, so they
// stay inside this module.
part of state

fn State.knows_family_on(self, id: Str, panel: Panel) -> Bool {
  panel.applicants.any(applicant => @declarations.has((id, applicant.family_id)))
}

fn State.can_hear_appeals(self, id: Str, panel: Panel) -> Bool {
  claim result == @is_uninvolved(id, panel)

  @is_on_roster(id) and not panel.involves(id) and not @knows_family_on(id, panel)
}

fn State.is_senior(self, id: Str) -> Bool { @colleagues.get(id)?.profile.is_senior == true }

// Whether a senior colleague and one other are left to hear this panel's appeals.
fn State.has_reserve(self, panel: Panel) -> Bool {
  claim result == @leaves_reserve(none, panel)

  everyone = @colleagues.all().keys()
  everyone.any(chair => {
    @is_senior(chair)
      and @can_hear_appeals(chair, panel)
      and everyone.any(second => second != chair and @can_hear_appeals(second, panel))
  })
}

fn State.shortage(self, panel: Panel) -> Shortage? {
  claim result == @appeals_lack(panel)

  if @has_reserve(panel) { return none }
  if @reserve(panel).any(id => @is_senior(id)) { :no_second } else { :no_chair }
}

fn State.reserve(self, panel: Panel) -> List<Text> {
  claim every id: Text { result.has(id) == @is_uninvolved(id, panel) }
  claim result.all_distinct(id => id)

  @colleagues.all().keys().filter(id => @can_hear_appeals(id, panel))
}

proof fn same_reserve_lacks_the_same(before: State, was: Panel, after: State, panel: Panel) {
  require identical(after.colleagues, before.colleagues)
  require every id: Text {
    after.is_uninvolved(id, panel) == before.is_uninvolved(id, was)
  }

  claim after.appeals_lack(panel) == before.appeals_lack(was)
}
