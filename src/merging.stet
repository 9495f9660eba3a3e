// Merging a family into another, when the two turn out to be one.
part of state

// The family that an id stands for today, which is another if it has been merged.
pub fn State.current_family(self, id: Int) -> Int {
  if @families.has(id) { id } else { @merged_into.get(id) else id }
}

pub fn State.ids_merged_into(self, family_id: Int) -> List<Int> {
  @merged_into.all().keys().filter(id => @merged_into.get(id) == family_id)
}

pub fn State.children_of(self, family_id: Int) -> List<Applicant> {
  @panels.all().values().flat_map(panel => {
    panel.applicants.filter(child => child.family_id == family_id)
  })
}

// Afterwards `into` has the children and the declarations of both, and `from` has gone.
pub fn State.merge_families(edit self, registrar: Registrar, from: Int, into: Int, now: Moment) {
  require from != into and @families.has(from) and @families.has(into)

  // This comes first so that the alerts have the spelling that stays.
  @families.put(from, @families.get(into) else never)
  @merge_declarations(registrar, from, into, now)
  @move_children(from, into)
  @retire_family(from, into)
}

// Whoever has declared either family declares the other, which releases places and raises alerts as
// usual. Those blank declarations then give way to the ones that people really made.
fn State.merge_declarations(edit self, registrar: Registrar, from: Int, into: Int, now: Moment) {
  before = copy self
  declarers = @connections(registrar).filter(key => key.1 == from or key.1 == into)
  for (id, _) in declarers {
    @declare(id, from, "", now)
    @declare(id, into, "", now)
  }

  for (id, _) in declarers {
    first = before.first_declared(registrar, id, from, into)
    @declarations.put((id, into), before.declarations.get((id, first)) else never)
    @declarations.remove((id, from))
  }
}

// Which of the two families someone declared first. A tie goes to `into`.
fn State.first_declared(self, registrar: Registrar, id: Str, from: Int, into: Int) -> Int {
  if not @declarations.has((id, into)) { return from }
  user = User.of_staff(registrar)
  match (@declaration(user, id, from), @declaration(user, id, into)) {
    (some(one), some(other)) if one.made_at < other.made_at => from
    else => into
  }
}

fn State.move_children(edit self, from: Int, into: Int) {
  for panel_id in @panels.all().keys() {
    panel = @panels.get(panel_id) else continue
    if not panel.interviews(from) { continue }
    applicants = panel.applicants.map(child => {
      Applicant { ..child, family_id: if child.family_id == from { into } else { child.family_id } }
    })

    @put_panel(panel_id, Panel { ..panel, applicants })
  }
}

fn State.retire_family(edit self, from: Int, into: Int) {
  for id in @ids_merged_into(from) { @merged_into.put(id, into) }
  @merged_into.put(from, into)
  @families.remove(from)
}
