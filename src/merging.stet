// Merging a family into another, when the two turn out to be one.
part of state

// The family that an id stands for today, which is another if it has been merged.
pub fn State.current_family(self, id: Int) -> Int {
  if @families.has(id) { id } else { @merged_into.get(id) else id }
}

pub fn State.ids_merged_into(self, family_id: Int) -> List<Int> {
  claim every id: Int { result.has(id) == (@merged_into.row(id) == family_id) }

  @merged_into.all().keys().filter(id => @merged_into.get(id) == family_id)
}

pub fn State.children_of(self, family_id: Int) -> List<Applicant> {
  claim every child: Applicant {
    result.has(child)
      == (child.family_id == family_id and any panel_id: Int {
        @panels.row(panel_id) is some(panel) and panel.applicants.has(child)
      })
  }

  @panels.all().values().flat_map(panel => {
    panel.applicants.filter(child => child.family_id == family_id)
  })
}

// Afterwards `into` has the children and the declarations of both, and `from` has gone.
pub fn State.merge_families(edit self, registrar: Registrar, from: Int, into: Int, now: Moment) {
  require from != into and @families.has(from) and @families.has(into)
  proved require @have_no_namesakes(from, into)
  claim @has_merged(from, into, old self, now)
  claim @accounts_for_merge(old self, now)
  claim @is_as_sound_as(old self, now)
  claim @hears_as_soundly_as(old self, now)
  claim @has_only_added(old self)

  // This comes first so that the alerts have the spelling that stays.
  @families.put(from, @families.get(into) else never)
  @merge_declarations(registrar, from, into, now)
  spec released = self
  @move_children(from, into)
  @retire_family(from, into)
  prove every id: Text {
    @places_held(id) <= released.places_held(id)
      and @places_used(id, now) == released.places_used(id, now)
  } by {
    pigeonhole(@panels_held(id), key => key, released.panels_held(id))
    pigeonhole(@panels_sat(id, now), key => key, released.panels_sat(id, now))
    pigeonhole(released.panels_sat(id, now), key => key, @panels_sat(id, now))
  }

  prove @has_merged(from, into, old self, now)
  proof merge_is_accounted_for(old self, self, from, into, now)
  proof merge_keeps_hearings_sound(old self, self, from, into, now)
}

// Whoever has declared either family declares the other, which releases places and seats and
// raises alerts as usual. Those blank declarations then give way to the ones that people really
// made.
fn State.merge_declarations(edit self, registrar: Registrar, from: Int, into: Int, now: Moment) {
  proved require from != into
  claim @has_merged_declarations(from, into, old self)
  claim @has_only_released_declarers(from, into, old self, now)
  claim @has_merged_seats(from, into, old self)
  claim every id: Text {
    if (old self).has_declared_either(id, from, into) {
      @is_clear_of(id, from) and @is_clear_of(id, into)
    }
  }

  before = copy self
  declarers = @connections(registrar).filter(key => key.1 == from or key.1 == into)
  for done, (id, _) in declarers {
    invariant @has_only_released_declarers(from, into, before, now)
    invariant @has_only_recused(from, into, before)
    invariant @differs_only_in_declarations_of(from, into, before)
    invariant every i in 0..done {
      @is_clear_of(declarers[i].0, from) and @is_clear_of(declarers[i].0, into)
    }

    invariant every i in 0..done {
      @hears_none_of(declarers[i].0, from, before) and @hears_none_of(declarers[i].0, into, before)
    }

    spec at_start = self
    @declare(id, from, "", now)
    proof releasing_adds_up(before, at_start, self, from, into, id, from, now)
    proof recusing_adds_up(before, at_start, self, from, into, id, from, now)
    spec halfway = self
    @declare(id, into, "", now)
    proof releasing_adds_up(before, halfway, self, from, into, id, into, now)
    proof recusing_adds_up(before, halfway, self, from, into, id, into, now)
  }

  prove every id: Text {
    if before.has_declared_either(id, from, into) {
      any i in 0..declarers.size { declarers[i].0 == id }
    }
  }

  prove every id: Text {
    if before.has_declared_either(id, from, into) {
      @is_clear_of(id, from)
        and @is_clear_of(id, into)
        and @hears_none_of(id, from, before)
        and @hears_none_of(id, into, before)
    }
  }

  for done, (id, _) in declarers {
    invariant @differs_only_in_declarations_of(from, into, before)
    invariant every i in 0..done {
      @declarations.row((declarers[i].0, from)) is none
        and identical(
          @declarations.row((declarers[i].0, into)),
          before.merged_declaration(declarers[i].0, into, from, into),
        )
    }

    first = before.first_declared(User.of_staff(registrar), id, from, into)
    @declarations.put((id, into), before.declarations.get((id, first)) else never)
    @declarations.remove((id, from))
  }
}

// Which of the two families someone declared first. A tie goes to `into`.
fn State.first_declared(self, user: User, id: Str, from: Int, into: Int) -> Int {
  require is_registrar(user)
  proved require from != into
  claim identical(@declarations.row((id, result)), @merged_declaration(id, into, from, into))

  if not @declarations.has((id, into)) { return from }
  match (@declaration(user, id, from), @declaration(user, id, into)) {
    (some(one), some(other)) if one.made_at < other.made_at => from
    else => into
  }
}

fn State.move_children(edit self, from: Int, into: Int) {
  claim identical(self, State { ..old self, panels: @panels })
  claim every panel_id: Int { @has_moved_children_on(panel_id, from, into, old self) }

  panel_ids = @panels.all().keys()
  for done, panel_id in panel_ids {
    invariant every other_id: Int {
      if panel_ids[..done].has(other_id) {
        @has_moved_children_on(other_id, from, into, old self)
      } else {
        identical(@panels.row(other_id), (old @panels).row(other_id))
      }
    }

    panel = @panels.get(panel_id) else continue
    if not panel.interviews(from) { continue }
    applicants = panel.applicants.map(child => {
      Applicant { ..child, family_id: if child.family_id == from { into } else { child.family_id } }
    })

    @put_panel(panel_id, Panel { ..panel, applicants })
  }
}

fn State.retire_family(edit self, from: Int, into: Int) {
  claim identical(self, State { ..old self, families: @families, merged_into: @merged_into })
  claim @families.differs_only_at(old @families, from) and not @families.has(from)
  claim every id: Int {
    was = (old @merged_into).row(id)
    @merged_into.row(id) == if id == from or was == from { some(into) } else { was }
  }

  earlier_ids = @ids_merged_into(from)
  for done, id in earlier_ids {
    invariant every other: Int {
      @merged_into.row(other)
        == if earlier_ids[..done].has(other) { some(into) } else { (old @merged_into).row(other) }
    }

    @merged_into.put(id, into)
  }

  @merged_into.put(from, into)
  @families.remove(from)
}
