// Listing, finding, correcting and merging the applicants' families. The page calls these as
// Server.applicants, since an export's address comes from its module.
part of applicants

pub data ListedFamily { key id: Int, names: Family }

// This includes the families that have no applicant at present, whose declarations still stand.
export query families(_: Registrar, db: State) -> List<ListedFamily> {
  db.families.all().keys().map(id => listed_family(db, id))
}

// No panel lists these, so this is where she finds them to correct or merge.
export query declared_without_applicants(registrar: Registrar, db: State) -> List<ListedFamily> {
  declared = Set.of(db.connections(registrar).map(key => key.1))
  applying =
    Set.of(db.panels.all().values().flat_map(panel => panel.applicants.map(it => it.family_id)))
  families(registrar, db).filter(family => declared.has(family.id) and not applying.has(family.id))
}

fn listed_family(db: State, id: Int) -> ListedFamily {
  names = db.families.get(id) else fail calls.not_found("That family is no longer applying.")
  ListedFamily { id, names }
}

// ## Finding a family by its names

// The same surname and parents mean the same family, so a declaration covers a later sibling too.
// Saved data may have two spellings of one family, so the one that she picked comes first, and then
// the one that's closest to what she typed.
fn find_family(db: State, family: Family) -> Int? {
  ids = db.families.all().keys()
  if ids.first_where(id => db.families.get(id) == family) is some(picked) { return picked }

  alike = spelt_like(db, family, ids, spelling.key)
  closest = spelt_like(db, family, alike, spelling.strict_key)
  (closest + alike).first()
}

// Those of `ids` whose names have the same keys as this family's.
fn spelt_like(db: State, family: Family, ids: [Int], key: fn(Str) -> Text) -> List<Int> {
  (surname, parents) = (key(family.surname), key(family.parents))
  ids.filter(id => {
    db.families.get(id) is some(other)
      and key(other.surname) == surname
      and key(other.parents) == parents
  })
}

fn find_or_add(edit db: State, family: Family) -> Int {
  if find_family(db, family) is some(known_id) { return known_id }

  id = db.new_id()
  db.families.insert(id, family)
  id
}

// ## Correcting

// Adding a child again under a new spelling would make a new family, which nobody had declared.
// Giving it another family's names takes `merge`, which she has to confirm.
// allow(mass-assignment): a family is just its names, and she sets both.
export mutation correct_family(
  _: Registrar,
  edit db: State,
  id: Int,
  change: Edit<Family>,
) -> Family {
  names = change.over(listed_family(db, id).names)
  if find_family(db, names) is some(other_id) and other_id != id {
    fail calls.invalid("Another family already has that surname and those parents.")
  }

  db.families.put(id, names)
  names
}

// ## Merging

pub data Child { id: Int, first_name: Text }
pub data Household { family: ListedFamily, children: List<Child> }

// What the registrar is shown before a merge. It's `into` whose spelling stays.
pub data Merger { from: Household, into: Household }

// The merge that this correction calls for, if another family has these names.
// allow(mass-assignment): the names are only compared.
export query merger(_: Registrar, db: State, id: Int, names: Family) -> Merger? {
  other_id = try find_family(db, names)
  if other_id == id { none } else { merger_of(db, id, other_id) }
}

fn merger_of(db: State, from: Int, into: Int) -> Merger {
  Merger { from: household(db, from), into: household(db, into) }
}

fn household(db: State, id: Int) -> Household {
  Household {
    family: listed_family(db, id),
    children: db.children_of(id).map(child => Child { id: child.id, first_name: child.first_name }),
  }
}

// allow(mass-assignment): the families that she was shown are only compared.
export mutation merge(registrar: Registrar, edit db: State, edit tx: Tx, seen: Seen<Merger>) {
  spec before = old db
  spec from_id = seen.value.from.family.id
  spec into_id = seen.value.into.family.id
  claim succeeds
    == (from_id != into_id
      and before.families.has(from_id)
      and before.families.has(into_id)
      and seen.value == merger_of(before, from_id, into_id)
      and before.have_no_namesakes(from_id, into_id))
  claim if succeeds {
    db.has_merged(from_id, into_id, before, old tx.now)
  } else {
    identical(db, before)
  }

  (from, into) = (seen.value.from.family.id, seen.value.into.family.id)
  if from == into { fail calls.invalid("A family can't be merged with itself.") }
  seen.check_unchanged(
    merger_of(db, from, into),
    message: "One of those families has just changed. Check them, and try again.",
  )

  check_no_namesakes(db, from, into)
  db.merge_families(registrar, from, into, tx.now)
}

// They would be taken for one child, who would then be listed twice.
fn check_no_namesakes(db: State, from: Int, into: Int) {
  claim succeeds == db.have_no_namesakes(from, into)

  others = db.children_of(into)
  for child in db.children_of(from) {
    if others.any(other => is_same_name(other.first_name, child.first_name)) {
      fail calls.invalid(
        "Both families have a child called {child.first_name}. Nothing was merged."
      )
    }
  }
}
