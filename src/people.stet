// The staff list, which the registrar keeps. She can't demote or disable herself, so a registrar is
// always left.
//
// Nothing here sets a password or an address, since whoever can do that can sign in as anyone.
// People choose their own passwords, by a link that's mailed to them.
import calls { Edit }
import fields
import server/backend { After, Tx }
import server/members
import server/password_reset
import ./account_mail
import ./colleague { Colleague, Profile }
import ./roles { Registrar, Role }
import ./state { database, State }

// If the role went to whoever came first, a stranger could take over a new server. If no registrar
// can sign in, a new ADMIN_EMAIL adds another, who can then disable the old ones.
pub fn add_first_registrar() {
  members.add_admin_from_env_with(
    "ADMIN_EMAIL",
    "ADMIN_PASSWORD",
    database,
    Role.registrar.rank(),
    (draft, registrar) => {
      // Only a registrar may add a colleague, and the proof of that rule can't see her role here.
      if draft.tx.role < Role.registrar.rank() { panic("this change is made as the new registrar") }

      profile = Profile { name: "Registrar", cap: 0, is_on_roster: false }
      draft.state.colleagues.insert(registrar.id, Colleague { profile })
    },
  )
}

pub data Person {
  key id: Text,
  profile: Profile,
  email: Text,
  role: Role,
  is_invited: Bool,
  is_disabled: Bool,
  is_me: Bool,
}

pub Person is fields.Fields

export query list(registrar: Registrar) -> List<Person> {
  db = database.state()
  database.members().list().items.filter_map(member => Person {
    id: member.id,
    profile: (try db.colleagues.get(member.id)).profile,
    email: member.name,
    role: roles.with_rank(member.role),
    is_invited: member.invited,
    is_disabled: member.disabled,
    is_me: member.id == registrar.id,
  })
}

// Adds someone, and mails them a link. Until they've used it, inviting them again sends a new one.
// Checking the mail settings needs a port, which a transaction can't use. So this returns `After`,
// and Invitation's `save` is the transaction.
export mutation invite(_: Registrar, profile: Profile, email: Text) -> After<Invitation, ()> {
  account_mail.check_can_send()
  After(Invitation { profile, email })
}

data Invitation { profile: Profile, email: Text }

Invitation is backend.Change {
  fn save(self, registrar: Registrar, edit db: State, edit tx: Tx) {
    member = password_reset.invite(edit tx, @email, members.as_staff(registrar), database)
    if db.colleagues.get(member.id) is some(listed) {
      if listed.profile == @profile { return }
      fail calls.invalid("{listed.profile.name} already has that address.", field: "email")
    }

    db.colleagues.insert(member.id, Colleague { profile: @profile })
  }
}

export mutation update(
  registrar: Registrar,
  edit db: State,
  edit tx: Tx,
  id: Text,
  change: Edit<Profile>,
) -> Profile {
  var person = db.colleague(id)
  person.profile = change.over(person.profile)
  if person.profile.is_on_roster and tx.members.get(id)?.disabled == true {
    fail calls.invalid("Enable their account before putting them back on the roster.")
  }

  db.colleagues.put(id, person)
  check_seats_still_suit(registrar, db, id, tx.now)
  check_places_still_suit(db, id, person.profile, tx.now)
  person.profile
}

fn check_places_still_suit(db: State, id: Str, profile: Profile, now: Moment) {
  if db.load(id) > profile.cap {
    fail calls.invalid(
      "{profile.name} already holds {db.load(id).with_noun("place", "places")}, which is over that cap."
    )
  }

  if db.panels_of(id).first_where(panel_id => not db.suits(id, panel_id, now)) is some(panel_id) {
    name = db.panels.get(panel_id)?.name else never
    fail calls.invalid(
      "{profile.name} wouldn't qualify for their place on {name}. Release it first."
    )
  }
}

fn check_seats_still_suit(registrar: Registrar, db: State, id: Str, now: Moment) {
  if db.appeals_of(id).first_where(it => not db.suits_hearing(id, it, now)) is some(child_id) {
    child = db.appellant_name(child_id, db.appeal_for(registrar, child_id))
    fail calls.invalid(
      "{db.name_of(id)} wouldn't qualify for their seat on {child}'s appeal. Empty it first."
    )
  }
}

// Removes someone who hasn't accepted, which ends their link and frees their address.
export mutation withdraw(registrar: Registrar, edit db: State, edit tx: Tx, id: Text) {
  members.withdraw_invitation(edit tx, id, members.as_staff(registrar), database)
  db.release_coming_places(id, tx.now)
  db.empty_coming_seats(id, tx.now)
  if db.load(id) > 0 or db.panels.all().values().any(panel => panel.sitters.has(id)) {
    fail calls.invalid(
      "{db.name_of(id)} has sat on a panel, so has to stay on record. Disable them instead."
    )
  }

  if not db.appeals_of(id).is_empty() {
    fail calls.invalid(
      "{db.name_of(id)} has heard an appeal, so has to stay on record. Disable them instead."
    )
  }

  db.remove_colleague(id)
  prove db.keeps_each_record(old db, tx.now)
}

export mutation set_role(registrar: Registrar, edit _db: State, edit tx: Tx, id: Text, role: Role) {
  members.set_role(edit tx, id, role.rank(), members.as_staff(registrar), database)
}

// For someone who has left. They can't sign in, and they come off the roster.
export mutation disable(registrar: Registrar, edit db: State, edit tx: Tx, id: Text) {
  members.disable(edit tx, id, members.as_staff(registrar), database)
  db.release_coming_places(id, tx.now)
  db.empty_coming_seats(id, tx.now)
  _ = db.colleagues.update(id, leaver => { leaver.profile.is_on_roster = false })
}

export mutation enable(registrar: Registrar, edit _db: State, edit tx: Tx, id: Text) {
  members.enable(edit tx, id, members.as_staff(registrar), database)
}
