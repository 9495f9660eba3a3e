// Proves that a teacher's replies don't give away a colleague's declarations or seats, or an
// appeal that they aren't on. Each function makes one call in two schools, and compares what comes
// back. Nothing calls them.
import calls { CallError, Seen }
import error
import server/backend { Now, Tx, User }
import ../share/duty { Duty }
import ./account
import ./alerts
import ./board
import ./busy_times
import ./connections
import ./places
import ./school_time { Slot }
import ./sitting { Sitting }
import ./state { Note, State }

type Reply<T> = answered(T) | refused(CallError) | broke(error.Error)

fn reply<T>(call: fn() -> T fails CallError | error.Error) -> Reply<T> {
  answer = call() catch failure {
    return match failure {
      CallError(refusal) => :refused(refusal)
      error.Error(fault) => :broke(fault)
    }
  }

  :answered(answer)
}

// ## Queries

pub fn account_hides(user: User, one: State, other: State) -> ProofOnly<Bool> fails nothing {
  proved require one.looks_alike_to(user, other)
  claim result

  first = reply(() => account.me(user, one))
  second = reply(() => account.me(user, other))
  proof_only(identical(first, second))
}

pub fn alerts_hide(user: User, one: State, other: State) -> ProofOnly<Bool> fails nothing {
  proved require one.looks_alike_to(user, other)
  claim result

  first = reply(() => alerts.waiting(user, one))
  second = reply(() => alerts.waiting(user, other))
  proof_only(identical(first, second))
}

pub fn busy_times_hide(user: User, one: State, other: State, now: Now) -> ProofOnly<Bool>
    fails nothing {
  proved require one.looks_alike_to(user, other)
  claim result

  first = reply(() => busy_times.list(user, one, now))
  second = reply(() => busy_times.list(user, other, now))
  proof_only(identical(first, second))
}

pub fn board_hides(user: User, one: State, other: State, now: Now) -> ProofOnly<Bool>
    fails nothing {
  proved require one.looks_alike_to(user, other)
  claim result

  first = reply(() => board.mine(user, one, now))
  second = reply(() => board.mine(user, other, now))
  proof_only(identical(first, second))
}

pub fn families_hide(user: User, one: State, other: State) -> ProofOnly<Bool> fails nothing {
  proved require one.looks_alike_to(user, other)
  claim result

  first = reply(() => connections.families(user, one))
  second = reply(() => connections.families(user, other))
  proof_only(identical(first, second))
}

pub fn destinations_hide(
  user: User,
  one: State,
  other: State,
  now: Now,
  id: Text,
  from: Int,
) -> ProofOnly<Bool> fails nothing {
  proved require one.looks_alike_to(user, other)
  claim result

  first = reply(() => places.destinations(user, one, now, id, from))
  second = reply(() => places.destinations(user, other, now, id, from))
  proof_only(identical(first, second))
}

// ## Mutations

pub fn adding_busy_time_hides(
  user: User,
  edit one: State,
  edit other: State,
  edit tx: Tx,
  slot: Slot,
) -> ProofOnly<Bool> fails nothing {
  proved require one.looks_alike_to(user, other)
  claim result

  first = reply(() => busy_times.add(user, edit one, edit tx, slot))
  second = reply(() => busy_times.add(user, edit other, edit tx, slot))
  proof_only(identical(first, second) and one.looks_alike_to(user, other))
}

pub fn removing_busy_time_hides(
  user: User,
  edit one: State,
  edit other: State,
  slot: Slot,
) -> ProofOnly<Bool> fails nothing {
  proved require one.looks_alike_to(user, other)
  claim result

  first = reply(() => busy_times.remove(user, edit one, slot))
  second = reply(() => busy_times.remove(user, edit other, slot))
  proof_only(identical(first, second) and one.looks_alike_to(user, other))
}

pub fn giving_up_hides(
  user: User,
  edit one: State,
  edit other: State,
  edit tx: Tx,
  id: Text,
  panel_id: Int,
) -> ProofOnly<Bool> fails nothing {
  proved require one.looks_alike_to(user, other)
  claim result

  first = reply(() => places.give_up(user, edit one, edit tx, id, panel_id))
  second = reply(() => places.give_up(user, edit other, edit tx, id, panel_id))
  proof_only(identical(first, second) and one.looks_alike_to(user, other))
}

pub fn declaring_hides(
  user: User,
  edit one: State,
  edit other: State,
  edit tx: Tx,
  family_id: Int,
  note: Note,
) -> ProofOnly<Bool> fails nothing {
  proved require one.looks_alike_to(user, other)
  claim result

  first = reply(() => connections.declare(user, edit one, edit tx, family_id, note))
  second = reply(() => connections.declare(user, edit other, edit tx, family_id, note))
  proof_only(
    identical(first, second)
      and every panel_id: Int { one.panels.row(panel_id) == other.panels.row(panel_id) }
  )
}

// Declaring changes the panels too. It leaves a coming one just as giving up the place would.
pub proof fn declaring_looks_like_giving_up(
  before: State,
  declared: State,
  given_up: State,
  id: Str,
  family_id: Int,
  panel_id: Int,
  now: Moment,
) {
  require declared.has_stepped_aside(id, family_id, before, now)
  require given_up.has_left(id, panel_id, before, now)
  claim declared.panels.row(panel_id) == before.panels.row(panel_id)
    or declared.panels.row(panel_id) == given_up.panels.row(panel_id)
}

// ## The one exception
// The brief has a place refused if it would use up the appeal reserve, which declarations deplete.
// These show that this is all that can differ. Its words name nobody, and any other reason comes
// first, so the reserve can't be probed with a request that would have been refused anyway.

const no_reserve = "That would leave too few uninvolved colleagues to hear this group's appeals."

spec fn differ_only_by(message: Str, first: Reply<()>, second: Reply<()>) -> Bool {
  match (first, second) {
    (:answered(_), :refused(refusal)) | (:refused(refusal), :answered(_)) =>
      refusal == calls.invalid(message)
    else => identical(first, second)
  }
}

pub fn signing_up_hides(
  user: User,
  edit one: State,
  edit other: State,
  edit tx: Tx,
  id: Text,
  seen: Seen<Sitting>,
  duty: Duty,
) -> ProofOnly<Bool> fails nothing {
  proved require one.looks_alike_to(user, other)
  claim result

  proof state.only_the_reserve_differs(user, one, other, seen.value.id, duty, tx.now)
  first = reply(() => places.sign_up(user, edit one, edit tx, id, seen, duty))
  second = reply(() => places.sign_up(user, edit other, edit tx, id, seen, duty))
  proof_only(differ_only_by(no_reserve, first, second))
}

pub fn moving_hides(
  user: User,
  edit one: State,
  edit other: State,
  edit tx: Tx,
  id: Text,
  from: Int,
  to: Seen<Sitting>,
  duty: Duty,
) -> ProofOnly<Bool> fails nothing {
  proved require one.looks_alike_to(user, other)
  claim result

  proof maps_go_by_entries()
  message = "{no_reserve} The place on {one.panels.get(from)?.name else ""} has been kept."
  left = one.without_place(user.id, from, tx.now)
  other_left = other.without_place(user.id, from, tx.now)
  proof state.only_the_reserve_differs(user, left, other_left, to.value.id, duty, tx.now)
  first = reply(() => places.move(user, edit one, edit tx, id, from, to, duty))
  second = reply(() => places.move(user, edit other, edit tx, id, from, to, duty))
  proof_only(differ_only_by(message, first, second))
}
