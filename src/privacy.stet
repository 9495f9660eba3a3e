// Proves that a teacher's replies don't give away a colleague's declarations. Each function makes
// one call in two schools, and compares what comes back. Nothing calls them.
import calls { CallError }
import error
import server/backend { Now, User }
import ./account
import ./alerts
import ./board
import ./busy_times
import ./connections
import ./places
import ./state { State }

type Reply<T> = answered(T) | refused(CallError) | broke(error.Error)

fn reply<T>(call: fn() -> T fails CallError | error.Error) -> Reply<T> {
  answer = call() catch failure {
    return match failure {
      CallError(refusal) => :refused(refusal)
      error.Error(fault) => :broke(fault)
    }
  }

  :answered(answer)
}

pub fn account_hides(user: User, one: State, other: State) -> ProofOnly<Bool> fails nothing {
  proved require one.looks_alike_to(user, other)
  claim result

  first = reply(() => account.me(user, one))
  second = reply(() => account.me(user, other))
  proof_only(identical(first, second))
}

pub fn alerts_hide(user: User, one: State, other: State) -> ProofOnly<Bool> fails nothing {
  proved require one.looks_alike_to(user, other)
  claim result

  first = reply(() => alerts.waiting(user, one))
  second = reply(() => alerts.waiting(user, other))
  proof_only(identical(first, second))
}

pub fn busy_times_hide(user: User, one: State, other: State, now: Now) -> ProofOnly<Bool>
    fails nothing {
  proved require one.looks_alike_to(user, other)
  claim result

  first = reply(() => busy_times.list(user, one, now))
  second = reply(() => busy_times.list(user, other, now))
  proof_only(identical(first, second))
}

pub fn board_hides(user: User, one: State, other: State, now: Now) -> ProofOnly<Bool>
    fails nothing {
  proved require one.looks_alike_to(user, other)
  claim result

  first = reply(() => board.mine(user, one, now))
  second = reply(() => board.mine(user, other, now))
  proof_only(identical(first, second))
}

pub fn families_hide(user: User, one: State, other: State) -> ProofOnly<Bool> fails nothing {
  proved require one.looks_alike_to(user, other)
  claim result

  first = reply(() => connections.families(user, one))
  second = reply(() => connections.families(user, other))
  proof_only(identical(first, second))
}

pub fn destinations_hide(
  user: User,
  one: State,
  other: State,
  now: Now,
  id: Text,
  from: Int,
) -> ProofOnly<Bool> fails nothing {
  proved require one.looks_alike_to(user, other)
  claim result

  first = reply(() => places.destinations(user, one, now, id, from))
  second = reply(() => places.destinations(user, other, now, id, from))
  proof_only(identical(first, second))
}
