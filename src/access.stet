// Who may see and do what. Queries and mutations get their rows from these functions, and don't
// test the user themselves.
import calls
import server/backend { User }
import ./colleague { Colleague }
import ./roles
import ./state { State }

pub fn is_registrar(user: User) -> Bool { roles.with_rank(user.role) is :registrar }

pub fn colleague(db: State, id: Str) -> Colleague {
  db.colleagues.get(id) else fail calls.not_found("That person is no longer on the staff list.")
}
