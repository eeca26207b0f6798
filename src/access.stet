// Who may see and do what. Queries and mutations get their rows from these functions, and don't
// test the user themselves. An export that's only for clerks says so by taking `Staff`.
import calls
import server/backend { User }
import ./roles { Role }
import ./rows { Matter }
import ./state { State }

pub fn is_clerk(user: User) -> Bool { user.role >= Role.clerk.rank() }

// Every matter is public.
pub fn matter(db: State, id: Int) -> Matter {
  db.matters.get(id) else fail calls.not_found("There's no such matter.")
}
