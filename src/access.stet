// Who may see and do what. Queries and mutations get their rows from these functions, and don't
// test the user themselves. An export that's only for clerks says so by taking `Staff`.
import server/backend { User }
import ./roles { Role }

pub fn is_clerk(user: User) -> Bool { user.role >= Role.clerk.rank() }
