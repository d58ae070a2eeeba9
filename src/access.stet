// Who may see and do what. Queries and mutations ask these functions, and don't test the user
// themselves. An export that's only for chairs takes a `Staff`.
import server/backend { User }
import ./roles { Role }

pub fn is_chair(user: User) -> Bool { user.role >= Role.chair.rank() }
