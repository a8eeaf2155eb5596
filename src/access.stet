// Who may see and do what. Queries and mutations get their rows from these functions, and don't
// test the user themselves.
import server/backend { User }
import ./roles
import ./state { Bundle, State }

pub fn is_chairmaker(user: User) -> Bool { roles.with_rank(user.role) is :chairmaker }

// The workshop is shared, so everyone who is signed in sees every bundle.
pub fn all_bundles(db: State, _user: User) -> List<(Int, Bundle)> { db.bundles.all().to_list() }
