// Who may see and do what. Queries and mutations get their rows from these functions, and don't
// test the user themselves. An export that's only for managers takes `Staff`.
import server/backend { User }
import ../share/crop { Crop }
import ../share/field { Field }
import ./state { State }

// Everyone who is signed in sees the field and every crop.
pub fn field(db: State, _user: User) -> Field { db.field }
pub fn crops(db: State, _user: User) -> Map<Text, Crop> { db.crops.all().to_map() }
