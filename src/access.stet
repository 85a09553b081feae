// Who may see and do what. Queries and mutations get their rows from these functions, and don't
// test the user themselves.
import server/backend { User }
import ./state { State }
import ./tale { Tale }

// The tales that the user is in, with their ids, newest first.
pub fn my_tales(db: State, user: User) -> List<(Text, Tale)> {
  db.tales.all_with_key(it => it.person, user.id).reversed().to_list()
}
