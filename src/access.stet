// Who may see what. Queries and mutations get their rows from these functions, and don't test the
// user themselves. What's only for directors takes `Staff`.
import server/backend { User }
import ./state { Round, State }

// Every member may read every round. The newest comes first.
pub fn rounds(db: State, _user: User) -> List<(Text, Round)> {
  db.rounds.all().reversed().to_list()
}
