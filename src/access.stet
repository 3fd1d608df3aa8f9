// Who may see what. Queries and mutations get their rows from these functions, and don't test the
// user themselves. What's only for directors takes `Staff`.
import calls
import server/backend { Staff, User }
import ./state { Round, State }

// Every member may read every round. The newest comes first.
pub fn rounds(db: State, _user: User) -> List<(Text, Round)> {
  db.rounds.all().reversed().to_list()
}

pub fn round(db: State, _user: User, id: Str) -> Round { find_round(db, id) }

// Any director may manage any round, whoever posted it.
pub fn round_to_manage(db: State, _director: Staff, id: Str) -> Round { find_round(db, id) }

fn find_round(db: State, id: Str) -> Round {
  db.rounds.get(id) else fail calls.not_found("There's no such round. It may have been deleted.")
}
