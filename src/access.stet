// Who may see what. Queries and mutations get their rows from these functions, and don't test the
// user themselves. What's only for directors takes `Staff`.
import calls
import server/backend { Staff, User }
import server/private_rows
import ./state { Entry, Person, Ranking, Round, State }

// ## People

pub fn own_person(db: State, user: User) -> Person {
  db.people.get(user.id) else panic("every account is made with a Person")
}

// ## Rounds

// Every member may read every round. The newest comes first.
pub fn rounds(db: State, _user: User) -> List<(Text, Round)> {
  db.rounds.all().reversed().to_list()
}

pub fn round(db: State, _user: User, id: Str) -> Round { find_round(db, id) }

// Any director may manage any round, whoever posted it.
pub fn round_to_manage(db: State, _director: Staff, id: Str) -> Round { find_round(db, id) }

fn find_round(db: State, id: Str) -> Round {
  db.rounds.get(id) else fail calls.not_found("There's no such round. It may have been deleted.")
}

// ## Rankings

// How many people have ranked a round, which every member may know.
pub data Turnout { writers: Int, art_directors: Int, total: Int }

pub fn turnout(db: State, round_id: Str) -> Turnout {
  entries = db.entries.all().under(round_id).values()
  Turnout {
    writers: entries.count(entry => entry.craft is :writer),
    art_directors: entries.count(entry => entry.craft is :art_director),
    total: entries.size,
  }
}

pub fn own_entry(db: State, user: User, round_id: Str) -> Entry? {
  db.entries.get((round_id, user.id))
}

pub fn own_ranking(db: State, user: User, round_id: Str) -> Ranking? {
  claim if result is not none { db.rankings.row((round_id, user.id))?.owner == user.id }

  stored = try db.rankings.get((round_id, user.id))
  stored.read(private_rows.read_as(user.id))
}
