// The people and the round that most scenes start from.
import server/scenarios { TestClient }
import ../share/brief { Brief, Idea }
import ./people { invited }
import ./roles { Role }
import ./rounds

pub data Colleague { client: TestClient, id: Text }

pub fn hire(name: Str, role: Role = :member) -> Colleague {
  (client, id) = invited(name, role)
  Colleague { client, id }
}

// Returns the id of a new round of `oat_milk`.
pub fn post_round(director: Colleague) -> Text {
  director.client.send(Server.rounds.post(oat_milk()))
}

// Scenes call these ideas A to E, as the page does.
pub fn oat_milk() -> Brief {
  brief_of("Oat milk", [
    "Ask a cow", "Barista tears", "Cereal killer", "Dairy diary", "Eat a field",
  ])
}

pub fn brief_of(title: Str, headlines: [Str]) -> Brief {
  ideas = List.filled_by(headlines.size, id => Idea { id, headline: headlines[id] })
  Brief { title, ideas }
}
