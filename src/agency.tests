// The people and the round that most scenes start from.
import calls { ExportCall, Seen }
import server/scenarios { TestClient }
import ../share/brief { Brief, Idea }
import ../share/crafts { Craft }
import ../share/ranges { Range }
import ./entries { Submission }
import ./people { invited }
import ./roles { Role }
import ./rounds

pub data Colleague { client: TestClient, id: Text }

pub fn hire(name: Str, role: Role = :member) -> Colleague {
  (client, id) = invited(name, role)
  Colleague { client, id }
}

// Returns the id of a new round of `oat_milk`.
pub fn post_round(director: Colleague) -> Text {
  director.client.send(Server.rounds.post(oat_milk()))
}

// Scenes call these ideas A to E, as the page does.
pub fn oat_milk() -> Brief {
  brief_of("Oat milk", [
    "Ask a cow", "Barista tears", "Cereal killer", "Dairy diary", "Eat a field",
  ])
}

pub fn brief_of(title: Str, headlines: [Str]) -> Brief {
  ideas = List.filled_by(headlines.size, id => Idea { id, headline: headlines[id] })
  Brief { title, ideas }
}

// Reads a ranking that's written as letters, such as "BACDE".
pub fn order_of(letters: Str) -> List<Int> { letters.bytes.map(letter => Int(letter) - 65) }

pub fn submitting(
  round: Str,
  craft: Craft,
  letters: Str,
  low: Int = 0,
  high: Int = 10,
) -> ExportCall<()> {
  submission = Submission { craft, order: order_of(letters), range: Range { low, high } }
  Server.entries.submit(round, Seen.of(oat_milk()), submission)
}

// Returns a new colleague who has ranked the round.
pub fn entrant(
  round: Str,
  name: Str,
  craft: Craft,
  letters: Str,
  low: Int = 0,
  high: Int = 10,
) -> Colleague {
  colleague = hire(name)
  colleague.client.send(submitting(round, craft, letters, low, high))
  colleague
}
