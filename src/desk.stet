// What a creative director sees of how a round is going.
import server/backend { Staff }
import ../share/crafts { Craft }
import ../share/projects { Project }
import ./access
import ./account { name_of }
import ./state { State }

// `craft` is none for someone who hasn't ranked.
pub data Attendee { name: Text, craft: Craft? }

pub data RunningTrial { writer: Text, art_director: Text, project: Project, since: Moment }

// `trials` is none until the director has ranked the round too.
pub data Overview { title: Text, people: List<Attendee>, trials: List<RunningTrial>? }

export query overview(director: Staff, db: State, round_id: Text) -> Overview {
  title = access.round_to_manage(db, director, round_id).brief.title
  var people = List<Attendee>()
  for (person, craft) in access.roll_call(db, director, round_id) {
    if craft is not none or not person.has_left {
      people.push(Attendee { name: person.name, craft })
    }
  }

  Overview { title, people, trials: running_trials(db, director, round_id) }
}

fn running_trials(db: State, director: Staff, round_id: Str) -> List<RunningTrial>? {
  agreed = try access.agreed_trials(db, director, round_id)
  agreed.map(((key, trial)) => RunningTrial {
    writer: name_of(db, key.1),
    art_director: name_of(db, key.2),
    project: trial.project,
    since: trial.since,
  })
}
