// What a creative director sees of how a round is going.
import server/backend { Staff }
import ../share/crafts { Craft }
import ../share/projects { Project }
import ./access
import ./account { name_of }
import ./promises { has_submitted, is_from, is_running }
import ./state { DuoKey, State }

// `craft` is none for someone who hasn't ranked.
pub data Attendee { name: Text, craft: Craft? }

pub data RunningTrial { writer: Text, art_director: Text, project: Project, since: Moment }

pub data StandingTeam { writer: Text, art_director: Text, since: Moment }

// `trials` and `teams` are none until the director has ranked the round too.
pub data Overview {
  title: Text,
  people: List<Attendee>,
  trials: List<RunningTrial>?,
  teams: List<StandingTeam>?,
}

export query overview(director: Staff, db: State, round_id: Text) -> Overview {
  claim succeeds == (db.rounds.row(round_id) is not none)
  claim if succeeds {
    (result.trials is not none) == has_submitted(db, round_id, director.id)
  }

  claim if succeeds and result.trials is some(shown) { are_the_running_trials(db, round_id, shown) }
  claim if succeeds {
    (result.teams is not none) == has_submitted(db, round_id, director.id)
  }

  claim if succeeds and result.teams is some(shown) { are_the_standing_teams(db, round_id, shown) }

  title = access.round_to_manage(db, director, round_id).brief.title
  var people = List<Attendee>()
  for (person, craft) in access.roll_call(db, director, round_id) {
    if craft is not none or not person.has_left {
      people.push(Attendee { name: person.name, craft })
    }
  }

  Overview {
    title,
    people,
    trials: running_trials(db, director, round_id),
    teams: standing_teams(db, director, round_id),
  }
}

// Each of the round's agreed trials is shown, and no offer, refusal or ended trial is.
spec fn are_the_running_trials(db: State, round_id: Str, shown: [RunningTrial]) -> Bool {
  (every it in shown {
    any key: DuoKey { is_running(db, round_id, key) and describes(db, key, it) }
  })
    and every key: DuoKey {
      if is_running(db, round_id, key) {
        any it in shown { describes(db, key, it) }
      }
    }
}

spec fn describes(db: State, key: DuoKey, shown: RunningTrial) -> Bool {
  (_, writer_id, art_director_id) = key
  shown.writer == (db.people.row(writer_id)?.name else "")
    and shown.art_director == (db.people.row(art_director_id)?.name else "")
    and db.trials.row(key)?.project == shown.project
    and db.trials.row(key)?.since == shown.since
}

fn running_trials(db: State, director: Staff, round_id: Str) -> List<RunningTrial>? {
  claim (result is not none) == has_submitted(db, round_id, director.id)
  claim if result is some(shown) { are_the_running_trials(db, round_id, shown) }

  agreed = try access.agreed_trials(db, director, round_id)
  agreed.map((((_, writer_id, art_director_id), trial)) => RunningTrial {
    writer: name_of(db, writer_id),
    art_director: name_of(db, art_director_id),
    project: trial.project,
    since: trial.since,
  })
}

// Each standing team that came from the round is shown, and no other is.
spec fn are_the_standing_teams(db: State, round_id: Str, shown: [StandingTeam]) -> Bool {
  (every it in shown {
    any key: DuoKey { is_from(key, round_id) and describes_team(db, key, it) }
  })
    and every key: DuoKey {
      if is_from(key, round_id) and db.teams.row(key) is not none {
        any it in shown { describes_team(db, key, it) }
      }
    }
}

spec fn describes_team(db: State, key: DuoKey, shown: StandingTeam) -> Bool {
  (_, writer_id, art_director_id) = key
  shown.writer == (db.people.row(writer_id)?.name else "")
    and shown.art_director == (db.people.row(art_director_id)?.name else "")
    and db.teams.row(key) == shown.since
}

fn standing_teams(db: State, director: Staff, round_id: Str) -> List<StandingTeam>? {
  claim (result is not none) == has_submitted(db, round_id, director.id)
  claim if result is some(shown) { are_the_standing_teams(db, round_id, shown) }

  standing = try access.standing_teams(db, director, round_id)
  standing.map((((_, writer_id, art_director_id), since)) => StandingTeam {
    writer: name_of(db, writer_id),
    art_director: name_of(db, art_director_id),
    since,
  })
}
