// What two people share while they're in a trial.
import calls
import server/backend { Now, User }
import server/saved_state { Database }
import ../share/disagreement { Pair, opposite_pairs }
import ../share/promised_count { opposite_count }
import ./access
import ./account
import ./promises {
  are_matched, are_partners, as_duo, is_free, ranking_of, trial_between, trial_key,
}
import ./refusals
import ./state { database, DuoKey, Ranking, State }
import ./trials { Terms, terms_of }

pub data Side { name: Text, order: List<Int>, defense: Text }

// An argument is won when the other partner concedes it.
pub type Outcome = open | won | conceded

// A pair of ideas that the partners put in opposite order. It has the same number for both of them.
pub data Argument { key number: Int, pair: Pair, outcome: Outcome }

// `has_said_yes` is about the user's own yes, and `yes_refusal` is why they couldn't say it just
// now.
pub data Partnership {
  me: Side,
  partner: Side,
  partner_email: Text,
  arguments: List<Argument>,
  terms: Terms,
  is_overdue: Bool,
  has_said_yes: Bool,
  yes_refusal: Text?,
}

export query compare(user: User, now: Now, round_id: Text, other_id: Text) -> Partnership {
  claim any Database<State>.state(_) returned db {
    if are_matched(db, round_id, user.id, other_id) {
      succeeds == (trial_between(db, round_id, user.id, other_id)?.stage == :agreed)
    }
  }

  claim if succeeds {
    any Database<State>.state(_) returned db {
      are_partners(db, round_id, user.id, other_id)
        and is_side_of(db, round_id, user.id, result.me)
        and is_side_of(db, round_id, other_id, result.partner)
        and result.has_said_yes == db.yeses.has(trial_key(db, round_id, user.id, other_id), user.id)
        and (result.yes_refusal is none) == (is_free(db, user.id) and is_free(db, other_id))
        and every number, it in result.arguments {
          it.number == number and is_outcome_for(db, round_id, user.id, other_id, it)
        }
    }
  }

  // Each pair that those two rankings put in opposite order is an argument, and nothing else is.
  claim if succeeds {
    result.arguments.map(it => it.pair) == opposite_pairs(result.me.order, result.partner.order)
      and result.arguments.size == opposite_count(result.me.order, result.partner.order)
  }

  claim if succeeds {
    any Database<State>.members(_) returned accounts {
      result.partner_email == accounts.get(other_id)?.name
    }
  }

  db = database.state()
  (key, trial) = access.agreed_trial(db, user, round_id, other_id)
  (mine, theirs) = both_rankings(db, user, round_id, other_id)
  var arguments = List<Argument>()
  for number, pair in opposite_pairs(mine.order, theirs.order) {
    outcome = match db.concessions.get(argument_key(key, number)) {
      none => Outcome.open
      some(id) => if id == user.id { :conceded } else { :won }
    }

    arguments.push(Argument { number, pair, outcome })
  }

  Partnership {
    me: side(db, user.id, mine),
    partner: side(db, other_id, theirs),
    partner_email: access.colleagues_email(db, database.members(), user, round_id, other_id),
    arguments,
    terms: terms_of(trial),
    is_overdue: now > trial.project.due(trial.since),
    has_said_yes: access.has_said_yes(db, user, key),
    yes_refusal: refusals.yes_refusal(db, user, other_id),
  }
}

spec fn is_side_of(db: State, round_id: Str, person_id: Str, shown: Side) -> Bool {
  ranking_of(db, round_id, person_id) is some(ranking)
    and shown.order == ranking.order
    and shown.defense == ranking.defense
    and shown.name == (db.people.row(person_id)?.name else "")
}

spec fn is_outcome_for(
  db: State,
  round_id: Str,
  user_id: Str,
  other_id: Str,
  shown: Argument,
) -> Bool {
  (writer_id, art_director_id) = as_duo(db, round_id, user_id, other_id)
  loser_id = db.concessions.row((round_id, writer_id, art_director_id, shown.number))
  (shown.outcome is :open) == (loser_id is none)
    and (shown.outcome is :conceded) == (loser_id == user_id)
}

fn argument_key(key: DuoKey, number: Int) -> (Text, Text, Text, Int) {
  (round_id, writer_id, art_director_id) = key
  (round_id, writer_id, art_director_id, number)
}

fn both_rankings(db: State, user: User, round_id: Str, other_id: Str) -> (Ranking, Ranking) {
  theirs = access.partners_ranking(db, user, round_id, other_id)
  (access.own_ranking(db, user, round_id) else panic("a partner has ranked"), theirs)
}

fn side(db: State, person_id: Str, ranking: Ranking) -> Side {
  Side { name: account.name_of(db, person_id), order: ranking.order, defense: ranking.defense }
}

export mutation set_conceded(
  user: User,
  edit db: State,
  round_id: Text,
  other_id: Text,
  number: Int,
  is_conceded: Bool,
) {
  (mine, theirs) = both_rankings(db, user, round_id, other_id)
  if opposite_pairs(mine.order, theirs.order).get(number) is none {
    fail calls.invalid("You don't have that argument.")
  }

  (duo_key, _) = access.agreed_trial(db, user, round_id, other_id)
  key = argument_key(duo_key, number)
  if db.concessions.get(key) is some(id) and id != user.id {
    fail calls.forbidden("They've already conceded that one. Take the win.")
  }

  if is_conceded { db.concessions.put(key, user.id) } else { db.concessions.remove(key) }
}
