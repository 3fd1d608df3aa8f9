// What two people share while they're in a trial.
import server/backend { User }
import ./access
import ./account
import ./state { Ranking, State }
import ./trials { Terms, terms_of }

pub data Side { name: Text, order: List<Int>, defense: Text }
pub data Partnership { me: Side, partner: Side, terms: Terms }

export query compare(user: User, db: State, round_id: Text, other_id: Text) -> Partnership {
  (_, trial) = access.agreed_trial(db, user, round_id, other_id)
  mine = access.own_ranking(db, user, round_id) else panic("a partner has ranked")
  Partnership {
    me: side(db, user.id, mine),
    partner: side(db, other_id, access.partners_ranking(db, user, round_id, other_id)),
    terms: terms_of(trial),
  }
}

fn side(db: State, person_id: Str, ranking: Ranking) -> Side {
  Side { name: account.name_of(db, person_id), order: ranking.order, defense: ranking.defense }
}
