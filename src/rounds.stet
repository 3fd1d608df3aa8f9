// Rounds of ideas, which creative directors post and everyone reads.
import calls { Edit, Seen }
import unicode
import server/backend { Staff, Tx, User }
import ../share/brief { Brief }
import ./access
import ./account
import ./promises { has_submitted, is_in_a_team }
import ./state { Round, State }
import ./suggestions

// How many people have ranked a round, which every member may know.
pub data Turnout { writers: Int, art_directors: Int, total: Int }

pub data PostedRound {
  key id: Text,
  brief: Brief,
  author: Text,
  posted_at: Moment,
  is_open: Bool,
  turnout: Turnout,
}

fn shown(db: State, id: Str, round: Round) -> PostedRound {
  PostedRound {
    id,
    brief: round.brief,
    author: account.name_of(db, round.author_id),
    posted_at: round.posted_at,
    is_open: round.is_open,
    turnout: turnout(db, id),
  }
}

fn turnout(db: State, round_id: Str) -> Turnout {
  entries = db.entries.all().under(round_id).values()
  Turnout {
    writers: entries.count(entry => entry.craft is :writer),
    art_directors: entries.count(entry => entry.craft is :art_director),
    total: entries.size,
  }
}

// How far the user has got in a round. The counts are of people.
pub type Progress =
  | to_rank
  | missed
  | observing
  | suggested(Int)
  | offered(Int)
  | partnered(Text)
  | teamed(Text)

pub data ListedRound { round: PostedRound, progress: Progress }

export query list(user: User, db: State) -> List<ListedRound> {
  // Nobody sees a match before submitting their own ranking, not even as a number.
  claim succeeds and every listed in result {
    has_submitted(db, listed.round.id, user.id) or not tells_of_a_match(listed.progress)
  }

  claim succeeds
    and every listed in result { is_true_progress(db, user, listed.round.id, listed.progress) }
  claim succeeds and every id: Text {
    (db.rounds.row(id) is not none) == any listed in result { listed.round.id == id }
  }

  access.rounds(db, user).map(((id, round)) => ListedRound {
    round: shown(db, id, round),
    progress: progress_in(db, user, id, round),
  })
}

spec fn tells_of_a_match(progress: Progress) -> Bool {
  progress is not :to_rank | :missed | :observing | :suggested(0)
}

// A card says no more and no less than the round's suggestions, which have their own claim.
spec fn is_true_progress(db: State, user: User, id: Str, progress: Progress) -> Bool {
  suggested = suggestions.for_user(db, user, id)
  offers = suggested.count(it => it.standing is :they_offered)
  is_single = every it in suggested { it.standing is not :partners }
  is_looking = is_single and not (has_submitted(db, id, user.id) and is_in_a_team(db, user.id))
  match progress {
    :to_rank | :missed => db.entries.row((id, user.id)) is none
    :observing => db.entries.row((id, user.id))?.craft == :observer
    :suggested(count) => is_looking and offers == 0 and count == suggested.size
    :offered(count) => is_looking and count == offers > 0
    :partnered(name) => any it in suggested { it.standing is :partners and it.name == name }
    :teamed(name) => is_single
      and access.own_team(db, user) is some((_, team))
      and name == (db.people.row(team.teammate_id)?.name else "")
  }
}

fn progress_in(db: State, user: User, id: Str, round: Round) -> Progress {
  claim has_submitted(db, id, user.id) or not tells_of_a_match(result)
  claim is_true_progress(db, user, id, result)

  entry = access.own_entry(db, user, id) else return if round.is_open { :to_rank } else { :missed }
  if entry.craft is :observer { return :observing }
  suggested = suggestions.for_user(db, user, id)
  if suggested.first_where(it => it.standing is :partners) is some(partner) {
    return :partnered(partner.name)
  }

  if access.has_ranked(db, id, user.id) and access.own_team(db, user) is some((_, team)) {
    return :teamed(account.name_of(db, team.teammate_id))
  }

  offers = suggested.count(it => it.standing is :they_offered)
  if offers > 0 { :offered(offers) } else { :suggested(suggested.size) }
}

export query one(user: User, db: State, id: Text) -> PostedRound {
  shown(db, id, access.round(db, user, id))
}

// Returns the new round's id.
export mutation post(director: Staff, edit db: State, edit tx: Tx, brief: Brief) -> Text {
  check_ideas_differ(brief)
  id = tx.new_id()
  db.rounds.insert(id, Round { brief, author_id: director.id, posted_at: tx.now })
  id
}

export mutation reword(director: Staff, edit db: State, id: Text, change: Edit<Brief>) -> Brief {
  round = access.round_to_manage(db, director, id)
  check_unranked(db, id)
  brief = change.over(round.brief)
  check_ideas_differ(brief)
  db.rounds.put(id, Round { ..round, brief })
  brief
}

export mutation delete(director: Staff, edit db: State, id: Text, seen: Seen<Brief>) {
  round = access.round_to_manage(db, director, id)
  check_unranked(db, id)
  seen.check_unchanged(round.brief)
  db.rounds.remove(id)
}

// A closed round takes no more rankings. Those who have ranked can still pair up.
export mutation set_open(director: Staff, edit db: State, id: Text, is_open: Bool) {
  // Any saved round can be closed or reopened, even one whose headlines would be refused today.
  claim if (old db).rounds.row(id) is some(saved) {
    succeeds and db.rounds.row(id) == Round { ..saved, is_open }
  }

  round = access.round_to_manage(db, director, id)
  db.rounds.put(id, Round { ..round, is_open })
}

fn check_unranked(db: State, id: Str) {
  if db.entries.count_under(id) > 0 {
    fail calls.forbidden("Someone has ranked these ideas, so the round has to stay as it is.")
  }
}

// People tell the ideas apart by their headlines, and a form by their ids.
fn check_ideas_differ(brief: Brief) {
  headlines = Set.of(brief.ideas.map(idea => as_read(idea.headline)))
  ids = Set.of(brief.ideas.map(idea => idea.id))
  if min(headlines.size, ids.size) < brief.ideas.size {
    fail calls.invalid("Two of the ideas are the same. Give each its own headline.")
  }
}

// Two headlines that a reader couldn't tell apart give the same text, and so do two that differ
// only in case. It doesn't catch letters from another alphabet that look alike.
fn as_read(headline: Str) -> Text {
  var visible = ""
  for c in headline.chars {
    if not is_invisible(c) { visible.push_char(c) }
  }

  unicode.name_key(unicode.words(visible).join(" "))
}

fn is_invisible(c: Char) -> Bool {
  unicode.is_default_ignorable(c) or (unicode.category(c) is :control and not c.is_space())
}
