// What the server saves. Rows are held in memory, and each change is synced to a log on disk before
// the reply is sent. rules.stet says how they may change, and access.stet who may see them.
part rules

import server/members
import server/private_rows { Private }
import server/saved_state
import server/store
import ../share/brief { Brief, Paragraph }
import ../share/crafts { Craft }
import ../share/disagreement { Order }
import ../share/projects { Project }
import ../share/ranges { Range }
import ./promises {
  has_one_partner_at_most, has_one_team_at_most, is_in_a_team, is_in_a_trial, is_one_of,
}
import ./roles { Role }

pub type UserName = Text
  where not it.is_blank() and it.char_count() <= 100, "Enter a name of up to 100 characters."

// What colleagues see of someone. `has_left` is set while their account is disabled.
pub data Person { name: UserName, about: Paragraph = "", has_left: Bool = false }

pub data Round { brief: Brief, author_id: Text, posted_at: Moment, is_open: Bool = true }

// Someone's part in a round. It's saved along with their Ranking.
pub data Entry { craft: Craft, range: Range }

// `defense` is what they have to say for their favorite.
pub data Ranking { order: Order, defense: Paragraph = "" }

// Any writer and any art director. They're only a team if `State.teams` has them.
pub data Duo { writer_id: Text, art_director_id: Text }

// A duo in a round, as (round_id, writer_id, art_director_id), whichever of them acted first. It's
// a tuple so that `under` can find a round's rows. To read one, take it apart by those names.
pub type DuoKey = (Text, Text, Text)

pub fn Duo.key(self, round_id: Str) -> DuoKey { (round_id, @writer_id, @art_director_id) }

// The other of the two, given one of them.
pub fn other_in(key: DuoKey, person_id: Str) -> Text {
  (_, writer_id, art_director_id) = key
  if writer_id == person_id { art_director_id } else { writer_id }
}

pub type Stage = offered | declined | agreed | ended

// The latest offer between two people, and what came of it. `since` is when it reached its stage.
// `is_reminded` is set once they've been told that it's due.
pub data Trial {
  proposer_id: Text,
  project: Project,
  stage: Stage,
  since: Moment,
  is_reminded: Bool = false,
}

pub fn Trial.needs_reminder(self, now: Moment) -> Bool {
  @stage is :agreed and not @is_reminded and now >= @project.due(@since)
}

// `agreed` finds the trial that someone is in, by round and person.
pub data TrialIndexes { agreed: store.Index<(Text, Text)>, reminders: store.Due }

pub TrialIndexes is store.Indexes<DuoKey, Trial> {
  fn add_keys(edit self, key: DuoKey, trial: Trial) {
    if trial.stage is not :agreed { return }
    (round_id, writer_id, art_director_id) = key
    @agreed.add((round_id, writer_id))
    @agreed.add((round_id, art_director_id))
    if not trial.is_reminded { @reminders.add(trial.project.due(trial.since)) }
  }
}

// `person` finds the team that someone is in.
pub data TeamIndexes { person: store.Index<Text> }

pub TeamIndexes is store.Indexes<DuoKey, Moment> {
  fn add_keys(edit self, key: DuoKey, _since: Moment) {
    (_, writer_id, art_director_id) = key
    @person.add(writer_id)
    @person.add(art_director_id)
  }
}

// Who has said yes in each trial. That's one partner at most, since a second yes makes a team.
// A yes is sealed, so the table is private, and main.stet lists the functions that may call `has`.
pub type Yeses { said_by: store.Table<DuoKey, Text, store.InMemory, YesIndexes> = store.Table() }

pub Yeses is store.Tables

// `person` finds the yeses by or to someone.
data YesIndexes { person: store.Index<Text> }

YesIndexes is store.Indexes<DuoKey, Text> {
  fn add_keys(edit self, key: DuoKey, _said_by: Text) {
    (_, writer_id, art_director_id) = key
    @person.add(writer_id)
    @person.add(art_director_id)
  }
}

pub fn Yeses.has(self, key: DuoKey, person_id: Str) -> Bool { @said_by.get(key) == person_id }

fn Yeses.count_for(self, person_id: Str) -> Int { @said_by.count_by(it => it.person, person_id) }

pub fn Yeses.add(edit self, key: DuoKey, person_id: Str) { @said_by.put(key, person_id) }

pub fn Yeses.take_back(edit self, key: DuoKey, person_id: Str) {
  if @said_by.get(key) == person_id { @said_by.remove(key) }
}

pub fn Yeses.wipe_trial(edit self, key: DuoKey) { @said_by.remove(key) }

pub fn Yeses.wipe_both(edit self, one_id: Str, other_id: Str) {
  claim @count_for(one_id) == 0 and @count_for(other_id) == 0

  @wipe_person(one_id)
  @wipe_person(other_id)
}

pub fn Yeses.wipe_person(edit self, person_id: Str) {
  claim every key: DuoKey {
    @said_by.row(key) == if is_one_of(key, person_id) { none } else { (old self).said_by.row(key) }
  }

  claim every id: Text {
    if id == person_id or (old self).count_for(id) == 0 { @count_for(id) == 0 }
  }

  keys = @said_by.all_with_key(it => it.person, person_id).keys()
  for done, key in keys {
    invariant every other: DuoKey {
      @said_by.row(other)
        == if keys[..done].has(other) { none } else { (old self).said_by.row(other) }
    }

    @said_by.remove(key)
  }
}

// The hour after an offer is mailed. If another is made in that time, its mail is held.
pub data QuietHour { until: Moment, holds_mail: Bool = false }

// (round_id, from_id, to_id). Unlike a DuoKey, this goes by who made the offer, and not by craft.
pub type QuietHourKey = (Text, Text, Text)

pub data QuietHourIndexes { ends: store.Due }

pub QuietHourIndexes is store.Indexes<QuietHourKey, QuietHour> {
  fn add_keys(edit self, _key: QuietHourKey, hour: QuietHour) { @ends.add(hour.until) }
}

// `sender` finds those whom someone has invited.
pub data InvitationIndexes { sender: store.Index<Text> }

pub InvitationIndexes is store.Indexes<Text, Text> {
  fn add_keys(edit self, _invitee_id: Text, sender_id: Text) { @sender.add(sender_id) }
}

pub type State {
  pub people: store.Table<Text, Person> = store.Table(),  // by user id
  pub rounds: store.Table<Text, Round> = store.Table(),   // by id, oldest first

  // These two are by round and person.
  pub entries: store.Table<(Text, Text), Entry> = store.Table(),
  pub rankings: store.Table<(Text, Text), Private<Ranking>> = store.Table(),

  pub trials: store.Table<DuoKey, Trial, store.InMemory, TrialIndexes> = store.Table(),

  // Who conceded, by the trial's key and the argument's number. The two ideas aren't saved, since
  // that would be a copy of part of a ranking.
  pub concessions: store.Table<(Text, Text, Text, Int), Text> = store.Table(),

  pub yeses: Yeses = Yeses {},

  // When each standing team was formed, by the key of the trial that it came from.
  pub teams: store.Table<DuoKey, Moment, store.InMemory, TeamIndexes> = store.Table(),

  pub quiet_hours: store.Table<QuietHourKey, QuietHour, store.InMemory, QuietHourIndexes> =
    store.Table(),

  // Who sent the latest invitation, by the invitee's id. Only their account says whether they've
  // accepted it. Those sent before this table was added have no row.
  pub invitations: store.Table<Text, Text, store.InMemory, InvitationIndexes> = store.Table(),
}

pub fn State.invitation_count(self, sender_id: Str) -> Int {
  @invitations.count_by(it => it.sender, sender_id)
}

pub fn State.trial_count(self, round_id: Str, person_id: Str) -> Int {
  // The rule about one partner counts with this too, so these say what it counts without the index.
  claim (result > 0) == is_in_a_trial(self, round_id, person_id)
  claim if result <= 1 { has_one_partner_at_most(self, round_id, person_id) }

  @trials.count_by(it => it.agreed, (round_id, person_id))
}

pub fn State.team_count(self, person_id: Str) -> Int {
  claim (result > 0) == is_in_a_team(self, person_id)
  claim if result <= 1 { has_one_team_at_most(self, person_id) }

  @teams.count_by(it => it.person, person_id)
}

pub State is store.Tables

pub const database = saved_state.Database<State>.new()

// Users sign in with an email address that they've shown is theirs. Their session is in a cookie.
pub const store_options: saved_state.Options = saved_state.Options {
  members: members.Options {
    token_transport: :cookie,
    names: :confirmed_emails,
    top_role: Role.admin.rank(),  // So that an admin who leaves can be removed by another.
  },
}
