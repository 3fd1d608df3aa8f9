// Offering a trial project to a suggested partner, answering an offer, and ending a trial.
import calls { Seen }
import server/backend { Tx, User }
import ../share/projects { Project }
import ./access
import ./matching
import ./notices
import ./promises { are_matched, can_start, trial_between, trial_key }
import ./refusals
import ./state { DuoKey, Stage, State, Trial }

// An offer or a trial as someone saw it. Each decision passes this back, so that it can't land on
// another that has taken its place.
pub data Terms { project: Project, since: Moment }

pub fn terms_of(trial: Trial) -> Terms { Terms { project: trial.project, since: trial.since } }

const replaced = "That offer has been replaced. Cancel, and read the new one."

fn moved_to(trial: Trial, stage: Stage, now: Moment) -> Trial {
  Trial { ..trial, stage, since: now, is_reminded: false }
}

export mutation offer(
  user: User,
  edit db: State,
  edit tx: Tx,
  round_id: Text,
  other_id: Text,
  project: Project,
) {
  claim succeeds == may_offer(old db, round_id, user.id, other_id)
  claim if succeeds {
    trial_between(db, round_id, user.id, other_id) is some(made)
      and made.stage is :offered
      and made.project == project
  }

  found = matching.match_with(db, user, round_id, other_id) else fail calls.not_found(
    "You can only offer a trial to someone who has been suggested to you."
  )
  if refusals.offer_refusal(db, user, round_id, found) is some(reason) {
    fail calls.forbidden("{reason}")
  }

  trial = Trial { proposer_id: user.id, project, stage: :offered, since: tx.now }
  db.trials.put(found.duo.key(round_id), trial)
  notices.tell_of_offer(edit db, edit tx, round_id, user.id, other_id)
}

export mutation take_back(
  user: User,
  edit db: State,
  round_id: Text,
  other_id: Text,
  seen: Seen<Terms>,
) {
  claim if stands_at(old db, round_id, user.id, other_id, :offered, seen.value) {
    succeeds == (trial_between(old db, round_id, user.id, other_id)?.proposer_id == user.id)
  }

  claim if succeeds { trial_between(db, round_id, user.id, other_id) is none }

  (key, trial) = access.waiting_offer(db, user, round_id, other_id, is_mine: true)
  seen.check_unchanged(terms_of(trial))
  db.trials.remove(key)
}

export mutation accept(
  user: User,
  edit db: State,
  edit tx: Tx,
  round_id: Text,
  other_id: Text,
  seen: Seen<Terms>,
) {
  claim if stands_at(old db, round_id, user.id, other_id, :offered, seen.value) {
    succeeds
      == (trial_between(old db, round_id, user.id, other_id)?.proposer_id != user.id
        and can_start(old db, round_id, user.id, other_id))
  }

  claim if succeeds {
    trial_between(db, round_id, user.id, other_id) is some(agreed)
      and agreed.stage is :agreed
      and agreed.project == seen.value.project
  }

  claim if succeeds {
    answers_only(old db, db, trial_key(old db, round_id, user.id, other_id), seen.value)
  }

  (key, trial) = access.waiting_offer(db, user, round_id, other_id, is_mine: false)
  seen.check_unchanged(terms_of(trial), message: replaced)
  if refusals.start_refusal(db, user, round_id, other_id) is some(reason) {
    fail calls.forbidden("{reason}")
  }

  db.trials.put(key, moved_to(trial, :agreed, tx.now))
  notices.tell(edit tx, :accepted, round_id, user.id, other_id)
}

export mutation decline(
  user: User,
  edit db: State,
  edit tx: Tx,
  round_id: Text,
  other_id: Text,
  seen: Seen<Terms>,
) {
  claim if stands_at(old db, round_id, user.id, other_id, :offered, seen.value) {
    succeeds == (trial_between(old db, round_id, user.id, other_id)?.proposer_id != user.id)
  }

  claim if succeeds {
    trial_between(db, round_id, user.id, other_id)?.stage == :declined
  }

  claim if succeeds {
    answers_only(old db, db, trial_key(old db, round_id, user.id, other_id), seen.value)
  }

  (key, trial) = access.waiting_offer(db, user, round_id, other_id, is_mine: false)
  seen.check_unchanged(terms_of(trial), message: replaced)
  db.trials.put(key, moved_to(trial, :declined, tx.now))
}

// Either partner can do this alone.
export mutation end(
  user: User,
  edit db: State,
  edit tx: Tx,
  round_id: Text,
  other_id: Text,
  seen: Seen<Terms>,
) {
  claim if stands_at(old db, round_id, user.id, other_id, :agreed, seen.value) { succeeds }
  claim if succeeds {
    trial_between(db, round_id, user.id, other_id)?.stage == :ended
  }

  (key, trial) = access.agreed_trial(db, user, round_id, other_id)
  seen.check_unchanged(terms_of(trial))
  finish(edit db, key, trial, tx.now)
  notices.tell(edit tx, :ended, round_id, user.id, other_id)
}

pub fn finish(edit db: State, key: DuoKey, trial: Trial, now: Moment) {
  db.trials.put(key, moved_to(trial, :ended, now))
  db.yeses.wipe_trial(key)
}

// ## What the claims above go by

spec fn may_offer(db: State, round_id: Str, user_id: Str, other_id: Str) -> Bool {
  is_users_move = match trial_between(db, round_id, user_id, other_id) {
    none => true
    some(earlier) =>
      earlier.stage is :ended or (earlier.stage is :declined and earlier.proposer_id != user_id)
  }

  db.rounds.row(round_id) is not none
    and are_matched(db, round_id, user_id, other_id)
    and can_start(db, round_id, user_id, other_id)
    and is_users_move
}

// This offer was still waiting, just as the user saw it, and no other offer or trial has changed.
spec fn answers_only(before: State, after: State, key: DuoKey, seen: Terms) -> Bool {
  before.trials.row(key) is some(waiting)
    and waiting.stage is :offered
    and waiting.project == seen.project
    and waiting.since == seen.since
    and every other: DuoKey {
      other == key or after.trials.row(other) == before.trials.row(other)
    }
}

// The two are a match, and what's between them is at this stage, just as the user saw it.
pub spec fn stands_at(
  db: State,
  round_id: Str,
  user_id: Str,
  other_id: Str,
  stage: Stage,
  seen: Terms,
) -> Bool {
  are_matched(db, round_id, user_id, other_id)
    and trial_between(db, round_id, user_id, other_id) is some(trial)
    and trial.stage == stage
    and trial.project == seen.project
    and trial.since == seen.since
}
