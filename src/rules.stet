// The rules that every change has to follow, whichever mutation makes it. If one is broken, nothing
// is saved. `stet prove` also shows that no mutation can break one that has a `proved require`.
part of state

pub State is saved_state.Stored {
  keeps_members = true
  keeps_jobs = true
  staff_role = Role.director.rank()  // The lowest rank for an export that takes `Staff`.

  fn rules(before: State, after: State, edit tx: saved_state.Tx) {
    // A new table won't compile until it's listed here.
    State {
      people,
      rounds,
      entries: _,
      rankings: _,
      trials: _,
      concessions: _,
      yeses: _,
      teams: _,
      quiet_hours: _,
      invitations: _,
    } = after

    is_director = tx.role >= Role.director.rank()

    only_own_profile = people.all_changes(before.people, (id, _, _) => id == tx.user_id)
    kept_profiles = tx.keeps_rule(
      "only a director can change someone else's profile",
      only_own_profile or is_director,
    )
    proved require kept_profiles

    by_director = rounds.all_changes(before.rounds, (_, _, _) => is_director)
    kept_by_director = tx.keeps_rule("only a director can post or change a round", by_director)
    proved require kept_by_director

    kept_briefs = tx.keeps_rule(
      "a round that has been ranked isn't reworded or deleted",
      briefs_stand(before, after),
    )
    proved require kept_briefs

    kept_own = tx.keeps_rule(
      "people rank for themselves, every idea, while the round is open",
      rankings_are_proper(before, after, tx.user_id),
    )
    proved require kept_own

    kept_locked = tx.keeps_rule("a submitted ranking is locked", rankings_are_locked(before, after))
    proved require kept_locked

    kept_entries = tx.keeps_rule(
      "an entry comes with a ranking, and then only its range widens",
      entries_only_widen(before, after, tx.user_id),
    )
    proved require kept_entries

    kept_matches = tx.keeps_rule(
      "a trial joins a writer and an art director within both ranges",
      trials_are_matches(before, after),
    )
    proved require kept_matches

    kept_consent = tx.keeps_rule(
      "one of the two offers a trial, and only the other accepts it",
      trials_have_consent(before, after, tx.user_id, tx.now),
    )
    proved require kept_consent

    kept_steps = tx.keeps_rule(
      "a trial moves one step at a time, and a no is only replaced by whoever said it",
      trials_go_in_steps(before, after, tx.user_id, tx.now),
    )
    proved require kept_steps

    kept_terms = tx.keeps_rule(
      "each step is dated now, and only a new offer has new terms",
      terms_stand(before, after, tx.now),
    )
    proved require kept_terms

    kept_one_partner = tx.keeps_rule(
      "nobody has two partners at once in a round",
      partners_are_single(before, after),
    )
    proved require kept_one_partner

    kept_concessions = tx.keeps_rule(
      "partners concede only for themselves",
      concessions_are_own(before, after, tx.user_id),
    )
    proved require kept_concessions

    kept_yeses = tx.keeps_rule(
      "partners say yes only for themselves, while both are free",
      yeses_are_own(before, after, tx.user_id),
    )
    proved require kept_yeses

    wiped_by_ending =
      tx.keeps_rule("a yes is wiped when its trial ends", endings_wipe(before, after))
    proved require wiped_by_ending

    wiped_by_team =
      tx.keeps_rule("a yes is wiped when a partner joins a team", teams_wipe(before, after))
    proved require wiped_by_team

    wiped_by_leaving =
      tx.keeps_rule("a yes is wiped when a partner leaves", leavers_wipe(before, after))
    proved require wiped_by_leaving

    kept_both_yeses = tx.keeps_rule(
      "a team takes a yes from both partners in one trial, which it ends",
      teams_have_consent(before, after, tx.user_id, tx.now),
    )
    proved require kept_both_yeses

    kept_one_team = tx.keeps_rule("nobody is in two teams", teams_are_single(before, after))
    proved require kept_one_team

    kept_out = tx.keeps_rule(
      "no offer is made or accepted by or to someone in a team",
      teammates_start_no_trial(before, after),
    )
    proved require kept_out

    kept_parting = tx.keeps_rule(
      "a team ends only if a teammate parts or leaves, and never outlasts their leaving",
      teams_part_properly(before, after, tx.user_id),
    )
    proved require kept_parting

    kept_invitations = tx.keeps_rule(
      "an invitation belongs to whoever sent it, and never outlasts their leaving",
      invitations_follow_senders(before, after, tx.user_id),
    )
    proved require kept_invitations
  }
}

fn briefs_stand(before: State, after: State) -> Bool {
  after.rounds.all_changes(before.rounds, (id, old_round, new_round) => {
    previous = old_round else return true
    new_round?.brief == previous.brief or after.entries.count_under(id) == 0
  })
}

fn rankings_are_proper(before: State, after: State, user_id: Str) -> Bool {
  after.rankings.all_changes(before.rankings, (key, _, stored) => {
    row = stored else return true
    ranking = row.read(private_rows.read_as(user_id)) else return false
    round = after.rounds.get(key.0) else return false
    key.1 == user_id
      and round.is_open
      and ranking.order.size == round.brief.ideas.size
      and after.entries.has(key)
  })
}

fn rankings_are_locked(before: State, after: State) -> Bool {
  after.rankings.all_old_rows(before.rankings, _ => false)
}

fn entries_only_widen(before: State, after: State, user_id: Str) -> Bool {
  after.entries.all_changes(before.entries, (key, old_entry, new_entry) => {
    entry = new_entry else return false
    round = after.rounds.get(key.0) else return false
    follows_on = match old_entry {
      some(previous) => entry.craft == previous.craft and entry.range.covers(previous.range)
      none => after.rankings.has(key)
    }

    key.1 == user_id and follows_on and entry.range.is_allowed(round.brief.pair_count())
  })
}

// Rankings and crafts are locked and ranges only widen, so a match stays one.
fn trials_are_matches(before: State, after: State) -> Bool {
  after.trials.all_changes(before.trials, (key, old_trial, new_trial) => {
    if old_trial is not none or new_trial is none { return true }
    (round_id, writer_id, art_director_id) = key
    writer = after.entries.get((round_id, writer_id)) else return false
    art_director = after.entries.get((round_id, art_director_id)) else return false
    count = disagreement.count(
      saved_order(after, round_id, writer_id) else return false,
      saved_order(after, round_id, art_director_id) else return false,
    )

    writer.craft is :writer
      and art_director.craft is :art_director
      and writer.range.has(count)
      and art_director.range.has(count)
  })
}

fn saved_order(db: State, round_id: Str, person_id: Str) -> Order? {
  stored = try db.rankings.get((round_id, person_id))
  stored.read(private_rows.read_as(person_id))?.order
}

// A reminder is the one change to a trial that isn't a step by one of its two people. It only notes
// that they've been told, and can't come early or twice.
fn is_reminder(old_trial: Trial?, new_trial: Trial?, now: Moment) -> Bool {
  old_trial is some(trial)
    and trial.needs_reminder(now)
    and new_trial == Trial { ..trial, is_reminded: true }
}

fn trials_have_consent(before: State, after: State, user_id: Str, now: Moment) -> Bool {
  after.trials.all_changes(before.trials, (key, old_trial, new_trial) => {
    if is_reminder(old_trial, new_trial, now) { return true }
    (_, writer_id, art_director_id) = key
    if user_id != writer_id and user_id != art_director_id { return false }
    trial = new_trial else return true
    match trial.stage {
      :offered => trial.proposer_id == user_id
      :agreed => old_trial is some(offer)
        and offer.stage is :offered
        and offer.proposer_id != user_id
        and offer.project == trial.project
      :declined | :ended => true
    }
  })
}

fn trials_go_in_steps(before: State, after: State, user_id: Str, now: Moment) -> Bool {
  after.trials.all_changes(before.trials, (_, old_trial, new_trial) => {
    if is_reminder(old_trial, new_trial, now) { return true }
    is_step(old_trial?.stage, new_trial?.stage, by_proposer: old_trial?.proposer_id == user_id)
  })
}

// A stage is none while the two have no row. `by_proposer` is about the offer that was there.
table is_step(from: Stage?, to: Stage?, by_proposer: Bool) -> Bool {
  none            | some(:offered)  | _     => true
  some(:offered)  | none            | true  => true
  some(:offered)  | some(:agreed)   | false => true
  some(:offered)  | some(:declined) | false => true
  some(:declined) | some(:offered)  | false => true
  some(:agreed)   | some(:ended)    | _     => true
  some(:ended)    | some(:offered)  | _     => true
  _               | _               | _     => false
}

// Keeping the proposer matters after a no, since that's how we know who said it.
fn terms_stand(before: State, after: State, now: Moment) -> Bool {
  after.trials.all_changes(before.trials, (_, old_trial, new_trial) => {
    if is_reminder(old_trial, new_trial, now) { return true }
    trial = new_trial else return true
    has_same_terms = old_trial is some(previous)
      and previous.proposer_id == trial.proposer_id
      and previous.project == trial.project

    trial.since == now and not trial.is_reminded and (trial.stage is :offered or has_same_terms)
  })
}

fn partners_are_single(before: State, after: State) -> Bool {
  after.trials.all_changes(before.trials, (key, old_trial, trial) => {
    (round_id, writer_id, art_director_id) = key
    trial?.stage != :agreed
      or old_trial?.stage == :agreed
      or (after.trial_count(round_id, writer_id) <= 1
        and after.trial_count(round_id, art_director_id) <= 1)
  })
}

fn concessions_are_own(before: State, after: State, user_id: Str) -> Bool {
  after.concessions.all_changes(before.concessions, (key, old_id, new_id) => {
    (round_id, writer_id, art_director_id, _) = key
    after.trials.get((round_id, writer_id, art_director_id))?.stage == :agreed
      and (user_id == writer_id or user_id == art_director_id)
      and (old_id is none or old_id == user_id)
      and (new_id is none or new_id == user_id)
  })
}

// Their trial is under way, and neither of them has left or is in a team.
fn is_open_to_a_yes(db: State, key: DuoKey) -> Bool {
  (_, writer_id, art_director_id) = key
  db.trials.get(key)?.stage == :agreed
    and db.people.get(writer_id)?.has_left == false
    and db.people.get(art_director_id)?.has_left == false
    and db.team_count(writer_id) == 0
    and db.team_count(art_director_id) == 0
}

fn yeses_are_own(before: State, after: State, user_id: Str) -> Bool {
  after.yeses.said_by.all_changes(before.yeses.said_by, (key, old_id, new_id) => {
    id = new_id else return old_id == user_id or not is_open_to_a_yes(after, key)
    (_, writer_id, art_director_id) = key
    old_id != writer_id
      and old_id != art_director_id
      and id == user_id
      and (id == writer_id or id == art_director_id)
      and is_open_to_a_yes(after, key)
  })
}

fn endings_wipe(before: State, after: State) -> Bool {
  after.trials.all_changes(before.trials, (key, old_trial, trial) => {
    old_trial?.stage != :agreed or trial?.stage == :agreed or not after.yeses.said_by.has(key)
  })
}

fn teams_wipe(before: State, after: State) -> Bool {
  after.teams.all_changes(before.teams, (key, _, since) => {
    (_, writer_id, art_director_id) = key
    since is none
      or (after.yeses.count_for(writer_id) == 0 and after.yeses.count_for(art_director_id) == 0)
  })
}

fn leavers_wipe(before: State, after: State) -> Bool {
  after.people.all_changes(before.people, (id, old_person, person) => {
    not is_leaving(old_person, person) or after.yeses.count_for(id) == 0
  })
}

fn is_leaving(old_person: Person?, new_person: Person?) -> Bool {
  new_person?.has_left == true and old_person?.has_left != true
}

// The second yes isn't saved. It's the user's making this change.
fn teams_have_consent(before: State, after: State, user_id: Str, now: Moment) -> Bool {
  after.teams.all_changes(before.teams, (key, _, since) => {
    if since is none { return true }
    (_, writer_id, art_director_id) = key
    first_yes = before.yeses.said_by.get(key)
    ((user_id == writer_id and first_yes == art_director_id)
        or (user_id == art_director_id and first_yes == writer_id))
      and is_open_to_a_yes(before, key)
      and after.trials.get(key)?.stage == :ended
      and since == now
  })
}

fn teams_are_single(before: State, after: State) -> Bool {
  after.teams.all_changes(before.teams, (key, _, since) => {
    (_, writer_id, art_director_id) = key
    since is none or (after.team_count(writer_id) <= 1 and after.team_count(art_director_id) <= 1)
  })
}

fn teammates_start_no_trial(before: State, after: State) -> Bool {
  after.trials.all_changes(before.trials, (key, old_trial, new_trial) => {
    (_, writer_id, art_director_id) = key
    is_start =
      new_trial?.stage == :offered or (new_trial?.stage == :agreed and old_trial?.stage != :agreed)
    not is_start or (after.team_count(writer_id) == 0 and after.team_count(art_director_id) == 0)
  })
}

fn teams_part_properly(before: State, after: State, user_id: Str) -> Bool {
  after.teams.all_changes(before.teams, (key, _, since) => {
    (_, writer_id, art_director_id) = key
    since is not none
      or user_id == writer_id
      or user_id == art_director_id
      or after.people.get(writer_id)?.has_left != false
      or after.people.get(art_director_id)?.has_left != false
  })
    and after.people.all_changes(before.people, (id, old_person, person) => {
      not is_leaving(old_person, person) or after.team_count(id) == 0
    })
}

fn invitations_follow_senders(before: State, after: State, user_id: Str) -> Bool {
  after.invitations.all_changes(
    before.invitations,
    (_, _, sender_id) => sender_id is none or sender_id == user_id,
  )
    and after.people.all_changes(before.people, (id, old_person, person) => {
      not is_leaving(old_person, person) or after.invitation_count(id) == 0
    })
}
