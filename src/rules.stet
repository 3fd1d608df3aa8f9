// The rules that every change has to follow, whichever mutation makes it. If one is broken, nothing
// is saved. `stet prove` also shows that no mutation can break one that has a `proved require`.
part of state

pub State is saved_state.Stored {
  keeps_members = true
  keeps_jobs = true
  staff_role = Role.director.rank()  // The lowest rank for an export that takes `Staff`.

  fn rules(before: State, after: State, edit tx: saved_state.Tx) {
    // A new table won't compile until it's listed here.
    State { people, rounds, entries: _, rankings: _ } = after
    is_director = tx.role >= Role.director.rank()

    only_own_profile = people.all_changes(before.people, (id, _, _) => id == tx.user_id)
    tx.guard_rule(
      "only a director can change someone else's profile",
      only_own_profile or is_director,
    )

    by_director = rounds.all_changes(before.rounds, (_, _, _) => is_director)
    kept_by_director = tx.keeps_rule("only a director can post or change a round", by_director)
    proved require kept_by_director

    kept_briefs = tx.keeps_rule(
      "a round that has been ranked isn't reworded or deleted",
      briefs_stand(before, after),
    )
    proved require kept_briefs

    kept_own = tx.keeps_rule(
      "people rank for themselves, every idea, while the round is open",
      rankings_are_proper(before, after, tx.user_id),
    )
    proved require kept_own

    kept_locked = tx.keeps_rule("a submitted ranking is locked", rankings_are_locked(before, after))
    proved require kept_locked

    kept_entries = tx.keeps_rule(
      "an entry comes with a ranking, and then only its range widens",
      entries_only_widen(before, after, tx.user_id),
    )
    proved require kept_entries
  }
}

fn briefs_stand(before: State, after: State) -> Bool {
  after.rounds.all_changes(before.rounds, (id, old_round, new_round) => {
    previous = old_round else return true
    new_round?.brief == previous.brief or after.entries.count_under(id) == 0
  })
}

fn rankings_are_proper(before: State, after: State, user_id: Str) -> Bool {
  after.rankings.all_changes(before.rankings, (key, _, stored) => {
    row = stored else return true
    ranking = row.read(private_rows.read_as(user_id)) else return false
    round = after.rounds.get(key.0) else return false
    key.1 == user_id
      and round.is_open
      and ranking.order.size == round.brief.ideas.size
      and after.entries.has(key)
  })
}

fn rankings_are_locked(before: State, after: State) -> Bool {
  after.rankings.all_old_rows(before.rankings, _ => false)
}

fn entries_only_widen(before: State, after: State, user_id: Str) -> Bool {
  after.entries.all_changes(before.entries, (key, old_entry, new_entry) => {
    entry = new_entry else return false
    round = after.rounds.get(key.0) else return false
    follows_on = match old_entry {
      some(previous) => entry.craft == previous.craft and entry.range.covers(previous.range)
      none => after.rankings.has(key)
    }

    key.1 == user_id and follows_on and entry.range.is_allowed(round.brief.pair_count())
  })
}
