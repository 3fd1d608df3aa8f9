// The people who are suggested as partners in a round.
import ../../share/crafts { Craft }
import ../../share/ranges { Range }
import ../../src/entries { Submission }
import ../../src/rounds { PostedRound }
import ../../src/suggestions { ListedSuggestion }
import ./suggestion_card { SuggestionCard }

pub view SuggestionList(round: PostedRound, mine: Submission, suggested: List<ListedSuggestion>) {
  if mine.craft is :observer {
    <div class="empty">
      <h2>"You're watching this one"</h2>
      <p>
        "{round.turnout.writers.with_noun("writer", "writers")} and "
        "{round.turnout.art_directors.with_noun("art director", "art directors")} have ranked. "
        "You aren't looking for a partner, so nobody is suggested to you."
      </p>
    </div>
    return
  }
  <div class="stack">
    <hgroup>
      <h2>"Worth an argument"</h2>
      <p>{summary(round, mine.craft, suggested.size)}</p>
    </hgroup>
    if suggested.is_empty() {
      <div class="empty">
        <h3>"Nobody fits yet"</h3>
        <p>{advice(round, mine.range)}</p>
      </div>
    }
    <ul class="suggestions">
      for listed in suggested key listed.suggestion.person_id {
        <SuggestionCard
          round_id={round.id}
          suggestion={listed.suggestion}
          email={listed.email}
          range={mine.range}
          pairs={round.brief.pair_count()}
        />
      }
    </ul>
  </div>
}

fn summary(round: PostedRound, craft: Craft, fitting: Int) -> Text {
  others = if craft is :writer {
    round.turnout.art_directors.with_noun("art director has", "art directors have")
  } else {
    round.turnout.writers.with_noun("writer has", "writers have")
  }

  "{others} ranked. {fitting.with_noun("fits", "fit")} both your range and their own."
}

fn advice(round: PostedRound, range: Range) -> Str {
  can_widen = range != Range { low: 0, high: round.brief.pair_count() }
  match (round.is_open, can_widen) {
    (true, true) => "More may appear as people rank. You can also widen your range."
    (true, false) => "More may appear as people rank."
    (false, true) => "The round has closed, but you can still widen your range."
    (false, false) => "The round has closed, but someone may still widen their range."
  }
}
