// The people who are suggested as partners in a round.
import ../../share/crafts { Craft }
import ../../share/ranges { Range }
import ../../share/typed { in_sentence }
import ../../src/entries { Submission }
import ../../src/rounds { PostedRound }
import ../../src/suggestions { ListedSuggestion }
import ./offers { AnswerDialog, Question }
import ./suggestion_card { SuggestionCard }

pub view SuggestionList(
  round: PostedRound,
  mine: Submission,
  suggested: List<ListedSuggestion>,
  candidates: Int,
  teammate: Text?,
) {
  var question: Question? = none

  if mine.craft is :observer {
    <div class="empty">
      <h2>"You're watching this one"</h2>
      <p>
        "{round.turnout.writers.with_noun("writer", "writers")} and "
        "{round.turnout.art_directors.with_noun("art director", "art directors")} have ranked. "
        "You aren't looking for a partner, so nobody is suggested to you."
      </p>
    </div>
    return
  }
  <div class="stack">
    <hgroup>
      <h2>"Worth an argument"</h2>
      if teammate is some(name) {
        <p>"You're in a team with {in_sentence(name)}."</p>
      } else {
        <p>{summary(mine.craft, candidates, suggested.size)}</p>
      }
    </hgroup>
    if suggested.is_empty() and teammate is none {
      <div class="empty">
        <h3>"Nobody fits yet"</h3>
        <p>{advice(round, mine.range, candidates)}</p>
      </div>
    }
    <ul class="suggestions">
      for listed in suggested key listed.suggestion.person_id {
        <SuggestionCard
          round_id={round.id}
          listed={listed}
          range={mine.range}
          pairs={round.brief.pair_count()}
          on.ask={@question = value}
        />
      }
    </ul>
  </div>
  if @question is some(question) {
    <AnswerDialog round_id={round.id} question={question} on.close={@question = none}/>
  }
}

fn summary(craft: Craft, candidates: Int, fitting: Int) -> Text {
  others = if craft is :writer {
    candidates.with_noun("art director has", "art directors have")
  } else {
    candidates.with_noun("writer has", "writers have")
  }

  "{others} ranked. {fitting.with_noun("fits", "fit")} both your range and their own."
}

fn advice(round: PostedRound, range: Range, candidates: Int) -> Str {
  // Widening can't be undone, so it isn't advised when there's nobody for it to find.
  if candidates == 0 {
    return if round.is_open { "More may appear as people rank." } else { "The round has closed." }
  }

  can_widen = range != Range { low: 0, high: round.brief.pair_count() }
  match (round.is_open, can_widen) {
    (true, true) => "More may appear as people rank. You can also widen your range."
    (true, false) => "More may appear as people rank."
    (false, true) => "The round has closed, but you can still widen your range."
    (false, false) => "The round has closed, but someone may still widen their range."
  }
}
