// The people who are suggested as partners in a round.
import avatar { Avatar }
import ../../share/crafts { Craft }
import ../../share/ranges { Range }
import ../../src/entries { Submission }
import ../../src/rounds { PostedRound }
import ../../src/suggestions { Suggestion }

pub view SuggestionList(round: PostedRound, mine: Submission, suggested: List<Suggestion>) {
  <div class="stack">
    <hgroup>
      <h2>"Worth an argument"</h2>
      <p>{summary(round, mine.craft, suggested.size)}</p>
    </hgroup>
    if suggested.is_empty() and mine.craft is not :observer {
      <div class="empty">
        <h3>"Nobody fits yet"</h3>
        <p>{advice(round, mine.range)}</p>
      </div>
    }
    <ul class="suggestions">
      for suggestion in suggested {
        <SuggestionCard
          suggestion={suggestion}
          range={mine.range}
          pairs={round.brief.pair_count()}
        />
      }
    </ul>
  </div>
}

fn summary(round: PostedRound, craft: Craft, fitting: Int) -> Text {
  others = match craft {
    :writer => round.turnout.art_directors.with_noun("art director has", "art directors have")
    :art_director => round.turnout.writers.with_noun("writer has", "writers have")
    :observer => return "You ranked as someone who isn't looking, so nobody is suggested to you."
  }

  "{others} ranked. {fitting.with_noun("fits", "fit")} both your range and their own."
}

fn advice(round: PostedRound, range: Range) -> Str {
  can_widen = range != Range { low: 0, high: round.brief.pair_count() }
  match (round.is_open, can_widen) {
    (true, true) => "More may appear as people rank. You can also widen your range."
    (true, false) => "More may appear as people rank."
    (false, true) => "The round has closed, but you can still widen your range."
    (false, false) => "The round has closed, but someone may still widen their range."
  }
}

view SuggestionCard(suggestion: Suggestion, range: Range, pairs: Int) {
  <li class="card stack suggestion">
    <div class="who">
      <Avatar name={suggestion.name}/>
      <div>
        <h3>{suggestion.name}</h3>
        if not suggestion.about.is_blank() { <p class="muted">{suggestion.about}</p> }
      </div>
    </div>
    <Gauge count={suggestion.count} range={range} pairs={pairs}/>
  </li>
}

// Has a cell for each possible count. The person's range is shaded, and this count is filled in.
view Gauge(count: Range, range: Range, pairs: Int) {
  <div class="gauge">
    <p>"You differ on " <strong>{count.label()}</strong> " of {pairs} pairs"</p>
    <div class="cells" aria-hidden="true">
      for cell in 0..=pairs {
        <span class.wanted={range.has(cell)} class.here={count.has(cell)}></span>
      }
    </div>
  </div>
}
