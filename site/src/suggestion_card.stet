// One suggested partner, and how things stand with them.
import avatar { Avatar }
import ../../share/ranges { Range }
import ../../share/typed { in_sentence }
import ../../src/suggestions { ListedSuggestion, Standing }
import ./address { Address, address_id }
import ./offers { MyOffer, OfferDialog, ProjectSummary, Question, TheirOffer }

pub view SuggestionCard(
  round_id: Str,
  listed: ListedSuggestion,
  range: Range,
  pairs: Int,
  on.ask: Question,
) {
  var is_offering = false

  suggestion = listed.suggestion

  <li
    class="card stack suggestion"
    class.current={suggestion.standing is :partners | :they_offered}
  >
    <div class="who">
      <Avatar name={suggestion.name}/>
      <h3>{suggestion.name}</h3>
      if badge(suggestion.standing) is some((words, tone)) {
        <span class="badge {tone}">{words}</span>
      }
      <Address email={listed.email} id={address_id(suggestion.person_id)}/>
    </div>
    if not suggestion.about.is_blank() { <p class="muted">{suggestion.about}</p> }
    <Gauge count={suggestion.count} range={range} pairs={pairs}/>
    match (suggestion.standing, suggestion.terms) {
      (:you_offered, some(terms)) => <MyOffer round_id={round_id} to={suggestion} terms={terms}/>
      (:they_offered, some(terms)) => <TheirOffer
        from={suggestion}
        terms={terms}
        on.ask={on.ask(Question { answer: value, from: listed, terms })}
      />
      (:partners, some(terms)) => {
        <ProjectSummary project={terms.project}/>
        <div class="row">
          <a class="button primary" href="/rounds/{round_id}/with/{suggestion.person_id}">
            "Compare rankings"
          </a>
        </div>
      }
      (:they_declined, _) => <p class="muted">
        "They passed on your offer, so the next move is theirs."
      </p>
      else => if suggestion.may_offer {
        <div class="row">
          <button
            aria-label="Offer {in_sentence(suggestion.name)} a trial"
            aria-describedby={address_id(suggestion.person_id)}
            on.click={@is_offering = true}
          >
            "Offer a trial"
          </button>
        </div>
      } else {
        <p class="muted">{suggestion.hindrance else ""}</p>
      }
    }
    if @is_offering {
      <OfferDialog round_id={round_id} to={listed} on.close={@is_offering = false}/>
    }
  </li>
}

table badge(standing: Standing) -> (Str, Literal)? {
  :untried       => none
  :you_offered   => ("Offer sent", "hue-1")
  :they_offered  => ("Offer for you", "warning")
  :you_declined  => ("You passed", "")
  :they_declined => ("They passed", "")
  :partners      => ("Your partner", "success")
  :ended         => ("Trial ended", "")
}

// Has a cell for each possible count. The person's range is shaded, and this count is filled in.
view Gauge(count: Range, range: Range, pairs: Int) {
  <div class="gauge">
    <div class="row">
      <p>"You differ on " <strong>{count.label()}</strong> " of {pairs} pairs"</p>
      <small class="muted">"Your range is {range.label()}"</small>
    </div>
    <div class="cells" aria-hidden="true">
      for cell in 0..=pairs {
        <span class.wanted={range.has(cell)} class.here={count.has(cell)}></span>
      }
    </div>
    if count.low != count.high {
      <small class="muted">"We can't be more exact without giving their ranking away."</small>
    }
  </div>
}
