// Making an offer of a trial project, and answering one.
import calls
import router
import widgets/dialog
import ../../share/projects { Project }
import ../../share/typed { in_sentence }
import ../../src/suggestions { ListedSuggestion, Suggestion }
import ../../src/trials { Terms }
import ./address { Address, address_id }
import ./asking { AskAbout }
import ./layout { Field }

pub view ProjectSummary(project: Project) {
  <div class="project">
    <p>
      <strong>{in_sentence(project.title)}</strong> <span class="muted">
        ", for {project.weeks.with_noun("week", "weeks")}"
      </span>
    </p>
    if not project.plan.is_blank() { <p>{project.plan}</p> }
  </div>
}

pub view OfferDialog(round_id: Str, to: ListedSuggestion, on.close) {
  <dialog.Dialog aria-label="Offer a trial" on.close={on.close()}>
    <form
      on.submit={
        await Server.trials.offer(round_id, to.suggestion.person_id, form)
        on.close()
      }
    >
      <hgroup>
        <h2>"Offer {in_sentence(to.suggestion.name)} a trial"</h2>
        <Address email={to.email}/>
        <p>"If they accept, you'll each see the other's full ranking."</p>
      </hgroup>
      <Field
        label="Project"
        name="title"
        placeholder="Three posters for the launch"
        required
        autofocus
      />
      <div><label>"What you have in mind (optional)" <textarea name="plan"></textarea></label></div>
      <Field label="Weeks" name="weeks" type="number" value="2" required/>
      <footer>
        <button class="primary">"Send the offer"</button>
        <button type="button" on.click={on.close()}>"Cancel"</button>
      </footer>
    </form>
  </dialog.Dialog>
}

pub view MyOffer(round_id: Str, to: Suggestion, terms: Terms) {
  live decision = calls.deciding_on(terms)

  <ProjectSummary project={terms.project}/>
  <div class="row">
    <button
      aria-label="Take back your offer to {in_sentence(to.name)}"
      aria-describedby={address_id(to.person_id)}
      on.click={await Server.trials.take_back(round_id, to.person_id, @decision.seen)}
    >
      "Take it back"
    </button>
    if to.hindrance is some(reason) { <p class="muted">"On hold. {reason}"</p> }
  </div>
}

pub view TheirOffer(from: Suggestion, terms: Terms, on.ask: Answer) {
  <ProjectSummary project={terms.project}/>
  <div class="row">
    if from.hindrance is none {
      <button
        class="primary"
        aria-label="Accept {in_sentence(from.name)}'s offer"
        aria-describedby={address_id(from.person_id)}
        on.click={on.ask(:accept)}
      >
        "Accept and share rankings"
      </button>
    }
    <button
      aria-label="Pass on {in_sentence(from.name)}'s offer"
      aria-describedby={address_id(from.person_id)}
      on.click={on.ask(:pass)}
    >
      "Pass"
    </button>
    if from.hindrance is some(reason) { <p class="muted">"On hold. {reason}"</p> }
  </div>
}

pub type Answer = accept | pass

// An offer as it was when its button was pressed. Its card may move, change or go after that.
pub data Question { answer: Answer, from: ListedSuggestion, terms: Terms }

pub view AnswerDialog(round_id: Str, question: Question, on.close) {
  live offerer = question.from.suggestion
  live accepts = question.answer is :accept
  live title = match question.answer {
    :accept => "Start a trial with {in_sentence(@offerer.name)}?"
    :pass => "Pass on {in_sentence(@offerer.name)}'s offer?"
  }

  fn send_answer() {
    // allow(unchecked-edit): the question is a copy, which no refresh changes.
    seen = calls.Seen.of(question.terms)
    match question.answer {
      :accept => {
        await Server.trials.accept(round_id, @offerer.person_id, seen)
        router.push("/rounds/{round_id}/with/{@offerer.person_id}")
      }
      :pass => {
        await Server.trials.decline(round_id, @offerer.person_id, seen)
        on.close()
      }
    }
  }

  <AskAbout
    title={@title}
    email={question.from.email}
    consequence={if @accepts { "You'll each see the other's full ranking." } else { none }}
    accept={if @accepts { "Start the trial" } else { "Pass" }}
    on.accept={await send_answer()}
    on.close={on.close()}
  >
    <ProjectSummary project={question.terms.project}/>
  </AskAbout>
}
