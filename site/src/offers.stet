// Making an offer of a trial project, and answering one.
import calls
import router
import widgets/dialog
import ../../share/projects { Project }
import ../../src/suggestions { Suggestion }
import ../../src/trials { Terms }
import ./address { Address, address_id }
import ./layout { Field }

pub view ProjectSummary(project: Project) {
  <div class="project">
    <p>
      <strong>{project.title}</strong> <span class="muted">
        ", for {project.weeks.with_noun("week", "weeks")}"
      </span>
    </p>
    if not project.plan.is_blank() { <p>{project.plan}</p> }
  </div>
}

pub view OfferDialog(round_id: Str, to: Suggestion, email: Str, on.close) {
  <dialog.Dialog aria-label="Offer a trial" on.close={on.close()}>
    <form
      on.submit={
        await Server.trials.offer(round_id, to.person_id, form)
        on.close()
      }
    >
      <hgroup>
        <h2>"Offer {to.name} a trial"</h2>
        <Address email={email}/>
        <p>"If they accept, you'll each see the other's full ranking."</p>
      </hgroup>
      <Field
        label="Project"
        name="title"
        placeholder="Three posters for the launch"
        required
        autofocus
      />
      <div><label>"What you have in mind (optional)" <textarea name="plan"></textarea></label></div>
      <Field label="Weeks" name="weeks" type="number" value="2" required/>
      <footer>
        <button class="primary">"Send the offer"</button>
        <button type="button" on.click={on.close()}>"Cancel"</button>
      </footer>
    </form>
  </dialog.Dialog>
}

pub view MyOffer(round_id: Str, to: Suggestion, terms: Terms) {
  live decision = calls.deciding_on(terms)

  <ProjectSummary project={terms.project}/>
  <div class="row">
    <button
      aria-label="Take back your offer to {to.name}"
      aria-describedby={address_id(to.person_id)}
      on.click={await Server.trials.take_back(round_id, to.person_id, @decision.seen)}
    >
      "Take it back"
    </button>
    if to.hindrance is some(reason) { <p class="muted">"On hold. {reason}"</p> }
  </div>
}

pub view TheirOffer(round_id: Str, from: Suggestion, terms: Terms) {
  live decision = calls.deciding_on(terms)

  action accept() {
    skip if running

    await Server.trials.accept(round_id, from.person_id, @decision.seen)
    router.push("/rounds/{round_id}/with/{from.person_id}")
  }

  <ProjectSummary project={terms.project}/>
  <div class="row">
    if from.hindrance is none {
      <button
        class="primary"
        aria-label="Accept {from.name}'s offer"
        aria-describedby={address_id(from.person_id)}
        on.click={accept()}
      >
        "Accept and share rankings"
      </button>
    }
    <button
      aria-label="Pass on {from.name}'s offer"
      aria-describedby={address_id(from.person_id)}
      on.click={await Server.trials.decline(round_id, from.person_id, @decision.seen)}
    >
      "Pass"
    </button>
    if from.hindrance is some(reason) { <p class="muted">"On hold. {reason}"</p> }
  </div>
}
