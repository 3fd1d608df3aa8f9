// Where a director writes a round's ideas, and rewords them. Stet has a form and its draft declared
// in one view, so each screen has its own, and they share all that's around and inside it.
import drafts
import editing { Draft }
import icons { Icon }
import router
import ../../share/brief { Brief, Idea, fewest_ideas, most_ideas }
import ../../src/account
import ../../src/rounds
import ./ideas { Letter, letter }
import ./layout { Field, Shell }

view NewRound() at "/new-round" in Shell {
  live is_director = await Server.account.is_director()
  var draft = Draft<Brief>.blank().preset((edit brief) => {
    for id in 0..fewest_ideas { brief.ideas.add().id.set(id) }
  })

  <BriefScreen
    title="Post a round"
    advice="Choose ideas that good people could disagree about. Five or six work well."
    is_director={@is_director}
    refusal="Only a creative director can post a round."
  >
    <form
      class="brief-form"
      edits={edit @draft}
      key={1}
      on.submit={
        id = await Server.rounds.post(form)
        router.push("/rounds/{id}")
      }
    >
      <drafts.Autosave name="new round"/>
      <BriefFields draft={edit @draft}/>
      <Buttons send="Post these ideas" back_to="/"/>
    </form>
  </BriefScreen>
}

view EditRound(id: Text) at "/rounds/{id}/edit" in Shell {
  live round = await Server.rounds.one(id)
  live is_director = await Server.account.is_director()
  var draft = Draft.of(@round.brief)

  <BriefScreen
    title="Edit the round"
    advice="You can change it until the first ranking comes in."
    is_director={@is_director}
    refusal="Only a creative director can edit a round."
  >
    <form
      class="brief-form"
      edits={edit @draft}
      key={id}
      on.submit={
        await Server.rounds.reword(id, form)
        router.push("/rounds/{id}")
      }
    >
      <drafts.Autosave name="rewording"/>
      <BriefFields draft={edit @draft}/>
      <Buttons send="Save" back_to="/rounds/{id}"/>
    </form>
  </BriefScreen>
}

view BriefScreen(title: Str, advice: Str, is_director: Bool, refusal: Str, children: view()) {
  <title>{title}</title>
  if not is_director {
    <h1>{refusal}</h1>
    return
  }
  <hgroup><h1>{title}</h1><p>{advice}</p></hgroup>
  children()
}

view Buttons(send: Str, back_to: Href) {
  <footer>
    <button class="primary">{send}</button>
    <button
      type="button"
      on.click={
        form.reset()
        router.push(back_to)
      }
    >
      "Cancel"
    </button>
  </footer>
}

view BriefFields(edit draft: Draft<Brief>) {
  <Field label="Title" value={edit @draft.title} placeholder="The client, or the job" required/>
  <div>
    <label>"Background (optional)" <textarea value={edit @draft.background}></textarea></label>
  </div>
  for i, idea in @draft.ideas {
    <IdeaFields
      idea={edit @draft.ideas[i]}
      position={i}
      can_remove={@draft.ideas.size > fewest_ideas}
      on.remove={_ = @draft.ideas.remove(i)}
    />
  }
  <div class="row">
    <button
      type="button"
      disabled={@draft.ideas.size >= most_ideas}
      on.click={@draft.ideas.add().id.set(Random.below(1 << 50))}
    >
      <Icon name={icons.plus}/>"Add an idea"
    </button>
    <small class="muted">"From {fewest_ideas} to {most_ideas} ideas."</small>
  </div>
}

view IdeaFields(edit idea: Draft<Idea>, position: Int, can_remove: Bool, on.remove) {
  live name = letter(position)

  <div class="card idea-fields">
    <Letter position={position}/>
    <div class="stack">
      <div>
        <input
          aria-label="Headline {@name}"
          placeholder="Headline"
          value={edit @idea.headline}
          required
        />
      </div>
      <div>
        <textarea
          aria-label="Detail {@name}"
          placeholder="The idea in a sentence or two (optional)"
          value={edit @idea.detail}
        ></textarea>
      </div>
    </div>
    if can_remove {
      <button
        type="button"
        class="icon ghost"
        aria-label="Remove idea {@name}"
        on.click={on.remove()}
      >
        <Icon name={icons.x}/>
      </button>
    }
  </div>
}
