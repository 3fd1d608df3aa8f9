// Where a director writes a round's ideas, and rewords them.
import drafts
import editing { Draft }
import icons { Icon }
import router
import ../../share/brief { Brief, Idea, fewest_ideas, most_ideas }
import ../../src/account
import ../../src/rounds
import ./ideas { Letter, letter }
import ./layout { Field, Shell }

view NewRound() at "/new-round" in Shell {
  live is_director = await Server.account.is_director()
  var draft = Draft<Brief>.blank().preset((edit brief) => {
    for id in 0..fewest_ideas { brief.ideas.add().id.set(id) }
  })

  <title>"Post a round"</title>
  if not @is_director {
    <h1>"Only a creative director can post a round."</h1>
    return
  }
  <hgroup>
    <h1>"Post a round"</h1>
    <p>"Choose ideas that good people could disagree about. Five or six work well."</p>
  </hgroup>
  <form
    class="brief-form"
    edits={edit @draft}
    key={1}
    on.submit={
      id = await Server.rounds.post(form)
      router.push("/rounds/{id}")
    }
  >
    <drafts.Autosave name="new round"/>
    <BriefFields draft={edit @draft}/>
    <footer>
      <button class="primary">"Post these ideas"</button>
      <button
        type="button"
        on.click={
          form.reset()
          router.push("/")
        }
      >
        "Cancel"
      </button>
    </footer>
  </form>
}

view EditRound(id: Text) at "/rounds/{id}/edit" in Shell {
  live round = await Server.rounds.one(id)
  live is_director = await Server.account.is_director()
  var draft = Draft.of(@round.brief)

  <title>"Edit the round"</title>
  if not @is_director {
    <h1>"Only a creative director can edit a round."</h1>
    return
  }
  <hgroup>
    <h1>"Edit the round"</h1>
    <p>"You can change it until the first ranking comes in."</p>
  </hgroup>
  <form
    class="brief-form"
    edits={edit @draft}
    key={id}
    on.submit={
      await Server.rounds.reword(id, form)
      router.push("/rounds/{id}")
    }
  >
    <drafts.Autosave name="rewording"/>
    <BriefFields draft={edit @draft}/>
    <footer>
      <button class="primary">"Save"</button>
      <button
        type="button"
        on.click={
          form.reset()
          router.push("/rounds/{id}")
        }
      >
        "Cancel"
      </button>
    </footer>
  </form>
}

view BriefFields(edit draft: Draft<Brief>) {
  <Field label="Title" value={edit @draft.title} placeholder="The client, or the job" required/>
  <div>
    <label>"Background (optional)" <textarea value={edit @draft.background}></textarea></label>
  </div>
  for i, idea in @draft.ideas {
    <IdeaFields
      idea={edit @draft.ideas[i]}
      position={i}
      can_remove={@draft.ideas.size > fewest_ideas}
      on.remove={_ = @draft.ideas.remove(i)}
    />
  }
  <div class="row">
    <button
      type="button"
      disabled={@draft.ideas.size >= most_ideas}
      on.click={@draft.ideas.add().id.set(Random.below(1 << 50))}
    >
      <Icon name={icons.plus}/>"Add an idea"
    </button>
    <small class="muted">"From {fewest_ideas} to {most_ideas} ideas."</small>
  </div>
}

view IdeaFields(edit idea: Draft<Idea>, position: Int, can_remove: Bool, on.remove) {
  live name = letter(position)

  <div class="card idea-fields">
    <Letter position={position}/>
    <div class="stack">
      <div>
        <input
          aria-label="Headline {@name}"
          placeholder="Headline"
          value={edit @idea.headline}
          required
        />
      </div>
      <div>
        <textarea
          aria-label="Detail {@name}"
          placeholder="The idea in a sentence or two (optional)"
          value={edit @idea.detail}
        ></textarea>
      </div>
    </div>
    if can_remove {
      <button
        type="button"
        class="icon ghost"
        aria-label="Remove idea {@name}"
        on.click={on.remove()}
      >
        <Icon name={icons.x}/>
      </button>
    }
  </div>
}
