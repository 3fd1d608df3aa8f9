// Where someone puts a round's ideas in order, chooses a range, and locks them in.
import calls
import drafts
import editing { Draft }
import fnv
import icons { Icon }
import random
import extra/sortable { Sortable }
import widgets/dialog
import ../../share/brief { Idea, Paragraph }
import ../../share/crafts { Craft }
import ../../share/disagreement { Order }
import ../../share/typed { in_sentence }
import ../../src/entries { Submission }
import ../../src/rounds { PostedRound }
import ./ideas { IdeaText, letter }
import ./range_picker { RangePicker, Steps }

// What's kept on the device until it's locked in. `arranged_ids` is the ideas, best first.
data Choices { arranged_ids: List<Int>, thumbs: Thumbs, craft: Craft, defense: Paragraph = "" }

// A draft doesn't bring back the slider's own type, so it keeps this.
data Thumbs { low: Int, high: Int }

fn Thumbs.steps(self) -> Steps { Steps { low: @low, high: @high } }

pub view RankingForm(round: PostedRound, usual_craft: Craft?) {
  // The server draws the first screen, and has no device to ask. So the form waits for a task.
  var secret: Text? = none
  task read_secret { @secret = device_secret() }

  if @secret is some(secret) {
    <ShuffledForm
      key={round.id}
      round={round}
      seed="{secret} {round.id}"
      usual_craft={usual_craft}
    />
  }
}

view ShuffledForm(round: PostedRound, seed: Str, usual_craft: Craft?) {
  live ideas = round.brief.ideas
  live pairs = round.brief.pair_count()
  live decision = calls.deciding_on(round.brief)

  var draft = Draft<Choices>.blank().preset((edit first) => {
    // The ideas start shuffled, so that the order they were posted in doesn't sway everyone.
    first.arranged_ids.set(shuffled_ids(round.brief.ideas, seed))
    first.thumbs.set(middling(round.brief.pair_count()))
    if usual_craft is some(craft) { first.craft.set(craft) }
  })

  live order = order_from(@draft.arranged_ids.value() else [], @ideas)

  fn rearrange(move: sortable.Move<Int>) {
    var moved = copy @order
    move.apply(edit moved, position => position)
    @draft.arranged_ids.set(moved.map(position => @ideas[position].id))
  }

  // Returns false if the person thinks better of it.
  fn lock_in(choices: Choices) -> Bool {
    Choices { thumbs, craft, defense, .. } = choices
    chosen = Order.of(@order) else panic("order_from gives each idea once")
    range = range_picker.range_of(thumbs.steps(), @pairs)
    letters = chosen.map(letter).join(", ")
    detail = "{letters}, best first. {craft.title()}. You can't change either afterward."
    is_sure = await dialog.confirm(
      "Lock in your ranking?",
      detail: detail,
      accept: "Lock it in",
      decline: "Not yet",
    )
    if not is_sure { return false }
    submission = Submission { craft, order: chosen, range, defense }
    await Server.entries.submit(round.id, @decision.seen, submission)
    true
  }

  <form
    class="two-columns"
    edits={edit @draft}
    key={round.id}
    on.submit={if await lock_in(form) { form.reset() }}
  >
    <div class="stack">
      <drafts.Autosave name="ranking"/>
      <hgroup>
        <h2>"Rank the ideas"</h2>
        <p>"Drag the best to the top. Only a partner you've agreed to will see your order."</p>
      </hgroup>
      <Sortable
        class="ranking"
        label="Your ranking"
        items={@order}
        id={position => position}
        name={position => in_sentence(@ideas.get(position)?.headline else "")}
        on.move={rearrange(value)}
      >
        view row(position) { <IdeaText ideas={@ideas} position={position}/> }
      </Sortable>
      <div>
        <label>
          "Why is your favorite the best? (optional)"
          <textarea
            value={edit @draft.defense}
            placeholder="Your opening statement, for a partner's eyes only"
          ></textarea>
        </label>
      </div>
    </div>
    <div class="card stack">
      <hgroup>
        <h2>"How much argument do you enjoy?"</h2>
        <p>
          "{@ideas.size} ideas make {@pairs} pairs. On how many should a partner pick the other one?"
        </p>
      </hgroup>
      <RangeField part={edit @draft.thumbs} order={@order}/>
      <CraftChoice chosen={edit @draft.craft}/>
      <button class="primary"><Icon name={icons.lock}/>"Lock in my ranking"</button>
    </div>
  </form>
}

// The slider edits a plain var, so this keeps one in step with the draft.
view RangeField(edit part: Draft<Thumbs>, order: List<Int>) {
  live drafted = @part.value()?.steps() else panic("the form starts with both thumbs")
  var steps = @drafted

  task follow_draft {
    restart on @drafted

    @steps = @drafted
  }

  <div on.input={@part.set(Thumbs { low: @steps.low, high: @steps.high })}>
    <RangePicker steps={edit @steps} order={order}/>
  </div>
}

view CraftChoice(edit chosen: Draft<Craft>) {
  <fieldset class="crafts">
    <legend>"Your craft"</legend>
    for craft in Craft.all key craft {
      <label>
        <input type="radio" name="craft" value={craft.name} checked={edit @chosen} required/>
        {craft.title()}
      </label>
    }
  </fieldset>
}

// A ranking keeps much of the order that it started in, so nobody else may know its seed. If the
// browser won't store this, the ideas are just dealt afresh each time. It's kept with the drafts,
// since one only goes back into a form that starts as it did. Older releases kept it in `:local`.
fn device_secret() -> Text {
  if Storage.get(:unsent, "shuffle") is some(saved) { return saved }
  secret = Storage.get(:local, "shuffle") else "{Random.below(1 << 50)}"
  _ = Storage.set(:unsent, "shuffle", secret)
  secret
}

// The same seed gives the same order, so a reload doesn't deal the ideas afresh.
fn shuffled_ids(ideas: [Idea], seed: Str) -> List<Int> {
  var ids = ideas.map(idea => idea.id), rng = random.new(fnv.hash_64(seed))
  rng.shuffle(edit ids)
  ids
}

fn middling(pairs: Int) -> Thumbs { Thumbs { low: max(2, pairs / 4), high: pairs * 3 / 5 } }

// The form goes by ids, since a director may still add or remove an idea. A new one goes last.
fn order_from(arranged_ids: [Int], ideas: [Idea]) -> List<Int> {
  positions = List.filled_by(ideas.size, position => Int(position))
  positions.sorted_by(position => arranged_ids.find(ideas[position].id) else arranged_ids.size)
}
