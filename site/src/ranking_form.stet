// Where someone puts a round's ideas in order, chooses a range, and locks them in.
import calls
import fnv
import icons { Icon }
import random
import extra/sortable { Sortable }
import widgets/dialog
import ../../share/brief { Idea, Paragraph }
import ../../share/crafts { Craft }
import ../../share/disagreement { Order }
import ../../src/entries { Submission }
import ../../src/rounds { PostedRound }
import ./ideas { IdeaText, letter }
import ./range_picker { RangePicker, Steps }

pub view RankingForm(round: PostedRound, name: Str, usual_craft: Craft?) {
  live ideas = round.brief.ideas
  live pairs = round.brief.pair_count()
  live decision = calls.deciding_on(round.brief)

  // The ideas start shuffled, so that the order they were posted in doesn't sway everyone one way.
  var arranged_ids = shuffled_ids(round.brief.ideas, "{name} {round.id}")
  var steps = middling(round.brief.pair_count())
  live order = order_from(@arranged_ids, @ideas)

  fn rearrange(move: sortable.Move<Int>) {
    var moved = copy @order
    move.apply(edit moved, position => position)
    @arranged_ids = moved.map(position => @ideas[position].id)
  }

  action lock_in(craft: Craft, defense: Paragraph) {
    skip if running

    chosen = Order.of(@order) else panic("order_from gives each idea once")
    range = range_picker.range_of(@steps, @pairs)
    letters = chosen.map(letter).join(", ")
    detail = "{letters}, best first. {craft.title()}. You can't change either afterward."
    if await dialog.confirm(
      "Lock in your ranking?",
      detail: detail,
      accept: "Lock it in",
      decline: "Not yet",
    ) {
      submission = Submission { craft, order: chosen, range, defense }
      await Server.entries.submit(round.id, @decision.seen, submission)
    }
  }

  <form class="two-columns" on.submit={lock_in(form)}>
    <div class="stack">
      <hgroup>
        <h2>"Rank the ideas"</h2>
        <p>"Drag the best to the top. Only a partner you've agreed to will see your order."</p>
      </hgroup>
      <Sortable
        class="ranking"
        label="Your ranking"
        items={@order}
        id={position => position}
        name={position => @ideas.get(position)?.headline else ""}
        on.move={rearrange(value)}
      >
        view row(position) { <IdeaText ideas={@ideas} position={position}/> }
      </Sortable>
      <div>
        <label>
          "Why is your favorite the best? (optional)"
          <textarea
            name="defense"
            placeholder="Your opening statement, for a partner's eyes only"
          ></textarea>
        </label>
      </div>
    </div>
    <div class="card stack">
      <hgroup>
        <h2>"How much argument do you enjoy?"</h2>
        <p>
          "{@ideas.size} ideas make {@pairs} pairs. On how many should a partner pick the other one?"
        </p>
      </hgroup>
      <RangePicker steps={edit @steps} order={@order}/>
      <CraftChoice usual={usual_craft}/>
      <button class="primary"><Icon name={icons.lock}/>"Lock in my ranking"</button>
    </div>
  </form>
}

view CraftChoice(usual: Craft?) {
  <fieldset class="crafts">
    <legend>"Your craft"</legend>
    for craft in Craft.all key craft {
      <label>
        <input type="radio" name="craft" value={craft.name} checked={usual == craft} required/>
        {craft.title()}
      </label>
    }
  </fieldset>
}

// The same seed gives the same order, so a reload doesn't deal the ideas afresh.
fn shuffled_ids(ideas: [Idea], seed: Str) -> List<Int> {
  var ids = ideas.map(idea => idea.id), rng = random.new(fnv.hash_64(seed))
  rng.shuffle(edit ids)
  ids
}

fn middling(pairs: Int) -> Steps { Steps { low: max(2, pairs / 4), high: pairs * 3 / 5 } }

// The form goes by ids, since a director may still add or remove an idea. A new one goes last.
fn order_from(arranged_ids: [Int], ideas: [Idea]) -> List<Int> {
  positions = List.filled_by(ideas.size, position => Int(position))
  positions.sorted_by(position => arranged_ids.find(ideas[position].id) else arranged_ids.size)
}
