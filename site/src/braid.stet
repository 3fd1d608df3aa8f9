// Draws two rankings as strands that run from one to the other. Two strands cross exactly when the
// rankings put their ideas in opposite order, so the crossings can be counted by eye.
import ../../share/disagreement { Pair, prefers }
import ./ideas { Letter }

// Between `step` and the next, the ideas in `row` and the one below change places.
data Crossing { step: Int, row: Int, pair: Pair }

// `steps` has the order of the strands at each step from left to right.
type Braid { steps: List<List<Int>>, crossings: List<Crossing> = [] }

// Sorts `left` toward `right` by swapping neighbors, and stops after `limit` swaps. Straight lines
// wouldn't do, since three of those can meet in one point.
fn weave(left: [Int], right: [Int], limit: Int) -> Braid {
  var order = left.map(idea => idea)
  var braid = Braid { steps: [order] }
  for pass in 0..left.size {
    step = braid.steps.size - 1
    for row in (pass % 2)..(left.size - 1) by 2 {
      (upper, lower) = (order[row], order[row + 1])
      if braid.crossings.size < limit and prefers(right, lower, upper) {
        order.swap(row, row + 1)
        pair = Pair { first: min(upper, lower), second: max(upper, lower) }
        braid.crossings.push(Crossing { step, row, pair })
      }
    }

    if order != braid.steps[step] { braid.steps.push(order) }
  }

  if braid.steps.size == 1 { braid.steps.push(order) }
  braid
}

// A made-up ranking that disagrees with `mine` on this many pairs.
pub fn example(mine: [Int], count: Int) -> List<Int> {
  weave(mine, mine.reversed(), count).steps.last() else panic("a braid has steps")
}

// The picture is 10 units for each step and each row, and is stretched to fit.
fn middle(row: Int) -> Int { row * 10 + 5 }

fn strand(braid: Braid, idea: Int) -> Text {
  heights = braid.steps.map(order => middle(disagreement.place(order, idea)))
  var path = "M0 {heights[0]}"
  for step in 1..heights.size {
    bend = step * 10 - 5
    path.add(" C{bend} {heights[step - 1]} {bend} {heights[step]} {step * 10} {heights[step]}")
  }

  path
}

// `marked` is a pair to draw attention to.
pub view Strands(left: List<Int>, right: List<Int>, marked: Pair? = none) {
  live braid = weave(left, right, Int.max_value())

  <svg
    class="strands"
    viewBox="0 0 {(@braid.steps.size - 1) * 10} {left.size * 10}"
    preserveAspectRatio="none"
    role="img"
    aria-label={@braid.crossings.size.with_noun("crossing", "crossings")}
  >
    for idea in left {
      is_faded = marked is some(pair) and idea != pair.first and idea != pair.second
      <path class="strand idea-{idea}" class.faded={is_faded} d={strand(@braid, idea)}/>
    }

    // A line with no length and round ends stays a circle when the picture is stretched.
    for i, crossing in @braid.crossings key i {
      <path
        class="crossing"
        class.faded={marked is not none and marked != crossing.pair}
        d="M{middle(crossing.step)} {middle(crossing.row) + 5}h0"
      />
    }
  </svg>
}

// Shows what a count would look like beside one's own ranking.
pub view Example(mine: List<Int>, count: Int, label: Str) {
  live theirs = example(mine, count)

  <figure class="example">
    <div class="braid">
      <div class="ends">
        for idea in mine { <Letter position={idea}/> }
      </div>
      <div><Strands left={mine} right={@theirs}/></div>
      <div class="ends">
        for idea in @theirs { <Letter position={idea}/> }
      </div>
    </div>
    <figcaption>"{label}: {count.with_noun("crossing", "crossings")}"</figcaption>
  </figure>
}
