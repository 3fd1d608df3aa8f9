// The pairs of ideas that two partners put in opposite order.
import ../../share/brief { Idea }
import ../../share/disagreement { Pair, opposite_pairs, place, prefers }
import ../../src/partners { Partnership }
import ./ideas { Letter }

// `on.mark` says which argument the person is pointing at.
pub view Arguments(ideas: List<Idea>, both: Partnership, on.mark: Pair?) {
  live pairs =
    opposite_pairs(both.me.order, both.partner.order).sorted_by(pair => -heat(both, pair))

  <div class="stack">
    <hgroup>
      <h2>"What to argue about"</h2>
      <p>"There's one for each crossing, and the fiercest comes first."</p>
    </hgroup>
    if @pairs.is_empty() {
      <p class="empty">"You agree on everything. You'll have to find something else."</p>
    }
    <ul class="arguments" on.pointerleave={on.mark(none)}>
      for pair in @pairs key (pair.first, pair.second) {
        (mine, theirs) = sides_of(pair, both.me.order)
        <li on.pointerenter={on.mark(pair)}>
          <Contender ideas={ideas} position={mine} backer="Your pick"/>
          <span class="versus">"or"</span>
          <Contender ideas={ideas} position={theirs} backer="{both.partner.name}'s pick"/>
        </li>
      }
    </ul>
  </div>
}

view Contender(ideas: [Idea], position: Int, backer: Str) {
  <div class="idea contender">
    <Letter position={position}/>
    <div><strong>{ideas.get(position)?.headline else ""}</strong><small>{backer}</small></div>
  </div>
}

// The idea that `order` puts higher, and then the other.
fn sides_of(pair: Pair, order: [Int]) -> (Int, Int) {
  if prefers(order, pair.first, pair.second) {
    (pair.first, pair.second)
  } else {
    (pair.second, pair.first)
  }
}

// How far apart the two ideas are in one ranking, plus how far in the other.
fn heat(both: Partnership, pair: Pair) -> Int {
  [both.me.order, both.partner.order].sum(
    order => (place(order, pair.first) - place(order, pair.second)).abs()
  )
}
