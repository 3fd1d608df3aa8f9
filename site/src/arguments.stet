// The pairs of ideas that two partners put in opposite order, and who has conceded which.
import ../../share/brief { Idea }
import ../../share/disagreement { Pair, place, prefers }
import ../../src/partners { Argument, Partnership }
import ./ideas { Letter, letter }

// `on.mark` says which argument the person is pointing at.
pub view Arguments(
  round_id: Str,
  other_id: Str,
  ideas: List<Idea>,
  both: Partnership,
  on.mark: Pair?,
) {
  <div class="stack">
    <hgroup>
      <h2>"What to argue about"</h2>
      <p>"There's one for each crossing, fiercest first. If you're talked round, concede."</p>
    </hgroup>
    if both.arguments.is_empty() {
      <p class="empty">"You agree on everything. You'll have to find something else."</p>
    }
    <ul class="arguments" on.pointerleave={on.mark(none)}>
      for argument in both.arguments.sorted_by(it => -heat(both, it.pair)) {
        <ArgumentRow
          ideas={ideas}
          both={both}
          argument={argument}
          on.concede={
            await Server.partners.set_conceded(round_id, other_id, argument.number, value)
          }
          on.pointerenter={on.mark(argument.pair)}
          on.focusin={on.mark(argument.pair)}
          on.focusout={on.mark(none)}
        />
      }
    </ul>
  </div>
}

view ArgumentRow(
  ideas: List<Idea>,
  both: Partnership,
  argument: Argument,
  on.concede: Bool,
  ...li,
) {
  (mine, theirs) = sides_of(argument.pair, both.me.order)
  name = "{letter(mine)} against {letter(theirs)}"
  <li ...>
    <Contender
      ideas={ideas}
      position={mine}
      backer="Your pick"
      has_lost={argument.outcome is :conceded}
    />
    <span class="versus">"or"</span>
    <Contender
      ideas={ideas}
      position={theirs}
      backer="Their pick"
      has_lost={argument.outcome is :won}
    />
    match argument.outcome {
      :open => <button aria-label="Concede {name}" on.click={await on.concede(true)}>
        "Concede"
      </button>
      :conceded => <button
        class="ghost"
        aria-label="Reopen {name}"
        on.click={await on.concede(false)}
      >
        "Reopen"
      </button>
      // This takes the focus as the buttons do, so that a keyboard can mark its crossing too.
      :won => <span class="badge success" tabindex="0">"You won"</span>
    }
  </li>
}

view Contender(ideas: [Idea], position: Int, backer: Str, has_lost: Bool) {
  <div class="idea contender" class.lost={has_lost}>
    <Letter position={position}/>
    <div><strong>{ideas.get(position)?.headline else ""}</strong><small>{backer}</small></div>
  </div>
}

pub view Score(arguments: List<Argument>) {
  <dl class="facts score">
    <div><dt>"Won"</dt><dd>"{arguments.count(it => it.outcome is :won)}"</dd></div>
    <div><dt>"Conceded"</dt><dd>"{arguments.count(it => it.outcome is :conceded)}"</dd></div>
    <div><dt>"Still open"</dt><dd>"{arguments.count(it => it.outcome is :open)}"</dd></div>
  </dl>
}

// The idea that `order` puts higher, and then the other.
fn sides_of(pair: Pair, order: [Int]) -> (Int, Int) {
  if prefers(order, pair.first, pair.second) {
    (pair.first, pair.second)
  } else {
    (pair.second, pair.first)
  }
}

// How far apart the two ideas are in one ranking, plus how far in the other.
fn heat(both: Partnership, pair: Pair) -> Int {
  [both.me.order, both.partner.order].sum(
    order => (place(order, pair.first) - place(order, pair.second)).abs()
  )
}
