// How ideas are shown. Each has a letter, from its position in the round.
import ../../share/brief { Idea }

pub fn letter(position: Int) -> Text { "{Char(u8(65 + position))}" }

pub view Letter(position: Int) {
  <span class="letter idea-{position}">{letter(position)}</span>
}

pub view IdeaText(ideas: [Idea], position: Int) {
  idea = ideas.get(position) else return

  <div class="idea">
    <Letter position={position}/>
    <div>
      <strong>{idea.headline}</strong>
      if not idea.detail.is_blank() { <small>{idea.detail}</small> }
    </div>
  </div>
}

pub view IdeaList(ideas: [Idea]) {
  <ul class="idea-list">
    for position in 0..ideas.size {
      <li><IdeaText ideas={ideas} position={position}/></li>
    }
  </ul>
}
