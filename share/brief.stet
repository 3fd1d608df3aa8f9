// What a creative director posts for a round. A form shows the message that follows each `where`.
import ./disagreement

pub const fewest_ideas = 4
pub const most_ideas = 8

pub type Title = Text
  where not it.is_blank() and it.char_count() <= 80, "Enter a title of up to 80 characters."

pub type Headline = Text
  where not it.is_blank() and it.char_count() <= 80, "Enter a headline of up to 80 characters."

pub type Paragraph = Text where it.char_count() <= 400, "Keep this to 400 characters."

// The id only tells the rows of a form apart. Everywhere else, an idea is known by its position.
pub data Idea { key id: Int, headline: Headline, detail: Paragraph = "" }

pub type Ideas = List<Idea>
  where fewest_ideas <= it.size <= most_ideas, "A round needs from 4 to 8 ideas."

pub data Brief { title: Title, background: Paragraph = "", ideas: Ideas }

pub fn Brief.pair_count(self) -> Int { disagreement.pair_count(@ideas.size) }
