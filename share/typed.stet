// How to put what someone has typed, such as a name or a title, among the app's own words.

// Returns the text in a form that can't change the order of the words around it. Text that runs
// from the right is isolated, and the invisible characters that would override that are left out.
// Text that has an element to itself doesn't need this.
pub fn in_sentence(text: Str) -> Text {
  var shown = "", paragraph = ""
  for c in text.chars {
    if ends_paragraph(c) {
      shown.add(isolated(paragraph))
      shown.push_char(c)
      paragraph.clear()
    } else if not overrides_direction(c) {
      paragraph.push_char(c)
    }
  }

  shown + isolated(paragraph)
}

fn isolated(paragraph: Str) -> Text {
  if paragraph.chars.any(runs_from_the_right) { "\u{2068}{paragraph}\u{2069}" } else { paragraph }
}

// An isolate can't outlast its paragraph, so each needs one of its own.
fn ends_paragraph(c: Char) -> Bool {
  c is '\n' | '\r' | '\u{1c}'..='\u{1e}' | '\u{85}' | '\u{2029}'
}

// The embeddings, overrides and isolates, and what closes them.
fn overrides_direction(c: Char) -> Bool { c is '\u{202a}'..='\u{202e}' | '\u{2066}'..='\u{2069}' }

// The blocks that Unicode sets aside for right-to-left scripts, and the right-to-left mark.
fn runs_from_the_right(c: Char) -> Bool {
  c is '\u{590}'..='\u{8ff}' | '\u{200f}' | '\u{fb1d}'..='\u{fdff}' | '\u{fe70}'..='\u{fefe}'
    | '\u{10800}'..='\u{10fff}' | '\u{1e800}'..='\u{1efff}'
}
