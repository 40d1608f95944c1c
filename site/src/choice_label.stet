// Draws "TERM: CHOICE". Either may be written right to left, and would then reorder what's around
// it, so each is isolated. A field's label isn't drawn, and uses the plain `choice_label`.
import ../../share/ruling_out { Position }
import ../../share/terms { Term, choice_label }

pub view ChoiceLabel(terms: [Term], position: Position, has_bold_choice: Bool = false) {
  live term = terms[position.term]
  live choice = @term.choices[position.choice]

  <bdi>{@term.name}</bdi>
  ": "
  if has_bold_choice { <b><bdi>{@choice.text}</bdi></b> } else { <bdi>{@choice.text}</bdi> }
}

// The same, for a place that takes no markup, such as a question.
pub fn isolated_label(terms: [Term], position: Position) -> Text {
  term = terms[position.term]
  choice_label(isolated(term.name), isolated(term.choices[position.choice].text))
}

// Does what <bdi> does.
fn isolated(text: Str) -> Text {
  for char in text.chars {
    if is_right_to_left(char) { return "\u{2068}{text}\u{2069}" }
  }

  text
}

// These are the blocks that Unicode keeps for such scripts.
fn is_right_to_left(char: Char) -> Bool {
  char is '\u{590}'..='\u{8ff}' | '\u{fb1d}'..='\u{fdff}' | '\u{fe70}'..='\u{fefc}'
    or char is '\u{10800}'..='\u{10fff}' | '\u{1e800}'..='\u{1efff}'
}
