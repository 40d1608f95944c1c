// Small pieces that several screens use.
import icons { Icon }
import ../../share/ruling_out { Position }
import ../../share/terms { Term }

// "TERM: CHOICE". Either may be written right to left, and without <bdi> it would then reorder
// what's around it.
pub view ChoiceLabel(terms: [Term], position: Position) {
  live term = terms[position.term]

  <bdi>{@term.name}</bdi>
  ": "
  <bdi>{@term.choices[position.choice].text}</bdi>
}

// Marks whatever is worked out from someone's own points.
pub view OnlyYou() {
  <p class="only-you"><Icon name={icons.lock}/>"Only you can see this"</p>
}

// A bar that illustrates a number which is written beside it.
pub view Meter(percent: Int) {
  <div class="meter" aria-hidden="true"><div style.width="{percent}%"></div></div>
}
