// Small pieces that several screens use.
import icons { Icon }

// What someone wrote along with an offer or an ending, if they wrote anything.
pub view Quote(text: Str) {
  if not text.is_blank() { <blockquote>{text}</blockquote> }
}

// Marks whatever is worked out from someone's own points.
pub view OnlyYou() {
  <p class="only-you"><Icon name={icons.lock}/>"Only you can see this"</p>
}

// A bar that illustrates a number which is written beside it.
pub view Meter(percent: Int) {
  <div class="meter" aria-hidden="true"><div style.width="{percent}%"></div></div>
}
