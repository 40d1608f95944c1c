// Offers, and how a negotiation finishes.
import ./sides { Seat, Side }
import ./terms { Term }

// One choice for each term, as its position in that term's list.
pub type Picks = List<Int>

pub fn is_complete(picks: [Int], terms: [Term]) -> Bool {
  claim result
    == (picks.size == terms.size
      and every t in 0..terms.size { 0 <= picks[t] < terms[t].choices.size })

  if picks.size != terms.size { return false }
  for t, term in terms {
    if not (0 <= picks[t] < term.choices.size) { return false }
  }

  true
}

pub type Message = Text where it.char_count() <= 500, "Keep the message to 500 characters."

// Offers are numbered from 1, in the order that they were sent.
pub data Offer {
  sender: Side,
  picks: Picks,
  message: Message,
  sent_at: Moment,
  was_suggested: Bool,  // If so, both sides prefer it to the offer before it.
}

pub data Acceptance { offer_number: Int, side: Side, at: Moment }
pub data Ending { by: Seat, reason: Message, at: Moment }
pub type Outcome = agreed(Acceptance) | ended(Ending)

pub type Stage =
  | scoring(List<Side>)  // These sides have yet to give their points.
  | ready
  | offered_to(Side)
  | agreed
  | ended

pub fn stage_of(scored: [Side], offers: [Offer], outcome: Outcome?) -> Stage {
  missing = Side.all.filter(side => not scored.has(side))
  match (outcome, offers.last()?.sender) {
    (some(:agreed(_)), _) => :agreed
    (some(:ended(_)), _) => :ended
    (none, some(sender)) => :offered_to(sender.other())
    (none, none) => if missing.is_empty() { :ready } else { :scoring(missing) }
  }
}

// What's stopping an open negotiation, whatever its stage, and the sides that it's about.
pub type Obstacle = withdrawn(List<Side>) | disabled(List<Side>)

// Each offer brings new suggestions. Without this limit, a side could run through dozens while the
// other was away. Even three say roughly what matters to the other side (README.md).
const max_offers_in_a_row = 3

pub fn has_used_up_revisions(offers: [Offer], side: Side) -> Bool {
  offers.last_items(max_offers_in_a_row).count(offer => offer.sender == side) == max_offers_in_a_row
}
