// The search for changes to an offer that both sides would prefer.
import ../share/bargaining { Picks, is_complete }
import ../share/ruling_out { RuledOut, avoids }
import ../share/scoring { Scorecard, score }
import ../share/terms { Term }

// Each suggestion tells a side a little about the other, so it only gets a few.
const max_suggestions = 3

// One term is moved to another of its choices.
data Change { term: Int, choice: Int }

// For a trade that changes only one term, both changes are the same.
data Trade { first: Change, second: Change }

pub fn prefers(card: Scorecard, changed: [Int], offer: [Int]) -> Bool {
  score(card, changed) > score(card, offer)
}

// All that a side has said in private.
pub data Preferences { card: Scorecard, ruled_out: RuledOut }

// A choice that's ruled out counts even in a term that hasn't changed.
fn Preferences.prefers_and_can_do(self, changed: [Int], offer: [Int]) -> Bool {
  prefers(@card, changed, offer) and avoids(changed, @ruled_out)
}

// Returns the offers that differ from this one in one or two terms, and that both sides prefer and
// can do. The order goes by `mine` alone, since any other would show how much the other side gains.
pub fn suggest(terms: [Term], offer: Picks, mine: Preferences, theirs: Preferences) -> List<Picks> {
  require is_complete(offer, terms)

  // Every suggestion strictly raises both scores.
  claim every picks in result {
    score(mine.card, picks) > score(mine.card, offer)
      and score(theirs.card, picks) > score(theirs.card, offer)
  }

  // No suggestion has a choice that either side has ruled out.
  claim every picks in result {
    avoids(picks, mine.ruled_out) and avoids(picks, theirs.ruled_out)
  }

  // Every suggestion is a complete offer, with at most two terms changed.
  claim every picks in result { is_complete(picks, terms) and is_near(picks, offer) }

  // There are at most three, all different, and those that gain this side more come first.
  claim result.size <= 3 and result.all_distinct(picks => picks)
  claim every i in 1..result.size {
    score(mine.card, result[i - 1]) >= score(mine.card, result[i])
  }

  // None is missed, unless three others are at least as good for this side.
  claim every trade: Trade {
    if is_possible(trade, terms, offer)
        and score(mine.card, trade.applied_to(offer)) > score(mine.card, offer)
        and score(theirs.card, trade.applied_to(offer)) > score(theirs.card, offer)
        and avoids(trade.applied_to(offer), mine.ruled_out)
        and avoids(trade.applied_to(offer), theirs.ruled_out) {
      result.has(trade.applied_to(offer))
        or (result.size == 3 and every picks in result {
          score(mine.card, picks) >= score(mine.card, trade.applied_to(offer))
        })
    }
  }

  wanted = nearby(terms, offer).filter(picks => {
    mine.prefers_and_can_do(picks, offer) and theirs.prefers_and_can_do(picks, offer)
  })

  best_few(wanted, mine.card)
}

fn best_few(offers: [Picks], card: Scorecard) -> List<Picks> {
  claim every picks in result { offers.has(picks) }
  claim result.size <= 3
  claim if offers.all_distinct(picks => picks) { result.all_distinct(picks => picks) }
  claim every i in 1..result.size { score(card, result[i - 1]) >= score(card, result[i]) }
  claim every other in offers {
    result.has(other)
      or (result.size == 3 and every picks in result { score(card, picks) >= score(card, other) })
  }

  offers.sorted_by(picks => -score(card, picks)).first_items(max_suggestions).list()
}

// Those that change one term come first, so that the simpler of two equal suggestions wins.
fn nearby(terms: [Term], offer: Picks) -> List<Picks> {
  require is_complete(offer, terms)
  claim every picks in result { is_complete(picks, terms) and is_near(picks, offer) }
  claim result.all_distinct(picks => picks)
  claim every trade: Trade {
    if is_possible(trade, terms, offer) { result.has(trade.applied_to(offer)) }
  }

  changes = changes_to(terms, offer)
  singles = changes.map(change => Trade { first: change, second: change })
  (singles + pairs_of(changes)).map(trade => trade.applied_to(offer))
}

fn changes_to(terms: [Term], offer: Picks) -> List<Change> {
  claim every change: Change { result.has(change) == is_a_change(change, terms, offer) }
  claim result.all_distinct(change => change)

  var changes = List<Change>()
  for t, term in terms {
    invariant every it: Change {
      changes.has(it) == (is_a_change(it, terms, offer) and it.term < t)
    }

    for choice in 0..term.choices.size {
      invariant every it: Change {
        changes.has(it)
          == (is_a_change(it, terms, offer)
            and (it.term < t or (it.term == t and it.choice < choice)))
      }

      if choice != offer[t] { changes.push(Change { term: t, choice }) }
    }
  }

  changes
}

fn pairs_of(changes: [Change]) -> List<Trade> {
  claim every it: Trade {
    result.has(it)
      == (changes.has(it.first) and changes.has(it.second) and it.first.term < it.second.term)
  }

  claim if changes.all_distinct(change => change) { result.all_distinct(trade => trade) }

  var pairs = List<Trade>()
  for at, first in changes {
    invariant every it: Trade {
      pairs.has(it)
        == (changes[..at].has(it.first)
          and changes.has(it.second)
          and it.first.term < it.second.term)
    }

    invariant if changes.all_distinct(change => change) { pairs.all_distinct(trade => trade) }

    pairs += changes
      .filter(second => first.term < second.term)
      .map(second => Trade { first, second })
  }

  pairs
}

fn Trade.applied_to(self, offer: Picks) -> Picks {
  claim is_near(result, offer)

  var picks = copy offer
  picks[@first.term] = @first.choice
  picks[@second.term] = @second.choice
  picks
}

// Whether `theirs` and `other` agree about each change of one or two terms that `mine` prefers and
// can do. If so, they give the same suggestions in the same order, so suggestions say nothing more
// than that about the other side's points, or what it has ruled out. Only the proofs in
// src/privacy.stet call this.
pub fn prefer_the_same(
  terms: [Term],
  offer: Picks,
  mine: Preferences,
  theirs: Preferences,
  other: Preferences,
) -> Bool {
  require is_complete(offer, terms)
  claim result or any picks: Picks {
    is_complete(picks, terms)
      and is_near(picks, offer)
      and score(mine.card, picks) > score(mine.card, offer)
      and avoids(picks, mine.ruled_out)
      and (score(theirs.card, picks) > score(theirs.card, offer)
          and avoids(picks, theirs.ruled_out))
        != (score(other.card, picks) > score(other.card, offer) and avoids(picks, other.ruled_out))
  }

  claim if result {
    suggest(terms, offer, mine, theirs) == suggest(terms, offer, mine, other)
  }

  changed = nearby(terms, offer)
  if changed.any(picks => {
    mine.prefers_and_can_do(picks, offer)
      and theirs.prefers_and_can_do(picks, offer) != other.prefers_and_can_do(picks, offer)
  }) {
    return false
  }

  proof filter_same(
    changed,
    picks => mine.prefers_and_can_do(picks, offer) and theirs.prefers_and_can_do(picks, offer),
    picks => mine.prefers_and_can_do(picks, offer) and other.prefers_and_can_do(picks, offer),
  )
  suggest(terms, offer, mine, theirs) == suggest(terms, offer, mine, other)
}

// ## What the claims are written in

spec fn is_a_change(change: Change, terms: [Term], offer: Picks) -> Bool {
  0 <= change.term < terms.size
    and 0 <= change.choice < terms[change.term].choices.size
    and offer.get(change.term) != change.choice
}

spec fn is_possible(trade: Trade, terms: [Term], offer: Picks) -> Bool {
  is_a_change(trade.first, terms, offer)
    and is_a_change(trade.second, terms, offer)
    and (trade.first == trade.second or trade.first.term < trade.second.term)
}

// Whether they differ in at most two terms.
pub spec fn is_near(picks: [Int], offer: [Int]) -> Bool {
  any t in 0..offer.size {
    any u in 0..offer.size {
      every other in 0..offer.size { other == t or other == u or picks.get(other) == offer[other] }
    }
  }
}
