// A side's points, and the score that they give to an offer.
import ./terms { Term }

pub type Points = Int where 0 <= it <= 100, "Give it a whole number from 0 to 100."

// The points for each choice of each term, as `card[term][choice]`.
pub type Scorecard = List<List<Points>>

pub fn blank_card(terms: [Term]) -> Scorecard {
  terms.map(term => List<Points>.filled(term.choices.size, 0))
}

pub fn covers(card: Scorecard, terms: [Term]) -> Bool {
  claim result
    == (card.size == terms.size
      and every t in 0..terms.size { card[t].size == terms[t].choices.size })

  card.map(row => row.size) == terms.map(term => term.choices.size)
}

// How much a term matters to a side is the gap between its best and its worst choice.
pub fn spread(row: [Points]) -> Int { (row.max() else 0) - (row.min() else 0) }

expect spread([30, 70, 10]) == 60 and spread([50, 50]) == 0

// An offer's score is the sum of the points for its choices.
pub fn score(card: Scorecard, picks: [Int]) -> Int {
  claim result == range_list(0, picks.size).sum(t => card[t][picks[t]])

  var total = 0
  for t, pick in picks { total += card[t][pick] }
  total
}

// The most that any offer could score.
pub fn best_score(card: Scorecard) -> Int { card.sum(row => row.max() else 0) }

expect score([[45, 30, 5], [0, 70]], [1, 1]) == 100
expect best_score([[45, 30, 5], [0, 70]]) == 115
