import ../share/ruling_out { Position }
import ../share/scoring { Points }
import ../share/terms { Choice }
import ./cast { fays_points, nias_points, pay_24, sample_agenda, ten_days }

fn only(card: Scorecard) -> Preferences { Preferences { card, ruled_out: [] } }

// The answers were worked out by hand. From $24, 5 pm and 10 days, a 6 pm finish gains Fay 70 and
// costs Nia 22, which any raise or any more vacation makes up to her.
test "each side is offered the three trades that gain it the most" {
  (terms, fay, nia) = (sample_agenda().terms, only(fays_points), only(nias_points))
  expect suggest(terms, [0, 0, 0], fay, nia) == [[0, 1, 1], [1, 1, 0], [0, 1, 2]]
  expect suggest(terms, [0, 0, 0], nia, fay) == [[2, 1, 0], [0, 1, 2], [1, 1, 0]]
}

// Fay's fourth best takes the place of the two that leave the pay at $24.
test "what either side has ruled out is dropped before the best three are chosen" {
  (terms, fay) = (sample_agenda().terms, only(fays_points))
  nia = Preferences { card: nias_points, ruled_out: [pay_24] }
  expect suggest(terms, [0, 0, 0], fay, nia) == [[1, 1, 0], [2, 1, 0]]
  expect suggest(terms, [0, 0, 0], nia, fay) == [[2, 1, 0], [1, 1, 0]]
  expect suggest(terms, [0, 0, 0], fay, Preferences { ..nia, ruled_out: [pay_24, ten_days] })
    .is_empty()
}

test "a change that leaves either score as it was isn't suggested" {
  terms = sample_agenda().terms
  keen = only([[0, 0, 0], [0, 10], [0, 0, 0]])
  indifferent = only([[9, 0, 0], [5, 5], [9, 0, 0]])
  expect suggest(terms, [0, 0, 0], keen, indifferent).is_empty()
  expect suggest(terms, [0, 0, 0], indifferent, keen).is_empty()
}

test "of two equal suggestions, the one that changes less comes first" {
  both = only([[0, 0, 0], [0, 10], [0, 0, 0]])
  expect suggest(sample_agenda().terms, [0, 0, 0], both, both)[0] == [0, 1, 0]
}

// Small points make ties likely.
type FewPoints = Int where 0 <= it <= 6
data DrawnChoice { mine: FewPoints, theirs: FewPoints }
data DrawnTerm { choices: [DrawnChoice; 4], size: u8, pick: u8 }
type Index = Int where 0 <= it <= 3
data DrawnLimit { term: Index, choice: Index, is_mine: Bool }

test "it agrees with trying every complete offer" (
  drawn: [DrawnTerm; 4],
  limits: [DrawnLimit; 6],
  limit_count: u8,
) {
  var terms = List<Term>(), offer = Picks(), mine = Scorecard(), theirs = Scorecard()
  for term in drawn {
    choices = term.choices[..2 + Int(term.size) % 3]
    terms.push(Term { id: 0, name: "A", choices: choices.map(_ => Choice { id: 0, text: "a" }) })
    offer.push(Int(term.pick) % choices.size)
    mine.push(choices.map(it => Points(it.mine)))
    theirs.push(choices.map(it => Points(it.theirs)))
  }

  var my_side = only(mine), their_side = only(theirs)
  in_force = limits[..Int(limit_count) % 7]
  for limit in in_force {
    edit side = if limit.is_mine { my_side } else { their_side }
    side.ruled_out.push(Position { term: limit.term, choice: limit.choice })
  }

  better = every_offer(terms).filter(picks => {
    [0, 1, 2, 3].count(t => picks[t] != offer[t]) <= 2
      and gain(mine, picks, offer) > 0
      and gain(theirs, picks, offer) > 0
      and not in_force.any(limit => picks[limit.term] == limit.choice)
  })

  found = suggest(terms, offer, my_side, their_side)
  best_gains = better.map(picks => gain(mine, picks, offer)).sorted().reversed()
  expect found.all(picks => better.has(picks)) and Set.of(found).size == found.size
  expect found.map(picks => gain(mine, picks, offer)) == best_gains.first_items(3)
}

fn every_offer(terms: [Term]) -> List<Picks> {
  var offers: List<Picks> = [[]]
  for term in terms {
    var longer = List<Picks>()
    for start in offers {
      for choice in 0..term.choices.size { longer.push(start + [choice]) }
    }

    offers = longer
  }

  offers
}

fn gain(card: Scorecard, picks: Picks, offer: Picks) -> Int {
  [0, 1, 2, 3].sum(t => card[t][picks[t]] - card[t][offer[t]])
}
