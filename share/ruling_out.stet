// The choices that a side can't do. Any other is "open" to that side.
import json { Json }
import ./bargaining { Picks }
import ./scoring { Points, Scorecard }
import ./terms { Term, choice_label }

// One choice of one term, by their positions in the agenda.
pub data Position { term: Int, choice: Int }

pub Position is Json

pub fn Position.label(self, terms: [Term]) -> Text {
  choice_label(terms[@term].name, terms[@term].choices[@choice].text)
}

// The choices of an offer, in the order of the terms.
pub fn positions_of(picks: [Int]) -> List<Position> {
  List.filled_by(picks.size, term => Position { term, choice: picks[term] })
}

pub type RuledOut = List<Position>

// Whether an offer has none of these choices.
pub fn avoids(picks: [Int], ruled_out: [Position]) -> Bool {
  // The rules and the code both call this, so only this claim would notice a mistake in it.
  claim result
    == every term in 0..picks.size { not ruled_out.has(Position { term, choice: picks[term] }) }

  ruled_out.all(it => picks.get(it.term) != it.choice)
}

// The choices of an offer that are ruled out, in the order of the terms.
pub fn clashes(picks: [Int], ruled_out: [Position]) -> List<Position> {
  positions_of(picks).filter(it => ruled_out.has(it))
}

// What a side's next offer starts from. It keeps each choice of the offer on the table, if there is
// one, that's open to the side, and has the side's best open choice for every other term.
pub fn starting_picks(card: Scorecard, ruled_out: [Position], on_table: [Int] = []) -> Picks {
  claim avoids(result, ruled_out)

  List.filled_by(card.size, term => {
    open = List
      .filled_by(card[term].size, choice => choice)
      .filter(choice => not ruled_out.has(Position { term, choice }))
    if on_table.get(term) is some(pick) and open.has(pick) { return pick }
    open.max_by(choice => card[term][choice]) else panic("every term keeps an open choice")
  })
}

expect starting_picks([[0, 7, 7], [0, 0, 0]], [Position { term: 1, choice: 0 }]) == [1, 1]
expect starting_picks([[0, 7, 9], [0, 3, 5]], [Position { term: 1, choice: 0 }], [0, 0]) == [0, 2]

// What a side says about one choice on the points screen.
pub data Rating { points: Points, is_ruled_out: Bool }

// The points screen's form, as `sheet[term][choice]`. A choice's points and its box are kept
// together, so that edits from two tabs can't be merged into points for what's ruled out.
pub type Sheet = List<List<Rating>>

pub fn sheet_of(card: Scorecard, ruled_out: [Position]) -> Sheet {
  List.filled_by(card.size, term => {
    List.filled_by(card[term].size, choice => Rating {
      points: card[term][choice],
      is_ruled_out: ruled_out.has(Position { term, choice }),
    })
  })
}

pub fn points_in(sheet: Sheet) -> Scorecard {
  // The claims on saving call this too, so only this one would notice a mistake in it.
  claim result.size == sheet.size and every t, row in sheet {
    result[t].size == row.size and every c, rating in row { result[t][c] == rating.points }
  }

  sheet.map(row => row.map(rating => rating.points))
}

pub fn ruled_out_in(sheet: Sheet) -> RuledOut {
  claim every it: Position {
    result.has(it) == (sheet.get(it.term)?.get(it.choice)?.is_ruled_out == true)
  }

  var ruled_out = RuledOut()
  for term, row in sheet {
    for choice, rating in row {
      if rating.is_ruled_out { ruled_out.push(Position { term, choice }) }
    }
  }

  ruled_out
}
