// What a side's points screen starts from, in a negotiation that was started from an earlier one.
// It's worked out each time that it's asked for, and is never saved, so it counts for nothing.
import server/backend { User }
import ../share/ruling_out { Rating, Sheet, sheet_of }
import ../share/terms { Term }
import ./access { Place }
import ./agendas { as_it_reads }
import ./state { State }

pub data Prefill {
  title: Text,                   // the earlier negotiation's
  ratings: List<List<Rating?>>,  // as `ratings[term][choice]`, with none for a choice that's new
}

// Returns none if the screen should be blank, or should show what the user has saved.
pub fn offered(db: State, user: User, mine: Place) -> Prefill? {
  earlier = try access.earlier_place(db, user, mine)
  if access.own_points(db, mine) is not none { return none }
  sheet = sheet_of(try access.own_points(db, earlier), access.own_ruled_out(db, earlier))
  ratings = carry_over(sheet, earlier.saved.agenda.terms, mine.saved.agenda.terms)
  if ratings.all(row => row.all(rating => rating is none)) { return none }
  Prefill { title: earlier.saved.agenda.title, ratings }
}

// A choice's id survives its being retyped, and its position may change, so neither identifies it.
data Wording { term: Text, choice: Text }

fn wordings(terms: [Term]) -> List<List<Wording>> {
  terms.map(term => {
    name = as_it_reads(term.name)
    term.choices.map(choice => Wording { term: name, choice: as_it_reads(choice.text) })
  })
}

// Gives each choice of `terms` the rating that `sheet` has for the same choice of `earlier_terms`.
fn carry_over(sheet: Sheet, earlier_terms: [Term], terms: [Term]) -> List<List<Rating?>> {
  earlier = wordings(earlier_terms)
  wordings(terms).map(row => row.map(wording => rating_for(wording, earlier, sheet)))
}

fn rating_for(wording: Wording, earlier: [List<Wording>], sheet: Sheet) -> Rating? {
  for t, row in earlier {
    if row.find(wording) is some(c) { return sheet[t][c] }
  }

  none
}
