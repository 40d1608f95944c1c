// What a side's points screen starts from, in a negotiation that was started from an earlier one.
// It's worked out each time that it's asked for, and is never saved, so it counts for nothing.
import server/backend { User }
import ../share/ruling_out { Rating, Sheet, sheet_of }
import ../share/terms { Choice, Term }
import ./access { Place, is_place_of, points_of, ruled_out_by }
import ./state { State }
import ./wording { as_it_reads }

pub data Prefill {
  title: Text,                   // the earlier negotiation's
  ratings: List<List<Rating?>>,  // as `ratings[term][choice]`, with none for a choice that's new
}

// Returns none if the screen should be blank, or should show what the user has saved.
pub fn offered(db: State, user: User, mine: Place) -> Prefill? {
  claim if is_place_of(mine, db.negotiations, user) { is_prefill_for(result, db, user.id, mine.id) }

  earlier = try access.earlier_place(db, user, mine)
  if access.own_points(db, mine) is not none { return none }
  sheet = sheet_of(try access.own_points(db, earlier), access.own_ruled_out(db, earlier))
  ratings = carry_over(sheet, earlier.saved.agenda.terms, mine.saved.agenda.terms)
  if ratings.all(row => row.all(rating => rating is none)) { return none }
  Prefill { title: earlier.saved.agenda.title, ratings }
}

// A choice's id survives its being retyped, and its position may change, so neither identifies it.
data Wording { term: Text, choice: Text }

fn wordings(terms: [Term]) -> List<List<Wording>> {
  claim result.size == terms.size and every t, term in terms {
    result[t].size == term.choices.size and every c, choice in term.choices {
      result[t][c] == Wording { term: as_it_reads(term.name), choice: as_it_reads(choice.text) }
    }
  }

  terms.map(term => {
    name = as_it_reads(term.name)
    term.choices.map(choice => Wording { term: name, choice: as_it_reads(choice.text) })
  })
}

// Gives each choice of `terms` the rating that `sheet` has for the same choice of `earlier_terms`.
fn carry_over(sheet: Sheet, earlier_terms: [Term], terms: [Term]) -> List<List<Rating?>> {
  claim is_carried_over(result, sheet, earlier_terms, terms)

  earlier = wordings(earlier_terms)
  wordings(terms).map(row => row.map(wording => rating_for(wording, earlier, sheet)))
}

fn rating_for(wording: Wording, earlier: [List<Wording>], sheet: Sheet) -> Rating? {
  claim if result is some(rating) {
    any t, row in earlier {
      any c, other in row { other == wording and sheet.get(t)?.get(c) == rating }
    }
  } else {
    every row in earlier {
      every other in row { other != wording }
    }
  }

  for t, row in earlier {
    if row.find(wording) is some(c) { return sheet[t][c] }
  }

  none
}

// ## What the claims are written in

// Whether that's just what the user's points screen in the negotiation `id` should start from.
pub spec fn is_prefill_for(found: Prefill?, db: State, user_id: Str, id: Str) -> Bool {
  saved = db.negotiations.row(id) else return found is none
  earlier_id = saved.started_from else return found is none
  earlier = db.negotiations.row(earlier_id) else return found is none
  card = points_of(db, earlier_id, user_id) else return found is none
  is_on_same_side = (saved.people.family.id == user_id and earlier.people.family.id == user_id)
    or (saved.people.nanny.id == user_id and earlier.people.nanny.id == user_id)
  if not is_on_same_side or points_of(db, id, user_id) is not none { return found is none }

  (earlier_terms, terms) = (earlier.agenda.terms, saved.agenda.terms)
  has_match = any term in terms {
    any choice in term.choices { was_listed(term, choice, earlier_terms) }
  }

  prefill = found else return not has_match
  sheet = sheet_of(card, ruled_out_by(db, earlier_id, user_id))
  has_match
    and prefill.title == earlier.agenda.title
    and is_carried_over(prefill.ratings, sheet, earlier_terms, terms)
}

// Whether each choice has the rating of an earlier one that reads the same, or none if none does.
spec fn is_carried_over(
  ratings: List<List<Rating?>>,
  sheet: Sheet,
  earlier_terms: [Term],
  terms: [Term],
) -> Bool {
  ratings.size == terms.size and every t, term in terms {
    ratings[t].size == term.choices.size and every c, choice in term.choices {
      if ratings[t][c] is some(rating) {
        any u, earlier in earlier_terms {
          any d, other in earlier.choices {
            reads_same(term, choice, earlier, other) and sheet.get(u)?.get(d) == rating
          }
        }
      } else {
        not was_listed(term, choice, earlier_terms)
      }
    }
  }
}

spec fn was_listed(term: Term, choice: Choice, earlier_terms: [Term]) -> Bool {
  any earlier in earlier_terms {
    any other in earlier.choices { reads_same(term, choice, earlier, other) }
  }
}

spec fn reads_same(term: Term, choice: Choice, earlier: Term, other: Choice) -> Bool {
  as_it_reads(term.name) == as_it_reads(earlier.name)
    and as_it_reads(choice.text) == as_it_reads(other.text)
}
