// How a side gives its points.
import calls { Edit, Seen }
import server/backend { Tx, User }
import server/private_rows { Private }
import ../share/scoring { Scorecard, blank_card, covers, spread }
import ../share/terms { Term }
import ./access { points_of, seat_of }
import ./notices
import ./state { State }

// Points go by position, so `seen_terms` stops them from landing on terms that have been edited.
export mutation save(
  user: User,
  edit db: State,
  edit tx: Tx,
  id: Text,
  seen_terms: Seen<List<Term>>,
  change: Edit<Scorecard>,
) -> Scorecard {
  // This says exactly when points are taken, and that what's saved is what the side typed.
  spec shown = points_of(old db, id, user.id) else blank_card(seen_terms.value)
  claim succeeds
    == (seat_of(old db.negotiations, user, id) is some(:side(_))
      and (old db.negotiations).row(id) is some(was)
      and was.outcome is none
      and (old db.names).has(was.people.family.id)
      and (old db.names).has(was.people.nanny.id)
      and was.offers.is_empty()
      and seen_terms.value == was.agenda.terms
      and change.over(shown) returns typed
      and covers(typed, was.agenda.terms)
      and any row in typed {
        any points in row { points != row[0] }
      })

  claim if succeeds {
    change.over(shown) returns typed and points_of(db, id, user.id) == typed
  }

  // No copy of them is left anywhere else, where another person might be shown it.
  claim identical(db, State { ..old db, scorecards: db.scorecards })
  claim every key: (Text, Text) {
    key == (id, user.id) or identical(db.scorecards.row(key), (old db.scorecards).row(key))
  }

  (place, side) = access.as_side(db, user, id)
  place.saved.check_open()
  if db.obstacle(place.saved) is some(:withdrawn(_)) {
    fail calls.invalid("This negotiation can't go on, since an invitation was withdrawn.")
  }

  if not place.saved.offers.is_empty() {
    fail calls.invalid("The first offer has been sent, so points can't be changed now.")
  }

  terms = place.saved.agenda.terms
  seen_terms.check_unchanged(terms, message: "Your agent has changed the terms. Please look again.")
  card = change.over(access.own_points(db, place) else blank_card(terms))
  if not covers(card, terms) { fail calls.invalid("Give points to every choice.") }
  if card.all(row => spread(row) == 0) {
    fail calls.invalid("Give more points to the choices that you prefer. So far they're all equal.")
  }

  is_last_to_score = db.scored_sides(id, place.saved) == [side.other()]
  if is_last_to_score {
    notices.tell(edit tx, place.saved.people.on(side.other()).id, id, :both_scored)
  }

  db.scorecards.put((id, user.id), Private(user.id, card))
  card
}
