// How a side gives its points, and rules out what it can't do.
import calls { Edit, Seen }
import server/backend { Tx, User }
import server/private_rows { Private }
import ../share/ruling_out { Sheet, points_in, ruled_out_in, sheet_of }
import ../share/scoring { blank_card, covers, spread }
import ../share/terms { Term }
import ./access { points_of, ruled_out_by, seat_of }
import ./notices
import ./state { State }

// Points go by position, so `seen_terms` stops them from landing on terms that have been edited.
export mutation save(
  user: User,
  edit db: State,
  edit tx: Tx,
  id: Text,
  seen_terms: Seen<List<Term>>,
  change: Edit<Sheet>,
) -> Sheet {
  // This says exactly when points are taken, and that what's saved is what the side typed.
  spec shown = sheet_of(
    points_of(old db, id, user.id) else blank_card(seen_terms.value),
    ruled_out_by(old db, id, user.id),
  )
  claim succeeds
    == (seat_of(old db.negotiations, user, id) is some(:side(_))
      and (old db.negotiations).row(id) is some(was)
      and was.outcome is none
      and (old db.names).has(was.people.family.id)
      and (old db.names).has(was.people.nanny.id)
      and was.offers.is_empty()
      and seen_terms.value == was.agenda.terms
      and change.over(shown) returns typed
      and covers(points_in(typed), was.agenda.terms)
      and every row in typed {
        (any it in row { not it.is_ruled_out })
          and every it in row { it.points == 0 or not it.is_ruled_out }
      }
      and any row in points_in(typed) {
        any points in row { points != row[0] }
      })

  claim if succeeds {
    change.over(shown) returns typed
      and points_of(db, id, user.id) == points_in(typed)
      and ruled_out_by(db, id, user.id) == ruled_out_in(typed)
  }

  // No copy of them is left anywhere else, where another person might be shown it.
  claim identical(db, State { ..old db, scorecards: db.scorecards, ruled_out: db.ruled_out })
  claim every key: (Text, Text) {
    key == (id, user.id)
      or (identical(db.scorecards.row(key), (old db.scorecards).row(key))
        and identical(db.ruled_out.row(key), (old db.ruled_out).row(key)))
  }

  (place, side) = access.as_side(db, user, id)
  place.saved.check_open()
  if db.obstacle(place.saved) is some(:withdrawn(_)) {
    fail calls.invalid("This negotiation can't go on, since an invitation was withdrawn.")
  }

  if not place.saved.offers.is_empty() {
    fail calls.invalid("The first offer has been sent, so points can't be changed now.")
  }

  terms = place.saved.agenda.terms
  seen_terms.check_unchanged(terms, message: "Your agent has changed the terms. Please look again.")
  saved_card = access.own_points(db, place) else blank_card(terms)
  sheet = change.over(sheet_of(saved_card, access.own_ruled_out(db, place)))
  card = points_in(sheet)
  if not covers(card, terms) { fail calls.invalid("Give points to every choice.") }
  if sheet.find_where(row => row.all(it => it.is_ruled_out)) is some(t) {
    fail calls.invalid("Leave at least one choice of {terms[t].name} open.")
  }

  if sheet.any(row => row.any(it => it.is_ruled_out and it.points != 0)) {
    fail calls.invalid("A choice that you've ruled out has to have 0 points.")
  }

  if card.all(row => spread(row) == 0) {
    fail calls.invalid("Give more points to the choices that you prefer. So far they're all equal.")
  }

  is_last_to_score = db.scored_sides(id, place.saved) == [side.other()]
  if is_last_to_score {
    notices.tell(edit tx, place.saved.people.on(side.other()).id, id, :both_scored)
  }

  db.scorecards.put((id, user.id), Private(user.id, card))
  db.ruled_out.put((id, user.id), Private(user.id, ruled_out_in(sheet)))
  sheet
}
