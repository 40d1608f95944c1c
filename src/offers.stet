// How the sides send and accept offers, or give up. Each call names the offer that the person was
// looking at, so that a screen which is out of date can't answer one that they haven't read.
import calls { Seen }
import server/backend { Tx, User }
import server/members { Members }
import server/private_rows { Private }
import ../share/bargaining {
  Acceptance, Ending, Message, Offer, Picks, has_used_up_revisions, is_complete,
}
import ../share/ruling_out { Position, clashes }
import ./access { Place, ruled_out_by, seat_of, suggestions_for }
import ./negotiation { Negotiation, People }
import ./notices
import ./state { State, only_replaces }

const newer_offer = "A new offer has come in. Please read it first."

// `offer_number` says which offer the trades would replace.
pub data Suggestions { offer_number: Int, trades: List<Picks> }

export query suggestions(user: User, db: State, id: Text) -> Suggestions {
  claim succeeds == (seat_of(db.negotiations, user, id) is not none)
  claim if succeeds { result.trades == suggestions_for(db, user.id, id) }
  claim if succeeds { result.offer_number == db.negotiations.row(id)?.offers.size }

  place = access.place(db, user, id)
  Suggestions { offer_number: place.saved.offers.size, trades: access.suggestions(db, place) }
}

// `seen` is the number of the offer on the table, or 0 if there's none yet. `after_all` has the
// choices that the user had ruled out, and now says that they can do.
// allow(mass-assignment): `after_all` is only compared with what's saved.
export mutation send(
  user: User,
  edit db: State,
  edit tx: Tx,
  id: Text,
  seen: Seen<Int>,
  picks: Picks,
  message: Message,
  after_all: List<Position> = [],
) {
  // The store's rules would hold if every offer were refused, so this says exactly when one goes
  // through.
  spec is_suggestion = suggestions_for(old db, user.id, id).has(picks)
  claim succeeds
    == (seat_of(old db.negotiations, user, id) is some(:side(sender))
      and (old db.negotiations).row(id) is some(was)
      and was.outcome is none
      and (old tx.members).get(was.people.family.id)?.disabled != true
      and (old tx.members).get(was.people.nanny.id)?.disabled != true
      and (old db.scorecards).has((id, was.people.family.id))
      and (old db.scorecards).has((id, was.people.nanny.id))
      and seen.value == was.offers.size
      and is_complete(picks, was.agenda.terms)
      and was.offers.last()?.picks != picks
      and ticks_each(after_all, picks, ruled_out_by(old db, id, user.id))
      and (is_suggestion
        or was.offers.size < 3
        or was.offers[was.offers.size - 3..].any(it => it.sender != sender)))

  // Others are shown what's saved, so the mark has to be all that anyone's points add to it.
  claim if succeeds {
    (old db.negotiations).row(id) is some(was)
      and db.negotiations.row(id)?.offers is some(offers)
      and offers.size == seen.value + 1
      and offers[..seen.value] == was.offers
      and seat_of(old db.negotiations, user, id) is some(:side(sender))
      and offers[seen.value]
        == Offer { sender, picks, message, sent_at: old tx.now, was_suggested: is_suggestion }
      and only_commits(old db, db, id, user.id, Negotiation { ..was, offers })
  }

  claim if fails { identical(db, old db) }

  (place, side) = access.as_side(db, user, id)
  var saved = copy place.saved
  saved.check_open()
  check_not_on_hold(saved.people, tx.members)
  if db.scored_sides(id, saved).size < 2 {
    fail calls.invalid("Offers can begin once both sides have given their points.")
  }

  seen.check_unchanged(saved.offers.size, message: newer_offer)
  if not is_complete(picks, saved.agenda.terms) {
    fail calls.invalid("Pick one choice for every term.")
  }

  if saved.offers.last()?.picks == picks {
    fail calls.invalid("That's the same as the offer on the table. Change at least one term.")
  }

  // Only a trade that the sender was shown counts. If any offer that suited both did, the mark or
  // the refusal would answer a question about the other side's points.
  was_suggested = access.suggestions(db, place).has(picks)
  if has_used_up_revisions(saved.offers, side) and not was_suggested {
    fail calls.invalid("You've revised your offer twice. Send a suggestion, or wait for an answer.")
  }

  reopen(edit db, place, picks, after_all)
  saved.offers.push(Offer { sender: side, picks, message, sent_at: tx.now, was_suggested })
  db.negotiations.put(id, saved)
  notices.tell(edit tx, place.saved.people.on(side.other()).id, id, :offered)
}

// allow(mass-assignment): `after_all` is only compared with what's saved.
export mutation accept(
  user: User,
  edit db: State,
  edit tx: Tx,
  id: Text,
  offer_number: Int,
  after_all: List<Position> = [],
) {
  claim succeeds
    == (seat_of(old db.negotiations, user, id) is some(:side(receiver))
      and (old db.negotiations).row(id) is some(was)
      and was.outcome is none
      and (old tx.members).get(was.people.family.id)?.disabled != true
      and (old tx.members).get(was.people.nanny.id)?.disabled != true
      and offer_number == was.offers.size
      and was.offers.last() is some(offer)
      and offer.sender == receiver.other()
      and ticks_each(after_all, offer.picks, ruled_out_by(old db, id, user.id)))
  claim if succeeds {
    (old db.negotiations).row(id) is some(was)
      and seat_of(old db.negotiations, user, id) is some(:side(side))
      and only_commits(old db, db, id, user.id, Negotiation {
        ..was,
        outcome: :agreed(Acceptance { offer_number, side, at: old tx.now }),
      })
  }

  claim if fails { identical(db, old db) }

  (place, side) = access.as_side(db, user, id)
  var saved = copy place.saved
  saved.check_open()
  check_not_on_hold(saved.people, tx.members)
  saved.accept(side, offer_number, tx.now)
  reopen(edit db, place, saved.offers[offer_number - 1].picks, after_all)
  db.negotiations.put(id, saved)
  notices.tell_the_others(edit tx, place.saved.people, id, :agreed)
}

// Reopens the choices in `picks` that the user has ruled out, so long as they've ticked each one.
fn reopen(edit db: State, place: Place, picks: Picks, after_all: [Position]) {
  spec was = ruled_out_by(old db, place.id, place.user_id)
  claim succeeds == ticks_each(after_all, picks, was)
  claim if fails { identical(db, old db) }
  claim identical(db, State { ..old db, ruled_out: db.ruled_out })
  claim db.ruled_out.differs_only_at(old db.ruled_out, (place.id, place.user_id))
  claim if succeeds {
    db.ruled_out.row((place.id, place.user_id))?.owner == place.user_id
  }

  claim if succeeds {
    every it: Position {
      ruled_out_by(db, place.id, place.user_id).has(it)
        == (was.has(it) and picks.get(it.term) != it.choice)
    }
  }

  ruled_out = access.own_ruled_out(db, place)
  if clashes(picks, ruled_out).first_where(it => not after_all.has(it)) is some(unticked) {
    fail calls.invalid("You've ruled out {unticked.label(place.saved.agenda.terms)}.")
  }

  remaining = ruled_out.filter(it => picks.get(it.term) != it.choice)
  db.ruled_out.put((place.id, place.user_id), Private(place.user_id, remaining))
}

fn check_not_on_hold(people: People, accounts: Members) {
  if accounts.get(people.family.id)?.disabled == true
      or accounts.get(people.nanny.id)?.disabled == true {
    fail calls.invalid("This negotiation is on hold.")
  }
}

// A side walks away, or the agent closes it.
export mutation end(
  user: User,
  edit db: State,
  edit tx: Tx,
  id: Text,
  seen: Seen<Int>,
  reason: Message,
) {
  claim succeeds
    == (seat_of(old db.negotiations, user, id) is not none
      and (old db.negotiations).row(id) is some(was)
      and was.outcome is none
      and seen.value == was.offers.size)
  claim if succeeds {
    (old db.negotiations).row(id) is some(was)
      and seat_of(old db.negotiations, user, id) is some(seat)
      and only_replaces(old db, db, id, Negotiation {
        ..was,
        outcome: :ended(Ending { by: seat, reason, at: old tx.now }),
      })
  }

  place = access.place(db, user, id)
  var saved = copy place.saved
  saved.check_open()
  seen.check_unchanged(saved.offers.size, message: newer_offer)
  saved.outcome = :ended(Ending { by: place.seat, reason, at: tx.now })
  db.negotiations.put(id, saved)
  notices.tell_the_others(edit tx, place.saved.people, id, :ended)
}

// ## What the claims are written in

// Whether `after_all` has each choice of the offer that's ruled out.
spec fn ticks_each(after_all: [Position], picks: [Int], ruled_out: [Position]) -> Bool {
  every it in ruled_out { picks.get(it.term) != it.choice or after_all.has(it) }
}

// Whether all that has changed is this negotiation's row, which is now `saved`, and that the user
// has reopened just the choices of its latest offer.
spec fn only_commits(
  before: State,
  after: State,
  id: Str,
  user_id: Str,
  saved: Negotiation,
) -> Bool {
  only_replaces(State { ..before, ruled_out: after.ruled_out }, after, id, saved)
    and after.ruled_out.differs_only_at(before.ruled_out, (id, user_id))
    and saved.offers.last() is some(offer)
    and every it: Position {
      ruled_out_by(after, id, user_id).has(it)
        == (ruled_out_by(before, id, user_id).has(it) and offer.picks.get(it.term) != it.choice)
    }
}
