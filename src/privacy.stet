// Proves that the queries give away nobody's *ratings*, which are their points and what they've
// ruled out, and no negotiation to a stranger. Nothing calls this code. Each function asks a query,
// changes what's secret, and asks again, and its claim is that the two answers are the same.
// src/private_writes.stet does that for the mutations.
import server/backend { User }
import server/private_rows { Private }
import ../share/bargaining { is_complete }
import ../share/sides { Seat }
import ./access { deadlocks_for, preferences_of, ruled_out_by, seat_of, suggestions_for }
import ./agendas
import ./negotiations
import ./offers
import ./state { State }
import ./trades { Preferences, prefer_the_same, suggest }

// Other points for `owner` to have given in the negotiation `id`, and other choices to have ruled
// out.
pub data Swap { id: Text, owner: Text, secret: Preferences }

// That someone has given points is no secret, so only points that are there get swapped.
pub fn Swap.is_hidden_from(self, user: User, db: State) -> Bool {
  @owner != user.id and db.scorecards.has((@id, @owner))
}

pub fn Swap.apply(self, edit db: State) {
  claim identical(db.negotiations, old db.negotiations)
  claim preferences_of(db, @id, @owner) == @secret
  claim every other: Text {
    other == @owner or preferences_of(db, @id, other) == preferences_of(old db, @id, other)
  }

  db.scorecards.put((@id, @owner), Private(@owner, @secret.card))
  db.ruled_out.put((@id, @owner), Private(@owner, @secret.ruled_out))
}

// A refusal could give something away too.
type Answer<T, E> = replied(T) | refused(E)

fn answer<T, E>(ask: fn() -> T fails E) -> Answer<T, E> {
  :replied(ask() catch refusal { return :refused(refusal) })
}

// The agency's notice is all that the list and the details may give away.
spec fn Swap.notice(self, user: User, db: State) -> List<Text> {
  deadlocks_for(db, seat_of(db.negotiations, user, @id), @id)
}

// The notice never depends on points, and is empty for anyone but the agency.
pub fn notice_hides_points(edit db: State, user: User, swap: Swap) -> ProofOnly<Bool>
    fails nothing {
  claim result

  spec notice = swap.notice(user, db)
  spec is_agency = seat_of(db.negotiations, user, swap.id) is some(:agent)
  spec only_swaps_points = swap.secret.ruled_out == ruled_out_by(db, swap.id, swap.owner)
  swap.apply(edit db)
  proof_only(
    (is_agency or notice.is_empty())
      and if only_swaps_points or not is_agency { swap.notice(user, db) == notice }
  )
}

pub fn list_hides_ratings(edit db: State, user: User, swap: Swap) -> ProofOnly<Bool> fails nothing {
  claim result

  if not swap.is_hidden_from(user, db) { return proof_only(true) }
  before = answer(() => negotiations.list(user, db))
  spec notice = swap.notice(user, db)
  swap.apply(edit db)
  prove every id: Text {
    every seat: Seat? {
      id == swap.id or deadlocks_for(db, seat, id) == deadlocks_for(old db, seat, id)
    }
  }

  after = answer(() => negotiations.list(user, db))
  proof_only(if swap.notice(user, db) == notice { identical(before, after) })
}

pub fn detail_hides_ratings(edit db: State, user: User, asked: Text, swap: Swap) -> ProofOnly<Bool>
    fails nothing {
  claim result

  if not swap.is_hidden_from(user, db) { return proof_only(true) }
  before = answer(() => negotiations.one(user, db, asked))
  spec notice = swap.notice(user, db)
  swap.apply(edit db)
  after = answer(() => negotiations.one(user, db, asked))

  // The proof is quicker if it takes what's filled in by itself.
  prove if before is :replied(was) and after is :replied(now) {
    identical(was.prefill, now.prefill)
  }

  proof_only(if swap.notice(user, db) == notice { identical(before, after) })
}

pub fn terms_hide_ratings(edit db: State, user: User, asked: Text?, swap: Swap) -> ProofOnly<Bool>
    fails nothing {
  claim result

  if not swap.is_hidden_from(user, db) { return proof_only(true) }
  before = answer(() => agendas.terms_of(user, db, asked))
  swap.apply(edit db)
  after = answer(() => agendas.terms_of(user, db, asked))
  proof_only(identical(before, after))
}

// Ratings only affect the suggestions of their own negotiation, and only for its two sides.
pub fn suggestions_hide_ratings(
  edit db: State,
  user: User,
  asked: Text,
  swap: Swap,
) -> ProofOnly<Bool> fails nothing {
  claim result

  is_a_side = db.negotiations.get(swap.id) is some(saved)
    and (saved.people.family.id == user.id or saved.people.nanny.id == user.id)
  if not swap.is_hidden_from(user, db) or (is_a_side and asked == swap.id) {
    return proof_only(true)
  }

  before = answer(() => offers.suggestions(user, db, asked))
  swap.apply(edit db)
  after = answer(() => offers.suggestions(user, db, asked))
  proof_only(identical(before, after))
}

// A side's suggestions say which of its better offers the other side prefers too and can do, and
// nothing more.
pub fn suggestions_show_only_what_suits_both(
  edit db: State,
  user: User,
  first: Swap,
  secret: Preferences,
) -> ProofOnly<Bool> fails nothing {
  claim result

  second = Swap { ..first, secret }
  if not first.is_hidden_from(user, db) or not first.looks_like(second, user, db) {
    return proof_only(true)
  }

  first.apply(edit db)
  spec first_trades = suggestions_for(db, user.id, first.id)
  before = answer(() => offers.suggestions(user, db, first.id))
  second.apply(edit db)
  prove first_trades == suggestions_for(db, user.id, first.id)
  after = answer(() => offers.suggestions(user, db, first.id))
  proof_only(identical(before, after))
}

// Whether the two agree about each change to the offer on the table that the user prefers.
pub fn Swap.looks_like(self, other: Swap, user: User, db: State) -> Bool {
  claim if result
      and db.negotiations.row(@id) is some(saved)
      and saved.offers.last() is some(offer)
      and preferences_of(db, @id, user.id) is some(mine)
      and seat_of(db.negotiations, user, @id) is not none {
    is_complete(offer.picks, saved.agenda.terms)
      and suggest(saved.agenda.terms, offer.picks, mine, @secret)
        == suggest(saved.agenda.terms, offer.picks, mine, other.secret)
  }

  // If this were false too often, the proofs that call it would say nothing.
  claim result
    or (db.negotiations.row(@id) is some(saved)
      and saved.offers.last() is some(offer)
      and preferences_of(db, @id, user.id) is some(mine)
      and not prefer_the_same(saved.agenda.terms, offer.picks, mine, @secret, other.secret))

  place = access.place(db, user, @id) catch _ { return true }
  offer = place.saved.offers.last() else return true
  card = access.own_points(db, place) else return true
  mine = Preferences { card, ruled_out: access.own_ruled_out(db, place) }
  prefer_the_same(place.saved.agenda.terms, offer.picks, mine, @secret, other.secret)
}

// Someone with no seat in a negotiation gets the same answers as if it didn't exist, whether they
// ask about that one or one that was started from it. That their list leaves it out is claimed by
// `negotiations.list`.
pub fn queries_hide_negotiations(
  edit db: State,
  user: User,
  asked: Text,
  id: Text,
) -> ProofOnly<Bool> fails nothing {
  claim result

  spec is_stranger = seat_of(db.negotiations, user, id) is none
  before = (
    answer(() => negotiations.one(user, db, asked)),
    answer(() => offers.suggestions(user, db, asked)),
    answer(() => agendas.terms_of(user, db, asked)),
  )
  db.negotiations.remove(id)
  after = (
    answer(() => negotiations.one(user, db, asked)),
    answer(() => offers.suggestions(user, db, asked)),
    answer(() => agendas.terms_of(user, db, asked)),
  )
  proof_only(if is_stranger { identical(before, after) })
}
