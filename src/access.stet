// Who may see and do what. Queries and mutations get their rows from these functions, and don't
// test the user themselves.
import calls
import server/backend { User }
import server/members { Member }
import server/private_rows
import ../share/bargaining { Picks, is_complete }
import ../share/ruling_out { Position, RuledOut }
import ../share/scoring { Scorecard }
import ../share/sides { Seat, Side }
import ../share/terms { Term }
import ./negotiation { Negotiation }
import ./roles { Role }
import ./state { Negotiations, State }
import ./trades { Preferences }

// A negotiation, and the seat that the user has in it. Only this module can make one.
pub check Place {
  pub readonly id: Text,
  pub readonly user_id: Text,
  pub readonly saved: Negotiation,
  pub readonly seat: Seat,
}

// An admin can stand in for any agent. An agent who has been demoted loses their seats.
fn seat_in(saved: Negotiation, user_id: Str, rank: Int) -> Seat? {
  if saved.people.side_of(user_id) is some(side) { return :side(side) }
  is_its_agent = saved.people.agent.id == user_id and rank >= Role.agent.rank()
  if is_its_agent or rank >= Role.admin.rank() { :agent } else { none }
}

// For a job, which has no `User` to get a Place for.
pub fn has_seat(db: State, member: Member, id: Str) -> Bool {
  claim result == (seat_for(db.negotiations, member.id, member.role, id) is not none)

  db.negotiations.get(id) is some(saved) and seat_in(saved, member.id, member.role) is not none
}

// Every negotiation that the user may see.
pub fn places(negotiations: Negotiations, user: User) -> List<Place> {
  claim every found in result { is_place_of(found, negotiations, user) }
  claim every id: Text {
    if seat_of(negotiations, user, id) is not none {
      any found in result { found.id == id }
    }
  }

  ids = if user.role >= Role.admin.rank() {
    negotiations.all().keys()
  } else {
    negotiations.all_with_key(it => it.participant, user.id).keys()
  }

  ids.filter_map(id => find_place(negotiations, user, id))
}

// A stranger gets the same answer whether or not the negotiation exists.
pub fn place(db: State, user: User, id: Str) -> Place {
  claim succeeds == (seat_of(db.negotiations, user, id) is not none)
  claim if succeeds {
    result.id == id and is_place_of(result, db.negotiations, user)
  }

  find_place(db.negotiations, user, id)
    else fail calls.not_found("You have no negotiation at this address.")
}

pub fn as_agent(db: State, user: User, id: Str) -> Place {
  claim succeeds == (seat_of(db.negotiations, user, id) is some(:agent))
  claim if succeeds {
    result.id == id and is_place_of(result, db.negotiations, user)
  }

  found = place(db, user, id)
  if found.seat is not :agent { fail calls.forbidden("Only the agent can do that.") }
  found
}

pub fn as_side(db: State, user: User, id: Str) -> (Place, Side) {
  claim succeeds == (seat_of(db.negotiations, user, id) is some(:side(_)))
  claim if succeeds {
    (found, side) = result
    found.id == id and is_place_of(found, db.negotiations, user) and found.seat == :side(side)
  }

  found = place(db, user, id)
  side = found.seat.on_side() else fail calls.forbidden("Only the family or the nanny can do that.")
  (found, side)
}

// The user's place in the negotiation that theirs was started from, if they were on the same side
// there. The agent may have chosen other people this time, who mustn't learn of the earlier one.
pub fn earlier_place(db: State, user: User, mine: Place) -> Place? {
  side = try mine.seat.on_side()
  earlier = try find_place(db.negotiations, user, try mine.saved.started_from)
  if earlier.seat == :side(side) { earlier } else { none }
}

fn find_place(negotiations: Negotiations, user: User, id: Str) -> Place? {
  saved = try negotiations.get(id)
  seat = try seat_in(saved, user.id, user.role)
  Place { id, user_id: user.id, saved, seat }
}

// Returns none if the user hasn't given any.
pub fn own_points(db: State, mine: Place) -> Scorecard? {
  claim result == points_of(db, mine.id, mine.user_id)

  read_points(db, mine.id, mine.user_id)
}

pub fn own_ruled_out(db: State, mine: Place) -> RuledOut {
  claim result == ruled_out_by(db, mine.id, mine.user_id)

  read_ruled_out(db, mine.id, mine.user_id)
}

// The names of the terms that have no choice which is open to both sides. A side gets none, since
// it could use them to find the other's limits.
pub fn deadlocks(db: State, mine: Place) -> List<Text> {
  claim if db.negotiations.row(mine.id) == mine.saved {
    result == deadlocks_for(db, mine.seat, mine.id)
  }

  saved = mine.saved
  if mine.seat is not :agent or saved.outcome is not none or db.obstacle(saved) is not none {
    return []
  }

  // A side leaves a choice of every term open, so there are none until both have saved.
  family = read_ruled_out(db, mine.id, saved.people.family.id)
  nanny = read_ruled_out(db, mine.id, saved.people.nanny.id)
  var names = List<Text>()
  for t, term in saved.agenda.terms {
    invariant names == closed_terms(saved.agenda.terms[..t], family, nanny)

    if not has_open_choice(term, t, family, nanny) { names.push(term.name) }
  }

  names
}

fn has_open_choice(term: Term, t: Int, family: [Position], nanny: [Position]) -> Bool {
  for choice in 0..term.choices.size {
    position = Position { term: t, choice }
    if not family.has(position) and not nanny.has(position) { return true }
  }

  false
}

// The trades on the offer on the table. This is the only way that one person's points affect what
// another is shown, or that what one side has ruled out affects the other. The agent gets none.
pub fn suggestions(db: State, mine: Place) -> List<Picks> {
  claim if mine.seat is :agent { result.is_empty() }

  side = mine.seat.on_side() else return []
  if mine.saved.outcome is not none { return [] }
  offer = mine.saved.offers.last() else return []
  theirs = read_preferences(db, mine.id, mine.saved.people.on(side.other()).id) else return []
  own = read_preferences(db, mine.id, mine.user_id) else return []
  trades.suggest(mine.saved.agenda.terms, offer.picks, own, theirs)
}

// These three read anyone's rows, so src/main.stet only lets the functions above call them.
fn read_preferences(db: State, id: Str, owner: Str) -> Preferences? {
  Preferences { card: try read_points(db, id, owner), ruled_out: read_ruled_out(db, id, owner) }
}

fn read_points(db: State, id: Str, owner: Str) -> Scorecard? {
  stored = try db.scorecards.get((id, owner))
  copy try stored.read(private_rows.read_as(owner))
}

fn read_ruled_out(db: State, id: Str, owner: Str) -> RuledOut {
  stored = db.ruled_out.get((id, owner)) else return []
  copy stored.read(private_rows.read_as(owner)) else []
}

// ## What the claims are written in

// Who has which seat, as NOTES.md gives it. This shares nothing with `seat_in`, which it checks.
pub spec fn seat_for(negotiations: Negotiations, user_id: Str, rank: Int, id: Str) -> Seat? {
  people = try negotiations.row(id)?.people
  if user_id == people.family.id { return :side(:family) }
  if user_id == people.nanny.id { return :side(:nanny) }
  if rank >= Role.admin.rank() { return :agent }
  if rank >= Role.agent.rank() and user_id == people.agent.id { return :agent }
  none
}

pub spec fn seat_of(negotiations: Negotiations, user: User, id: Str) -> Seat? {
  seat_for(negotiations, user.id, user.role, id)
}

pub spec fn is_place_of(found: Place, negotiations: Negotiations, user: User) -> Bool {
  found.user_id == user.id
    and negotiations.row(found.id) == found.saved
    and seat_of(negotiations, user, found.id) == found.seat
}

// The points that someone has given in a negotiation.
pub spec fn points_of(db: State, id: Str, owner: Str) -> Scorecard? {
  claim if result is some(card) {
    card.size <= Size.max_items() and every row in card { row.size <= Size.max_items() }
  }

  stored = try db.scorecards.row((id, owner))
  copy try stored.read(private_rows.read_as(owner))
}

// The choices that someone has ruled out in a negotiation.
pub spec fn ruled_out_by(db: State, id: Str, owner: Str) -> RuledOut {
  stored = db.ruled_out.row((id, owner)) else return []
  copy stored.read(private_rows.read_as(owner)) else []
}

pub spec fn preferences_of(db: State, id: Str, owner: Str) -> Preferences? {
  Preferences { card: try points_of(db, id, owner), ruled_out: ruled_out_by(db, id, owner) }
}

// All that someone in this seat should be told of the terms that no deal can settle: nothing,
// unless they're the agency of an open negotiation that nothing else is stopping.
pub spec fn deadlocks_for(db: State, seat: Seat?, id: Str) -> List<Text> {
  saved = db.negotiations.row(id) else return []
  if seat is not some(:agent) or saved.outcome is not none or db.obstacle(saved) is not none {
    return []
  }

  family = ruled_out_by(db, id, saved.people.family.id)
  nanny = ruled_out_by(db, id, saved.people.nanny.id)
  closed_terms(saved.agenda.terms, family, nanny)
}

// The names of the terms whose every choice one side or the other has ruled out.
spec fn closed_terms(terms: [Term], family: [Position], nanny: [Position]) -> List<Text> {
  last = terms.last() else return []
  term = terms.size - 1
  is_closed = every choice in 0..last.choices.size {
    family.has(Position { term, choice }) or nanny.has(Position { term, choice })
  }

  earlier = closed_terms(terms[..term], family, nanny)
  if is_closed { earlier + [Text(last.name)] } else { earlier }
}

// All that a user should be sent as suggestions: nothing, unless they're a side in an open
// negotiation, and then what the search finds from the latest offer and the two sides' saved
// preferences.
pub spec fn suggestions_for(db: State, user_id: Str, id: Str) -> List<Picks> {
  saved = db.negotiations.row(id) else return []
  (family, nanny) = (saved.people.family.id, saved.people.nanny.id)
  if (user_id != family and user_id != nanny) or saved.outcome is not none { return [] }
  offer = saved.offers.last() else return []
  mine = preferences_of(db, id, user_id) else return []
  theirs = preferences_of(db, id, if user_id == family { nanny } else { family }) else return []
  if not is_complete(offer.picks, saved.agenda.terms) { return [] }  // No such offer is ever saved.
  trades.suggest(saved.agenda.terms, offer.picks, mine, theirs)
}
