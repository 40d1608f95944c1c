// Proves that the mutations give away nobody's *ratings*, which are their points and what they've
// ruled out, and no negotiation to a stranger, as src/privacy.stet does for the queries. Nothing
// calls this code.
import calls { CallError, Edit, Seen }
import error
import server/backend { Staff, Tx, User }
import ../share/bargaining { Message, Picks }
import ../share/ruling_out { Position, Sheet }
import ../share/terms { Agenda, Term }
import ./access { seat_of, suggestions_for }
import ./agendas
import ./negotiation { Negotiation }
import ./offers
import ./points
import ./privacy { Swap }
import ./state { State }
import ./trades { Preferences }

// Each mutation that acts on a negotiation, with its arguments. Add a case for each new one.
pub type Write =
  | revise(change: Edit<Agenda>)
  | save(seen_terms: Seen<List<Term>>, change: Edit<Sheet>)
  | send(seen: Seen<Int>, picks: Picks, message: Message, after_all: List<Position>)
  | accept(offer_number: Int, after_all: List<Position>)
  | end(seen: Seen<Int>, reason: Message)

type Reply = done | agenda(Agenda) | sheet(Sheet) | refused(CallError) | failed(error.Error)

fn reply_to(write: Write, user: User, edit db: State, edit tx: Tx, id: Text) -> Reply
    fails nothing {
  {
    match write {
      :revise(change) => return :agenda(agendas.revise(user, edit db, id, change))
      :save(seen_terms, change) =>
        return :sheet(points.save(user, edit db, edit tx, id, seen_terms, change))
      :send(seen, picks, message, after_all) =>
        offers.send(user, edit db, edit tx, id, seen, picks, message, after_all)
      :accept(offer_number, after_all) =>
        offers.accept(user, edit db, edit tx, id, offer_number, after_all)
      :end(seen, reason) => offers.end(user, edit db, edit tx, id, seen, reason)
    }
  } catch failure {
    return match failure {
      CallError(refusal) => :refused(refusal)
      error.Error(fault) => :failed(fault)
    }
  }

  :done
}

// The reply to a write, and the negotiation as the write leaves it.
data Effect { reply: Reply, saved: Negotiation? }

fn effect_of(write: Write, user: User, db: State, tx: Tx, id: Text) -> Effect {
  var trial_db = copy db, trial_tx = copy tx

  // allow(lost-edit): It's a dry run.
  reply = reply_to(write, user, edit trial_db, edit trial_tx, id)
  Effect { reply, saved: trial_db.negotiations.get(id) }
}

// Apart from an offer, a write has the same effect whatever someone else's ratings are.
pub fn writes_hide_ratings(
  edit db: State,
  tx: Tx,
  user: User,
  id: Text,
  write: Write,
  swap: Swap,
) -> ProofOnly<Bool> fails nothing {
  claim result

  if not swap.is_hidden_from(user, db) or write is :send(_, _, _, _) { return proof_only(true) }
  before = effect_of(write, user, db, tx, id)
  swap.apply(edit db)
  after = effect_of(write, user, db, tx, id)

  // The proof is quicker if it takes one kind of write at a time.
  prove if write is :revise(_) { identical(before, after) }
  prove if write is :save(_, _) { identical(before, after) }
  prove if write is :accept(_, _) { identical(before, after) }
  prove if write is :end(_, _) { identical(before, after) }
  proof_only(identical(before, after))
}

// An offer's effect depends on their ratings only as far as its sender's suggestions do.
pub fn offers_show_only_what_suits_both(
  edit db: State,
  tx: Tx,
  user: User,
  id: Text,
  write: Write,
  first: Swap,
  secret: Preferences,
) -> ProofOnly<Bool> fails nothing {
  claim result

  second = Swap { ..first, secret }
  if not first.is_hidden_from(user, db) or write is not :send(_, _, _, _) {
    return proof_only(true)
  }

  if id == first.id and not first.looks_like(second, user, db) { return proof_only(true) }
  first.apply(edit db)
  spec first_trades = suggestions_for(db, user.id, id)
  before = effect_of(write, user, db, tx, id)
  second.apply(edit db)
  prove first_trades == suggestions_for(db, user.id, id)
  after = effect_of(write, user, db, tx, id)
  proof_only(identical(before, after))
}

// Someone with no seat in a negotiation gets the same refusal as if it didn't exist.
pub fn writes_hide_negotiations(
  edit db: State,
  tx: Tx,
  user: User,
  id: Text,
  write: Write,
) -> ProofOnly<Bool> fails nothing {
  claim result

  spec is_stranger = seat_of(db.negotiations, user, id) is none
  before = effect_of(write, user, db, tx, id).reply
  db.negotiations.remove(id)
  after = effect_of(write, user, db, tx, id).reply

  // The proof is quicker if it takes one kind of write at a time.
  spec is_hidden = if is_stranger { before is :refused(_) and identical(before, after) }
  prove if write is :revise(_) { is_hidden }
  prove if write is :save(_, _) { is_hidden }
  prove if write is :send(_, _, _, _) { is_hidden }
  prove if write is :accept(_, _) { is_hidden }
  prove if write is :end(_, _) { is_hidden }
  proof_only(if is_stranger { before is :refused(_) and identical(before, after) })
}

// So does another agent who tries to start a negotiation from it.
pub fn opening_hides_negotiations(
  edit db: State,
  tx: Tx,
  staff: Staff,
  id: Text,
  opening: Opening,
) -> ProofOnly<Bool> fails nothing {
  claim result

  spec is_stranger = seat_of(db.negotiations, User.of_staff(staff), id) is none
  before = reply_to_opening(opening, staff, db, tx, id)
  db.negotiations.remove(id)
  after = reply_to_opening(opening, staff, db, tx, id)
  proof_only(if is_stranger { before is :refused(_) and identical(before, after) })
}

pub data Opening { family_id: Text, nanny_id: Text, agenda: Agenda }

fn reply_to_opening(opening: Opening, staff: Staff, db: State, tx: Tx, id: Text) -> Reply
    fails nothing {
  var trial_db = copy db, trial_tx = copy tx
  Opening { family_id, nanny_id, agenda } = opening

  // allow(lost-edit): It's a dry run.
  _ = agendas.open(
    staff,
    edit trial_db,
    edit trial_tx,
    family_id,
    nanny_id,
    agenda,
    id,
  ) catch failure {
    return match failure {
      CallError(refusal) => :refused(refusal)
      error.Error(fault) => :failed(fault)
    }
  }

  :done
}
