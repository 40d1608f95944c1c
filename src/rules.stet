// The rules about how saved rows may change. Each `pub fn` is one rule, which `State.rules` holds
// every change to. They judge the rows before and after, so they don't depend on which mutation
// made the change.
import server/members { Members }
import server/private_rows
import server/store
import ../share/bargaining { Offer, Picks, is_complete }
import ../share/ruling_out { Position, RuledOut, avoids }
import ../share/scoring { Scorecard, covers, score }
import ../share/sides { Side }
import ./access { ruled_out_by }
import ./negotiation { Negotiation, Participant, People }
import ./roles { Role }
import ./state { State, UserName }
import ./trades { is_near }

// Whoever the change is made for.
pub data Caller { id: Text, rank: Int }

fn Caller.is_staff(self) -> Bool { @rank >= Role.agent.rank() }

// That's its own agent, or an admin who is on neither side.
fn Caller.acts_for_agency(self, saved: Negotiation) -> Bool {
  (@is_staff() and @id == saved.people.agent.id)
    or (@rank >= Role.admin.rank() and saved.people.side_of(@id) is none)
}

// These two don't call src/access.stet's readers, or a mistake there would change the rules too.
// They read anyone's rows, so src/main.stet lists the functions that may reach them.
fn saved_points(db: State, id: Str, owner: Str) -> Scorecard? {
  row = try db.scorecards.get((id, owner))
  copy try row.read(private_rows.read_as(owner))
}

fn saved_ruled_out(db: State, id: Str, owner: Str) -> RuledOut {
  row = db.ruled_out.get((id, owner)) else return []
  copy row.read(private_rows.read_as(owner)) else []
}

// ## Names

pub fn names_are_own_or_by_staff(before: State, after: State, user: Caller) -> Bool {
  after.names.all_changes(before.names, (member_id, _, _) => member_id == user.id)
    or user.is_staff()
}

pub fn corrected_names_reach_negotiations(before: State, after: State) -> Bool {
  after.names.all_changes(before.names, (member_id, was, now) => {
    (some(_), some(name)) = (was, now) else return true
    theirs = after.negotiations.all_with_key(it => it.participant, member_id).values()
    theirs.all(saved => saved.outcome is not none or has_name(saved.people, member_id, name))
  })
}

// Whether that's the name on whichever seat this person has.
fn has_name(people: People, user_id: Str, name: Str) -> Bool {
  (people.agent.id != user_id or people.agent.name == name)
    and (people.family.id != user_id or people.family.name == name)
    and (people.nanny.id != user_id or people.nanny.name == name)
}

// ## Points

pub fn points_are_own_and_in_time(before: State, after: State, user: Caller) -> Bool {
  after.scorecards.all_changes(before.scorecards, ((id, owner), _, now) => {
    now?.owner == owner and may_score(user, owner, after.negotiations.get(id))
  })
}

// Only a side gives points, only its own, and only before the first offer.
fn may_score(user: Caller, owner: Str, scored: Negotiation?) -> Bool {
  saved = scored else return false
  owner == user.id
    and saved.people.side_of(owner) is not none
    and saved.offers.is_empty()
    and saved.outcome is none
}

pub fn points_are_complete(before: State, after: State) -> Bool {
  after.scorecards.all_changes(before.scorecards, ((id, owner), _, now) => {
    row = now else return true
    card = row.read(private_rows.read_as(owner)) else return false
    after.negotiations.get(id) is some(saved) and covers(card, saved.agenda.terms)
  })
}

pub fn points_stop_at_a_withdrawal(before: State, after: State) -> Bool {
  after.scorecards.all_changes(before.scorecards, ((id, _), _, _) => {
    people = after.negotiations.get(id)?.people else return false
    after.names.has(people.family.id) and after.names.has(people.nanny.id)
  })
}

// ## Ruling out

// Once offers have begun, a side can only reopen the choices of one that it sends or accepts.
pub fn ruling_out_is_own_and_in_time(before: State, after: State, user: Caller) -> Bool {
  after.ruled_out.all_changes(before.ruled_out, ((id, owner), _, now) => {
    if now?.owner != owner or owner != user.id { return false }
    if may_score(user, owner, after.negotiations.get(id)) { return true }
    made = commitment(before.negotiations.get(id), after.negotiations.get(id)) else return false
    made.user_id == owner
      and only_reopens(
        saved_ruled_out(before, id, owner),
        saved_ruled_out(after, id, owner),
        made.picks,
      )
  })
}

pub fn commitments_are_open(before: State, after: State) -> Bool {
  after.negotiations.all_changes(before.negotiations, (id, was, now) => {
    made = commitment(was, now) else return true
    avoids(made.picks, saved_ruled_out(after, id, made.user_id))
  })
}

// Whoever has just sent or accepted the latest offer, along with its choices.
data Commitment { user_id: Text, picks: Picks }

// Returns none if this change neither sends an offer nor accepts one.
fn commitment(was: Negotiation?, now: Negotiation?) -> Commitment? {
  (earlier, changed) = (try was, try now)
  latest = try changed.offers.last()
  side = if changed.offers.size > earlier.offers.size {
    latest.sender
  } else if earlier.outcome is none and changed.outcome is some(:agreed(acceptance)) {
    acceptance.side
  } else {
    return none
  }

  Commitment { user_id: changed.people.on(side).id, picks: latest.picks }
}

// Nothing more is ruled out, and nothing is reopened that isn't in the offer.
fn only_reopens(was: [Position], now: [Position], picks: [Int]) -> Bool {
  now.all(it => was.has(it)) and was.all(it => now.has(it) or picks.get(it.term) == it.choice)
}

// Whether no offer on the table has a choice that its sender has ruled out, and no agreement has
// one that either side has.
pub spec fn honors_ruled_out(db: State) -> Bool {
  every id: Text {
    if db.negotiations.row(id) is some(saved) and saved.offers.last() is some(offer) {
      every side: Side {
        if side == offer.sender or saved.outcome is some(:agreed(_)) {
          avoids(offer.picks, ruled_out_by(db, id, saved.people.on(side).id))
        }
      }
    }
  }
}

// That covers a new server, and whatever was saved before choices could be ruled out.
pub proof fn is_honored_at_first(db: State) {
  claim if every key: (Text, Text) { db.ruled_out.row(key) is none } { honors_ruled_out(db) }
}

// ## Negotiations

// None is ever removed.
pub fn negotiations_change_as_allowed(before: State, after: State, user: Caller) -> Bool {
  after.negotiations.all_changes(before.negotiations, (id, was, now) => {
    changed = now else return false
    earlier = was else return may_open(user, changed)
    may_change(user, earlier, changed, after.scored_sides(id, changed).size)
      or only_corrects_names(user, earlier, changed, after.names)
  })
}

// Only an agent opens a negotiation, as its agent, and it starts with nothing offered or decided.
fn may_open(user: Caller, opened: Negotiation) -> Bool {
  user.is_staff()
    and opened.people.agent.id == user.id
    and opened.offers.is_empty()
    and opened.outcome is none
}

// A negotiation that's over never changes. Nor does which one it was started from, or its people,
// apart from `only_corrects_names`.
fn may_change(user: Caller, was: Negotiation, now: Negotiation, sides_scored: Int) -> Bool {
  if now == was { return true }
  was.outcome is none
    and now.people == was.people
    and now.started_from == was.started_from
    and (now.agenda == was.agenda or may_edit_terms(user, was, sides_scored))
    and (now.offers == was.offers or adds_own_offer(user, was, now, sides_scored))
    and may_finish(user, was, now)
}

// Any of the staff may correct a name in an open negotiation, to the one on that person's account,
// so long as nothing else in it changes.
fn only_corrects_names(
  user: Caller,
  was: Negotiation,
  now: Negotiation,
  names: store.Table<Text, UserName>,
) -> Bool {
  user.is_staff()
    and was.outcome is none
    and now == Negotiation { ..was, people: now.people }
    and is_same_person(was.people.agent, now.people.agent, names)
    and is_same_person(was.people.family, now.people.family, names)
    and is_same_person(was.people.nanny, now.people.nanny, names)
}

fn is_same_person(was: Participant, now: Participant, names: store.Table<Text, UserName>) -> Bool {
  now.id == was.id and (now.name == was.name or names.get(now.id) == now.name)
}

// Only the agency changes the terms, and only before anyone has scored them.
fn may_edit_terms(user: Caller, was: Negotiation, sides_scored: Int) -> Bool {
  user.acts_for_agency(was) and sides_scored == 0
}

// Once both sides have scored, either can add a complete offer in its own name. The earlier offers
// stay as they were.
fn adds_own_offer(user: Caller, was: Negotiation, now: Negotiation, sides_scored: Int) -> Bool {
  if now.offers.size != was.offers.size + 1 { return false }
  added = now.offers[was.offers.size]
  sides_scored == 2
    and now.offers[..was.offers.size] == was.offers
    and was.people.side_of(user.id) == added.sender
    and is_complete(added.picks, now.agenda.terms)
    and may_follow(added, was.offers)
}

// An offer differs from the one on the table, and a side's fourth in a row has to be a suggestion.
// This doesn't call `has_used_up_revisions`, or a mistake there would change the rule too.
fn may_follow(added: Offer, earlier: [Offer]) -> Bool {
  is_fourth = earlier.size >= 3 and earlier[earlier.size - 3..].all(it => it.sender == added.sender)
  earlier.last()?.picks != added.picks and (added.was_suggested or not is_fourth)
}

// Only the latest offer can be accepted, and only by the side that received it. Whoever ends a
// negotiation does so in their own name.
fn may_finish(user: Caller, was: Negotiation, now: Negotiation) -> Bool {
  match now.outcome {
    none => true
    some(:agreed(acceptance)) => {
      latest = was.offers.last() else return false
      now.offers == was.offers
        and acceptance.offer_number == was.offers.size
        and was.people.side_of(user.id) == acceptance.side
        and acceptance.side != latest.sender
    }
    some(:ended(ending)) => match ending.by {
      :side(side) => was.people.side_of(user.id) == side
      :agent => user.acts_for_agency(was)
    }
  }
}

// ## Holds

pub fn holds_are_respected(before: State, after: State, accounts: Members) -> Bool {
  after.negotiations.all_changes(before.negotiations, (_, was, now) => {
    (some(earlier), some(changed)) = (was, now) else return true
    respects_hold(accounts, earlier, changed)
  })
}

// Someone who is disabled can't answer an offer or take one back.
fn respects_hold(accounts: Members, was: Negotiation, now: Negotiation) -> Bool {
  (now.offers == was.offers and now.outcome is not some(:agreed(_)))
    or now == was
    or (accounts.get(was.people.family.id)?.disabled != true
      and accounts.get(was.people.nanny.id)?.disabled != true)
}

// ## The mark on a suggestion

pub fn marked_offers_are_trades(before: State, after: State) -> Bool {
  after.negotiations.all_changes(before.negotiations, (id, was, now) => {
    changed = now else return true
    if changed.offers == was?.offers or changed.offers.last()?.was_suggested != true { return true }
    family_card = saved_points(after, id, changed.people.family.id) else return false
    nanny_card = saved_points(after, id, changed.people.nanny.id) else return false
    latest_is_small_change(changed.offers)
      and latest_gains(changed.offers, family_card)
      and latest_gains(changed.offers, nanny_card)
  })
}

pub fn marked_offers_are_open(before: State, after: State) -> Bool {
  after.negotiations.all_changes(before.negotiations, (id, was, now) => {
    changed = now else return true
    offer = changed.offers.last() else return true
    changed.offers == was?.offers
      or not offer.was_suggested
      or (avoids(offer.picks, saved_ruled_out(before, id, changed.people.family.id))
        and avoids(offer.picks, saved_ruled_out(before, id, changed.people.nanny.id)))
  })
}

// Whether the latest offer scores strictly more on this card than the one that it replaced.
fn latest_gains(offers: [Offer], card: Scorecard) -> Bool {
  offers.size >= 2
    and score(card, offers[offers.size - 1].picks) > score(card, offers[offers.size - 2].picks)
}

// Whether the latest offer differs in at most two terms from the one that it replaced.
fn latest_is_small_change(offers: [Offer]) -> Bool {
  offers.size >= 2 and is_small_change(offers[offers.size - 1].picks, offers[offers.size - 2].picks)
}

fn is_small_change(picks: [Int], earlier: [Int]) -> Bool {
  claim if picks.size == earlier.size and is_near(picks, earlier) { result }
  claim if result and earlier.size > 0 { picks.size == earlier.size and is_near(picks, earlier) }

  if picks.size != earlier.size { return false }
  var changed = List<Int>()
  for t, pick in picks {
    invariant every u: Int { changed.has(u) == (0 <= u < t and picks[u] != earlier[u]) }
    invariant changed.all_distinct(u => u)

    if pick != earlier[t] { changed.push(t) }
  }

  spec (first, last) = (changed.first() else 0, changed.last() else 0)
  prove if changed.size <= 2 {
    every u in 0..earlier.size { u == first or u == last or picks.get(u) == earlier[u] }
  }

  changed.size <= 2
}
