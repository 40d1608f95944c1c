// These tests break each rule in `State.rules` on purpose. The mutations never do, so nothing else
// would notice if a rule were weakened or removed.
import server/backend
import ../share/bargaining { Acceptance, Offer }
import ./cast { fays_points, nias_points, pay_24, pay_28, sample_agenda, six_pm }
import ./negotiation { Participant, People }
import ./negotiations
import ./offers

fn someone(id: Str) -> Participant { Participant { id, name: id } }

// Ada is the agent, Fay is the family, and Nia is the nanny.
fn sample() -> Negotiation {
  Negotiation {
    agenda: sample_agenda(),
    people: People { agent: someone("ada"), family: someone("fay"), nanny: someone("nia") },
    opened_at: Moment.epoch(),
  }
}

fn just_opened() -> State {
  var current = State {}
  for id in ["ada", "fay", "nia"] { current.names.insert(id, id) }
  current.negotiations.insert("1", sample())
  current
}

table role_of(user_id: Str) -> Role {
  "ada" or "abe" => :agent
  "admin"        => :admin
  else           => :client
}

// Returns whether the rules let this user make this edit.
fn is_allowed(before: State, user_id: Str, make_edit: fn(edit State)) -> Bool {
  is_allowed_in(
    saved_state.fake_tx(user_id, Moment.epoch(), role_of(user_id).rank()),
    before,
    make_edit,
  )
}

fn is_allowed_in(take tx: saved_state.Tx, before: State, make_edit: fn(edit State)) -> Bool {
  var after = copy before
  make_edit(edit after)
  saved_state.run_rules(before, after, edit tx)
  tx.broken_rule is none
}

fn may_change(before: State, user_id: Str, make_edit: fn(edit Negotiation)) -> Bool {
  is_allowed(before, user_id, current => _ = current.negotiations.update("1", make_edit))
}

test "only staff can set someone else's name" {
  expect is_allowed(State {}, each("fay", "ada"), current => current.names.put("fay", "Fay"))
  expect not is_allowed(State {}, "nia", current => current.names.put("fay", "Fay"))
}

test "a name isn't corrected while an open negotiation keeps the old one" {
  user_id = each("ada", "fay", "nia")
  var before = just_opened()
  expect not is_allowed(before, "ada", current => current.names.put(user_id, "Bo"))
  _ = before.negotiations.update("1", it => it.outcome = agreed(1, :nanny))
  expect is_allowed(before, "ada", current => current.names.put(user_id, "Bo"))
}

// Corrects Nia's name on her account and in the negotiation, and makes this edit along with that.
fn may_rename(before: State, user_id: Str, make_edit: fn(edit Negotiation)) -> Bool {
  is_allowed(before, user_id, current => {
    current.names.put("nia", "Bo")
    _ = current.negotiations.update("1", it => it.people.nanny.name = "Bo")
    _ = current.negotiations.update("1", make_edit)
  })
}

test "staff correct a name in an open negotiation, and change nothing else along with it" {
  var before = after_offers([:family])
  expect may_rename(before, each("ada", "abe", "admin"), _ => {})
  expect not may_rename(before, "nia", _ => {})
  expect not may_rename(before, "ada", it => it.people.family.name = "Bo")
  expect not may_rename(before, "ada", it => it.people.agent.name = "Bo")
  expect not may_rename(before, "ada", it => it.people.family.id = "mal")
  expect not may_rename(before, "ada", it => it.agenda.title = "Mine")
  expect not may_rename(before, "ada", it => it.offers.clear())

  _ = before.negotiations.update("1", it => it.outcome = agreed(1, :nanny))
  expect not may_rename(before, "ada", _ => {})
}

test "only an agent opens a negotiation, as its agent" {
  expect is_allowed(State {}, "ada", current => current.negotiations.put("1", sample()))
  expect not is_allowed(State {}, "abe", current => current.negotiations.put("1", sample()))

  by_client = Negotiation {
    ..sample(),
    people: People { ..sample().people, agent: someone("mal") },
  }

  expect not is_allowed(State {}, "mal", current => current.negotiations.put("1", by_client))
}

test "a negotiation opens with nothing offered or decided" {
  opened = each(
    Negotiation { ..sample(), offers: [offer_from(:family)] },
    Negotiation { ..sample(), outcome: agreed(1, :nanny) },
  )
  expect not is_allowed(State {}, "ada", current => current.negotiations.put("1", opened))
}

test "a negotiation is never removed, or given to others" {
  expect not is_allowed(just_opened(), "ada", current => current.negotiations.remove("1"))
  expect not may_change(just_opened(), "ada", saved => saved.people.nanny = someone("mal"))
}

test "nobody changes which negotiation one was started from" {
  expect not may_change(just_opened(), each("ada", "admin", "fay"), it => it.started_from = "2")
}

test "only the agency changes the terms" {
  expect may_change(just_opened(), each("ada", "admin"), saved => {
    saved.agenda.terms[0].name = "Wage"
  })

  expect not may_change(just_opened(), each("fay", "abe", "mal"), saved => {
    saved.agenda.terms[0].name = "Wage"
  })
}

test "neither an admin who is a side nor a demoted agent acts for the agency" {
  var before = State {}
  people = People { agent: someone("mal"), family: someone("admin"), nanny: someone("nia") }
  before.negotiations.insert("1", Negotiation { ..sample(), people })
  expect not may_change(before, each("admin", "mal"), saved => saved.agenda.title = "Mine")
}

fn give_points(edit current: State, user_id: Str) {
  card = if user_id == "nia" { nias_points } else { fays_points }
  current.scorecards.put(("1", user_id), Private(user_id, card))
}

test "only a side gives points, and only its own" {
  expect is_allowed(just_opened(), "fay", current => give_points(edit current, "fay"))
  expect not is_allowed(just_opened(), each("nia", "ada"), current => {
    give_points(edit current, "fay")
  })

  outsider = each("ada", "admin", "mal")
  expect not is_allowed(just_opened(), outsider, current => give_points(edit current, outsider))
}

test "points belong to their giver, in a negotiation that's open" {
  expect not is_allowed(State {}, "fay", current => give_points(edit current, "fay"))
  expect not is_allowed(just_opened(), "fay", current => {
    current.scorecards.put(("1", "fay"), Private("nia", fays_points))
  })

  var ended = just_opened()
  ending = bargaining.Ending { by: :agent, reason: "", at: Moment.epoch() }
  _ = ended.negotiations.update("1", it => it.outcome = :ended(ending))
  expect not is_allowed(ended, "fay", current => give_points(edit current, "fay"))
}

test "nobody gives points once a side's invitation has been withdrawn" {
  (giver, gone) = each(("fay", "nia"), ("nia", "fay"))
  var before = just_opened()
  expect is_allowed(before, giver, current => give_points(edit current, giver))
  before.names.remove(gone)
  expect not is_allowed(before, giver, current => give_points(edit current, giver))
}

test "points are given to every choice, and are never taken back" {
  card: Scorecard = each([], [[1, 2, 3], [1, 2]], [[1, 2, 3], [1, 2, 3], [1, 2]])
  expect not is_allowed(just_opened(), "fay", current => {
    current.scorecards.put(("1", "fay"), Private("fay", card))
  })

  expect not is_allowed(after_offers([]), "fay", current => current.scorecards.remove(("1", "fay")))
}

fn rule_out(edit current: State, user_id: Str, positions: RuledOut) {
  current.ruled_out.put(("1", user_id), Private(user_id, positions))
}

test "only a side rules out choices, only its own, and only before the first offer" {
  expect is_allowed(after_offers([]), "nia", it => rule_out(edit it, "nia", [pay_24]))
  expect not is_allowed(after_offers([]), each("fay", "ada", "admin"), it => {
    rule_out(edit it, "nia", [pay_24])
  })

  expect not is_allowed(after_offers([]), "ada", it => rule_out(edit it, "ada", [pay_24]))
  expect not is_allowed(after_offers([:family]), "nia", it => rule_out(edit it, "nia", [pay_24]))
}

test "the terms don't change once someone has scored them" {
  var before = just_opened()
  give_points(edit before, each("fay", "nia"))
  expect not may_change(before, "ada", saved => saved.agenda.terms[0].name = "Wage")
}

fn offer_from(sender: Side, picks: List<Int> = [0, 0, 0]) -> Offer {
  Offer { sender, picks, message: "", sent_at: Moment.epoch(), was_suggested: false }
}

// Both sides have scored, and these have sent an offer in turn.
fn after_offers(senders: [Side]) -> State {
  var current = just_opened()
  current.negotiations.put("1", Negotiation {
    ..sample(),
    offers: senders.map(it => offer_from(it)),
  })

  give_points(edit current, "fay")
  give_points(edit current, "nia")
  current
}

test "nobody's points change once the first offer has been sent" {
  other_points = Private<Scorecard>("fay", [[1, 2, 3], [1, 2], [1, 2, 3]])
  expect is_allowed(after_offers([]), "fay", it => it.scorecards.put(("1", "fay"), other_points))
  expect not is_allowed(after_offers([:nanny]), "fay", it => {
    it.scorecards.put(("1", "fay"), other_points)
  })
}

test "an offer is complete, is in its sender's name, and waits for both sides' points" {
  expect may_change(after_offers([]), "fay", it => it.offers.push(offer_from(:family)))
  expect not may_change(after_offers([]), each("nia", "ada", "admin", "mal"), it => {
    it.offers.push(offer_from(:family))
  })

  picks: List<Int> = each([0, 0], [0, 2, 0], [0, -1, 0], [0, 0, 0, 0])
  expect not may_change(after_offers([]), "fay", it => it.offers.push(offer_from(:family, picks)))

  var half_scored = just_opened()
  give_points(edit half_scored, "fay")
  expect not may_change(half_scored, "fay", it => it.offers.push(offer_from(:family)))
}

test "an offer is new, and a side's fourth in a row is a suggestion" {
  revised = offer_from(:nanny, [1, 1, 0])
  expect not may_change(after_offers([:family]), "nia", it => it.offers.push(offer_from(:nanny)))
  with_revisions_left = after_offers(each([:nanny, :nanny], [:nanny, :family, :nanny, :nanny]))
  expect may_change(with_revisions_left, "nia", it => it.offers.push(revised))

  used_up = after_offers([:family, :nanny, :nanny, :nanny])
  expect not may_change(used_up, "nia", it => it.offers.push(revised))
  expect may_mark(used_up, revised.picks)
}

test "an offer that has been sent is never changed or removed" {
  expect not may_change(after_offers([:family]), "fay", it => it.offers[0].picks[0] = 1)
  expect not may_change(after_offers([:family]), "fay", it => it.offers.clear())
}

fn agreed(offer_number: Int, side: Side) -> bargaining.Outcome {
  :agreed(Acceptance { offer_number, side, at: Moment.epoch() })
}

test "only the latest offer can be accepted, by the side that received it" {
  before = after_offers([:family, :nanny, :family])
  expect may_change(before, "nia", it => it.outcome = agreed(3, :nanny))
  expect not may_change(before, "nia", it => it.outcome = agreed(1, :nanny))
  expect not may_change(after_offers([]), "nia", it => it.outcome = agreed(0, :nanny))
  expect not may_change(before, "nia", it => {
    it.offers.push(offer_from(:nanny, [2, 0, 2]))
    it.outcome = agreed(3, :nanny)
  })

  expect not may_change(before, "fay", it => it.outcome = agreed(2, :family))
  expect not may_change(before, each("fay", "ada", "admin", "mal"), it => {
    it.outcome = agreed(3, each(:family, :nanny))
  })
}

// Nia has ruled out $24 and 6 pm, and Fay has offered $24. Nia answers, which leaves these ruled
// out.
fn may_answer(remaining: RuledOut, answer: fn(edit Negotiation)) -> Bool {
  var before = after_offers([:family])
  rule_out(edit before, "nia", [pay_24, six_pm])
  is_allowed(before, "nia", current => {
    _ = current.negotiations.update("1", answer)
    rule_out(edit current, "nia", remaining)
  })
}

test "sending or accepting an offer reopens its choices, and nothing else does" {
  remaining: RuledOut = each([], [pay_24], [six_pm], [pay_24, six_pm], [six_pm, pay_28])
  expect may_answer(remaining, it => it.outcome = agreed(1, :nanny)) == (remaining == [six_pm])
  expect may_answer(remaining, it => it.offers.push(offer_from(:nanny, [1, 1, 0])))
    == (remaining == [pay_24])
  if remaining != [pay_24, six_pm] {
    ending = bargaining.Ending { by: :side(:nanny), reason: "", at: Moment.epoch() }
    expect not may_answer(remaining, _ => {})
    expect not may_answer(remaining, it => it.outcome = :ended(ending))
  }
}

test "an offer doesn't reopen its receiver's choices" {
  var before = after_offers([])
  rule_out(edit before, "nia", [pay_24])
  expect may_change(before, "fay", it => it.offers.push(offer_from(:family)))
  expect not is_allowed(before, "fay", current => {
    _ = current.negotiations.update("1", it => it.offers.push(offer_from(:family)))
    rule_out(edit current, "nia", [])
  })
}

fn may_end(user_id: Str, by: sides.Seat) -> Bool {
  ending = bargaining.Ending { by, reason: "", at: Moment.epoch() }
  may_change(just_opened(), user_id, it => it.outcome = :ended(ending))
}

test "a side or the agent ends a negotiation, in their own name" {
  expect may_end("fay", :side(:family)) and may_end("ada", :agent) and may_end("admin", :agent)
  expect not may_end(each("nia", "ada", "admin", "mal"), :side(:family))
  expect not may_end(each("fay", "abe", "mal"), :agent)
}

// The other tests' people have no accounts, so this adds one for the side that's waiting.
test "no offer is sent or accepted while either side is disabled, but it can be ended" {
  ((mine, my_id), is_disabled) =
    (each((Side.family, "fay"), (Side.nanny, "nia")), each(false, true))
  var tx = saved_state.fake_tx(my_id, Moment.epoch())
  other_id = members.add_account(edit tx, "bo@example.com", members.no_password(), database).id
  if is_disabled {
    members.disable(edit tx, other_id, members.allowed_by_app(), database)
  }

  var before = after_offers([mine.other()])
  _ = before.negotiations.update("1", it => {
    if mine is :family { it.people.nanny.id = other_id } else { it.people.family.id = other_id }
  })

  give_points(edit before, other_id)
  was = before.negotiations.get("1") else panic("it was just added")
  ending = bargaining.Ending { by: :side(mine), reason: "", at: Moment.epoch() }
  (now, is_fine) = each(
    (Negotiation { ..was, offers: was.offers + [offer_from(mine, [1, 0, 0])] }, not is_disabled),
    (Negotiation { ..was, outcome: agreed(1, mine) }, not is_disabled),
    (Negotiation { ..was, outcome: :ended(ending) }, true),
  )
  expect is_allowed_in(tx, before, it => it.negotiations.put("1", now)) == is_fine
}

test "once a negotiation is over, nothing in it changes" {
  var before = after_offers([:family])
  _ = before.negotiations.update("1", it => it.outcome = agreed(1, :nanny))
  expect not may_change(before, "nia", it => it.outcome = none)
  expect not may_change(before, "nia", it => it.offers.push(offer_from(:nanny, [1, 0, 0])))
}

fn may_mark(before: State, picks: List<Int>) -> Bool {
  marked = Offer { ..offer_from(:nanny, picks), was_suggested: true }
  may_change(before, "nia", it => it.offers.push(marked))
}

test "an offer is only marked as suggested if it strictly raises both sides' scores" {
  expect may_mark(after_offers([:family]), [1, 1, 0])
  expect not may_mark(after_offers([:family]), [0, 1, 0])  // Only Fay gains.
  expect not may_mark(after_offers([:family]), [1, 0, 0])  // Only Nia gains.
  expect not may_mark(after_offers([:family]), [0, 0, 0])  // Neither does.
  expect not may_mark(after_offers([]), [1, 1, 0])

  // One side gains, and the other's score stays as it was.
  var tied = after_offers([:family])
  indifferent = each("fay", "nia")
  tied.scorecards.put(("1", indifferent), Private<Scorecard>(indifferent, [
    [5, 0, 0],
    [0, 5],
    [0, 0, 0],
  ]))
  expect not may_mark(tied, [1, 1, 0])
}

test "an offer is only marked as suggested if it changes one or two terms" {
  // Both gain from all of these.
  var before = after_offers([:family])
  before.scorecards.put(("1", "fay"), Private("fay", nias_points))
  expect may_mark(before, [1, 0, 0]) and may_mark(before, [1, 0, 1])
  expect not may_mark(before, [1, 1, 1])
  expect may_change(before, "nia", it => it.offers.push(offer_from(:nanny, [1, 1, 1])))
}

test "an offer is only marked as suggested if it's open to both sides, in every term" {
  var before = after_offers([:family])
  rule_out(edit before, each("fay", "nia"), [pay_24])
  expect may_mark(before, [1, 1, 0]) and not may_mark(before, [0, 1, 1])
}

// These rows are as an earlier release saved them, with none for what's ruled out.
test "points from before choices could be ruled out have every choice open" {
  var db = after_offers([:family])
  nia = backend.fake_user("nia")
  deal = negotiations.one(nia, db, "1")
  expect deal.my_points == nias_points and deal.my_ruled_out.is_empty() and deal.offers.size == 1
  expect offers.suggestions(nia, db, "1").trades == [[2, 1, 0], [0, 1, 2], [1, 1, 0]]

  var tx = saved_state.fake_tx("nia", Moment.epoch())
  before = copy db
  offers.accept(nia, edit db, edit tx, "1", 1)
  saved_state.run_rules(before, db, edit tx)
  expect tx.broken_rule is none
}
