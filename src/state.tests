// These tests break each rule in `State.rules` on purpose. The mutations never do, so nothing else
// would notice if a rule were weakened or removed.
import ./cast { fays_points, sample_agenda }
import ./negotiation { Participant, People }

fn someone(id: Str) -> Participant { Participant { id, name: id } }

// Ada is the agent, Fay is the family, and Nia is the nanny.
fn sample() -> Negotiation {
  Negotiation {
    agenda: sample_agenda(),
    people: People { agent: someone("ada"), family: someone("fay"), nanny: someone("nia") },
    opened_at: Moment.epoch(),
  }
}

fn just_opened() -> State {
  var current = State {}
  current.negotiations.insert("1", sample())
  current
}

// Returns whether the rules let this user make this edit. Ada and Abe are agents.
fn is_allowed(before: State, user_id: Str, make_edit: fn(edit State)) -> Bool {
  role = if user_id is "ada" | "abe" { Role.agent } else { Role.client }
  var after = copy before, tx = saved_state.fake_tx(user_id, Moment.epoch(), role.rank())
  make_edit(edit after)
  saved_state.run_rules(before, after, edit tx)
  tx.broken_rule is none
}

fn may_change(before: State, user_id: Str, make_edit: fn(edit Negotiation)) -> Bool {
  is_allowed(before, user_id, current => _ = current.negotiations.update("1", make_edit))
}

test "only staff can set someone else's name" {
  expect is_allowed(State {}, each("fay", "ada"), current => current.names.put("fay", "Fay"))
  expect not is_allowed(State {}, "nia", current => current.names.put("fay", "Fay"))
}

test "only an agent opens a negotiation, as its agent" {
  expect is_allowed(State {}, "ada", current => current.negotiations.put("1", sample()))
  expect not is_allowed(State {}, "abe", current => current.negotiations.put("1", sample()))

  by_client = Negotiation {
    ..sample(),
    people: People { ..sample().people, agent: someone("mal") },
  }

  expect not is_allowed(State {}, "mal", current => current.negotiations.put("1", by_client))
}

test "a negotiation is never removed, or given to others" {
  expect not is_allowed(just_opened(), "ada", current => current.negotiations.remove("1"))
  expect not may_change(just_opened(), "ada", saved => saved.people.nanny = someone("mal"))
}

test "only the agency changes the terms" {
  expect may_change(just_opened(), "ada", saved => saved.agenda.terms[0].name = "Wage")
  expect not may_change(just_opened(), each("fay", "mal"), saved => {
    saved.agenda.terms[0].name = "Wage"
  })
}

fn give_points(edit current: State, user_id: Str) {
  current.scorecards.put(("1", user_id), Private(user_id, fays_points))
}

test "only a side gives points, and only its own" {
  expect is_allowed(just_opened(), "fay", current => give_points(edit current, "fay"))
  expect not is_allowed(just_opened(), each("nia", "ada"), current => {
    give_points(edit current, "fay")
  })

  outsider = each("ada", "mal")
  expect not is_allowed(just_opened(), outsider, current => give_points(edit current, outsider))
}

test "the terms don't change once someone has scored them" {
  var before = just_opened()
  give_points(edit before, each("fay", "nia"))
  expect not may_change(before, "ada", saved => saved.agenda.terms[0].name = "Wage")
}
