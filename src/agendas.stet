// How an agent opens a negotiation, and sets its terms.
import calls { Edit }
import server/backend { Staff, Tx, User }
import ../share/terms { Agenda, Term }
import ./access { seat_of }
import ./account
import ./negotiation { Negotiation, Participant, People }
import ./notices
import ./roles
import ./state { State, only_replaces }
import ./wording { as_it_reads }

// Returns the new negotiation's id. `started_from` is the one whose terms were copied, if any.
export mutation open(
  staff: Staff,
  edit db: State,
  edit tx: Tx,
  family_id: Text,
  nanny_id: Text,
  agenda: Agenda,
  started_from: Text? = none,
) -> Text {
  claim if succeeds and started_from is some(earlier_id) {
    seat_of(old db.negotiations, User.of_staff(staff), earlier_id) is some(:agent)
  }

  // It leaves the earlier one alone, and copies nobody's points or what they've ruled out.
  claim if succeeds {
    (old db.negotiations).row(result) is none
      and db.negotiations.row(result) is some(opened)
      and opened.started_from == started_from
      and only_replaces(old db, db, result, opened)
  }

  if started_from is some(earlier_id) { _ = access.as_agent(db, User.of_staff(staff), earlier_id) }
  family = client(db, tx, family_id, field: "family_id")
  nanny = client(db, tx, nanny_id, field: "nanny_id")
  if family.id == nanny.id {
    fail calls.invalid("The family and the nanny have to be different people.", field: "nanny_id")
  }

  check_no_repeats(agenda)
  agent = Participant { id: tx.user_id, name: account.name_of(db, tx.user_id) }
  id = tx.new_id()
  people = People { agent, family, nanny }
  db.negotiations.insert(id, Negotiation { agenda, people, opened_at: tx.now, started_from })
  notices.tell_the_others(edit tx, people, id, :opened)
  id
}

// The terms to copy into a new negotiation, if the agent has named an earlier one.
export query terms_of(user: User, db: State, id: Text?) -> List<Term>? {
  claim if id is some(asked) {
    succeeds == (seat_of(db.negotiations, user, asked) is some(:agent))
  }

  roles.check_at_least(user.role, :agent)
  access.as_agent(db, user, try id).saved.agenda.terms
}

export mutation revise(user: User, edit db: State, id: Text, change: Edit<Agenda>) -> Agenda {
  claim succeeds
    == (seat_of(old db.negotiations, user, id) is some(:agent)
      and (old db.negotiations).row(id) is some(was)
      and was.outcome is none
      and not (old db.scorecards).has((id, was.people.family.id))
      and not (old db.scorecards).has((id, was.people.nanny.id))
      and change.over(was.agenda) returns typed
      and check_no_repeats(typed) returns _)
  claim if succeeds {
    (old db.negotiations).row(id) is some(was)
      and change.over(was.agenda) returns typed
      and only_replaces(old db, db, id, Negotiation { ..was, agenda: typed })
  }

  saved = access.as_agent(db, user, id).saved
  saved.check_open()
  if not db.scored_sides(id, saved).is_empty() {
    fail calls.invalid("Someone has given points to these terms, so they can't be changed now.")
  }

  agenda = change.over(saved.agenda)
  check_no_repeats(agenda)
  db.negotiations.put(id, Negotiation { ..saved, agenda })
  agenda
}

fn client(db: State, tx: Tx, id: Str, field: Str) -> Participant {
  member = tx.members.get(id) else fail calls.invalid("Choose someone from the list.", field: field)
  if member.disabled {
    fail calls.invalid("That account has been disabled.", field: field)
  }

  if id == tx.user_id {
    fail calls.invalid("You can't take a side in a negotiation that you run.", field: field)
  }

  Participant { id, name: account.name_of(db, id) }
}

// Two terms or choices that read the same would make an offer ambiguous.
fn check_no_repeats(agenda: Agenda) {
  if first_repeat(agenda.terms.map(term => Text(term.name))) is some(name) {
    fail calls.invalid("There are two terms called “{name}”.")
  }

  for term in agenda.terms {
    if first_repeat(term.choices.map(choice => Text(choice.text))) is some(text) {
      fail calls.invalid("“{text}” is listed twice under {term.name}.")
    }
  }
}

fn first_repeat(texts: [Text]) -> Text? {
  var seen = Set<Text>()
  for text in texts {
    key = as_it_reads(text)
    if seen.has(key) { return text }
    seen.add(key)
  }

  none
}

expect first_repeat(["$2.50 a mile", "$25.0 a mile", "5:00", "5:30", "+1 day", "-1 day"]) is none
expect first_repeat(["Pay", "Hours", " pay"]) == " pay"
