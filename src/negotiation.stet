// A negotiation, as it's saved.
import calls
import ../share/bargaining { Acceptance, Offer, Outcome }
import ../share/sides { Names, Side }
import ../share/terms { Agenda }

// The name is kept here, since an account goes if its invitation is withdrawn.
pub data Participant { id: Text, name: Text }

fn Participant.with_name(self, user_id: Str, name: Str) -> Participant {
  if @id == user_id { Participant { id: @id, name } } else { self }
}

pub data People { agent: Participant, family: Participant, nanny: Participant }
  where family.id != nanny.id and agent.id != family.id and agent.id != nanny.id

pub fn People.on(self, side: Side) -> read Participant {
  if side is :family { @family } else { @nanny }
}

pub fn People.names(self) -> Names {
  Names { family: @family.name, nanny: @nanny.name, agent: @agent.name }
}

pub fn People.side_of(self, user_id: Str) -> Side? {
  // The rules and the code both call this, so only these claims would notice a mistake in it.
  claim (result == some(:family)) == (user_id == @family.id)
  claim (result == some(:nanny)) == (user_id == @nanny.id)

  if user_id == @family.id { return :family }
  if user_id == @nanny.id { return :nanny }
  none
}

pub data Negotiation {
  agenda: Agenda,
  people: People,
  opened_at: Moment,
  offers: List<Offer> = [],  // The last one is on the table.
  outcome: Outcome? = none,

  // The id of the one whose terms were copied. It may have had other people, so nobody is sent it.
  started_from: Text? = none,
}

// One that's over keeps the names that it had.
pub fn Negotiation.with_name(self, user_id: Str, name: Str) -> Negotiation {
  // It changes no term or offer, and never who has a seat.
  claim result == Negotiation { ..self, people: result.people }
  claim result.people.agent.id == @people.agent.id
    and result.people.family.id == @people.family.id
    and result.people.nanny.id == @people.nanny.id

  if @outcome is not none { return self }
  People { agent, family, nanny } = @people
  people = People {
    agent: agent.with_name(user_id, name),
    family: family.with_name(user_id, name),
    nanny: nanny.with_name(user_id, name),
  }

  Negotiation { ..self, people }
}

pub fn Negotiation.check_open(self) {
  match @outcome {
    none => {}
    some(:agreed(_)) => fail calls.invalid("The terms have already been agreed.")
    some(:ended(_)) => fail calls.invalid("This negotiation has ended.")
  }
}

pub fn Negotiation.accept(edit self, side: Side, offer_number: Int, now: Moment) {
  // The store's rules would hold if every acceptance were refused, so this says exactly when one
  // goes through.
  claim succeeds
    == (old @outcome is none
      and offer_number == old @offers.size
      and (old @offers).last()?.sender == side.other())
  claim if succeeds {
    self == Negotiation { ..old self, outcome: :agreed(Acceptance { offer_number, side, at: now }) }
  }

  @check_open()
  latest = @offers.last() else fail calls.invalid("There's no offer to accept yet.")
  if offer_number != @offers.size {
    fail calls.invalid(
      "That offer has been replaced, so it wasn't accepted. Please read the new one."
    )
  }

  if latest.sender == side { fail calls.forbidden("You can't accept your own offer.") }
  @outcome = :agreed(Acceptance { offer_number, side, at: now })
}

// Giving points doesn't count, since when someone changes theirs is their own business.
pub fn Negotiation.active_at(self) -> Moment {
  match @outcome {
    some(:agreed(acceptance)) => acceptance.at
    some(:ended(ending)) => ending.at
    none => @offers.last()?.sent_at else @opened_at
  }
}
