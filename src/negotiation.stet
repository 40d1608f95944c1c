// A negotiation, as it's saved.
import ../share/sides { Names, Side }
import ../share/terms { Agenda }

// The name is kept here, since an account goes if its invitation is withdrawn.
pub data Participant { id: Text, name: Text }

pub data People { agent: Participant, family: Participant, nanny: Participant }
  where family.id != nanny.id and agent.id != family.id and agent.id != nanny.id

pub fn People.on(self, side: Side) -> read Participant {
  if side is :family { @family } else { @nanny }
}

pub fn People.names(self) -> Names {
  Names { family: @family.name, nanny: @nanny.name, agent: @agent.name }
}

pub fn People.side_of(self, user_id: Str) -> Side? {
  // The rules and the code both call this, so only these claims would notice a mistake in it.
  claim (result == some(:family)) == (user_id == @family.id)
  claim (result == some(:nanny)) == (user_id == @nanny.id)

  if user_id == @family.id { return :family }
  if user_id == @nanny.id { return :nanny }
  none
}

pub data Negotiation { agenda: Agenda, people: People, opened_at: Moment }
