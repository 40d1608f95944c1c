// The two sides of a negotiation, and where someone sits in one.

pub table Side | label: Str {
  family       | "Family"
  nanny        | "Nanny"
}

pub fn Side.other(self) -> Side {
  claim result != self

  if self is :family { :nanny } else { :family }
}

pub type Seat = side(Side) | agent

// Returns none for the agent, who is on neither side.
pub fn Seat.on_side(self) -> Side? {
  if self is :side(side) { side } else { none }
}

pub data Names { family: Text, nanny: Text, agent: Text }

pub fn Names.of(self, side: Side) -> Str {
  if side is :family { @family } else { @nanny }
}
