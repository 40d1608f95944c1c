// Where a negotiation stands, in a few words.
import ../../share/bargaining { Obstacle }
import ../../share/sides { Names }
import ../../src/negotiations { Detail, Summary }

// `is_my_move` says whether it's waiting for the person who is looking.
pub data Status { text: Text, tone: Literal = "", is_my_move: Bool = false }

pub fn status_of(summary: Summary) -> Status {
  Summary { names, seat, stage, obstacle, .. } = summary
  if obstacle is some(it) { return Status { text: explain(it, names), tone: "warning" } }
  match stage {
    :scoring(missing) if missing.any(side => seat == :side(side)) => my_move("Give your points")
    :scoring([side]) => Status { text: "Waiting for points from {names.of(side)}" }
    :scoring(_) => Status { text: "Waiting for both sides' points" }
    :ready if seat is :side(_) => my_move("Make the first offer")
    :ready => Status { text: "Waiting for a first offer" }
    :offered_to(side) if seat == :side(side) => my_move("You have an offer to answer")
    :offered_to(side) => Status { text: "Waiting for {names.of(side)} to answer" }
    :agreed => Status { text: "Agreed", tone: "success" }
    :ended => Status { text: "Ended with no agreement", tone: "warning" }
  }
}

fn my_move(text: Str) -> Status { Status { text, tone: "primary", is_my_move: true } }

pub view ObstacleNotice(deal: Detail) {
  if deal.obstacle is some(obstacle) {
    <div class="alert warning" role="status">{explain(obstacle, deal.names)}</div>
  }
}

fn explain(obstacle: Obstacle, names: Names) -> Text {
  match obstacle {
    :withdrawn([side]) => "Can't go on: {names.of(side)}'s invitation was withdrawn"
    :withdrawn(_) => "Can't go on: {names.family}'s and {names.nanny}'s invitations were withdrawn"
    :disabled([side]) => "On hold: {names.of(side)} can't take part at present"
    :disabled(_) => "On hold: {names.family} and {names.nanny} can't take part at present"
  }
}

pub fn explain_deadlock(term_name: Str) -> Text { "No choice of {term_name} is open to both sides" }

// The three steps of a negotiation. `reached` counts those that are done.
pub view Steps(reached: Int) {
  <ol class="steps no-print" aria-label="Progress">
    for i, name in ["Give points", "Trade offers", "Agree"] key i {
      <li class.done={i < reached} aria-current={if i == reached { "step" }}>
        {name}
      </li>
    }
  </ol>
}
