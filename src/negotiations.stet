// The negotiations that someone has a seat in.
import server/backend { User }
import ../share/sides { Seat }
import ./access { Place }
import ./state { State }

pub data Summary {
  key id: Text,
  title: Text,
  family: Text,
  nanny: Text,
  agent: Text,
  seat: Seat,
  active_at: Moment,
}

// The one where something last happened comes first.
export query list(user: User, db: State) -> List<Summary> {
  access.places(db, user).map(summarize).sorted_by(summary => summary.active_at).reversed()
}

fn summarize(place: Place) -> Summary {
  people = place.saved.people
  Summary {
    id: place.id,
    title: place.saved.agenda.title,
    family: people.family.name,
    nanny: people.nanny.name,
    agent: people.agent.name,
    seat: place.seat,
    active_at: place.saved.opened_at,
  }
}
