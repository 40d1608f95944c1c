// What everyone who has a seat in a negotiation may see of it.
import server/backend { User }
import ../share/bargaining { Offer, Outcome }
import ../share/scoring { Scorecard }
import ../share/sides { Names, Seat, Side }
import ../share/terms { Agenda }
import ./access { Place }
import ./state { State }

pub data Summary { key id: Text, title: Text, names: Names, seat: Seat, active_at: Moment }

// The one where something last happened comes first.
export query list(user: User, db: State) -> List<Summary> {
  access.places(db, user).map(summarize).sorted_by(summary => summary.active_at).reversed()
}

fn summarize(place: Place) -> Summary {
  Summary {
    id: place.id,
    title: place.saved.agenda.title,
    names: place.saved.people.names(),
    seat: place.seat,
    active_at: place.saved.active_at(),
  }
}

pub data Detail {
  id: Text,
  agenda: Agenda,
  names: Names,
  seat: Seat,
  scored: List<Side>,  // the sides that have given their points
  my_points: Scorecard?,
  offers: List<Offer>,
  outcome: Outcome?,
}

export query one(user: User, db: State, id: Text) -> Detail {
  place = access.place(db, user, id)
  Detail {
    id,
    agenda: place.saved.agenda,
    names: place.saved.people.names(),
    seat: place.seat,
    scored: db.scored_sides(id, place.saved),
    my_points: access.own_points(db, place),
    offers: place.saved.offers,
    outcome: place.saved.outcome,
  }
}
