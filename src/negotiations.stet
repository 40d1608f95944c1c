// What everyone who has a seat in a negotiation may see of it.
import server/backend { User }
import ../share/bargaining { Obstacle, Offer, Outcome, Stage, stage_of }
import ../share/ruling_out { RuledOut }
import ../share/scoring { Scorecard }
import ../share/sides { Names, Seat, Side }
import ../share/terms { Agenda }
import ./access { Place, deadlocks_for, points_of, ruled_out_by, seat_of }
import ./prefill { Prefill, is_prefill_for }
import ./state { State }

pub data Summary {
  key id: Text,
  title: Text,
  names: Names,
  seat: Seat,
  stage: Stage,
  obstacle: Obstacle?,
  deadlocks: List<Text>,
  active_at: Moment,
}

// The one where something last happened comes first.
export query list(user: User, db: State) -> List<Summary> {
  // It has every negotiation in which the user has a seat, and no other.
  claim succeeds
    and every summary in result { seat_of(db.negotiations, user, summary.id) == summary.seat }
  claim succeeds and every id: Text {
    if seat_of(db.negotiations, user, id) is not none {
      any summary in result { summary.id == id }
    }
  }

  claim succeeds and every summary in result {
    summary.deadlocks == deadlocks_for(db, summary.seat, summary.id)
  }

  access.places(db.negotiations, user)
    .map(place => summarize(db, place))
    .sorted_by(summary => summary.active_at)
    .reversed()
}

fn summarize(db: State, place: Place) -> Summary {
  claim (result.id, result.seat) == (place.id, place.seat)
  claim if db.negotiations.row(place.id) == place.saved {
    result.deadlocks == deadlocks_for(db, place.seat, place.id)
  }

  scored = db.scored_sides(place.id, place.saved)
  Summary {
    id: place.id,
    title: place.saved.agenda.title,
    names: place.saved.people.names(),
    seat: place.seat,
    stage: stage_of(scored, place.saved.offers, place.saved.outcome),
    obstacle: db.obstacle(place.saved),
    deadlocks: access.deadlocks(db, place),
    active_at: place.saved.active_at(),
  }
}

pub data Detail {
  id: Text,
  agenda: Agenda,
  names: Names,
  seat: Seat,
  scored: List<Side>,  // the sides that have given their points
  my_points: Scorecard?,
  my_ruled_out: RuledOut,
  prefill: Prefill?,  // what the user's points screen starts from, until they save
  offers: List<Offer>,
  outcome: Outcome?,
  obstacle: Obstacle?,
  deadlocks: List<Text>,  // for the agency, the terms that have no choice open to both sides
}

export query one(user: User, db: State, id: Text) -> Detail {
  claim succeeds == (seat_of(db.negotiations, user, id) is not none)
  claim if succeeds { seat_of(db.negotiations, user, id) == result.seat }
  claim if succeeds { result.my_points == points_of(db, id, user.id) }
  claim if succeeds { result.my_ruled_out == ruled_out_by(db, id, user.id) }
  claim if succeeds { is_prefill_for(result.prefill, db, user.id, id) }
  claim if succeeds { result.deadlocks == deadlocks_for(db, result.seat, id) }

  // An acceptance names an offer by its number, so everyone has to be shown the saved ones.
  claim if succeeds {
    db.negotiations.row(id) is some(saved)
      and (result.agenda, result.offers, result.outcome)
        == (saved.agenda, saved.offers, saved.outcome)
  }

  place = access.place(db, user, id)
  Detail {
    id,
    agenda: place.saved.agenda,
    names: place.saved.people.names(),
    seat: place.seat,
    scored: db.scored_sides(id, place.saved),
    my_points: access.own_points(db, place),
    my_ruled_out: access.own_ruled_out(db, place),
    prefill: prefill.offered(db, user, place),
    offers: place.saved.offers,
    outcome: place.saved.outcome,
    obstacle: db.obstacle(place.saved),
    deadlocks: access.deadlocks(db, place),
  }
}
