// What a negotiation shows while the sides are giving their points.
import icons { Icon }
import ../../share/sides { Side }
import ../../share/terms { Term }
import ../../src/negotiations { Detail }

pub view ScoringStage(deal: Detail) {
  live wants_points = deal.obstacle is not some(:withdrawn(_))

  <div class="with-aside">
    <div class="card stack">
      <div class="row">
        <h2>"What's being negotiated"</h2>
        if deal.seat is :agent and deal.scored.is_empty() {
          <a class="button small end" href="/negotiations/{deal.id}/terms">
            <Icon name={icons.pencil}/>
            "Edit the terms"
          </a>
        }
      </div>
      <TermList terms={deal.agenda.terms}/>
    </div>
    <aside class="card stack">
      <h2>"Private points"</h2>
      <p class="muted">
        "Each side scores every choice. Nobody else sees those points, not even the agent."
      </p>
      for side in Side.all {
        if deal.scored.has(side) {
          <p class="status success">"{deal.names.of(side)} has given points"</p>
        } else if @wants_points {
          <p class="status warning">"{deal.names.of(side)} hasn't given points yet"</p>
        } else {
          <p class="status">"{deal.names.of(side)} gave no points"</p>
        }
      }
      if deal.seat is :side(_) and @wants_points {
        <a
          class="button"
          class.primary={deal.my_points is none}
          href="/negotiations/{deal.id}/points"
        >
          if deal.my_points is none { "Give my points" } else { "Change my points" }
        </a>
      } else if deal.my_points is not none {
        <a href="/negotiations/{deal.id}/points">"See all my points"</a>
      }
    </aside>
  </div>
}

view TermList(terms: [Term]) {
  <dl class="agenda">
    for t, term in terms key t {
      <div>
        <dt>{term.name}</dt>
        for c, choice in term.choices key c { <dd>{choice.text}</dd> }
      </div>
    }
  </dl>
}
