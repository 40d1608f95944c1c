// One negotiation, as a side or the agent sees it.
import avatar { Avatar }
import ../../share/sides { Side }
import ../../src/negotiations { Detail }
import ./layout { Shell }
import ./scoring_stage { ScoringStage }

view NegotiationScreen(id: Text) at "/negotiations/{id}" in Shell {
  live deal = await Server.negotiations.one(id)

  <title>{@deal.agenda.title}</title>
  <Heading deal={@deal}/>
  <ScoringStage deal={@deal}/>
}

view Heading(deal: Detail) {
  <header>
    <div class="stack">
      <h1>{deal.agenda.title}</h1>
      <ul class="people">
        for side in Side.all {
          <Person name={deal.names.of(side)} role={side.label} is_me={deal.seat == :side(side)}/>
        }
        <Person name={deal.names.agent} role="Agent" is_me={false}/>
      </ul>
    </div>
  </header>
}

view Person(name: Str, role: Str, is_me: Bool) {
  <li>
    <Avatar name={name}/>
    <div>
      {name}
      <small class="muted">
        if is_me { "{role} (you)" } else { "{role}" }
      </small>
    </div>
  </li>
}
