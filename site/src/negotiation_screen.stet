// One negotiation, as a side or the agent sees it.
import avatar { Avatar }
import ../../share/bargaining { stage_of }
import ../../share/sides { Side }
import ../../src/negotiations { Detail }
import ./agreement { Agreement }
import ./ending { EndButton, EndNotice }
import ./history { History }
import ./layout { Shell }
import ./offer_stage { AgentsTable, SidesTable }
import ./scoring_stage { ScoringStage }
import ./status { ObstacleNotice, Steps, explain_deadlock }
import ../../src/offers

view NegotiationScreen(id: Text) at "/negotiations/{id}" in Shell {
  live deal = await Server.negotiations.one(id)
  live suggested = await Server.offers.suggestions(id)

  <title>{@deal.agenda.title}</title>
  <Heading deal={@deal}/>
  <ObstacleNotice deal={@deal}/>
  for name in @deal.deadlocks key name {
    <div class="alert warning" role="status">{explain_deadlock(name)}</div>
  }
  match (@deal.outcome, @deal.seat, @deal.my_points) {
    (some(:agreed(acceptance)), _, _) => <Agreement deal={@deal} acceptance={acceptance}/>
    (some(:ended(ending)), _, _) => <EndNotice deal={@deal} ending={ending}/>
    _ if @deal.scored.size < 2 => <ScoringStage deal={@deal}/>
    (_, :side(side), some(card)) => <SidesTable
      deal={@deal}
      side={side}
      card={card}
      suggested={@suggested}
    />
    else => <AgentsTable deal={@deal}/>
  }

  // A lone offer that's on the table or agreed is already shown above.
  if @deal.offers.size > 1 or (@deal.offers.size == 1 and @deal.outcome is some(:ended(_))) {
    <History deal={@deal}/>
  }
  <footer class="row no-print">
    if @deal.seat is :agent {
      <a class="button ghost small" href="/new?like={id}">"Start another with these terms"</a>
    }
    if @deal.outcome is none { <EndButton deal={@deal}/> }
  </footer>
}

view Heading(deal: Detail) {
  <header>
    <div class="stack">
      <h1>{deal.agenda.title}</h1>
      <ul class="people">
        for side in Side.all {
          <Person name={deal.names.of(side)} role={side.label} is_me={deal.seat == :side(side)}/>
        }
        <Person name={deal.names.agent} role="Agent" is_me={false}/>
      </ul>
    </div>
    match stage_of(deal.scored, deal.offers, deal.outcome) {
      :scoring(_) => <Steps reached={0}/>
      :ready | :offered_to(_) => <Steps reached={1}/>
      :agreed => <Steps reached={3}/>
      :ended => {}
    }
  </header>
}

view Person(name: Str, role: Str, is_me: Bool) {
  <li>
    <Avatar name={name}/>
    <div>
      {name}
      <small class="muted">
        if is_me { "{role} (you)" } else { "{role}" }
      </small>
    </div>
  </li>
}
