// One negotiation, as a side or the agent sees it.
import avatar { Avatar }
import icons { Icon }
import ../../share/sides { Side }
import ../../share/terms { Term }
import ../../src/negotiations { Detail }
import ./layout { Shell }

view NegotiationScreen(id: Text) at "/negotiations/{id}" in Shell {
  live deal = await Server.negotiations.one(id)

  <title>{@deal.agenda.title}</title>
  <Heading deal={@deal}/>
  <section>
    <header>
      <h2>"What's being negotiated"</h2>
      if @deal.seat is :agent {
        <a class="button" href="/negotiations/{id}/terms">
          <Icon name={icons.pencil}/>
          "Edit the terms"
        </a>
      }
    </header>
    <TermList terms={@deal.agenda.terms}/>
  </section>
}

view Heading(deal: Detail) {
  <header>
    <div class="stack">
      <h1>{deal.agenda.title}</h1>
      <ul class="people">
        for side in Side.all {
          <Person name={deal.names.of(side)} role={side.label} is_me={deal.seat == :side(side)}/>
        }
        <Person name={deal.names.agent} role="Agent" is_me={false}/>
      </ul>
    </div>
  </header>
}

view Person(name: Str, role: Str, is_me: Bool) {
  <li>
    <Avatar name={name}/>
    <div>
      {name}
      <small class="muted">
        if is_me { "{role} (you)" } else { "{role}" }
      </small>
    </div>
  </li>
}

view TermList(terms: [Term]) {
  <dl class="agenda">
    for t, term in terms key t {
      <div>
        <dt>{term.name}</dt>
        for c, choice in term.choices key c { <dd>{choice.text}</dd> }
      </div>
    }
  </dl>
}
