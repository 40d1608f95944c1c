// The first screen lists the negotiations that someone has a seat in. Staff have many, and get a
// table. A family or a nanny has one or two, and gets a card for each.
import avatar { Avatar }
import icons { Icon }
import widgets/relative_time { RelativeTime }
import ../../src/account
import ../../src/negotiations { Summary }
import ./layout { Shell }
import ./status { status_of }
import ./summary_table { SummaryTable }

view Home() at "/" in Shell {
  live summaries = await Server.negotiations.list()
  live is_staff = await Server.account.is_staff()

  <header>
    <h1>"Negotiations"</h1>
    if @is_staff {
      <a class="button primary" href="/new"><Icon name={icons.plus}/>"New negotiation"</a>
    }
  </header>
  if @summaries.is_empty() {
    <div class="empty">
      <Icon name={icons.messages_square}/>
      <h2>"Nothing to negotiate yet"</h2>
      if @is_staff {
        <p>"Open one between a family and a nanny. You can invite them as you go."</p>
      } else {
        <p>"When your agent opens a negotiation for you, it will show here."</p>
      }
    </div>
  } else if @is_staff {
    <SummaryTable summaries={@summaries}/>
  } else {
    <ul class="summaries">
      for summary in @summaries { <SummaryCard summary={summary}/> }
    </ul>
  }
}

view SummaryCard(summary: Summary) {
  live other = summary.names.of(summary.seat.on_side()?.other() else :family)
  live status = status_of(summary)

  <li>
    <a class="card" href="/negotiations/{summary.id}" class.my-move={@status.is_my_move}>
      <Avatar name={@other}/>
      <div>
        <h2>{summary.title}</h2>
        <p class="muted">"With {@other} · " <RelativeTime at={summary.active_at} is_past/></p>
      </div>
      <span class="badge {@status.tone}">{@status.text}</span>
    </a>
  </li>
}
