// The first screen lists the negotiations that someone has a seat in.
import icons { Icon }
import ../../src/negotiations
import ./layout { Shell }

view Home() at "/" in Shell {
  live summaries = await Server.negotiations.list()

  <header><h1>"Negotiations"</h1></header>
  if @summaries.is_empty() {
    <div class="empty">
      <Icon name={icons.messages_square}/>
      <h2>"Nothing to negotiate yet"</h2>
      <p>"When your agent opens a negotiation for you, it will show here."</p>
    </div>
  }
  <ul class="list">
    for summary in @summaries { <li>{summary.title}</li> }
  </ul>
}
