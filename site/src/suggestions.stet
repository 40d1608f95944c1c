// The trades that both sides would prefer to the offer on the table.
import icons { Icon }
import ../../share/bargaining { Picks }
import ../../share/scoring { Scorecard, score }
import ../../share/terms { Term }

pub view Suggestions(
  terms: [Term],
  offer: Picks,
  trades: [Picks],
  card: Scorecard,
  other: Str,
  on.choose: Picks,
) {
  <section id="suggestions" class="suggestions no-print">
    <hgroup>
      <h2><Icon name={icons.sparkles}/>"Better for you both"</h2>
      if trades.is_empty() {
        <p>"No change to one or two terms would suit you both better."</p>
      } else {
        <p>"Each of these raises both sides' scores. Only you see what you'd gain."</p>
      }
    </hgroup>
    if not trades.is_empty() {
      <ul class="trades">
        for i, picks in trades key i {
          <li class="card trade">
            <Changes terms={terms} offer={offer} picks={picks}/>
            <p class="gains">
              <span class="badge primary">
                "+{score(card, picks) - score(card, offer)} for you"
              </span>
              <span class="badge success">"Better for {other} too"</span>
            </p>
            <button aria-label="Offer suggestion {i + 1}" on.click={on.choose(picks)}>
              "Offer this instead"
            </button>
          </li>
        }
      </ul>
    }
  </section>
}

view Changes(terms: [Term], offer: Picks, picks: Picks) {
  <dl>
    for t, term in terms if picks[t] != offer[t] key t {
      <div>
        <dt>{term.name}</dt>
        <dd>
          <span class="muted"><bdi>{term.choices[offer[t]].text}</bdi>" → "</span>
          <b><bdi>{term.choices[picks[t]].text}</bdi></b>
        </dd>
      </div>
    }
  </dl>
}
