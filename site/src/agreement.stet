// The terms that were agreed, as a record that can be printed.
import icons { Icon }
import locale
import ../../share/bargaining { Acceptance }
import ../../src/negotiations { Detail }
import ./offer_card { ScorePanel, TermTiles }
import ./parts { Quote }

pub view Agreement(deal: Detail, acceptance: Acceptance) {
  live offer = deal.offers[acceptance.offer_number - 1]

  <div class.with-aside={deal.my_points is not none}>
    <article class="card stack agreement">
      <div class="row">
        <span class="seal"><Icon name={icons.handshake}/></span>
        <h2>"{deal.names.family} and {deal.names.nanny} have agreed"</h2>
      </div>
      <TermTiles terms={deal.agenda.terms} picks={@offer.picks}/>
      <Quote text={@offer.message}/>
      <div class="row">
        <p class="muted">
          "Offered by {deal.names.of(@offer.sender)} on {locale.date_time(@offer.sent_at)}."
          <br/>
          "Accepted by {deal.names.of(acceptance.side)} on {locale.date_time(acceptance.at)}."
        </p>
        <button class="end no-print" on.click={Window.print()}>
          <Icon name={icons.printer}/>
          "Print"
        </button>
      </div>
    </article>
    if deal.my_points is some(card) {
      <ScorePanel deal={deal} card={card} picks={@offer.picks}/>
    }
  </div>
}
