// What a negotiation shows once both sides have given their points.
import icons { Icon }
import widgets/dialog
import ../../share/bargaining { Offer, Picks, has_used_up_revisions }
import ../../share/ruling_out { Position, clashes, positions_of, starting_picks }
import ../../share/scoring { Scorecard }
import ../../share/sides { Side }
import ../../src/negotiations { Detail }
import ../../src/offers
import ./after_all { AfterAll }
import ./choice_label { isolated_label }
import ./offer_card { OfferCard, ScorePanel }
import ./offer_dialog { OfferDialog }
import ./scoring_stage { ScoringStage }
import ./suggestions { Suggestions }

pub view AgentsTable(deal: Detail) {
  if deal.offers.last() is some(offer) {
    <OfferCard deal={deal} offer={offer}>
      if deal.obstacle is none {
        <p class="status warning">"Waiting for {deal.names.of(offer.sender.other())} to answer"</p>
      }
    </OfferCard>
  } else {
    if deal.obstacle is none {
      <div class="alert" role="status">
        "Both sides have given their points. Either can send the first offer."
      </div>
    }
    <ScoringStage deal={deal}/>
  }
}

pub view SidesTable(deal: Detail, side: Side, card: Scorecard, suggested: offers.Suggestions) {
  // What the dialog starts from, while it's open.
  var drafting: Picks? = none

  // The two come from different queries, and one may be a moment behind.
  live is_current = suggested.offer_number == deal.offers.size
  live shows_trades = @is_current and deal.obstacle is none

  if deal.offers.last() is some(offer) {
    <div class="with-aside">
      <OfferCard deal={deal} offer={offer}>
        if @shows_trades and not suggested.trades.is_empty() {
          <a class="row no-print" href="#suggestions">
            <Icon name={icons.sparkles}/>
            "See what would suit you both better"
          </a>
        }
        <Answers
          deal={deal}
          side={side}
          offer={offer}
          on.counter={@drafting = starting_picks(card, deal.my_ruled_out, on_table: offer.picks)}
        />
      </OfferCard>
      <ScorePanel deal={deal} card={card} picks={offer.picks}/>
    </div>
    if @shows_trades {
      <Suggestions
        terms={deal.agenda.terms}
        offer={offer.picks}
        trades={suggested.trades}
        card={card}
        other={deal.names.of(side.other())}
        on.choose={@drafting = value}
      />
    }
  } else {
    if deal.obstacle is none {
      <div class="card row">
        <hgroup>
          <h2>"You've both given your points"</h2>
          <p>"Either of you can go first. That fixes both sides' points."</p>
        </hgroup>
        <button class="primary end" on.click={@drafting = starting_picks(card, deal.my_ruled_out)}>
          "Make the first offer"
        </button>
      </div>
    }
    <ScoringStage deal={deal}/>
  }
  if @drafting is some(start) {
    <OfferDialog deal={deal} side={side} card={card} start={start} on.close={@drafting = none}/>
  }
}

view Answers(deal: Detail, side: Side, offer: Offer, on.counter) {
  var after_all = List<Position>()
  live other = deal.names.of(side.other())
  live offer_number = deal.offers.size

  // Someone who would change their mind for one offer may not for the next.
  task clear_ticks {
    restart on @offer_number

    @after_all.clear()
  }

  // The number is taken along with the terms that the question lists, so if another offer arrives
  // while it's open, the server refuses.
  fn accept() {
    number = deal.offers.size
    labels = positions_of(offer.picks).map(it => isolated_label(deal.agenda.terms, it))
    detail = "{labels.join(" · ")}. This is final."
    if await dialog.confirm("Accept these terms?", detail: detail, accept: "Yes, accept") {
      await Server.offers.accept(deal.id, number, @after_all)
    }
  }

  if deal.obstacle is none {
    <AfterAll
      terms={deal.agenda.terms}
      asked={clashes(offer.picks, deal.my_ruled_out)}
      ticked={edit @after_all}
    />
  }

  // If a hold removed the button, its open question would go too, with no reason given.
  <div class="row" hidden={deal.obstacle is not none}>
    if offer.sender != side {
      <button class="primary" on.click={await accept()}>
        <Icon name={icons.check}/>
        "Accept this offer"
      </button>
      <button on.click={on.counter()}>"Make a counteroffer"</button>
    } else {
      <p class="status warning">"Waiting for {@other} to answer"</p>
      if not has_used_up_revisions(deal.offers, side) {
        <button class="end" on.click={on.counter()}>"Revise my offer"</button>
      }
    }
  </div>
}
