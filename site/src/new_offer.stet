// What a dialog does about an offer that arrives under it. The page behind can't be read then.
import calls { CallError, Seen }
import ../../src/negotiations { Detail }
import ./offer_card { PickList }
import ./parts { Quote }

// For a dialog whose button replaces the offer on the table, or ends the negotiation.
pub helper offer_watch(offer_count: Int) {
  var at_opening = offer_count
  var last_shown = offer_count
  var should_show = false

  pub live has_new_offer = offer_count > @at_opening
  pub live was_refused = @has_new_offer and @last_shown == offer_count

  // The server refuses any number but the latest offer's. So a press only goes through once that
  // offer has been brought into view, whether or not the page had heard of it.
  // allow(unchecked-edit): A refresh never changes `last_shown`.
  pub live seen = Seen.of(@last_shown)

  // Shows the new offer if that's why a press was refused, and passes any other refusal on. The
  // form would scroll to its end to show one, away from the notice.
  pub fn explain(refusal: CallError) {
    if refusal.code != "changed_elsewhere" { fail refusal }
    @should_show = true
  }

  // The refusal may get here before the offer does.
  task show {
    run while @should_show and offer_count > @last_shown

    Window.scroll_to("new-offer")
    @last_shown = offer_count
    @should_show = false
  }
}

pub view NewOfferNotice(deal: Detail, watch: offer_watch) {
  if watch.has_new_offer and deal.offers.last() is some(offer) {
    <div id="new-offer" class="stack" role="alert">
      <div class="alert warning new-offer">
        <b>"A new offer has come from {deal.names.of(offer.sender)}."</b>
        <PickList terms={deal.agenda.terms} picks={offer.picks}/>
        <Quote text={offer.message}/>
      </div>
      if watch.was_refused {
        <p>"That didn't go through. Read this offer, and press again if you still want to."</p>
      }
    </div>
  }
}
