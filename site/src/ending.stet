// Ending a negotiation with no agreement.
import locale
import widgets/dialog
import ../../share/bargaining { Ending, Message }
import ../../src/negotiations { Detail }
import ../../src/offers
import ./new_offer { NewOfferNotice, offer_watch }
import ./parts { Quote }

pub view EndButton(deal: Detail) {
  var is_asking = false

  <button class="ghost small" on.click={@is_asking = true}>
    if deal.seat is :agent { "Close this negotiation" } else { "Walk away" }
  </button>
  if @is_asking { <EndDialog deal={deal} on.close={@is_asking = false}/> }
}

view EndDialog(deal: Detail, on.close) {
  live watch = offer_watch(deal.offers.size)

  fn end(reason: Message) {
    await Server.offers.end(deal.id, @watch.seen, reason) catch refusal { @watch.explain(refusal) }
  }

  <dialog.Dialog aria-label="End with no agreement?" on.close={on.close()}>
    // allow(unchecked-edit): The reason starts blank, and replaces nothing that's saved.
    <form on.submit={await end(form)}>
      <hgroup>
        <h2>"End with no agreement?"</h2>
        <p>"No offer can be sent or accepted after this, and it can't be undone."</p>
      </hgroup>
      <NewOfferNotice deal={deal} watch={@watch}/>
      <label>
        "Reason (optional)"
        <textarea
          name="reason"
          maxlength="500"
          placeholder="Both sides and the agent will see this."
        ></textarea>
      </label>
      <footer>
        <button type="button" on.click={on.close()}>"Keep negotiating"</button>
        <button class="danger">"End it"</button>
      </footer>
    </form>
  </dialog.Dialog>
}

pub view EndNotice(deal: Detail, ending: Ending) {
  live what_happened = match ending.by {
    :side(side) => "{deal.names.of(side)} walked away"
    :agent => "The agency closed this negotiation"
  }

  <article class="card stack">
    <hgroup>
      <h2>"Ended with no agreement"</h2>
      <p>"{@what_happened} on {locale.date_time(ending.at)}."</p>
    </hgroup>
    <Quote text={ending.reason}/>
  </article>
}
