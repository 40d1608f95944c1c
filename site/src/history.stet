// Every offer that has been sent, with the newest first.
import avatar { Avatar }
import widgets/relative_time { RelativeTime }
import ../../share/bargaining { Offer }
import ../../share/scoring { score }
import ../../src/negotiations { Detail }
import ./offer_card { PickList, ScoreMeter, sender_name }
import ./parts { Quote }

pub view History(deal: Detail) {
  <section class="no-print">
    <h2>"Offers so far"</h2>
    <ol class="history">
      for i, offer in reverse deal.offers key i { <Entry deal={deal} offer={offer} index={i}/> }
    </ol>
  </section>
}

view Entry(deal: Detail, offer: Offer, index: Int) {
  live earlier = deal.offers.get(index - 1)?.picks

  <li>
    <Avatar name={deal.names.of(offer.sender)}/>
    <div class="what">
      <p class="row">
        <b>"Offer {index + 1}, from {sender_name(deal, offer)}"</b>
        <RelativeTime at={offer.sent_at} is_past class="muted"/>
        if offer.was_suggested { <span class="badge primary">"Suggested trade"</span> }
        if deal.outcome is some(:agreed(acceptance)) and acceptance.offer_number == index + 1 {
          <span class="badge success">"Accepted"</span>
        }
      </p>
      <PickList terms={deal.agenda.terms} picks={offer.picks} earlier={@earlier}/>
      <Quote text={offer.message}/>
    </div>
    if deal.my_points is some(card) {
      <div class="private worth">
        <p>"Your score " <b class="number">{score(card, offer.picks)}</b></p>
        <ScoreMeter card={card} picks={offer.picks}/>
      </div>
    }
  </li>
}
