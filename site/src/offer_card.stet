// An offer's terms, and what they're worth to the person who is looking.
import widgets/relative_time { RelativeTime }
import ../../share/bargaining { Offer }
import ../../share/ruling_out { Position, clashes, positions_of }
import ../../share/scoring { Scorecard, best_score, score }
import ../../share/terms { Term }
import ../../src/negotiations { Detail }
import ./choice_label { ChoiceLabel }
import ./parts { Meter, OnlyYou, Quote }

// `children` are the buttons that answer it.
pub view OfferCard(deal: Detail, offer: Offer, children: view()) {
  live earlier = deal.offers.get(deal.offers.size - 2)

  <article class="card stack offer">
    <hgroup>
      <h2>"On the table"</h2>
      <p>
        "Offer {deal.offers.size}, from {sender_name(deal, offer)} · "
        <RelativeTime at={offer.sent_at} is_past/>
      </p>
    </hgroup>
    if offer.was_suggested {
      <p class="status success">
        "A suggested trade, which both sides prefer to offer {deal.offers.size - 1}"
      </p>
    }
    <TermTiles terms={deal.agenda.terms} picks={offer.picks} earlier={@earlier?.picks}/>
    <Quote text={offer.message}/>
    children()
  </article>
}

pub fn sender_name(deal: Detail, offer: Offer) -> Text {
  if deal.seat == :side(offer.sender) { "you" } else { deal.names.of(offer.sender) }
}

// The choice that `earlier` had for this term, if it was a different one.
fn replaced_by(pick: Position, earlier: List<Int>?) -> Int? {
  was = try earlier?.get(pick.term)
  if was == pick.choice { none } else { was }
}

// Points out each term that differs from `earlier`.
pub view TermTiles(terms: [Term], picks: [Int], earlier: List<Int>? = none) {
  <dl class="tiles">
    for pick in positions_of(picks) key pick.term {
      term = terms[pick.term]
      text = term.choices[pick.choice].text
      replaced = replaced_by(pick, earlier)
      <div class.changed={replaced is not none}>
        <dt>{term.name}</dt>
        <dd class="choice" class.long={text.char_count() > 12}>{text}</dd>
        if replaced is some(was) { <dd class="was">"was {term.choices[was].text}"</dd> }
      </div>
    }
  </dl>
}

// The same, in less room.
pub view PickList(terms: [Term], picks: [Int], earlier: List<Int>? = none) {
  <p class="picks">
    for pick in positions_of(picks) key pick.term {
      <span class.changed={replaced_by(pick, earlier) is not none}>
        <ChoiceLabel terms={terms} position={pick} has_bold_choice/>
      </span>
    }
  </p>
}

pub view ScorePanel(deal: Detail, card: Scorecard, picks: [Int]) {
  <aside class="card private stack">
    <OnlyYou/>
    <Score card={card} picks={picks}/>
    for clash in clashes(picks, deal.my_ruled_out) key clash.term {
      <p class="status danger">
        <span>"You've ruled out " <ChoiceLabel terms={deal.agenda.terms} position={clash}/></span>
      </p>
    }
    <ul class="breakdown">
      for t, term in deal.agenda.terms key t {
        <li>
          <span>{term.name}</span>
          <span class="number"><b>{card[t][picks[t]]}</b>" of {card[t].max() else 0}"</span>
        </li>
      }
    </ul>
    <a href="/negotiations/{deal.id}/points">"See all my points"</a>
  </aside>
}

pub view Score(card: Scorecard, picks: [Int]) {
  <div class="score">
    <p>
      "Your score " <b class="number">{score(card, picks)}</b> " of a possible {best_score(card)}"
    </p>
    <ScoreMeter card={card} picks={picks}/>
  </div>
}

// The best score is never 0, since points that are all equal aren't saved.
pub view ScoreMeter(card: Scorecard, picks: [Int]) {
  <Meter percent={score(card, picks) * 100 / best_score(card)}/>
}
