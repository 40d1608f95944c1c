// Where a side puts an offer together.
import icons { Icon }
import widgets/dialog
import ../../share/bargaining { Message, Picks }
import ../../share/ruling_out { Position, clashes }
import ../../share/scoring { Points, Scorecard }
import ../../share/sides { Side }
import ../../share/terms { Term, choice_label }
import ../../src/negotiations { Detail }
import ../../src/offers
import ./after_all { AfterAll }
import ./new_offer { NewOfferNotice, offer_watch }
import ./offer_card { Score }

pub view OfferDialog(deal: Detail, side: Side, card: Scorecard, start: Picks, on.close) {
  var picks = copy start
  var after_all = List<Position>()
  live watch = offer_watch(deal.offers.size)
  live on_table = deal.offers.last()?.picks
  live receiver = deal.names.of(side.other())

  fn send(message: Message) {
    await Server.offers.send(deal.id, @watch.seen, @picks, message, @after_all) catch refusal {
      @watch.explain(refusal)
      return
    }

    await on.close()
  }

  <dialog.AlertDialog aria-label="Your offer" class="offer-dialog" on.close={on.close()}>
    // allow(unchecked-edit): This adds an offer, and replaces nothing that's saved.
    <form class="full-width" on.submit={await send(form)}>
      <hgroup>
        <h2>"Your offer to {@receiver}"</h2>
        <p>"If {@receiver} accepts it, these are the agreed terms. Only you see the points."</p>
      </hgroup>
      <NewOfferNotice deal={deal} watch={@watch}/>
      for t, term in deal.agenda.terms key t {
        <ChoicePicker
          term={term}
          position={t}
          row={card[t]}
          ruled_out={deal.my_ruled_out}
          on_table={@on_table?.get(t)}
          pick={edit @picks[t]}
        />
        <AfterAll
          terms={deal.agenda.terms}
          asked={clashes(@picks, deal.my_ruled_out).filter(it => it.term == t)}
          ticked={edit @after_all}
        />
      }
      <label>
        "Message (optional)"
        <textarea
          name="message"
          maxlength="500"
          placeholder="Your agent will see this too."
        ></textarea>
      </label>
      <footer>
        <div class="private"><Score card={card} picks={@picks}/></div>
        <button type="button" on.click={on.close()}>"Cancel"</button>
        <button class="primary">"Send this offer"</button>
      </footer>
    </form>
  </dialog.AlertDialog>
}

view ChoicePicker(
  term: Term,
  position: Int,
  row: [Points],
  ruled_out: [Position],
  on_table: Int?,
  edit pick: Int,
) {
  <div role="radiogroup" aria-label={term.name}>
    <h3>{term.name}</h3>
    <div class="choices">
      for c, choice in term.choices key c {
        <label>
          <input
            type="radio"
            class="sr-only"
            name="term-{position}"
            aria-label={choice_label(term.name, choice.text)}
            checked={@pick == c}
            on.change={@pick = c}
          />
          <b>{choice.text}</b>
          <small>
            "{row[c]} pts"
            if ruled_out.has(Position { term: position, choice: c }) { " · ruled out" }
            if on_table == c { " · on offer" }
          </small>

          // A browser that forces its own colors draws no background.
          if @pick == c { <Icon name={icons.circle_check} class="mark"/> }
        </label>
      }
    </div>
  </div>
}
