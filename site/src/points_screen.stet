// Where a side gives points to every choice, and rules out those that it can't do.
import calls { Edit }
import editing { Draft }
import router
import widgets/toasts
import ../../share/ruling_out { Rating, Sheet, sheet_of }
import ../../share/scoring { blank_card, spread }
import ../../share/terms { Term, choice_label }
import ../../src/negotiations { Detail }
import ../../src/points
import ../../src/prefill { Prefill }
import ./layout { Shell }
import ./parts { Meter, OnlyYou }
import ./starting_over { LossNotice, form_watch }
import ./status { ObstacleNotice }

// Why a side's points can no longer be changed.
type Lock = withdrawn | offers_begun | ended

fn lock_on(deal: Detail) -> Lock? {
  if deal.obstacle is some(:withdrawn(_)) { return :withdrawn }
  if not deal.offers.is_empty() { return :offers_begun }
  if deal.outcome is not none { :ended } else { none }
}

table opening_paragraph(lock: Lock?) -> Str {
  none                => "Give each choice 0 to 100 points, with more for the ones that you'd like better. Leave a wide gap between best and worst where a term matters a lot, and a narrow one where it hardly does."
  some(:withdrawn)    => "These are the points that you gave. They can't be changed now."
  some(:offers_begun) => "These are the points that you gave. They were fixed when offers began, so that neither side can try out different ones to learn about the other's."
  some(:ended)        => "These are the points that you gave. The negotiation has ended, so they can't be changed."
}

view PointsScreen(id: Text) at "/negotiations/{id}/points" in Shell {
  live deal = await Server.negotiations.one(id)
  live lock = lock_on(@deal)
  live watch = form_watch("points", @deal)

  <title>"Your points"</title>
  <header>
    <hgroup>
      <h1>
        {if @lock is some(:withdrawn) { "Your points" } else { "What matters to you?" }}
      </h1>
      <p><a href="/negotiations/{id}">{@deal.agenda.title}</a></p>
    </hgroup>
  </header>
  <ObstacleNotice deal={@deal}/>
  if @deal.seat is :agent {
    <p class="alert">"Only the family and the nanny give points, and you can't see theirs."</p>
  } else if @lock is not none and @deal.my_points is none {
    if @lock is not some(:withdrawn) {
      <p class="alert">"This negotiation ended before you had given your points."</p>
    }
  } else {
    if @lock is none { <LossNotice watch={@watch}/> }
    if @watch.start.prefill is some(prefill) {
      <div class="alert" role="status">
        "Filled in from “{prefill.title}”. Check them, then save."
      </div>
    }

    // It starts over when the points are fixed too, so that it then shows only what was saved.
    <PointsForm deal={@deal} lock={@lock} watch={@watch} key={(@watch.start, @lock is none)}/>
  }
}

fn starting_sheet(prefill: Prefill) -> Sheet {
  unrated = Rating { points: 0, is_ruled_out: false }
  prefill.ratings.map(row => row.map(rating => rating else unrated))
}

view PointsForm(deal: Detail, lock: Lock?, watch: form_watch) {
  live is_fixed = lock is not none
  live prefill = watch.start.prefill
  live terms = deal.agenda.terms
  live decision = calls.deciding_on(@terms)
  live saved = sheet_of(deal.my_points else blank_card(@terms), deal.my_ruled_out)
  var draft =
    Draft.of(@saved).preset((edit new) => if @prefill is some(it) { new.set(starting_sheet(it)) })
  live spreads = @draft.map(row => spread(row.map(part => part.points.value() else 0)))

  fn save(change: Edit<Sheet>) {
    await Server.points.save(deal.id, @decision.seen, change)
    watch.note_own_save()
    toasts.show("Your points are saved.", kind: :success)
    router.push("/negotiations/{deal.id}")
  }

  // Enter in a field submits a form, so submitting this one does nothing. Its button saves.
  <form
    id="points"
    class="full-width"
    data-never-store=""
    edits={edit @draft}
    key={deal.id}
    on.submit={}
  >
    <div class="with-aside">
      <div class="stack">
        <p class="lead">{opening_paragraph(lock)}</p>
        for t, term in @terms if t < @draft.size key t {
          is_new = (@prefill?.ratings.get(t) else []).map(rating => rating is none)
          <TermSliders term={term} row={edit @draft[t]} is_new={is_new} is_fixed={@is_fixed}/>
        }
      </div>
      <aside class="card private stack sticky">
        <OnlyYou/>
        <Priorities terms={@terms} spreads={@spreads}/>
        if @is_fixed {
          <a class="button" href="/negotiations/{deal.id}">"Back to the negotiation"</a>
        } else {
          <button
            type="button"
            class="primary"
            on.click={
              // The rest of a double click isn't an answer to a refusal.
              if event.click_count > 1 { return }
              if watch.should_refuse { watch.refuse() } else { await save(form) }
            }
          >
            "Save my points"
          </button>
          <small class="muted">
            "You can change your points and what you've ruled out until the first offer is sent. Nobody else is shown either, but the other side can use the suggested trades to work out roughly how much each term matters to you, and what you've ruled out. If no choice of a term is open to both sides, the agency is told which term it is."
          </small>
        }
      </aside>
    </div>
  </form>
}

view TermSliders(term: Term, edit row: Draft<List<Rating>>, is_new: [Bool], is_fixed: Bool) {
  <div class="card sliders" role="group" aria-label={term.name}>
    <h2>{term.name}</h2>
    for c, choice in term.choices if c < @row.size key c {
      label = choice_label(term.name, choice.text)
      is_locked = is_fixed or @row[c].is_ruled_out.value() == true
      <div class="slider">
        <span>
          {choice.text}
          if is_new.get(c) == true { " " <span class="badge primary">"New"</span> }
        </span>
        <input
          type="range"
          min="0"
          max="100"
          aria-label="Slider for {label}"
          value={edit @row[c].points}
          disabled={is_locked}
        />
        <input
          inputmode="numeric"
          aria-label={label}
          value={edit @row[c].points}
          disabled={is_locked}
        />
        <label class="rule-out">
          <input
            type="checkbox"
            aria-label="I can't do this: {label}"
            checked={edit @row[c].is_ruled_out}
            disabled={is_fixed}
            on.change={if checked { @row[c].points.set(0) }}
          />
          "I can't do this"
        </label>
      </div>
    }
  </div>
}

// Shows each term's share of all that's at stake, so that people can check their points.
view Priorities(terms: [Term], spreads: [Int]) {
  live total = spreads.sum()

  <h2>"How much each term matters"</h2>
  <ul class="priorities">
    for t, term in terms key t {
      percent = if @total == 0 { 0 } else { ((spreads.get(t) else 0) * 100 + @total / 2) / @total }
      <li>
        <span>{term.name}</span>
        <b class="number">"{percent}%"</b>
        <Meter percent={percent}/>
      </li>
    }
  </ul>
}
