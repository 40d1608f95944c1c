// Where a side gives points to every choice, and rules out those that it can't do.
import calls
import editing { Draft }
import form_state
import router
import widgets/toasts
import ../../share/ruling_out { Rating, Sheet, sheet_of }
import ../../share/scoring { blank_card, spread }
import ../../share/terms { Term }
import ../../src/negotiations { Detail }
import ../../src/points
import ../../src/prefill { Prefill }
import ./layout { Shell }
import ./parts { Meter, OnlyYou }
import ./status { ObstacleNotice }

// The form starts over when this changes. Points go by position, so it has each choice's id.
data Start { choice_ids: List<List<Int>>, prefill: Prefill? }

fn start_of(deal: Detail) -> Start {
  choice_ids = deal.agenda.terms.map(term => term.choices.map(choice => choice.id))
  Start { choice_ids, prefill: deal.prefill }
}

// Why the form started over, when it had changes that weren't saved.
table Loss        | cause: Str {
  terms_changed   | "Your agent changed the terms"
  saved_elsewhere | "You saved your points somewhere else"
}

view PointsScreen(id: Text) at "/negotiations/{id}/points" in Shell {
  live deal = await Server.negotiations.one(id)
  live is_stranded = @deal.obstacle is some(:withdrawn(_))
  live is_fixed = not @deal.offers.is_empty() or @deal.outcome is not none or @is_stranded

  // This is as it was when the screen opened, so that a save in the earlier negotiation doesn't
  // undo what's been typed here. It goes by position, so it has to follow the terms.
  var start = start_of(@deal)
  var loss: Loss? = none
  var should_refuse = false  // From a loss until a press has brought it into view.
  var has_saved = false

  // While points can be saved, the form only starts over here, so no change goes unannounced.
  task start_over {
    restart on @deal.agenda.terms, @deal.my_points

    next = start_of(@deal)
    if next == @start { return }

    // This screen's own save also ends the filling in, while its form still counts as changed.
    if form_state.is_dirty("points") and not @has_saved {
      is_own_doing = @deal.my_points is not none and next.choice_ids == @start.choice_ids
      @loss = if is_own_doing { Loss.saved_elsewhere } else { Loss.terms_changed }
      @should_refuse = true
    }

    @start = next
  }

  <title>"Your points"</title>
  <header>
    <hgroup>
      <h1>
        {if @is_stranded { "Your points" } else { "What matters to you?" }}
      </h1>
      <p><a href="/negotiations/{id}">{@deal.agenda.title}</a></p>
    </hgroup>
  </header>
  <ObstacleNotice deal={@deal}/>
  if @deal.seat is :agent {
    <p class="alert">"Only the family and the nanny give points, and you can't see theirs."</p>
  } else if @is_fixed and @deal.my_points is none {
    if not @is_stranded {
      <p class="alert">"This negotiation ended before you had given your points."</p>
    }
  } else {
    if @loss is some(loss) and not @is_fixed {
      <div id="changes-gone" class="alert warning" role="alert" tabindex="-1">
        "{loss.cause}, so your unsaved changes are gone. Check everything, then save."
      </div>
    }
    if @start.prefill is some(prefill) {
      <div class="alert" role="status">
        "Filled in from “{prefill.title}”. Check them, then save."
      </div>
    }

    // It starts over when the points are fixed too, so that it then shows only what was saved.
    <PointsForm
      deal={@deal}
      prefill={@start.prefill}
      is_fixed={@is_fixed}
      should_refuse={edit @should_refuse}
      on.saved={@has_saved = true}
      key={(@start, @is_fixed)}
    />
  }
}

fn starting_sheet(prefill: Prefill) -> Sheet {
  unrated = Rating { points: 0, is_ruled_out: false }
  prefill.ratings.map(row => row.map(rating => rating else unrated))
}

view PointsForm(
  deal: Detail,
  prefill: Prefill?,
  is_fixed: Bool,
  edit should_refuse: Bool,
  on.saved,
) {
  live terms = deal.agenda.terms
  live decision = calls.deciding_on(@terms)
  live saved = sheet_of(deal.my_points else blank_card(@terms), deal.my_ruled_out)
  var draft =
    Draft.of(@saved).preset((edit new) => if prefill is some(it) { new.set(starting_sheet(it)) })
  live spreads = @draft.map(row => spread(row.map(part => part.points.value() else 0)))

  // Enter in a field submits a form, so submitting this one does nothing. Its button saves.
  <form
    id="points"
    class="full-width"
    data-never-store=""
    edits={edit @draft}
    key={deal.id}
    on.submit={}
  >
    <div class="with-aside">
      <div class="stack">
        <p class="lead">
          if deal.obstacle is some(:withdrawn(_)) {
            "These are the points that you gave. They can't be changed now."
          } else if is_fixed and deal.offers.is_empty() {
            "These are the points that you gave. The negotiation has ended, so they can't be changed."
          } else if is_fixed {
            "These are the points that you gave. They were fixed when offers began, so that neither side can try out different ones to learn about the other's."
          } else {
            "Give each choice 0 to 100 points, with more for the ones that you'd like better. Leave a wide gap between best and worst where a term matters a lot, and a narrow one where it hardly does."
          }
        </p>
        for t, term in @terms if t < @draft.size key t {
          is_new = (prefill?.ratings.get(t) else []).map(rating => rating is none)
          <TermSliders term={term} row={edit @draft[t]} is_new={is_new} is_fixed={is_fixed}/>
        }
      </div>
      <aside class="card private stack sticky">
        <OnlyYou/>
        <Priorities terms={@terms} spreads={@spreads}/>
        if is_fixed {
          <a class="button" href="/negotiations/{deal.id}">"Back to the negotiation"</a>
        } else {
          <button
            type="button"
            class="primary"
            on.click={
              // The rest of a double click isn't an answer to a refusal.
              if event.click_count > 1 { return }
              if @should_refuse {
                @should_refuse = false
                Window.focus("changes-gone")
                Window.scroll_to("changes-gone")
                return
              }

              await Server.points.save(deal.id, @decision.seen, form)
              on.saved()
              toasts.show("Your points are saved.", kind: :success)
              router.push("/negotiations/{deal.id}")
            }
          >
            "Save my points"
          </button>
          <small class="muted">
            "You can change your points and what you've ruled out until the first offer is sent. Nobody else is shown either, but the other side can use the suggested trades to work out roughly how much each term matters to you, and what you've ruled out. If no choice of a term is open to both sides, the agency is told which term it is."
          </small>
        }
      </aside>
    </div>
  </form>
}

view TermSliders(term: Term, edit row: Draft<List<Rating>>, is_new: [Bool], is_fixed: Bool) {
  <div class="card sliders" role="group" aria-label={term.name}>
    <h2>{term.name}</h2>
    for c, choice in term.choices if c < @row.size key c {
      label = "{term.name}: {choice.text}"
      is_locked = is_fixed or @row[c].is_ruled_out.value() == true
      <div class="slider">
        <span>
          {choice.text}
          if is_new.get(c) == true { " " <span class="badge primary">"New"</span> }
        </span>
        <input
          type="range"
          min="0"
          max="100"
          aria-label="Slider for {label}"
          value={edit @row[c].points}
          disabled={is_locked}
        />
        <input
          inputmode="numeric"
          aria-label={label}
          value={edit @row[c].points}
          disabled={is_locked}
        />
        <label class="rule-out">
          <input
            type="checkbox"
            aria-label="I can't do this: {label}"
            checked={edit @row[c].is_ruled_out}
            disabled={is_fixed}
            on.change={if checked { @row[c].points.set(0) }}
          />
          "I can't do this"
        </label>
      </div>
    }
  </div>
}

// Shows each term's share of all that's at stake, so that people can check their points.
view Priorities(terms: [Term], spreads: [Int]) {
  live total = spreads.sum()

  <h2>"How much each term matters"</h2>
  <ul class="priorities">
    for t, term in terms key t {
      percent = if @total == 0 { 0 } else { ((spreads.get(t) else 0) * 100 + @total / 2) / @total }
      <li>
        <span>{term.name}</span>
        <b class="number">"{percent}%"</b>
        <Meter percent={percent}/>
      </li>
    }
  </ul>
}
