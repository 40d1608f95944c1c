// When a points screen that's open starts over, and what it does about the changes that it drops.
import form_state
import ../../src/negotiations { Detail }
import ../../src/prefill { Prefill }

// The form starts over when this changes. Points go by position, so it has each choice's id.
pub data Start { choice_ids: List<List<Int>>, prefill: Prefill? }

fn start_of(deal: Detail) -> Start {
  choice_ids = deal.agenda.terms.map(term => term.choices.map(choice => choice.id))
  Start { choice_ids, prefill: deal.prefill }
}

// Why the form started over, when it had changes that weren't saved.
pub table Loss    | cause: Str {
  terms_changed   | "Your agent changed the terms"
  saved_elsewhere | "You saved your points somewhere else"
}

// For the form that has this id, and is keyed by `start`. One Save is refused after each loss.
pub helper form_watch(form_id: Str, deal: Detail) {
  // This is as it was when the screen opened, so that a save in the earlier negotiation doesn't
  // undo what's been typed here. It goes by position, so it has to follow the terms.
  pub var start = start_of(deal)
  pub var loss: Loss? = none
  pub var should_refuse = false  // From a loss until a press has brought it into view.
  var has_saved = false

  // While points can be saved, the form only starts over here, so no change goes unannounced.
  task start_over {
    restart on deal.agenda.terms, deal.my_points

    next = start_of(deal)
    if next == @start { return }
    if form_state.is_dirty(form_id) and not @has_saved {
      is_own_doing = deal.my_points is not none and next.choice_ids == @start.choice_ids
      @loss = if is_own_doing { Loss.saved_elsewhere } else { Loss.terms_changed }
      @should_refuse = true
    }

    @start = next
  }

  // Answers a press with the notice, and lets the next one through.
  pub fn refuse() {
    @should_refuse = false
    Window.focus("changes-gone")
    Window.scroll_to("changes-gone")
  }

  // The form's own save also ends the filling in, while it still counts as changed. That's no loss.
  pub fn note_own_save() { @has_saved = true }
}

pub view LossNotice(watch: form_watch) {
  if watch.loss is some(loss) {
    <div id="changes-gone" class="alert warning" role="alert" tabindex="-1">
      "{loss.cause}, so your unsaved changes are gone. Check everything, then save."
    </div>
  }
}
