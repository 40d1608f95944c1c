// When a points screen that's open starts over, and what it does about changes that weren't saved.
import sim { always }
import test_tabs { BrowserTab, css }
import server/scenarios { TestClient, wait }
import ../share/scoring as cards { blank_card }
import ../share/terms { Choice }
import ./cast {
  Cast, cast, detail, ending, fays_points, nias_points, no_points, pay_24, scoring, six_pm, term,
}
import ./main { play }
import ./screens {
  begin_points, cant_do_six_pm, filled_in, is_in_view, on_a_phone, open_points, shown,
}

with scenarios, test_tabs

const terms_changed =
  "Your agent changed the terms, so your unsaved changes are gone. Check everything, then save."

const saved_elsewhere = "You saved your points somewhere else, so your unsaved changes are gone. Check everything, then save."

fn has_saved(us: Cast, id: Str) -> Bool { detail(us.nia, id).my_points is not none }

test "what's filled in follows its choice if the agent edits the terms" {
  play(() => {
    us = cast()
    id = us.ada.send(us.starting_from(us.open_and_score(nia_cant: [pay_24])))
    nia = begin_points(us.nia, id)
    has_typed = each(false, true)
    if has_typed { nia.type("Finish: 6 pm", "9") }

    // The first keeps each choice's id and position, as retyping does.
    (pay, pay_row) = each(
      (term(1, "Pay", ["$26", "$24", "$25"]), "40, 0x, 0 new"),
      (term(1, "Pay", ["$28", "$26"]), "65, 40"),
      (term(1, "Pay", ["$24", "$25", "$26", "$28"]), "0x, 0 new, 40, 65"),
    )
    us.replace_term(id, 0, pay)
    gone = if has_typed { "{terms_changed} " } else { "" }
    expect shown(nia) == "{gone}{filled_in} {pay_row}; 25, 3; 0, 33, 50"
    if has_typed { nia.click("Save my points") }
    nia.click("Save my points")
    nia.click("Change my points")
    expect shown(nia) == "{pay_row.replace(" new", "")}; 25, 3; 0, 33, 50"
  })
}

test "typing survives the other side's save, and a rewording that fills in the same" {
  play(() => {
    us = cast()
    id = us.ada.send(us.starting_from(us.open_and_score()))
    nia = begin_points(us.nia, id)
    nia.type("Finish: 6 pm", "9")
    if each(false, true) {
      us.replace_term(id, 0, term(1, "PAY", ["$24", "$26", "$28"]))
    } else {
      _ = us.fay.send(scoring(id, fays_points))
      wait(5s)
    }

    expect shown(nia) == "{filled_in} 0, 40, 65; 25, 9; 0, 33, 50"
  })
}

test "a blank screen keeps its typing when a choice is retyped, and its first Save is refused" {
  play(() => {
    us = cast()
    id = us.open()
    nia = begin_points(us.nia, id)
    nia.type("Pay: $26", "40")
    us.replace_term(id, 0, term(1, "Pay", ["$24", "$27", "$28"]))
    expect nia.value("Pay: $27") == "40" and shown(nia) == "0, 40, 0; 0, 0; 0, 0, 0"
    nia.click("Save my points")
    expect not has_saved(us, id)
    expect nia.is_visible(
      "That wasn't saved, because this has changed since you opened it. Please check it and try again."
    )
    nia.click("Save my points")
    expect detail(us.nia, id).my_points == some([[0, 40, 0], [0, 0], [0, 0, 0]])
  })
}

test "a save in the earlier one leaves an open screen as it is" {
  play(() => {
    us = cast()
    (earlier, had_scored) = (us.open(), each(false, true))
    if had_scored { _ = us.nia.send(scoring(earlier, nias_points)) }
    nia = begin_points(us.nia, us.ada.send(us.starting_from(earlier)))
    if each(false, true) { nia.type("Finish: 6 pm", "9") }
    before = shown(nia)
    was = if had_scored { nias_points } else { no_points }
    _ = us.nia.send(scoring(earlier, fays_points, was: was))
    wait(5s)
    expect shown(nia) == before
  })
}

test "a save from another tab takes the place of what was filled in" {
  play(() => {
    us = cast()
    id = us.ada.send(us.starting_from(us.open_and_score(nia_cant: [pay_24])))
    nia = begin_points(us.nia, id)
    has_typed = each(false, true)
    if has_typed { nia.type("Finish: 6 pm", "9") }
    _ = us.nia.send(scoring(id, fays_points))
    wait(5s)
    gone = if has_typed { "{saved_elsewhere} " } else { "" }
    expect shown(nia) == "{gone}45, 30, 5; 0, 70; 20, 12, 0"
  })
}

// ## Changes that are dropped

test "a filled-in screen says that it dropped a tick and a slider's points, and is refused once" {
  play(() => {
    us = cast()
    id = us.ada.send(us.starting_from(us.open_and_score()))
    nia = on_a_phone(begin_points(us.nia, id))
    nia.click(cant_do_six_pm)
    nia.type("Slider for Vacation: 15 days", "45")
    us.replace_term(id, 0, term(1, "Pay", ["$24", "$26", "$28", "$20"]))
    expect shown(nia) == "{terms_changed} {filled_in} 0, 40, 65, 0 new; 25, 3; 0, 33, 50"
    nia.click("Save my points")
    expect not has_saved(us, id) and is_in_view(nia, "#changes-gone")

    nia.click(cant_do_six_pm)
    nia.click("Save my points")
    saved = detail(us.nia, id)
    expect saved.my_points == some([[0, 40, 65, 0], [25, 0], [0, 33, 50]])
    expect saved.my_ruled_out == [six_pm]
  })
}

test "a tick that's dropped by a save in another tab is announced, and one Save is refused" {
  play(() => {
    us = cast()
    id = us.ada.send(us.starting_from(us.open_and_score()))
    nia = begin_points(us.nia, id)
    nia.click(cant_do_six_pm)
    _ = us.nia.send(scoring(id, [[0, 41, 65], [25, 3], [0, 33, 50]]))
    wait(5s)
    expect shown(nia) == "{saved_elsewhere} 0, 41, 65; 25, 3; 0, 33, 50"
    nia.type("Pay: $28", "70")
    before = detail(us.nia, id)
    nia.click("Save my points")
    expect detail(us.nia, id) == before

    nia.click("Save my points")
    saved = detail(us.nia, id)
    expect saved.my_points == some([[0, 41, 70], [25, 3], [0, 33, 50]])
    expect saved.my_ruled_out.is_empty()
  })
}

test "a reload drops unsaved changes without a word" {
  play(() => {
    us = cast()
    nia = open_points(us.nia, us.open_and_score())
    nia.type("Pay: $26", "77")
    nia.click(cant_do_six_pm)
    nia.reload()
    expect shown(nia) == "0, 40, 65; 25, 3; 0, 33, 50" and not nia.screen().contains("77")
  })
}

test "a screen that had no changes starts over without a word, and saves at once" {
  play(() => {
    us = cast()
    id = us.ada.send(us.starting_from(us.open_and_score()))
    nia = begin_points(us.nia, id)
    if each(false, true) {
      for points in ["45", "33"] { nia.type("Slider for Vacation: 15 days", points) }
    }

    us.replace_term(id, 0, term(1, "Pay", ["$24", "$26", "$28", "$20"]))
    expect shown(nia) == "{filled_in} 0, 40, 65, 0 new; 25, 3; 0, 33, 50"
    nia.click("Save my points")
    expect has_saved(us, id)
  })
}

test "a rewording that brings in newer points from the earlier one says what it dropped" {
  play(() => {
    us = cast()
    earlier = us.open_and_score()
    id = us.ada.send(us.starting_from(earlier))
    nia = begin_points(us.nia, id)
    nia.click(cant_do_six_pm)
    _ = us.nia.send(scoring(earlier, [[0, 41, 65], [25, 3], [0, 33, 50]], was: nias_points))
    us.replace_term(id, 0, term(1, "PAY", ["$24", "$26", "$28"]))
    nia.click("Save my points")
    expect not has_saved(us, id)
    expect shown(nia) == "{terms_changed} {filled_in} 0, 41, 65; 25, 3; 0, 33, 50"
  })
}

test "a blank screen says so too, ahead of any other refusal, and can then be saved" {
  play(() => {
    us = cast()
    id = us.open()
    nia = on_a_phone(begin_points(us.nia, id))

    // Removing $24 moves $26 into the field that was typed in.
    (pay, vacation) = (term(1, "Pay", ["$26", "$28"]), term(3, "Vacation", ["10 days", "15 days"]))
    (field, position, shorter, blank) = each(
      ("Slider for Pay: $26", 2, copy vacation, "0, 0, 0; 0, 0; 0, 0"),
      ("Slider for Vacation: 20 days", 2, vacation, "0, 0, 0; 0, 0; 0, 0"),
      ("Pay: $24", 0, pay, "0, 0; 0, 0; 0, 0, 0"),
    )
    nia.type(field, "40")
    us.replace_term(id, position, shorter)
    expect shown(nia) == "{terms_changed} {blank}"

    (typed, refusal) = each(("0", "So far they're all equal."), ("101", "from 0 to 100."))
    nia.click("Pay: $28")  // Or the page would take these keys for the rest of what she was typing.
    nia.type("Pay: $28", typed)
    nia.click("Save my points")
    expect is_in_view(nia, "#changes-gone") and not nia.has_text(css("form"), refusal)
    nia.click("Save my points")
    expect nia.has_text(css("form"), refusal) and not has_saved(us, id)

    nia.type("Pay: $28", "40")
    nia.click("Save my points")
    expect detail(us.nia, id).my_points == some(
      if position == 0 { [[0, 40], [0, 0], [0, 0, 0]] } else { [[0, 0, 40], [0, 0], [0, 0]] }
    )
  })
}

type Mishap = not_a_number | cleared | refused | overtaken | tab_hidden | revised_twice

test "a change counts even if it couldn't be saved, or the page is late to hear of the terms" {
  play(() => {
    (us, mishap) = (cast(), each(Mishap.all))
    id = us.ada.send(us.starting_from(us.open_and_score()))
    nia = begin_points(us.nia, id)
    match mishap {
      :not_a_number => nia.type("Pay: $26", "lots")
      :cleared => nia.type("Pay: $26", "")
      else => nia.click(cant_do_six_pm)
    }

    match mishap {
      :refused => {
        nia.click("I can't do this: Finish: 5 pm")
        nia.click("Save my points")
      }
      :overtaken => {
        nia.set_network(:lost_request(1))
        nia.click("Save my points")
      }
      :tab_hidden => nia.hide()
      :revised_twice => us.replace_term(id, 0, term(1, "Pay", ["$24", "$26"]))
      else => {}
    }

    us.replace_term(id, 0, term(1, "Pay", ["$24", "$26", "$28", "$20"]))
    if mishap is :tab_hidden { nia.show() }
    wait(5s)
    nia.click("Save my points")
    expect shown(nia) == "{terms_changed} {filled_in} 0, 40, 65, 0 new; 25, 3; 0, 33, 50"
    expect not has_saved(us, id) and nia.is_focused(css("#changes-gone"))
    nia.click("Save my points")
    expect has_saved(us, id)
  })
}

test "a screen's own save is never taken for a loss" {
  play(() => {
    us = cast()
    id = us.ada.send(us.starting_from(us.open_and_score()))
    nia = begin_points(us.nia, id)
    nia.click(cant_do_six_pm)
    nia.set_network(each(:ok, :late_reply(1s), :lost_reply(1)))
    always(
      () => not nia.is_visible(css("#changes-gone")),
      () => {
        nia.click("Save my points")
        wait(10s)
      },
    )

    expect nia.address() == "/negotiations/{id}" and has_saved(us, id)
  })
}

test "a screen that can no longer be saved doesn't ask for a save" {
  play(() => {
    us = cast()
    id = us.ada.send(us.starting_from(us.open_and_score()))
    nia = begin_points(us.nia, id)
    nia.click(cant_do_six_pm)
    save_elsewhere(us.nia, id)
    wait(5s)
    expect nia.is_visible(css("#changes-gone"))
    us.ada.send(ending(id, 0))
    wait(5s)
    expect shown(nia) == "0, 0, 0; 0, 0; 0, 1, 0"
  })
}

// ## Any changes, and anything that happens meanwhile

type Entry = number | slider | tick

type Event =
  | choice_added_or_removed
  | choice_retyped
  | term_recased
  | saved_in_earlier
  | saved_in_other_tab
  | saved_by_fay

type Step = enter(Entry) | hear(Event) | save | double_click_save
type Steps = List<Step> where it.size <= 8

fn enter(tab: BrowserTab, entry: Entry) {
  match entry {
    :number => tab.type("Vacation: 10 days", "77")
    :slider => tab.type("Slider for Finish: 5 pm", "88")
    :tick => if not tab.is_checked(cant_do_six_pm) { tab.click(cant_do_six_pm) }
  }
}

// Nothing but `enter` gives these values.
fn still_shows(tab: BrowserTab, entry: Entry) -> Bool {
  match entry {
    :number => tab.value("Vacation: 10 days") == "77"
    :slider => tab.value("Finish: 5 pm") == "88"
    :tick => tab.is_checked(cant_do_six_pm)
  }
}

// Saves points from another device, which differ from that side's last.
fn save_elsewhere(side: TestClient, id: Str) {
  deal = detail(side, id)
  was = deal.my_points else blank_card(deal.agenda.terms)
  var now = copy was
  now[2][1] += 1
  _ = side.send(scoring(id, now, was: was, terms: deal.agenda.terms))
}

fn bring_about(us: Cast, event: Event, id: Str, earlier: Str) {
  deal = detail(us.ada, id)
  var pay = copy deal.agenda.terms[0]
  match event {
    :choice_added_or_removed => if pay.choices.size == 3 {
      pay.choices.push(Choice { id: 13, text: "$20" })
    } else {
      _ = pay.choices.pop()
    }
    :choice_retyped => pay.choices[2].text = if pay.choices[2].text == "$28" {
      "$30"
    } else {
      "$28"
    }
    :term_recased => pay.name = if pay.name == "Pay" { "PAY" } else { "Pay" }
    :saved_in_earlier => save_elsewhere(us.nia, earlier)
    :saved_in_other_tab => save_elsewhere(us.nia, id)
    :saved_by_fay => save_elsewhere(us.fay, id)
  }

  if deal.scored.is_empty() and pay != deal.agenda.terms[0] { us.replace_term(id, 0, pay) }
  wait(5s)
}

// Each choice's points, with "x" if it's ticked.
fn figures(tab: BrowserTab) -> Text {
  shown(tab).split_text("save. ").list().last()?.replace(" new", "") else ""
}

// This doesn't say when a screen starts over, and only watches whether each entry is still there.
test "a save stores what its screen shows, and never comes straight after a change was dropped" (
  is_filled_in: Bool,
  first: Entry,
  steps: Steps,
) {
  set_time_limit(5m)
  play(() => {
    us = cast()
    earlier = if is_filled_in { us.open_and_score() } else { us.open() }
    id = us.ada.send(us.starting_from(earlier))
    nia = begin_points(us.nia, id)
    var entered = List<Entry>(), has_lost = false, is_owed_refusal = false
    for step in [Step.enter(first)] + steps + [Step.save, Step.save] {
      match step {
        :enter(entry) => {
          enter(nia, entry)
          entered.push(entry)
        }
        :hear(event) => {
          bring_about(us, event, id, earlier)
          if not entered.all(entry => still_shows(nia, entry)) {
            entered.retain(entry => still_shows(nia, entry))
            has_lost = true
            is_owed_refusal = true
          }
        }
        :save | :double_click_save => {
          (on_screen, before) = (figures(nia), detail(us.nia, id))
          if step is :save {
            nia.click("Save my points")
          } else {
            nia.double_click("Save my points")
          }

          wait(5s)
          if not nia.is_visible("Save my points") {
            expect not is_owed_refusal
            nia.click("Change my points")
            expect shown(nia) == on_screen
            return
          }

          expect detail(us.nia, id) == before
          expect nia.is_visible(css("form .form-error")) == not is_owed_refusal
          is_owed_refusal = false
        }
      }

      expect nia.screen().contains("your unsaved changes are gone") == has_lost
    }
  })
}
