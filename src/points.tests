import test_tabs { css }
import server/scenarios { becomes_true, checkpoint, wait }
import ../share/terms { Agenda }
import ./account { joined, signed_in }
import ./agendas
import ./cast {
  cast, detail, ending, fays_points, mailed, nias_points, offering, sample_agenda, scoring,
}
import ./main { play }
import ./offers
import ./screens { open_page, open_points, shown }

test "each side gets its own points back, and the agency gets none" with scenarios {
  play(() => {
    us = cast()
    id = us.open()
    _ = us.fay.send(scoring(id, fays_points))
    expect detail(us.nia, id).my_points is none
    _ = us.nia.send(scoring(id, nias_points))
    expect detail(us.fay, id).my_points == fays_points
    expect detail(us.nia, id).my_points == nias_points
    expect detail(us.ada, id).my_points is none
    expect detail(signed_in("admin"), id).my_points is none
  })
}

test "points come from a side, cover every choice, and show a preference" with scenarios {
  play(() => {
    us = cast()
    id = us.open()
    expect us.ada.send(scoring(id, fays_points)) fails e and e.kind is :forbidden
    expect joined("Mal").send(scoring(id, fays_points)) fails e and e.kind is :not_found
    expect us.fay.send(scoring(id, [[1, 2, 3], [1, 2]])) fails e
      and e.message == "Give points to every choice."
    expect us.fay.send(scoring(id, [[1, 2, 3], [1, 2, 3], [1, 2]])) fails e
      and e.message == "Give points to every choice."
    expect us.fay.send(scoring(id, [[9, 9, 9], [5, 5], [0, 0, 0]])) fails e
      and e.message.contains("all equal")
  })
}

// The page can't send these, so they're written by hand.
test "the server takes 0 to 100 points for a choice, and nothing else" with scenarios {
  play(() => {
    us = cast()
    id = us.open()
    (given, is_valid) =
      each(("0", true), ("100", true), ("101", false), ("-1", false), ("1.5", false))
    call = us.fay.new_call(scoring(id, [[77, 1, 2], [1, 2], [1, 2, 3]]))
    reply = us.fay.post("/_calls/points/save", call.body.replace(":77,", ":{given},"))
    expect reply.status() == if is_valid { 200 } else { 400 }
    expect (detail(us.fay, id).my_points is not none) == is_valid
  })
}

test "points never land on terms that their owner didn't see" with scenarios {
  play(() => {
    us = cast()
    (edited_first, scored_first) = (us.open(), us.open())
    var reversed = sample_agenda()
    reversed.terms[0].choices.reverse()
    change = Edit<Agenda>.of(sample_agenda(), reversed)

    _ = us.ada.send(Server.agendas.revise(edited_first, change))
    expect us.fay.send(scoring(edited_first, fays_points)) fails e
      and e.message.contains("has changed the terms")

    _ = us.fay.send(scoring(scored_first, fays_points))
    expect us.ada.send(Server.agendas.revise(scored_first, change)) fails e
      and e.message.contains("can't be changed now")
  })
}

// ## Through the page

test "a side gives points, sees what matters most, and can change them" with scenarios, test_tabs {
  play(() => {
    us = cast()
    id = us.open()
    (fay, ada) = (open_page(us.fay, id), open_page(us.ada, id))
    fay.click("Give my points")
    expect fay.texts(css(".priorities b")) == ["0%", "0%", "0%"]
    fay.type("Pay: $24", "50")
    fay.type("Pay: $26", "30")
    fay.type("Pay: $28", "10")
    fay.type("Slider for Finish: 6 pm", "20")
    expect fay.value("Finish: 6 pm") == "20"
    expect fay.texts(css(".priorities b")) == ["67%", "33%", "0%"]

    fay.type("Vacation: 10 days", "101")
    fay.click("Save my points")
    expect fay.is_visible("Give it a whole number from 0 to 100.")
    fay.type("Vacation: 10 days", "7")
    fay.click("Save my points")
    expect detail(us.fay, id).my_points == some([[50, 30, 10], [0, 20], [7, 0, 0]])
    expect becomes_true(5s, () => ada.is_visible("Fay has given points"))
    expect ada.is_visible("Nia hasn't given points yet") and not ada.is_visible("Edit the terms")

    fay.click("Change my points")
    expect fay.value("Pay: $26") == "30"
    fay.type("Pay: $26", "35")
    fay.click("Save my points")
    expect detail(us.fay, id).my_points == some([[50, 35, 10], [0, 20], [7, 0, 0]])
  })
}

test "the agent's points screen has no field and no button" with scenarios, test_tabs {
  play(() => {
    us = cast()
    id = us.open_and_score()
    if each(false, true) { us.fay.send(offering(id, 0, [0, 0, 0])) }
    ada = open_points(us.ada, id)
    expect ada.is_visible("Only the family and the nanny give points, and you can't see theirs.")
    expect ada.count(css("main input")) == 0 and not ada.is_visible("Save my points")
  })
}

test "Enter in a field saves nothing, and Enter on the button does" with scenarios, test_tabs {
  play(() => {
    us = cast()
    id = us.open()
    _ = us.fay.send(scoring(id, fays_points))
    nia = open_points(us.nia, id)
    wait(10s)
    since = checkpoint()
    nia.type("Pay: $26", "40")
    for field in ["Pay: $26", "Slider for Pay: $28", "I can't do this: Pay: $24"] {
      nia.press_in(field, "enter")
      expect detail(us.nia, id).my_points is none
      expect nia.value("Pay: $26") == "40" and not nia.is_checked("I can't do this: Pay: $24")
    }

    expect mailed(since).is_empty()
    for t, term in sample_agenda().terms {
      for c, choice in term.choices {
        nia.type("{term.name}: {choice.text}", "{nias_points[t][c]}")
      }
    }

    nia.press_in("Save my points", "enter")
    expect detail(us.nia, id).my_points == nias_points
    expect mailed(since) == ["Fay"]
  })
}

type Screen = blank | filled_in | saved

test "no key in any field saves, and each way of pressing the button does"
    with scenarios, test_tabs {
  set_time_limit(5m)
  play(() => {
    us = cast()
    (screen, press) = each(
      (Screen.blank, "click"),
      (Screen.filled_in, "tap"),
      (Screen.saved, "enter"),
      (Screen.blank, "space"),
    )
    id = match screen {
      :blank => us.open()
      :filled_in => us.ada.send(us.starting_from(us.open_and_score()))
      :saved => us.open_and_score()
    }

    nia = open_points(us.nia, id)
    nia.type("Pay: $26", "41")
    (shown, saved) = (nia.screen(), detail(us.nia, id))
    labels =
      sample_agenda().terms.flat_map(term => term.choices.map(it => "{term.name}: {it.text}"))
    fields = labels.flat_map(it => [Text(it), "Slider for {it}", "I can't do this: {it}"])
    expect fields.size == nia.count(css("form input"))
    for field in fields {
      for key in ["enter", "shift+enter", "ctrl+enter", "alt+enter", "escape", "tab"] {
        nia.press_in(field, key)
        expect nia.screen() == shown and detail(us.nia, id) == saved
      }
    }

    match press {
      "click" => nia.click("Save my points")
      "tap" => nia.tap("Save my points")
      else => nia.press_in("Save my points", press)
    }

    expect detail(us.nia, id).my_points?.get(0)?.get(1) == 41
  })
}

test "the first offer fixes the other side's points as they were saved" with scenarios, test_tabs {
  play(() => {
    us = cast()
    id = us.open_and_score()
    nia = open_points(us.nia, id)
    nia.type("Pay: $26", "99")
    us.fay.send(offering(id, 0, [0, 1, 0]))
    expect becomes_true(5s, () => not nia.is_visible("Save my points"))
    expect nia.value("Pay: $26") == "40" and nia.is_disabled("Pay: $26")
  })
}

test "points that were never saved aren't shown as given once it has ended"
    with scenarios, test_tabs {
  play(() => {
    us = cast()
    id = us.open()
    fay = open_points(us.fay, id)
    fay.type("Pay: $24", "50")
    us.ada.send(ending(id, 0))
    expect becomes_true(5s, () => not fay.is_visible("Save my points"))
    expect not fay.screen().contains("These are the points that you gave")
  })
}

// How far a negotiation had got when Fay's points could no longer be changed.
type Lock = ended_unscored | ended_half_scored | ended_scored | offered | agreed

test "once points can't be changed, the screen has just those that were saved, and says why"
    with scenarios, test_tabs {
  play(() => {
    us = cast()
    (id, lock) = (us.open(), each(Lock.all))
    if lock is not :ended_unscored { _ = us.fay.send(scoring(id, fays_points)) }
    if lock is not :ended_half_scored { _ = us.nia.send(scoring(id, nias_points)) }
    fay = open_points(us.fay, id)
    fay.type("Pay: $26", "99")

    has_offer = lock is :offered | :agreed
    us.nia.send(if has_offer { offering(id, 0, [2, 0, 2]) } else { ending(id, 0) })
    if lock is :agreed { us.fay.send(Server.offers.accept(id, 1)) }
    wait(5s)
    if each(false, true) { fay.reload() }

    expect not fay.is_visible("Save my points")
    expect fay.screen().contains("when offers began") == has_offer
    if lock is :ended_unscored {
      expect fay.count(css(".slider")) == 0 and fay.count(css(".priorities")) == 0
    } else {
      expect fay.value("Pay: $26") == "30" and fay.is_disabled("Pay: $26")
      expect fay.texts(css(".priorities b")) == ["31%", "54%", "15%"]
      reason = if has_offer {
        "They were fixed when offers began, so that neither side can try out different ones to learn about the other's."
      } else {
        "The negotiation has ended, so they can't be changed."
      }

      expect fay.texts(css(".lead")) == ["These are the points that you gave. {reason}"]
    }
  })
}
