// How a side changes its mind about a choice that it has ruled out.
import test_tabs { css }
import server/scenarios { TestClient, becomes_true, wait }
import ../share/ruling_out { RuledOut }
import ./cast { Cast, cast, detail, offering, pay_24, refusal, six_pm, ten_days }
import ./main { play }
import ./offers
import ./screens { can_do_six_pm, cant_do_six_pm, open_page, open_points }

fn ruled_out(side: TestClient, id: Str) -> RuledOut { detail(side, id).my_ruled_out }

// Nia has ruled out 6 pm, and Fay has offered $26, 6 pm and 15 days.
fn offer_six_pm(us: Cast) -> Text {
  id = us.open_and_score(nia_cant: [six_pm])
  us.fay.send(offering(id, 0, [1, 1, 1]))
  id
}

test "each ruled-out choice of an offer needs its own tick, and only those are reopened"
    with scenarios {
  play(() => {
    us = cast()
    id = us.open_and_score(nia_cant: [pay_24, six_pm, ten_days])
    us.fay.send(offering(id, 0, [0, 1, 1]))
    is_accepting = each(false, true)
    (ticks, reply): (RuledOut, Str) = each(
      ([], "You've ruled out Pay: $24."),
      ([six_pm, ten_days], "You've ruled out Pay: $24."),
      ([pay_24, pay_24], "You've ruled out Finish: 6 pm."),
      ([six_pm, ten_days, pay_24], ""),
    )
    answer = if is_accepting {
      Server.offers.accept(id, 1, ticks)
    } else {
      offering(id, 1, [0, 1, 2], after_all: ticks)
    }

    expect refusal(us.nia, answer) == reply
    expect ruled_out(us.nia, id)
      == if reply == "" { [ten_days] } else { [pay_24, six_pm, ten_days] }
  })
}

test "an offer that's refused for any other reason reopens nothing" with scenarios {
  play(() => {
    us = cast()
    id = offer_six_pm(us)
    expect refusal(us.nia, offering(id, 0, [2, 1, 2], after_all: [six_pm])).contains("A new offer")
    expect refusal(us.nia, offering(id, 1, [1, 1, 1], after_all: [six_pm])).contains("the same as")
    expect refusal(us.nia, offering(id, 1, [9, 1, 1], after_all: [six_pm])).contains("Pick one")
    for pay in 0..3 { us.nia.send(offering(id, 1 + pay, [pay, 0, 0])) }

    // Both would prefer this, but it wasn't open to her, so it wasn't one of her suggestions.
    expect refusal(us.nia, offering(id, 4, [2, 1, 2], after_all: [six_pm])).contains("revised")
    expect refusal(us.nia, Server.offers.accept(id, 4, [six_pm])).contains("your own offer")
    expect ruled_out(us.nia, id) == [six_pm]
  })
}

test "an offer and what it reopens are saved together, even if the server crashes or its disk fails"
    with scenarios {
  play(() => {
    us = cast()
    id = offer_six_pm(us)
    _ = simulate(() => us.nia.post_call(offering(id, 1, [2, 1, 2], after_all: [six_pm])))
    deal = detail(us.nia, id)
    expect deal.my_ruled_out.is_empty() == (deal.offers.size == 2)
  })
}

// ## Through the page

test "an acceptance needs the tick, and the agreement says nothing of it"
    with scenarios, test_tabs {
  play(() => {
    us = cast()
    id = offer_six_pm(us)
    expect refusal(us.nia, Server.offers.accept(id, 1)) == "You've ruled out Finish: 6 pm."
    nia = open_page(us.nia, id)
    nia.click("Accept this offer")
    nia.click("Yes, accept")
    expect nia.has_text(css("body"), "You've ruled out Finish: 6 pm.")
    nia.click(can_do_six_pm)
    nia.click("Accept this offer")
    nia.click("Yes, accept")
    expect ruled_out(us.nia, id).is_empty()

    nia.set_printing(true)
    for tab in [nia, open_page(us.fay, id), open_page(us.ada, id)] {
      expect tab.is_visible("Fay and Nia have agreed")
      expect tab.texts(css(".tiles .choice")) == ["$26", "6 pm", "15 days"]
      expect not tab.screen().contains("ruled out") and not tab.screen().contains("after all")
    }
  })
}

test "a refused acceptance reopens nothing, and a counteroffer with the tick does"
    with scenarios, test_tabs {
  play(() => {
    us = cast()
    id = offer_six_pm(us)
    (fay, nia) = (open_page(us.fay, id), open_page(us.nia, id))
    nia.click(can_do_six_pm)
    nia.click("Accept this offer")
    us.fay.send(offering(id, 1, [0, 0, 0]))
    wait(5s)
    nia.click("Yes, accept")
    expect nia.has_text(css("body"), "That offer has been replaced, so it wasn't accepted.")
    expect ruled_out(us.nia, id) == [six_pm]
    for tab in [fay, nia] {
      expect tab.is_visible("No change to one or two terms would suit you both better.")
    }

    nia.click("Make a counteroffer")
    nia.click("Pay: $28")
    nia.click("Finish: 6 pm")
    nia.click("Send this offer")
    expect nia.has_text(css("dialog"), "You've ruled out Finish: 6 pm.")
    nia.click(can_do_six_pm)
    nia.click("Send this offer")
    expect nia.texts(css(".tiles .choice")) == ["$28", "6 pm", "10 days"]
    expect not nia.screen().lower_ascii().contains("suggested trade")
    expect nia.texts(css(".trade b")) == ["$26", "20 days", "$26", "15 days"]
    expect nia.texts(css(".gains .primary")) == ["+25 for you", "+8 for you"]
    expect becomes_true(5s, () => fay.is_visible("Accept this offer"))
    expect fay.texts(css(".trade b")) == ["$26", "15 days", "$26", "20 days"]
    expect fay.texts(css(".gains .primary")) == ["+17 for you", "+5 for you"]

    nia.click("See all my points")
    expect not nia.is_checked(cant_do_six_pm) and nia.value("Finish: 6 pm") == "0"
  })
}

test "a tick that's taken back, or was for an earlier offer, doesn't count"
    with scenarios, test_tabs {
  play(() => {
    us = cast()
    id = offer_six_pm(us)
    nia = open_page(us.nia, id)
    nia.click(can_do_six_pm)
    if each(false, true) {
      nia.click(can_do_six_pm)
    } else {
      us.fay.send(offering(id, 1, [0, 1, 0]))
    }

    wait(5s)
    expect not nia.is_checked(can_do_six_pm)
    nia.click("Accept this offer")
    nia.click("Yes, accept")
    expect nia.has_text(css("body"), "You've ruled out Finish: 6 pm.")
  })
}

test "a points screen that's open shows a choice being reopened" with scenarios, test_tabs {
  play(() => {
    us = cast()
    id = offer_six_pm(us)
    nia = open_points(us.nia, id)
    expect nia.is_checked(cant_do_six_pm)
    us.nia.send(offering(id, 1, [2, 1, 2], after_all: [six_pm]))
    expect becomes_true(5s, () => not nia.is_checked(cant_do_six_pm))
  })
}
