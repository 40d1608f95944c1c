// The suggestions that each side is sent and shown. trades.tests has the search for them.
import test_tabs { css }
import server/scenarios { becomes_true, wait }
import ../share/bargaining { Picks }
import ./account { joined, signed_in }
import ./cast {
  cast, detail, fays_points, nias_points, offering, refusal, sample_agenda, scoring, term,
}
import ./main { play }
import ./offers
import ./screens { open_page, open_points }
import ./trades { prefers }

test "each side gets its own suggestions until it's over, and the agent gets none" with scenarios {
  play(() => {
    us = cast()
    id = us.open_and_score()
    asking = Server.offers.suggestions(id)
    expect us.fay.send(asking).trades.is_empty()
    us.fay.send(offering(id, 0, [0, 0, 0]))
    expect us.fay.send(asking).trades == [[0, 1, 1], [1, 1, 0], [0, 1, 2]]
    expect us.nia.send(asking).trades == [[2, 1, 0], [0, 1, 2], [1, 1, 0]]
    expect us.ada.send(asking).trades.is_empty()
      and signed_in("admin").send(asking).trades.is_empty()
    expect joined("Mal").send(asking) fails e and e.kind is :not_found
    us.nia.send(Server.offers.accept(id, 1))
    expect us.fay.send(asking).trades.is_empty()
  })
}

test "a side that's out of revisions can still send a suggestion that it was shown" with scenarios {
  play(() => {
    us = cast()
    id = us.open_and_score()
    for seen in 0..3 { us.fay.send(offering(id, seen, [2 - seen, 0, 0])) }

    // Both would prefer this one too, but it isn't among Fay's three.
    expect refusal(us.fay, offering(id, 3, [2, 1, 0])).contains("revised your offer twice")
    us.fay.send(offering(id, 3, [0, 1, 1]))
    expect detail(us.nia, id).offers.map(it => it.was_suggested) == [false, false, false, true]
  })
}

// ## Through the page

test "a side reads its suggestions, and sends one as a counteroffer" with scenarios, test_tabs {
  play(() => {
    us = cast()
    id = us.open_and_score()
    us.fay.send(offering(id, 0, [0, 0, 0]))
    (fay, nia) = (open_page(us.fay, id), open_page(us.nia, id))
    expect fay.texts(css(".gains .primary")) == ["+62 for you", "+55 for you", "+50 for you"]
    expect nia.texts(css(".gains .primary")) == ["+43 for you", "+28 for you", "+18 for you"]
    expect nia.texts(css(".trade dd")).join(", ")
      == "$24 → $28, 5 pm → 6 pm, 5 pm → 6 pm, 10 days → 20 days, $24 → $26, 5 pm → 6 pm"

    expect nia.is_visible("See what would suit you both better")
    nia.click("Offer suggestion 2")
    nia.click("Send this offer")
    expect becomes_true(5s, () => fay.is_visible("Accept this offer"))
    expect fay.texts(css(".tiles .choice")) == ["$24", "6 pm", "20 days"]
    expect fay.is_visible("A suggested trade, which both sides prefer to offer 1")
    expect fay.is_visible("No change to one or two terms would suit you both better.")
  })
}

test "a suggestion's arrow leads to the suggested choice, in Hebrew too" with scenarios, test_tabs {
  play(() => {
    us = cast()
    var agenda = sample_agenda()
    agenda.terms[1] = term(2, "Day off", ["ראשון", "שישי"])
    agenda.terms[2] = term(3, "Vacation", ["10 ימים", "15 ימים", "20 ימים"])
    id = us.open(agenda)
    _ = us.fay.send(scoring(id, fays_points, terms: agenda.terms))
    _ = us.nia.send(scoring(id, nias_points, terms: agenda.terms))
    us.fay.send(offering(id, 0, [0, 0, 0]))

    nia = open_page(us.nia, id)
    nia.resize(each(390, 1280), 800)
    expect nia.texts(css(".gains .primary")) == ["+43 for you", "+28 for you", "+18 for you"]
    day = "ראשון → שישי"
    expect nia.texts(css(".trade dd"))
      == ["$24 → $28", day, day, "10 ימים → 20 ימים", "$24 → $26", day]

    // The arrow points right, and is drawn with the choice that's on the table.
    suggested = nia.bounding_boxes(css(".trade dd > b"))
    for i, box in nia.bounding_boxes(css(".trade dd > .muted")) {
      expect box.x + box.width < suggested[i].x + 1.0
    }
  })
}

test "an offer that four trades would improve shows three, and gives no count"
    with scenarios, test_tabs {
  play(() => {
    us = cast()
    id = us.open_and_score()
    us.nia.send(offering(id, 0, [0, 0, 0]))
    fay = open_page(us.fay, id)
    expect fay.texts(css(".gains .primary")) == ["+62 for you", "+55 for you", "+50 for you"]
    expect fay.texts(css(".offer a")) == ["See what would suit you both better"]
  })
}

test "an offer points to its suggestions exactly if it has any, in the same words however many"
    with scenarios, test_tabs {
  play(() => {
    us = cast()
    id = us.open_and_score()
    offer = each(every_offer())
    us.nia.send(offering(id, 0, offer))
    has_trades = every_offer().any(other => {
      [0, 1, 2].count(t => other[t] != offer[t]) <= 2
        and prefers(fays_points, other, offer)
        and prefers(nias_points, other, offer)
    })

    for tab in [open_page(us.fay, id), open_page(us.nia, id)] {
      expect tab.texts(css(".offer a")).join("")
        == if has_trades { "See what would suit you both better" } else { "" }
    }
  })
}

fn every_offer() -> List<Picks> { List.filled_by(18, n => [n / 6, n / 3 % 2, n % 3]) }

test "the offer on the table is only called a suggested trade if it's one"
    with scenarios, test_tabs {
  play(() => {
    us = cast()
    id = us.open_and_counter()
    tabs = [copy us.fay, copy us.nia, copy us.ada].map(it => open_page(it, id))
    expect tabs[0].texts(css(".worth b")) == ["5", "135"]
    for tab in tabs {
      expect not tab.screen().lower_ascii().contains("suggested trade")
    }

    us.fay.send(offering(id, 2, [0, 0, 0]))
    us.nia.send(offering(id, 3, [2, 1, 0]))
    wait(5s)
    for tab in tabs {
      expect tab.is_visible("A suggested trade, which both sides prefer to offer 3")
    }

    // The mark doesn't carry over to the next offer.
    us.nia.send(offering(id, 4, [2, 0, 2]))
    wait(5s)
    for tab in tabs { expect not tab.screen().contains("A suggested trade") }
  })
}

// Nia likes the same choices in both. Only the weight that she gives to her finishing time differs.
test "suggestions show how much a term matters to a side, who is warned before scoring"
    with scenarios, test_tabs {
  play(() => {
    us = cast()
    is_keen = each(false, true)
    var card = copy nias_points
    if is_keen { card[1][0] = 100 }
    id = us.open()
    screen = open_points(us.nia, id).screen()
    _ = us.nia.send(scoring(id, card))
    _ = us.fay.send(scoring(id, fays_points))
    us.fay.send(offering(id, 0, [0, 0, 0]))
    expect us.fay.send(Server.offers.suggestions(id)).trades.any(it => it[1] == 1) != is_keen

    expect screen.contains("work out roughly how much each term matters to you")
  })
}
