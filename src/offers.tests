import calls { Edit }
import tasks
import test_tabs { css }
import server/scenarios { becomes_true, kill, start, wait }
import ./account { joined, signed_in }
import ./agendas
import ./cast {
  Cast, cast, detail, ending, fays_points, nias_points, offering, refusal, sample_agenda, scoring,
  term,
}
import ./main { play }
import ./screens { open_page, open_points }
import ./trades { prefers }

test "offers wait for both sides' points, and then fix them" with scenarios {
  play(() => {
    us = cast()
    id = us.open()
    _ = us.fay.send(scoring(id, fays_points))
    expect refusal(each(us.fay, us.nia), offering(id, 0, [0, 1, 0]))
      == "Offers can begin once both sides have given their points."
    _ = us.nia.send(scoring(id, nias_points))
    us.fay.send(offering(id, 0, [0, 1, 0]))

    expect refusal(us.nia, scoring(id, fays_points, was: nias_points))
      == "The first offer has been sent, so points can't be changed now."
  })
}

test "an offer is complete, new, from a side, and answers what's on the table" with scenarios {
  play(() => {
    us = cast()
    id = us.open_and_score()
    incomplete: List<List<Int>> = [[], [0, 1], [0, 2, 0], [-1, 0, 0], [0, 0, 0, 0]]
    for picks in incomplete {
      expect refusal(us.fay, offering(id, 0, picks)) == "Pick one choice for every term."
    }

    expect us.ada.send(offering(id, 0, [0, 1, 0])) fails e and e.kind is :forbidden
    expect joined("Mal").send(offering(id, 0, [0, 1, 0])) fails e and e.kind is :not_found
    us.fay.send(offering(id, 0, [0, 1, 0]))
    expect refusal(us.nia, offering(id, 0, [2, 0, 2])).contains("A new offer has come in")
    expect refusal(us.nia, offering(id, 1, [0, 1, 0])).contains("same as the offer on the table")
  })
}

test "a side can revise its offer twice, and again once it's been answered" with scenarios {
  play(() => {
    us = cast()
    id = us.open_and_score()
    for seen in 0..3 { us.fay.send(offering(id, seen, [seen, 1, 0])) }
    expect refusal(us.fay, offering(id, 3, [0, 0, 0])).contains("revised your offer twice")
    us.nia.send(offering(id, 3, [2, 0, 2]))
    for seen in 0..3 { us.fay.send(offering(id, 4 + seen, [seen, 1, 1])) }
  })
}

test "only the latest offer can be accepted, by the side that received it" with scenarios {
  play(() => {
    us = cast()
    id = us.open_and_score()
    expect refusal(us.nia, Server.offers.accept(id, 0)) == "There's no offer to accept yet."
    us.fay.send(offering(id, 0, [2, 1, 2]))
    us.fay.send(offering(id, 1, [0, 1, 0]))

    expect refusal(us.nia, Server.offers.accept(id, 1)).contains("has been replaced")
    accepting = Server.offers.accept(id, 2)
    expect refusal(us.fay, accepting) == "You can't accept your own offer."
    expect refusal(us.ada, accepting) == "Only the family or the nanny can do that."
    expect refusal(signed_in("admin"), accepting) == "Only the family or the nanny can do that."
    expect joined("Mal").send(accepting) fails e and e.kind is :not_found
    us.nia.send(accepting)

    kill()
    start([])
    expect detail(us.ada, id).outcome is some(:agreed(it))
      and (it.offer_number, it.side) == (2, :nanny)
    expect refusal(us.nia, accepting) == "The terms have already been agreed."
    expect refusal(us.fay, offering(id, 2, [1, 1, 0])) == "The terms have already been agreed."
  })
}

test "nothing happens in a negotiation that has ended, and an agreement stands" with scenarios {
  play(() => {
    us = cast()
    (id, unscored, agreed) = (us.open_and_score(), us.open(), us.open_and_score())
    us.fay.send(offering(id, 0, [0, 1, 0]))
    expect joined("Mal").send(ending(id, 1)) fails e and e.kind is :not_found
    expect refusal(us.nia, ending(id, 0)).contains("A new offer has come in")
    us.ada.send(ending(id, 1))
    us.fay.send(ending(unscored, 0))

    over = "This negotiation has ended."
    expect refusal(us.nia, Server.offers.accept(id, 1)) == over
    expect refusal(us.nia, offering(id, 1, [2, 0, 2])) == over
    expect refusal(us.nia, ending(id, 1)) == over
    expect refusal(us.nia, scoring(unscored, nias_points)) == over
    same_terms = Edit.of(sample_agenda(), sample_agenda())
    expect refusal(us.ada, Server.agendas.revise(unscored, same_terms)) == over

    us.fay.send(offering(agreed, 0, [0, 1, 0]))
    us.nia.send(Server.offers.accept(agreed, 1))
    expect refusal(us.fay, ending(agreed, 1)) == "The terms have already been agreed."
  })
}

test "if an offer is accepted just as it's revised, exactly one of those counts" with scenarios {
  play(() => {
    us = cast()
    id = us.open_and_score()
    us.fay.send(offering(id, 0, [2, 1, 2]))
    simulate(only: [], () => {
      replies = tasks.map_index(2, i => {
        if i == 0 {
          refusal(us.nia, Server.offers.accept(id, 1))
        } else {
          refusal(us.fay, offering(id, 1, [0, 1, 0]))
        }
      })

      deal = detail(us.ada, id)
      expect (replies[0] == "") != (replies[1] == "")
      expect (deal.outcome is not none, deal.offers.size)
        == if replies[0] == "" { (true, 1) } else { (false, 2) }
    })
  })
}

test "an offer is saved once, even if the server crashes or its disk fails" with scenarios {
  play(() => {
    us = cast()
    id = us.open_and_score()
    same_call = us.fay.with_header("idempotency-key", "first-offer")
    _ = simulate(() => same_call.post_call(offering(id, 0, [0, 1, 0])))
    same_call.send(offering(id, 0, [0, 1, 0]))
    expect detail(us.nia, id).offers.size == 1
  })
}

test "each side gets its own suggestions until it's over, and the agent gets none" with scenarios {
  play(() => {
    us = cast()
    id = us.open_and_score()
    asking = Server.offers.suggestions(id)
    expect us.fay.send(asking).trades.is_empty()
    us.fay.send(offering(id, 0, [0, 0, 0]))
    expect us.fay.send(asking).trades == [[0, 1, 1], [1, 1, 0], [0, 1, 2]]
    expect us.nia.send(asking).trades == [[2, 1, 0], [0, 1, 2], [1, 1, 0]]
    expect us.ada.send(asking).trades.is_empty()
      and signed_in("admin").send(asking).trades.is_empty()
    expect joined("Mal").send(asking) fails e and e.kind is :not_found
    us.nia.send(Server.offers.accept(id, 1))
    expect us.fay.send(asking).trades.is_empty()
  })
}

test "a side that's out of revisions can still send a suggestion that it was shown" with scenarios {
  play(() => {
    us = cast()
    id = us.open_and_score()
    for seen in 0..3 { us.fay.send(offering(id, seen, [2 - seen, 0, 0])) }

    // Both would prefer this one too, but it isn't among Fay's three.
    expect refusal(us.fay, offering(id, 3, [2, 1, 0])).contains("revised your offer twice")
    us.fay.send(offering(id, 3, [0, 1, 1]))
    expect detail(us.nia, id).offers.map(it => it.was_suggested) == [false, false, false, true]
  })
}

// ## Through the page

test "two sides bargain to an agreement while the agent watches" with scenarios, test_tabs {
  play(() => {
    us = cast()
    id = us.open_and_score()
    (fay, nia, ada) = (open_page(us.fay, id), open_page(us.nia, id), open_page(us.ada, id))
    expect fay.texts(css(".people small")) == ["Family (you)", "Nanny", "Agent"]
    expect fay.texts(css(".steps [aria-current]")) == ["Trade offers"]
    fay.click("Make the first offer")
    expect fay.is_visible("Your offer to Nia")
    expect fay.texts(css("dialog .score p")) == ["Your score 135 of a possible 135"]
    fay.click("Vacation: 15 days")
    expect fay.texts(css("dialog .score p")) == ["Your score 127 of a possible 135"]
    fay.type("Message (optional)", "Leo loved meeting you.")
    fay.click("Send this offer")
    expect fay.is_visible("Waiting for Nia to answer") and not fay.is_visible("Accept this offer")

    expect becomes_true(5s, () => nia.is_visible("Leo loved meeting you."))
    expect nia.texts(css(".tiles .choice")) == ["$24", "6 pm", "15 days"]
    expect nia.texts(css(".score p")) == ["Your score 36 of a possible 140"]
    expect nia.texts(css(".breakdown .number")) == ["0 of 65", "3 of 25", "33 of 50"]
    nia.click("Make a counteroffer")
    nia.click("Pay: $28")
    nia.click("Send this offer")

    expect becomes_true(5s, () => ada.is_visible("Waiting for Fay to answer"))
    expect ada.texts(css(".tiles .was")) == ["was $24"]
    expect ada.count(css(".private")) == 0 and not ada.is_visible("Accept this offer")
    expect becomes_true(5s, () => fay.is_visible("Accept this offer"))
    fay.click("Accept this offer")
    expect fay.is_visible("Pay: $28 · Finish: 6 pm · Vacation: 15 days. This is final.")
    fay.click("Yes, accept")
    expect fay.texts(css(".score p")) == ["Your score 87 of a possible 135"]
    for tab in [fay, nia, ada] {
      expect becomes_true(5s, () => tab.is_visible("Fay and Nia have agreed"))
      expect tab.texts(css(".tiles .choice")) == ["$28", "6 pm", "15 days"]
      expect tab.has_text(css(".agreement"), "Offered by Nia")
      expect tab.has_text(css(".agreement"), "Accepted by Fay")
    }
  })
}

// The printout gets handed to the other side, so this lists all that's on it below the site's
// header.
test "a printed agreement has the terms, and none of its reader's points or scores"
    with scenarios, test_tabs {
  play(() => {
    us = cast()
    id = us.open_and_score()
    us.fay.send(offering(id, 0, [0, 0, 0]))
    us.nia.send(offering(id, 1, [2, 1, 0]))
    us.fay.send(Server.offers.accept(id, 2))

    tab = open_page(each(us.fay, us.nia), id)
    expect tab.screen().contains("Your score")
    tab.set_printing(true)
    expect not tab.is_visible(css(".meter"))
    printed = tab.screen().lines()[2..].join(" ").replace(" (you)", "")
    expect printed
      == [
        "Care for Leo (Fay) F FayFamily (Nia) N NiaNanny (Ada) A AdaAgent",
        "Fay and Nia have agreed Pay $28 Finish 6 pm Vacation 10 days",
        "Offered by Nia on Mar 1, 2027, 9:00 AM. Accepted by Fay on Mar 1, 2027, 9:00 AM.",
      ].join(" ")
  })
}

test "an agreement says when it was offered and when it was accepted" with scenarios, test_tabs {
  play(() => {
    us = cast()
    id = us.open_and_score()
    wait(1h)
    us.nia.send(offering(id, 0, [1, 0, 1]))
    wait(50h)
    us.fay.send(Server.offers.accept(id, 1))
    wait(24h)

    tab = open_page(us.fay, id)
    for is_printing in [false, true] {
      tab.set_printing(is_printing)
      expect tab.has_text(css(".agreement"), "Offered by Nia on Mar 1, 2027, 10:00 AM.")
      expect tab.has_text(css(".agreement"), "Accepted by Fay on Mar 3, 2027, 12:00 PM.")
    }
  })
}

test "an offer that's revised while the question is open isn't accepted" with scenarios, test_tabs {
  play(() => {
    us = cast()
    id = us.open_and_score()
    us.fay.send(offering(id, 0, [2, 0, 2]))
    nia = open_page(us.nia, id)
    nia.click("Accept this offer")
    us.fay.send(offering(id, 1, [0, 1, 0]))
    wait(5s)
    nia.click("Yes, accept")
    expect nia.has_text(css("body"), "That offer has been replaced, so it wasn't accepted.")
    expect detail(us.nia, id).outcome is none
  })
}

test "a counteroffer is stopped once if a new offer arrives meanwhile" with scenarios, test_tabs {
  play(() => {
    us = cast()
    id = us.open_and_score()
    us.fay.send(offering(id, 0, [0, 1, 0]))
    nia = open_page(us.nia, id)
    nia.click("Make a counteroffer")
    nia.click("Pay: $26")
    us.fay.send(offering(id, 1, [2, 1, 1]))
    wait(5s)
    nia.click("Send this offer")
    expect nia.has_text(css("dialog"), "A new offer has come from Fay.")
    expect detail(us.nia, id).offers.size == 2
    expect nia.texts(css("dialog small")).filter(it => it.contains("on offer"))
      == ["65 pts · on offer", "3 pts · on offer", "33 pts · on offer"]
    nia.click("Send this offer")
    expect detail(us.nia, id).offers.last()?.picks == some([1, 1, 0])
  })
}

test "a side revises its offer twice, and is then left with suggestions" with scenarios, test_tabs {
  play(() => {
    us = cast()
    id = us.open_and_score()
    us.fay.send(offering(id, 0, [2, 0, 0]))
    fay = open_page(us.fay, id)
    for pay in ["$26", "$24"] {
      fay.click("Revise my offer")
      fay.click("Pay: {pay}")
      fay.click("Send this offer")
    }

    expect not fay.is_visible("Revise my offer")
    fay.click("Offer suggestion 1")
    fay.click("Send this offer")
    expect fay.texts(css(".tiles .choice")) == ["$24", "6 pm", "15 days"]
  })
}

test "an offer is sent once, whatever the network does" with scenarios, test_tabs {
  play(() => {
    us = cast()
    id = us.open_and_score()
    fay = open_page(us.fay, id)
    fay.click("Make the first offer")
    fay.set_network(each(:lost_request(1), :lost_reply(1), :repeat(5s)))
    fay.click("Send this offer")
    wait(45s)
    expect detail(us.nia, id).offers.size == 1
    expect not fay.is_visible("Send this offer")
  })
}

test "the first offer fixes the other side's points as they were saved" with scenarios, test_tabs {
  play(() => {
    us = cast()
    id = us.open_and_score()
    nia = open_points(us.nia, id)
    nia.type("Pay: $26", "99")
    us.fay.send(offering(id, 0, [0, 1, 0]))
    expect becomes_true(5s, () => not nia.is_visible("Save my points"))
    expect nia.value("Pay: $26") == "40" and nia.is_disabled("Pay: $26")
  })
}

test "a side reads its suggestions, and sends one as a counteroffer" with scenarios, test_tabs {
  play(() => {
    us = cast()
    id = us.open_and_score()
    us.fay.send(offering(id, 0, [0, 0, 0]))
    (fay, nia) = (open_page(us.fay, id), open_page(us.nia, id))
    expect fay.texts(css(".gains .primary")) == ["+62 for you", "+55 for you", "+50 for you"]
    expect nia.texts(css(".gains .primary")) == ["+43 for you", "+28 for you", "+18 for you"]
    expect nia.texts(css(".trade dd")).join(", ")
      == "$24 → $28, 5 pm → 6 pm, 5 pm → 6 pm, 10 days → 20 days, $24 → $26, 5 pm → 6 pm"

    expect nia.is_visible("See what would suit you both better")
    nia.click("Offer suggestion 2")
    nia.click("Send this offer")
    expect becomes_true(5s, () => fay.is_visible("Accept this offer"))
    expect fay.texts(css(".tiles .choice")) == ["$24", "6 pm", "20 days"]
    expect fay.is_visible("A suggested trade, which both sides prefer to offer 1")
    expect fay.is_visible("No change to one or two terms would suit you both better.")
  })
}

test "a suggestion's arrow leads to the suggested choice, in Hebrew too" with scenarios, test_tabs {
  play(() => {
    us = cast()
    var agenda = sample_agenda()
    agenda.terms[1] = term(2, "Day off", ["ראשון", "שישי"])
    agenda.terms[2] = term(3, "Vacation", ["10 ימים", "15 ימים", "20 ימים"])
    id = us.open(agenda)
    _ = us.fay.send(scoring(id, fays_points, terms: agenda.terms))
    _ = us.nia.send(scoring(id, nias_points, terms: agenda.terms))
    us.fay.send(offering(id, 0, [0, 0, 0]))

    nia = open_page(us.nia, id)
    nia.resize(each(390, 1280), 800)
    expect nia.texts(css(".gains .primary")) == ["+43 for you", "+28 for you", "+18 for you"]
    day = "ראשון → שישי"
    expect nia.texts(css(".trade dd"))
      == ["$24 → $28", day, day, "10 ימים → 20 ימים", "$24 → $26", day]

    // The arrow points right, and is drawn with the choice that's on the table.
    suggested = nia.bounding_boxes(css(".trade dd > b"))
    for i, box in nia.bounding_boxes(css(".trade dd > .muted")) {
      expect box.x + box.width < suggested[i].x + 1.0
    }
  })
}

test "an offer that four trades would improve shows three, and gives no count"
    with scenarios, test_tabs {
  play(() => {
    us = cast()
    id = us.open_and_score()
    us.nia.send(offering(id, 0, [0, 0, 0]))
    fay = open_page(us.fay, id)
    expect fay.texts(css(".gains .primary")) == ["+62 for you", "+55 for you", "+50 for you"]
    expect fay.texts(css(".offer a")) == ["See what would suit you both better"]
  })
}

test "an offer points to its suggestions exactly if it has any, in the same words however many"
    with scenarios, test_tabs {
  play(() => {
    us = cast()
    id = us.open_and_score()
    offer = each(every_offer())
    us.nia.send(offering(id, 0, offer))
    has_trades = every_offer().any(other => {
      [0, 1, 2].count(t => other[t] != offer[t]) <= 2
        and prefers(fays_points, other, offer)
        and prefers(nias_points, other, offer)
    })

    for tab in [open_page(us.fay, id), open_page(us.nia, id)] {
      expect tab.texts(css(".offer a")).join("")
        == if has_trades { "See what would suit you both better" } else { "" }
    }
  })
}

fn every_offer() -> List<Picks> { List.filled_by(18, n => [n / 6, n / 3 % 2, n % 3]) }

// Nia's counteroffer takes Fay's score from 135 to 5.
fn open_and_counter(us: Cast) -> Text {
  id = us.open_and_score()
  us.fay.send(offering(id, 0, [0, 1, 0]))
  us.nia.send(offering(id, 1, [2, 0, 2]))
  id
}

test "the offer on the table is only called a suggested trade if it's one"
    with scenarios, test_tabs {
  play(() => {
    us = cast()
    id = open_and_counter(us)
    tabs = [copy us.fay, copy us.nia, copy us.ada].map(it => open_page(it, id))
    expect tabs[0].texts(css(".worth b")) == ["5", "135"]
    for tab in tabs {
      expect not tab.screen().lower_ascii().contains("suggested trade")
    }

    us.fay.send(offering(id, 2, [0, 0, 0]))
    us.nia.send(offering(id, 3, [2, 1, 0]))
    wait(5s)
    for tab in tabs {
      expect tab.is_visible("A suggested trade, which both sides prefer to offer 3")
    }

    // The mark doesn't carry over to the next offer.
    us.nia.send(offering(id, 4, [2, 0, 2]))
    wait(5s)
    for tab in tabs { expect not tab.screen().contains("A suggested trade") }
  })
}

test "a counteroffer starts from the offer on the table" with scenarios, test_tabs {
  play(() => {
    us = cast()
    id = open_and_counter(us)
    fay = open_page(us.fay, id)
    fay.click("Make a counteroffer")
    for choice in ["Pay: $28", "Finish: 5 pm", "Vacation: 20 days"] {
      expect fay.is_checked(choice)
    }

    expect fay.texts(css("dialog .score p")) == ["Your score 5 of a possible 135"]
    fay.click("Finish: 6 pm")
    fay.click("Send this offer")
    expect fay.has_text(css(".offer"), "Offer 3, from you")
    expect fay.texts(css(".tiles .choice")) == ["$28", "6 pm", "20 days"]
  })
}

test "a side walks away, and the agent starts again on the same terms" with scenarios, test_tabs {
  play(() => {
    us = cast()
    id = us.open_and_score()
    us.fay.send(offering(id, 0, [0, 1, 0]))
    (nia, ada) = (open_page(us.nia, id), open_page(us.ada, id))
    nia.click("Walk away")
    nia.type("Reason (optional)", "I scored it wrongly.")
    nia.click("End it")
    expect nia.is_visible("Ended with no agreement") and not nia.is_visible("Accept this offer")
    expect becomes_true(5s, () => ada.is_visible("I scored it wrongly."))
    expect ada.has_text(css("article"), "Nia walked away")
    expect ada.texts(css(".history .picks b")) == ["$24", "6 pm", "10 days"]

    ada.click("Start another with these terms")
    expect ada.value("Name of term 2") == "Finish"
      and ada.value("Text of choice 2 of term 2") == "6 pm"
  })
}
