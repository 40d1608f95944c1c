// Sending, accepting and ending. new_offers.tests has an offer that arrives under a dialog.
import calls { Edit }
import test_tabs { css }
import server/scenarios { becomes_true, kill, start, wait }
import ./account { joined, signed_in }
import ./agendas
import ./cast {
  cast, detail, ending, fays_points, nias_points, offering, pay_24, refusal, sample_agenda, scoring,
}
import ./main { play }
import ./screens { open_page }

test "offers wait for both sides' points, and then fix them" with scenarios {
  play(() => {
    us = cast()
    id = us.open()
    _ = us.fay.send(scoring(id, fays_points))
    expect refusal(each(us.fay, us.nia), offering(id, 0, [0, 1, 0]))
      == "Offers can begin once both sides have given their points."
    _ = us.nia.send(scoring(id, nias_points))
    us.fay.send(offering(id, 0, [0, 1, 0]))

    expect refusal(us.nia, scoring(id, fays_points, was: nias_points))
      == "The first offer has been sent, so points can't be changed now."
  })
}

test "an offer is complete, new, from a side, and answers what's on the table" with scenarios {
  play(() => {
    us = cast()
    id = us.open_and_score()
    incomplete: List<List<Int>> = [[], [0, 1], [0, 2, 0], [-1, 0, 0], [0, 0, 0, 0]]
    for picks in incomplete {
      expect refusal(us.fay, offering(id, 0, picks)) == "Pick one choice for every term."
    }

    expect us.ada.send(offering(id, 0, [0, 1, 0])) fails e and e.kind is :forbidden
    expect joined("Mal").send(offering(id, 0, [0, 1, 0])) fails e and e.kind is :not_found
    us.fay.send(offering(id, 0, [0, 1, 0]))
    expect refusal(us.nia, offering(id, 0, [2, 0, 2])).contains("A new offer has come in")
    expect refusal(us.nia, offering(id, 1, [0, 1, 0])).contains("same as the offer on the table")
  })
}

test "a side can revise its offer twice, and again once it's been answered" with scenarios {
  play(() => {
    us = cast()
    id = us.open_and_score()
    for seen in 0..3 { us.fay.send(offering(id, seen, [seen, 1, 0])) }
    expect refusal(us.fay, offering(id, 3, [0, 0, 0])).contains("revised your offer twice")
    us.nia.send(offering(id, 3, [2, 0, 2]))
    for seen in 0..3 { us.fay.send(offering(id, 4 + seen, [seen, 1, 1])) }
  })
}

test "only the latest offer can be accepted, by the side that received it" with scenarios {
  play(() => {
    us = cast()
    id = us.open_and_score()
    expect refusal(us.nia, Server.offers.accept(id, 0)) == "There's no offer to accept yet."
    us.fay.send(offering(id, 0, [2, 1, 2]))
    us.fay.send(offering(id, 1, [0, 1, 0]))

    expect refusal(us.nia, Server.offers.accept(id, 1)).contains("has been replaced")
    accepting = Server.offers.accept(id, 2)
    expect refusal(us.fay, accepting) == "You can't accept your own offer."
    expect refusal(us.ada, accepting) == "Only the family or the nanny can do that."
    expect refusal(signed_in("admin"), accepting) == "Only the family or the nanny can do that."
    expect joined("Mal").send(accepting) fails e and e.kind is :not_found
    us.nia.send(accepting)

    kill()
    start([])
    expect detail(us.ada, id).outcome is some(:agreed(it))
      and (it.offer_number, it.side) == (2, :nanny)
    expect refusal(us.nia, accepting) == "The terms have already been agreed."
    expect refusal(us.fay, offering(id, 2, [1, 1, 0])) == "The terms have already been agreed."
  })
}

test "nothing happens in a negotiation that has ended, and an agreement stands" with scenarios {
  play(() => {
    us = cast()
    (id, unscored, agreed) = (us.open_and_score(), us.open(), us.open_and_score())
    us.fay.send(offering(id, 0, [0, 1, 0]))
    expect joined("Mal").send(ending(id, 1)) fails e and e.kind is :not_found
    expect refusal(us.nia, ending(id, 0)).contains("A new offer has come in")
    us.ada.send(ending(id, 1))
    us.fay.send(ending(unscored, 0))

    over = "This negotiation has ended."
    expect refusal(us.nia, Server.offers.accept(id, 1)) == over
    expect refusal(us.nia, offering(id, 1, [2, 0, 2])) == over
    expect refusal(us.nia, ending(id, 1)) == over
    expect refusal(us.nia, scoring(unscored, nias_points)) == over
    same_terms = Edit.of(sample_agenda(), sample_agenda())
    expect refusal(us.ada, Server.agendas.revise(unscored, same_terms)) == over

    us.fay.send(offering(agreed, 0, [0, 1, 0]))
    us.nia.send(Server.offers.accept(agreed, 1))
    expect refusal(us.fay, ending(agreed, 1)) == "The terms have already been agreed."
  })
}

test "an offer is saved once, even if the server crashes or its disk fails" with scenarios {
  play(() => {
    us = cast()
    id = us.open_and_score()
    same_call = us.fay.with_header("idempotency-key", "first-offer")
    _ = simulate(() => same_call.post_call(offering(id, 0, [0, 1, 0])))
    same_call.send(offering(id, 0, [0, 1, 0]))
    expect detail(us.nia, id).offers.size == 1
  })
}

// ## Through the page

test "two sides bargain to an agreement while the agent watches" with scenarios, test_tabs {
  play(() => {
    us = cast()
    id = us.open_and_score()
    (fay, nia, ada) = (open_page(us.fay, id), open_page(us.nia, id), open_page(us.ada, id))
    expect fay.texts(css(".people small")) == ["Family (you)", "Nanny", "Agent"]
    expect fay.texts(css(".steps [aria-current]")) == ["Trade offers"]
    fay.click("Make the first offer")
    expect fay.is_visible("Your offer to Nia")
    expect fay.texts(css("dialog .score p")) == ["Your score 135 of a possible 135"]
    fay.click("Vacation: 15 days")
    expect fay.texts(css("dialog .score p")) == ["Your score 127 of a possible 135"]
    fay.type("Message (optional)", "Leo loved meeting you.")
    fay.click("Send this offer")
    expect fay.is_visible("Waiting for Nia to answer") and not fay.is_visible("Accept this offer")

    expect becomes_true(5s, () => nia.is_visible("Leo loved meeting you."))
    expect nia.texts(css(".tiles .choice")) == ["$24", "6 pm", "15 days"]
    expect nia.texts(css(".score p")) == ["Your score 36 of a possible 140"]
    expect nia.texts(css(".breakdown .number")) == ["0 of 65", "3 of 25", "33 of 50"]
    nia.click("Make a counteroffer")
    nia.click("Pay: $28")
    nia.click("Send this offer")

    expect becomes_true(5s, () => ada.is_visible("Waiting for Fay to answer"))
    expect ada.texts(css(".tiles .was")) == ["was $24"]
    expect ada.count(css(".private")) == 0 and not ada.is_visible("Accept this offer")
    expect becomes_true(5s, () => fay.is_visible("Accept this offer"))
    fay.click("Accept this offer")
    expect fay.is_visible("Pay: $28 · Finish: 6 pm · Vacation: 15 days. This is final.")
    fay.click("Yes, accept")
    expect fay.texts(css(".score p")) == ["Your score 87 of a possible 135"]
    for tab in [fay, nia, ada] {
      expect becomes_true(5s, () => tab.is_visible("Fay and Nia have agreed"))
      expect tab.texts(css(".tiles .choice")) == ["$28", "6 pm", "15 days"]
      expect tab.has_text(css(".agreement"), "Offered by Nia")
      expect tab.has_text(css(".agreement"), "Accepted by Fay")
    }
  })
}

test "a side revises its offer twice, and is then left with suggestions" with scenarios, test_tabs {
  play(() => {
    us = cast()
    id = us.open_and_score()
    us.fay.send(offering(id, 0, [2, 0, 0]))
    fay = open_page(us.fay, id)
    for pay in ["$26", "$24"] {
      fay.click("Revise my offer")
      fay.click("Pay: {pay}")
      fay.click("Send this offer")
    }

    expect not fay.is_visible("Revise my offer")
    fay.click("Offer suggestion 1")
    fay.click("Send this offer")
    expect fay.texts(css(".tiles .choice")) == ["$24", "6 pm", "15 days"]
  })
}

test "an offer is sent once, whatever the network does" with scenarios, test_tabs {
  play(() => {
    us = cast()
    id = us.open_and_score()
    fay = open_page(us.fay, id)
    fay.click("Make the first offer")
    fay.set_network(each(:lost_request(1), :lost_reply(1), :repeat(5s)))
    fay.click("Send this offer")
    wait(45s)
    expect detail(us.nia, id).offers.size == 1
    expect not fay.is_visible("Send this offer")
  })
}

test "a counteroffer starts from the offer on the table" with scenarios, test_tabs {
  play(() => {
    us = cast()
    id = us.open_and_counter()
    fay = open_page(us.fay, id)
    fay.click("Make a counteroffer")
    for choice in ["Pay: $28", "Finish: 5 pm", "Vacation: 20 days"] {
      expect fay.is_checked(choice)
    }

    expect fay.texts(css("dialog .score p")) == ["Your score 5 of a possible 135"]
    fay.click("Finish: 6 pm")
    fay.click("Send this offer")
    expect fay.has_text(css(".offer"), "Offer 3, from you")
    expect fay.texts(css(".tiles .choice")) == ["$28", "6 pm", "20 days"]
  })
}

test "each chosen choice of an offer has a mark, which follows a click" with scenarios, test_tabs {
  play(() => {
    us = cast()
    id = us.open_and_score(nia_cant: [pay_24])
    marked = css(".choices label:has(svg) b")
    nia = open_page(us.nia, id)
    nia.click("Make the first offer")
    expect nia.texts(marked) == ["$28", "5 pm", "20 days"]
    nia.click("Cancel")

    us.fay.send(offering(id, 0, [0, 0, 0]))
    wait(5s)
    nia.click("Make a counteroffer")
    expect nia.texts(marked) == ["$28", "5 pm", "10 days"]
    nia.click("Pay: $26")
    expect nia.texts(marked) == ["$26", "5 pm", "10 days"]
  })
}

test "Enter on a choice sends the offer" with scenarios, test_tabs {
  play(() => {
    us = cast()
    id = us.open_and_score()
    us.fay.send(offering(id, 0, [0, 0, 0]))
    nia = open_page(us.nia, id)
    nia.click("Make a counteroffer")
    nia.click("Pay: $26")
    nia.press_in("Pay: $26", "enter")
    expect detail(us.nia, id).offers.map(it => it.picks) == [[0, 0, 0], [1, 0, 0]]
  })
}

test "a side walks away, and the agent starts again on the same terms" with scenarios, test_tabs {
  play(() => {
    us = cast()
    id = us.open_and_score()
    us.fay.send(offering(id, 0, [0, 1, 0]))
    (nia, ada) = (open_page(us.nia, id), open_page(us.ada, id))
    nia.click("Walk away")
    nia.type("Reason (optional)", "I scored it wrongly.")
    nia.click("End it")
    expect nia.is_visible("Ended with no agreement") and not nia.is_visible("Accept this offer")
    expect becomes_true(5s, () => ada.is_visible("I scored it wrongly."))
    expect ada.has_text(css("article"), "Nia walked away")
    expect ada.texts(css(".history .picks b")) == ["$24", "6 pm", "10 days"]

    ada.click("Start another with these terms")
    expect ada.value("Name of term 2") == "Finish"
      and ada.value("Text of choice 2 of term 2") == "6 pm"
  })
}
