// The screens at a phone's width. These run in Chromium.
import calls { Edit }
import test_tabs { BrowserTab, css }
import server/scenarios { wait }
import ../share/ruling_out { Position }
import ../share/scoring as cards { Scorecard }
import ../share/terms { Agenda, Choice, Term, max_choices, max_terms }
import ./agendas
import ./cast {
  cast, fays_points, invitee, nias_points, offering, pay_24, sample_agenda, scoring, six_pm, term,
}
import ./main { play }
import ./people
import ./screens { is_in_view, on_a_phone, open_page, open_points }

test "a long word in a term leaves the points inside their card" with scenarios, test_tabs {
  play(() => {
    us = cast()
    var agenda = sample_agenda()
    agenda.terms[0].name = "Kinderbetreuungskostenzuschussregelungen"
    id = us.open(agenda)
    _ = us.fay.send(scoring(id, fays_points, terms: agenda.terms))
    _ = us.nia.send(scoring(id, nias_points, terms: agenda.terms))
    us.nia.send(offering(id, 0, [0, 0, 0]))

    fay = on_a_phone(open_page(us.fay, id))
    card = fay.bounding_box(css("aside.private"))
    figure = fay.bounding_box(css(".breakdown .number", text: "45 of 45"))
    expect card.x <= figure.x and figure.x + figure.width <= card.x + card.width
    expect not fay.overflows_horizontally(css("html"))
  })
}

// As many terms and choices as are allowed, each at full length, in wide letters with no spaces.
fn widest_agenda() -> Agenda {
  terms = List.filled_by(max_terms, t => Term {
    id: t,
    name: "{t}{"W".repeat(39)}",
    choices: List.filled_by(max_choices, c => Choice {
      id: t * 10 + c,
      text: "{c}{"W".repeat(59)}",
    }),
  })

  Agenda { title: "W".repeat(100), terms }
}

// A field or a table is meant to scroll what doesn't fit, so this leaves out their insides.
const boxes = [
  "html", "main", "dialog", ".card", ".alert", ".form-error", ".badge", "main p", "dialog p",
  "main li", "dt", "dd", "h1", "h2", "h3", ".choices label", ".slider > span", ".slider",
  ".after-all", ".after-all label",
]

// Returns the kinds of box that are too narrow for what's in them.
fn spills(tab: BrowserTab, screen: Str) -> List<Text> {
  boxes
    .filter(box => tab.count(css(box)) > 0 and tab.overflows_horizontally(css(box)))
    .map(box => Text("{screen}: {box}"))
}

test "the widest terms and choices fit each screen of a phone" with scenarios, test_tabs {
  set_time_limit(5m)
  play(() => {
    (us, agenda) = (cast(), widest_agenda())
    id = us.open(agenda)
    address: Text = "/negotiations/{id}"
    (fay, ada) = (on_a_phone(us.fay.open_tab("/")), on_a_phone(us.ada.open_tab("/")))
    var found = spills(fay, "cards") + spills(ada, "table")

    ada.visit("/new?like={id}")
    found += spills(ada, "copied terms")
    ada.visit("{address}/terms")
    ada.type("Text of choice 2 of term 1", agenda.terms[0].choices[0].text)
    ada.click("Save the terms")
    expect ada.has_text(css("form"), "is listed twice")
    found += spills(ada, "refused terms")

    fay.visit(address)
    found += spills(fay, "scoring")
    fay.click("Give my points")
    found += spills(fay, "points")

    // Both prefer each later choice, so there are suggestions.
    card: Scorecard = List.filled(max_terms, [0, 20, 40, 60, 80, 100])
    for side in [copy us.fay, copy us.nia] { _ = side.send(scoring(id, card, terms: agenda.terms)) }
    for seen in 0..2 {
      us.nia.send(offering(id, seen, List.filled(max_terms, seen)))
    }

    fay.visit(address)
    ada.visit(address)
    expect fay.count(css(".trade")) == 3 and fay.count(css(".history li")) == 2
    found += spills(fay, "offer") + spills(ada, "agent's offer")

    fay.click("Make a counteroffer")
    found += spills(fay, "counteroffer")
    fay.click("Cancel")
    fay.click("Accept this offer")
    found += spills(fay, "question")
    fay.click("Yes, accept")
    expect fay.is_visible("Fay and Nia have agreed")
    found += spills(fay, "agreement")
    expect found.join(", ") == ""
  })
}

// Visits each screen that shows someone what they've ruled out, of an offer that they've received.
fn spills_of_ruled_out(tab: BrowserTab, id: Str) -> List<Text> {
  tab.visit("/negotiations/{id}/points")
  var found = spills(tab, "points")
  tab.visit("/negotiations/{id}")
  expect tab.screen().contains("You've ruled out") and tab.screen().contains("after all")
  found += spills(tab, "offer")
  tab.click("Make a counteroffer")
  found + spills(tab, "counteroffer")
}

test "a choice that's ruled out fits each screen of a phone" with scenarios, test_tabs {
  play(() => {
    us = cast()
    id = us.open_and_score(nia_cant: [six_pm])
    us.fay.send(offering(id, 0, [1, 1, 1]))
    expect spills_of_ruled_out(on_a_phone(us.nia.open_tab("/")), id) == []
  })
}

test "the widest choices fit a phone when the sides have ruled them all out"
    with scenarios, test_tabs {
  set_time_limit(5m)
  play(() => {
    (us, agenda) = (cast(), widest_agenda())
    id = us.open(agenda)
    all = List.filled_by(max_terms * max_choices, n => Position {
      term: n / max_choices,
      choice: n % max_choices,
    })

    card: Scorecard = List.filled(max_terms, List.filled(max_choices, 100))
    _ = us.fay.send(scoring(id, card, all.filter(it => it.choice == 0), terms: agenda.terms))
    _ = us.nia.send(scoring(id, card, all.filter(it => it.choice != 0), terms: agenda.terms))
    us.nia.send(offering(id, 0, List.filled(max_terms, 0)))

    (fay, ada) = (on_a_phone(us.fay.open_tab("/")), on_a_phone(us.ada.open_tab("/")))
    var found = spills_of_ruled_out(fay, id)
    fay.click(Position { term: 0, choice: 0 }.label(agenda.terms))
    expect fay.count(css("dialog .after-all label")) == 1
    found += spills(fay, "ticks")

    found += spills(ada, "table")
    ada.visit("/negotiations/{id}")
    expect ada.count(css(".alert.warning")) == max_terms
    found += spills(ada, "deadlocks")
    expect found.join(", ") == ""
  })
}

test "the largest offer fits a phone's dialogs, and a refusal goes back to its notice"
    with scenarios, test_tabs {
  set_time_limit(5m)
  play(() => {
    (us, agenda) = (cast(), widest_agenda())
    id = us.open(agenda)
    card: Scorecard = List.filled(max_terms, [0, 20, 40, 60, 80, 100])
    for side in [copy us.fay, copy us.nia] { _ = side.send(scoring(id, card, terms: agenda.terms)) }
    (button, press) = each(("Make the first offer", "Send this offer"), ("Walk away", "End it"))
    fay = on_a_phone(open_page(us.fay, id))
    fay.click(button)
    fay.focus(css("dialog textarea"))
    is_overtaken = each(false, true)
    if is_overtaken {
      fay.set_network(:lost_request(1))
      fay.click(press)
    }

    us.nia.send(offering(id, 0, List.filled(max_terms, 0), "W".repeat(500)))
    wait(5s)
    if not is_overtaken { fay.click(press) }
    expect is_in_view(fay, ".new-offer > b") and spills(fay, "new offer") == []
  })
}

// Returns how many choices are labeled "New".
fn fit_filled_in(tab: BrowserTab) -> Int {
  expect tab.has_text(css("main .alert"), "Filled in from") and spills(tab, "filled in") == []
  tab.count(css(".badge", text: "New"))
}

test "a points screen that's filled in fits a phone" with scenarios, test_tabs {
  play(() => {
    us = cast()
    var terms = sample_agenda().terms
    terms[0] = term(1, "Pay", ["$24", "$25", "$26", "$28"])
    id = us.ada.send(us.starting_from(us.open_and_score(nia_cant: [pay_24]), terms))
    for side in [copy us.fay, copy us.nia] {
      expect fit_filled_in(on_a_phone(open_points(side, id))) == 1
    }
  })
}

test "the widest title and choices fit a phone when they're filled in or new"
    with scenarios, test_tabs {
  set_time_limit(5m)
  play(() => {
    (us, agenda) = (cast(), widest_agenda())
    earlier = us.open(agenda)
    _ = us.fay.send(
      scoring(earlier, List.filled(max_terms, [0, 20, 40, 60, 80, 100]), terms: agenda.terms)
    )
    var terms = copy agenda.terms
    terms[0].name = "W".repeat(40)
    id = us.ada.send(us.starting_from(earlier, terms))
    expect fit_filled_in(on_a_phone(open_points(us.fay, id))) == max_choices
  })
}

test "a refusal goes back up the longest points screen, to the sentence about what was dropped"
    with scenarios, test_tabs {
  set_time_limit(5m)
  play(() => {
    (us, agenda) = (cast(), widest_agenda())
    id = us.open(agenda)
    fay = on_a_phone(open_points(us.fay, id))
    fay.type(Position { term: max_terms - 1, choice: 0 }.label(agenda.terms), "40")
    var shorter = copy agenda
    _ = shorter.terms[0].choices.pop()
    _ = us.ada.send(Server.agendas.revise(id, Edit.of(agenda, shorter)))
    wait(5s)
    fay.click("Save my points")
    expect is_in_view(fay, "#changes-gone") and spills(fay, "dropped") == []
  })
}

test "a notice that has the longest name fits a phone, and is set apart from what's below it"
    with scenarios, test_tabs {
  play(() => {
    us = cast()
    noor_id = invitee(us.ada, "W".repeat(100), mailbox: "Noor")
    id = us.ada.send(Server.agendas.open(us.fay_id, noor_id, sample_agenda()))
    us.ada.send(Server.people.withdraw(noor_id))
    for reader in [copy us.fay, copy us.ada] {
      tab = on_a_phone(reader.open_tab("/"))
      expect spills(tab, "list") == []
      tab.visit("/negotiations/{id}")
      expect spills(tab, "page") == []
      notice = tab.bounding_box(css("main .alert"))
      expect notice.y + notice.height + 8.0 < tab.bounding_box(css(".with-aside")).y
    }
  })
}
