// How a side rules out the choices that it can't do.
import calls { Edit, Seen }
import test_tabs { css }
import server/scenarios { becomes_true, kill, start, wait }
import ../share/ruling_out { sheet_of }
import ../share/terms { Agenda }
import ./account { signed_in }
import ./agendas
import ./cast {
  cast, detail, ending, fays_points, five_pm, nias_points, no_points, offering, pay_24, refusal,
  sample_agenda, scoring, sheet_with, six_pm, ten_days,
}
import ./main { play }
import ./points
import ./screens { cant_do_six_pm, open_page, open_points }

test "each side gets back what it has ruled out, and nobody else does" with scenarios {
  play(() => {
    us = cast()
    id = us.open_and_score(nia_cant: [pay_24, six_pm])
    expect detail(us.nia, id).my_ruled_out == [pay_24, six_pm]
    for other in [copy us.fay, copy us.ada, signed_in("admin")] {
      expect detail(other, id).my_ruled_out.is_empty()
    }
  })
}

test "every term keeps an open choice, and what's ruled out has no points" with scenarios {
  play(() => {
    us = cast()
    (id, terms) = (us.open(), sample_agenda().terms)
    expect refusal(us.nia, scoring(id, each(nias_points, no_points), [five_pm, six_pm]))
      == "Leave at least one choice of Finish open."
    expect refusal(us.nia, scoring(id, no_points, [pay_24])).contains("all equal")

    with_points = Edit.of(sheet_with(no_points), sheet_of(nias_points, [six_pm]))
    expect refusal(us.nia, Server.points.save(id, Seen.of(terms), with_points))
      == "A choice that you've ruled out has to have 0 points."
    deal = detail(us.nia, id)
    expect deal.my_points is none and deal.my_ruled_out.is_empty()
  })
}

test "a negotiation on another's terms begins with nothing ruled out" with scenarios {
  play(() => {
    us = cast()
    first = us.open_and_score(nia_cant: [pay_24])
    us.ada.send(ending(first, 0))
    terms = us.ada.send(Server.agendas.terms_of(first)) else panic("she named one")
    second = us.open(Agenda { title: "Again", terms })
    expect detail(us.nia, second).my_ruled_out.is_empty()
    expect detail(us.nia, first).my_ruled_out == [pay_24]
  })
}

// ## Through the page

test "ticking a box holds that choice at 0 points, until it's unticked" with scenarios, test_tabs {
  play(() => {
    us = cast()
    id = us.open_and_score()
    nia = open_points(us.nia, id)
    expect nia.has_text(css("aside"), "each term matters to you, and what you've ruled out.")
    expect nia.has_text(css("aside"), "open to both sides, the agency is told which term it is.")
    nia.type("Finish: 6 pm", each("3", "", "101"))
    nia.click(cant_do_six_pm)
    for field in ["Finish: 6 pm", "Slider for Finish: 6 pm"] {
      expect nia.value(field) == "0" and nia.is_disabled(field)
    }

    nia.click("I can't do this: Finish: 5 pm")
    nia.click("Save my points")
    expect nia.has_text(css("form"), "Leave at least one choice of Finish open.")
    nia.click("I can't do this: Finish: 5 pm")
    nia.type("Finish: 5 pm", "25")
    nia.click("Save my points")
    saved = detail(us.nia, id)
    expect saved.my_points == some([[0, 40, 65], [25, 0], [0, 33, 50]])
    expect saved.my_ruled_out == [six_pm]

    nia.click("Change my points")
    expect nia.is_checked(cant_do_six_pm) and nia.is_disabled("Finish: 6 pm")
    nia.click(cant_do_six_pm)
    nia.click("Save my points")
    expect detail(us.nia, id).my_ruled_out.is_empty()
  })
}

test "the first offer fixes what's ruled out, even from a form that was open"
    with scenarios, test_tabs {
  play(() => {
    us = cast()
    id = us.open_and_score(nia_cant: [pay_24])
    nia = open_points(us.nia, id)
    boxes = ["I can't do this: Pay: $24", cant_do_six_pm]
    for box in boxes { nia.click(box) }
    us.fay.send(offering(id, 0, [1, 1, 0]))
    expect becomes_true(5s, () => not nia.is_visible("Save my points"))
    expect boxes.map(box => nia.is_checked(box)) == [true, false]
    expect boxes.all(box => nia.is_disabled(box))

    edited = sheet_with(nias_points, each([], [pay_24, six_pm]))
    change = Edit.of(sheet_with(nias_points, [pay_24]), edited)
    expect refusal(us.nia, Server.points.save(id, Seen.of(sample_agenda().terms), change))
      == "The first offer has been sent, so points can't be changed now."
    expect detail(us.nia, id).my_ruled_out == [pay_24]
  })
}

test "points from another tab never land on a choice that's ticked" with scenarios, test_tabs {
  play(() => {
    us = cast()
    id = us.open_and_score()
    nia = open_points(us.nia, id)
    nia.click("I can't do this: Pay: $24")
    _ = us.nia.send(scoring(id, fays_points, was: nias_points))
    wait(5s)
    expect nia.is_checked("I can't do this: Pay: $24") and nia.value("Pay: $24") == "0"
  })
}

test "suggestions leave out what either side has ruled out" with scenarios, test_tabs {
  play(() => {
    us = cast()
    id = us.open_and_score(nia_cant: [pay_24])
    (fay, nia) = (open_page(us.fay, id), open_page(us.nia, id))
    fay.click("Make the first offer")
    fay.click("Finish: 5 pm")
    expect not fay.screen().contains("ruled out")
    fay.click("Send this offer")
    expect fay.texts(css(".tiles .choice")) == ["$24", "5 pm", "10 days"]
    expect not fay.screen().contains("ruled out")
    expect fay.texts(css(".trade b")) == ["$26", "6 pm", "$28", "6 pm"]
    expect fay.texts(css(".gains .badge"))
      == ["+55 for you", "Better for Nia too", "+30 for you", "Better for Nia too"]

    expect becomes_true(5s, () => nia.is_visible("Offer suggestion 1"))
    expect nia.texts(css(".trade b")) == ["$28", "6 pm", "$26", "6 pm"]
    expect nia.texts(css(".gains .primary")) == ["+43 for you", "+18 for you"]
    nia.click("Offer suggestion 1")
    expect not nia.has_text(css("dialog"), "after all")
    nia.click("Send this offer")
    expect nia.texts(css(".tiles .choice")) == ["$28", "6 pm", "10 days"]
    expect nia.is_visible("A suggested trade, which both sides prefer to offer 1")
    expect detail(us.nia, id).my_ruled_out == [pay_24]
  })
}

test "only its receiver is told that an offer has what she's ruled out, and her answer drops it"
    with scenarios, test_tabs {
  play(() => {
    us = cast()
    id = us.open_and_score(nia_cant: [pay_24, six_pm])
    us.fay.send(offering(id, 0, [1, 1, 1]))
    if each(false, true) {
      kill()
      start([])
    }

    for other in [copy us.fay, copy us.ada] {
      expect not open_page(other, id).screen().contains("ruled out")
    }

    nia = open_page(us.nia, id)
    expect nia.texts(css(".score p")) == ["Your score 73 of a possible 140"]
    expect nia.texts(css("aside.private .status")) == ["You've ruled out Finish: 6 pm"]
    nia.click("Make a counteroffer")
    for choice in ["Pay: $26", "Finish: 5 pm", "Vacation: 15 days"] {
      expect nia.is_checked(choice)
    }

    expect nia.texts(css("dialog .score p")) == ["Your score 98 of a possible 140"]
    expect nia.texts(css(".choices small")).filter(it => it.contains("ruled out"))
      == ["0 pts · ruled out", "0 pts · ruled out · on offer"]

    nia.click("Cancel")
    us.fay.send(offering(id, 1, [0, 1, 1]))
    wait(5s)
    expect nia.texts(css("aside.private .status"))
      == ["You've ruled out Pay: $24", "You've ruled out Finish: 6 pm"]
    nia.click("Make a counteroffer")
    nia.click("Send this offer")
    expect nia.texts(css(".tiles .choice")) == ["$28", "5 pm", "15 days"]
  })
}

test "a first offer starts from the first of the best open choices" with scenarios, test_tabs {
  play(() => {
    us = cast()
    id = us.open()
    _ = us.fay.send(scoring(id, [[45, 30, 5], [0, 70], [0, 0, 0]], [ten_days]))
    _ = us.nia.send(scoring(id, nias_points))
    fay = open_page(us.fay, id)
    fay.click("Make the first offer")
    expect fay.texts(css("dialog .score p")) == ["Your score 115 of a possible 115"]
    fay.click("Send this offer")
    expect fay.texts(css(".tiles .choice")) == ["$24", "6 pm", "15 days"]
  })
}
