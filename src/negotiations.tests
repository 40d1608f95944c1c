import test_tabs { css, open_tab }
import server/scenarios { anonymous, wait }
import ./account { join_by_form }
import ./cast { cast, ending, fays_points, offering, scoring }
import ./main { play }
import ./offers
import ./screens { open_page }

test "a visitor can't list negotiations" with scenarios {
  play(() => {
    expect anonymous().send(Server.negotiations.list()) fails e and e.kind is :signed_out
  })
}

test "a newcomer has no negotiations, and a sign-out clears every tab" with scenarios, test_tabs {
  play(() => {
    tab = open_tab("/")
    join_by_form(tab, "ann")
    expect tab.is_visible("Nothing to negotiate yet")
    open_tab("/").click("Sign out")
    expect tab.is_visible("Sign in") and not tab.is_visible("Nothing to negotiate yet")
  })
}

test "each list says whose move it is, with the latest activity first" with scenarios, test_tabs {
  play(() => {
    us = cast()
    (offered, agreed, ended) = (us.open_and_score(), us.open_and_score(), us.open())
    _ = us.open()
    _ = us.fay.send(scoring(us.open(), fays_points))
    _ = us.open_and_score()
    wait(1m)
    us.nia.send(ending(ended, 0))
    us.nia.send(offering(agreed, 0, [1, 1, 1]))
    wait(1m)
    us.fay.send(Server.offers.accept(agreed, 1))
    wait(1m)
    us.fay.send(offering(offered, 0, [0, 1, 0]))

    expect us.fay.open_tab("/").texts(css(".badge")) == [
      "Waiting for Nia to answer", "Agreed", "Ended with no agreement", "Make the first offer",
      "Waiting for points from Nia", "Give your points",
    ]
    expect us.nia.open_tab("/").texts(css(".my-move .badge")) == [
      "You have an offer to answer",
      "Make the first offer",
      "Give your points",
      "Give your points",
    ]
    expect us.ada.open_tab("/").texts(css("tbody td:nth-child(5)")) == [
      "Trading offers Waiting for Nia to answer",
      "Agreed",
      "Ended",
      "Trading offers Waiting for a first offer",
      "Giving points Waiting for points from Nia",
      "Giving points Waiting for both sides' points",
    ]
  })
}

test "the history has each offer, what it changed, and its private score"
    with scenarios, test_tabs {
  play(() => {
    us = cast()
    id = us.open_and_score()
    us.nia.send(offering(id, 0, [2, 0, 2], "Here's my opening."))
    us.fay.send(offering(id, 1, [0, 0, 0]))
    us.nia.send(offering(id, 2, [1, 1, 0]))
    us.fay.send(Server.offers.accept(id, 3))

    fay = open_page(us.fay, id)
    expect fay.texts(css(".history .row > b"))
      == ["Offer 3, from Nia", "Offer 2, from you", "Offer 1, from Nia"]
    expect fay.texts(css(".history .changed"))
      == ["Pay: $26", "Finish: 6 pm", "Pay: $24", "Vacation: 10 days"]
    expect fay.texts(css(".history li:first-child .badge")) == ["Suggested trade", "Accepted"]
    expect fay.count(css(".history .badge")) == 2 and fay.is_visible("Here's my opening.")
    expect fay.texts(css(".worth b")) == ["120", "65", "5"]
    expect fay.attribute(css(".history li:first-child .meter > div"), "style")?.contains("88%")
      == true
    expect open_page(us.nia, id).texts(css(".worth b")) == ["43", "25", "140"]

    ada = open_page(us.ada, id)
    expect ada.count(css(".history li")) == 3 and ada.count(css(".private")) == 0
  })
}
