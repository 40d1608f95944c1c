// A negotiation is on hold while either side is disabled.
import test_tabs { css }
import server/scenarios { wait }
import ./cast { cast, offering }
import ./main { play }
import ./negotiations
import ./offers
import ./people

test "an offer isn't accepted if its sender is disabled while the question is open"
    with scenarios, test_tabs {
  play(() => {
    us = cast()
    id = us.open_and_score()
    us.nia.send(offering(id, 0, [1, 0, 1]))
    fay = us.fay.open_tab("/negotiations/{id}")
    fay.click("Accept this offer")
    us.ada.send(Server.people.set_disabled(us.nia_id, true))
    wait(5s)
    fay.click("Yes, accept")
    expect us.fay.send(Server.negotiations.one(id)).outcome is none
    expect fay.has_text(css("body"), "This negotiation is on hold.")
  })
}

test "a counteroffer that was begun before a hold is refused, and can be sent after it"
    with scenarios, test_tabs {
  play(() => {
    us = cast()
    id = us.open_and_score()
    us.nia.send(offering(id, 0, [1, 0, 1]))
    fay = us.fay.open_tab("/negotiations/{id}")
    fay.click("Make a counteroffer")
    fay.click("Finish: 6 pm")
    us.ada.send(Server.people.set_disabled(us.nia_id, true))
    wait(5s)
    fay.click("Send this offer")
    expect us.fay.send(Server.negotiations.one(id)).offers.size == 1
    expect fay.has_text(css("dialog"), "This negotiation is on hold.")

    us.ada.send(Server.people.set_disabled(us.nia_id, false))
    wait(5s)
    fay.click("Send this offer")
    expect us.fay.send(Server.negotiations.one(id)).offers.map(it => it.picks)
      == [[1, 0, 1], [1, 1, 1]]
  })
}
