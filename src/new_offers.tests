// What a dialog does when an offer arrives under it.
import test_tabs { BrowserTab, css }
import server/scenarios { TestClient, wait }
import ./cast { cast, offering }
import ./main { play }
import ./negotiations
import ./phone { is_in_view }

with scenarios, test_tabs

const notice = "dialog .new-offer"

fn notice_in(tab: BrowserTab) -> Text { tab.texts(css("{notice} > *")).join(" | ") }

fn phone(person: TestClient, id: Str) -> BrowserTab {
  tab = person.open_tab("/negotiations/{id}")
  tab.resize(390, 800)
  tab
}

test "a counteroffer's dialog shows each new offer, and is refused once for each" {
  play(() => {
    us = cast()
    id = us.open_and_score()
    us.fay.send(offering(id, 0, [0, 0, 0]))
    nia = phone(us.nia, id)
    nia.click("Make a counteroffer")
    nia.click("Pay: $26")
    nia.type("Message (optional)", "Halfway?")
    expect notice_in(nia) == ""

    us.fay.send(offering(id, 1, [2, 0, 0], "We can go to $28."))
    wait(5s)
    expect notice_in(nia)
      == "A new offer has come from Fay. | Pay: $28 Finish: 5 pm Vacation: 10 days | We can go to $28."
    expect nia.is_checked("Pay: $26") and nia.value("Message (optional)") == "Halfway?"
    nia.click("Send this offer")
    expect us.nia.send(Server.negotiations.one(id)).offers.size == 2 and is_in_view(nia, notice)

    us.fay.send(offering(id, 2, [2, 0, 1]))
    wait(5s)
    expect notice_in(nia)
      == "A new offer has come from Fay. | Pay: $28 Finish: 5 pm Vacation: 15 days"
    nia.click("Send this offer")
    expect us.nia.send(Server.negotiations.one(id)).offers.size == 3 and is_in_view(nia, notice)
    nia.click("Send this offer")
    expect us.nia.send(Server.negotiations.one(id)).offers.get(3) is some(sent)
      and sent.picks == [1, 0, 0]
      and sent.message == "Halfway?"
  })
}

test "a side and the agent are shown a new offer before either can end the negotiation" {
  play(() => {
    us = cast()
    id = us.open_and_score()
    us.fay.send(offering(id, 0, [0, 1, 0]))
    (nia, ada) = (phone(us.nia, id), phone(us.ada, id))
    nia.click("Walk away")
    ada.click("Close this negotiation")
    us.fay.send(offering(id, 1, [2, 0, 2], "You win."))
    wait(5s)
    for tab in [nia, ada] {
      expect notice_in(tab)
        == "A new offer has come from Fay. | Pay: $28 Finish: 5 pm Vacation: 20 days | You win."
      tab.click("End it")
      expect us.ada.send(Server.negotiations.one(id)).outcome is none and is_in_view(tab, notice)
    }

    expect not ada.screen().contains("score") and not ada.screen().contains("pts")
    nia.click("Keep negotiating")
    nia.click("Accept this offer")
    nia.click("Yes, accept")
    expect us.ada.send(Server.negotiations.one(id)).outcome is some(:agreed(it))
      and it.offer_number == 2
  })
}
