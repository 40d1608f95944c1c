// What a dialog does when an offer arrives under it.
import sim { always }
import test_tabs { BrowserTab, css }
import server/scenarios { wait }
import ./cast { Cast, cast, detail, offering, sample_agenda }
import ./main { play }
import ./screens { is_in_view, on_a_phone, open_page }
import ./people

with scenarios, test_tabs

const notice = "dialog .new-offer"

fn notice_in(tab: BrowserTab) -> Text { tab.texts(css("{notice} > *")).join(" | ") }

test "a counteroffer's dialog shows each new offer, and is refused once for each" {
  play(() => {
    us = cast()
    id = us.open_and_score()
    us.fay.send(offering(id, 0, [0, 0, 0]))
    nia = on_a_phone(open_page(us.nia, id))
    nia.click("Make a counteroffer")
    nia.click("Pay: $26")
    nia.type("Message (optional)", "Halfway?")
    expect notice_in(nia) == ""

    us.fay.send(offering(id, 1, [2, 0, 0], "We can go to $28."))
    wait(5s)
    expect notice_in(nia)
      == "A new offer has come from Fay. | Pay: $28 Finish: 5 pm Vacation: 10 days | We can go to $28."
    expect nia.is_checked("Pay: $26") and nia.value("Message (optional)") == "Halfway?"
    nia.click("Send this offer")
    expect detail(us.nia, id).offers.size == 2 and is_in_view(nia, notice)

    us.fay.send(offering(id, 2, [2, 0, 1]))
    wait(5s)
    expect notice_in(nia)
      == "A new offer has come from Fay. | Pay: $28 Finish: 5 pm Vacation: 15 days"
    nia.click("Send this offer")
    expect detail(us.nia, id).offers.size == 3 and is_in_view(nia, notice)
    expect nia.texts(css("dialog small")).filter(it => it.contains("on offer"))
      == ["65 pts · on offer", "25 pts · on offer", "33 pts · on offer"]
    nia.click("Send this offer")
    expect detail(us.nia, id).offers.get(3) is some(sent)
      and sent.picks == [1, 0, 0]
      and sent.message == "Halfway?"
  })
}

test "a press that's refused for a hold doesn't count as the refusal for a new offer" {
  play(() => {
    us = cast()
    id = us.open_and_score()
    us.fay.send(offering(id, 0, [0, 0, 0]))
    nia = open_page(us.nia, id)
    nia.click("Make a counteroffer")
    nia.click("Pay: $26")
    us.fay.send(offering(id, 1, [2, 0, 0]))
    us.ada.send(Server.people.set_disabled(us.fay_id, true))
    wait(5s)
    expect nia.has_text(css(notice), "A new offer has come from Fay.")
    nia.click("Send this offer")
    expect nia.has_text(css("dialog"), "This negotiation is on hold.")

    us.ada.send(Server.people.set_disabled(us.fay_id, false))
    wait(5s)
    refused = "That didn't go through. Read this offer, and press again if you still want to."
    expect not nia.is_visible(refused)
    nia.click("Send this offer")
    expect nia.is_visible(refused) and detail(us.nia, id).offers.size == 2
    nia.click("Send this offer")
    expect detail(us.nia, id).offers.map(it => it.picks) == [[0, 0, 0], [2, 0, 0], [1, 0, 0]]
  })
}

test "a side and the agent are shown a new offer before either can end the negotiation" {
  play(() => {
    us = cast()
    id = us.open_and_score()
    us.fay.send(offering(id, 0, [0, 1, 0]))
    (nia, ada) = (on_a_phone(open_page(us.nia, id)), on_a_phone(open_page(us.ada, id)))
    nia.click("Walk away")
    ada.click("Close this negotiation")
    us.fay.send(offering(id, 1, [2, 0, 2], "You win."))
    wait(5s)
    for tab in [nia, ada] {
      expect notice_in(tab)
        == "A new offer has come from Fay. | Pay: $28 Finish: 5 pm Vacation: 20 days | You win."
      tab.click("End it")
      expect detail(us.ada, id).outcome is none and is_in_view(tab, notice)
    }

    expect not ada.screen().contains("score") and not ada.screen().contains("pts")
    nia.click("Keep negotiating")
    nia.click("Accept this offer")
    nia.click("Yes, accept")
    expect detail(us.ada, id).outcome is some(:agreed(it)) and it.offer_number == 2
  })
}

test "an offer that's revised while the question is open isn't accepted" {
  play(() => {
    us = cast()
    id = us.open_and_score()
    us.fay.send(offering(id, 0, [2, 0, 2]))
    nia = open_page(us.nia, id)
    nia.click("Accept this offer")
    us.fay.send(offering(id, 1, [0, 1, 0]))
    wait(5s)
    nia.click("Yes, accept")
    expect nia.has_text(css("body"), "That offer has been replaced, so it wasn't accepted.")
    expect detail(us.nia, id).outcome is none
  })
}

test "a side's own offer is never announced as it's sent" {
  play(() => {
    us = cast()
    fay = open_page(us.fay, us.open_and_score())
    fay.click("Make the first offer")
    fay.set_network(each(:ok, :late_reply(1s), :lost_reply(1)))
    always(
      () => not fay.is_visible(css(notice)),
      () => {
        fay.click("Send this offer")
        wait(10s)
      },
    )

    expect fay.is_visible("Waiting for Nia to answer")
  })
}

// ## Any dialog, and any run of offers

table Opening  | button: Str              | press: Str {
  first_offer  | "Make the first offer"   | "Send this offer"
  counteroffer | "Make a counteroffer"    | "Send this offer"
  revision     | "Revise my offer"        | "Send this offer"
  suggestion   | "Offer suggestion 1"     | "Send this offer"
  walking_away | "Walk away"              | "End it"
  closing      | "Close this negotiation" | "End it"
}

// Nia's own offers come from another device.
type Sender = fay | nia
type Press = click | double_click | enter

type Step =
  | offer(Sender)
  | press(Press)
  | overtaken(Sender)  // This is a press, and an offer that gets to the server ahead of it.

type Steps = List<Step> where it.size <= 8

// Sends the next offer, and returns what a notice of it should say. It never has 15 days.
fn send_next(us: Cast, id: Str, wanted: Sender) -> Text {
  offers = detail(us.ada, id).offers
  (number, recent) = (offers.size + 1, offers.last_items(2).map(it => it.sender))
  is_fays = recent == [:nanny, :nanny] or (wanted is :fay and recent != [:family, :family])
  (sender, name) = if is_fays { (copy us.fay, "Fay") } else { (copy us.nia, "Nia") }
  pay = offers.size % 3
  sender.send(offering(id, offers.size, [pay, 0, 0], "Number {number}"))
  terms = "Pay: {sample_agenda().terms[0].choices[pay].text} Finish: 5 pm Vacation: 10 days"
  "A new offer has come from {name}. | {terms} | Number {number}"
}

test "a press goes through just when no offer has come since the last, and else shows the latest" (
  opening: Opening,
  steps: Steps,
) {
  set_time_limit(5m)
  play(() => {
    us = cast()
    id = us.open_and_score()
    if opening is not :first_offer {
      _ = send_next(us, id, if opening is :revision { :nia } else { :fay })
    }

    tab = open_page(if opening is :closing { us.ada } else { us.nia }, id)
    tab.click(opening.button)
    if opening.press == "Send this offer" { tab.click("Vacation: 15 days") }

    var latest = "", is_unread = false
    for step in [Step.offer(:fay)] + steps + [Step.press(:click), Step.press(:click)] {
      match step {
        :offer(_) => {}
        :press(:click) => tab.click(opening.press)
        :press(:double_click) => tab.double_click(opening.press)
        :press(:enter) => tab.press_in(opening.press, "enter")
        :overtaken(_) => {
          tab.set_network(:lost_request(1))
          tab.click(opening.press)
        }
      }

      if step is :offer(sender) | :overtaken(sender) {
        latest = send_next(us, id, sender)
        is_unread = true
      }

      wait(5s)
      deal = detail(us.ada, id)
      went_through = deal.outcome is not none or deal.offers.last()?.picks.get(2) == 1
      expect went_through == not is_unread
      if went_through { return }
      expect notice_in(tab) == latest
      is_unread = step is :offer(_)
    }
  })
}
