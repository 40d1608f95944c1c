// The agency is told when the sides have between them ruled out every choice of a term.
import test_tabs { css }
import server/scenarios { TestClient, checkpoint, wait }
import ./account { signed_in }
import ./cast {
  cast, detail, ending, fays_points, five_pm, nias_points, offering, pay_24, pay_26, pay_28,
  refusal, scoring, six_pm, ten_days,
}
import ./main { play }
import ./negotiations
import ./people
import ./screens { open_page }

// The terms that someone is sent, which have to be the same on their page and in their list.
fn deadlocks(reader: TestClient, id: Str) -> List<Text> {
  names = detail(reader, id).deadlocks
  expect reader.send(Server.negotiations.list()).first_where(it => it.id == id)?.deadlocks == names
  names
}

test "the agency is told of each such term once both have saved, and no side ever is"
    with scenarios {
  play(() => {
    (us, admin) = (cast(), signed_in("admin"))
    if each(false, true) {
      for side_id in [copy us.fay_id, copy us.nia_id] {
        admin.send(Server.people.set_role(side_id, :admin))
      }
    }

    id = us.open()
    _ = us.fay.send(scoring(id, fays_points, [pay_26, pay_28, five_pm, ten_days]))
    expect deadlocks(us.ada, id).is_empty()
    _ = us.nia.send(scoring(id, nias_points, [pay_24, six_pm, ten_days]))
    for agent in [copy us.ada, admin] { expect deadlocks(agent, id) == ["Pay", "Finish"] }
    for side in ["Fay", "Nia"] { expect deadlocks(signed_in(side), id).is_empty() }
  })
}

test "it's told to nobody by email, blocks no offer, and goes when the negotiation ends"
    with scenarios {
  play(() => {
    us = cast()
    id = us.open_and_score(fay_cant: [pay_26, pay_28])
    wait(10s)
    since = checkpoint()
    _ = us.nia.send(scoring(id, nias_points, [pay_24], was: nias_points))
    wait(10s)
    expect since.outgoing_calls("MAIL").is_empty()
    us.fay.send(offering(id, 0, [0, 1, 0]))
    expect deadlocks(us.ada, id) == ["Pay"]
    us.ada.send(ending(id, 1))
    expect deadlocks(us.ada, id).is_empty()
  })
}

// ## Through the page

test "a hold is shown in its place, and it goes when a side reopens a choice"
    with scenarios, test_tabs {
  play(() => {
    us = cast()
    id = us.open_and_score(fay_cant: [pay_26, pay_28], nia_cant: [pay_24])
    (page, list) = (open_page(us.ada, id), us.ada.open_tab("/"))
    (notice, hold) =
      ("No choice of Pay is open to both sides", "On hold: Nia can't take part at present")
    expect page.texts(css(".alert.warning")) == [notice]
    expect list.texts(css("tbody small")) == ["Waiting for a first offer", notice]

    us.ada.send(Server.people.set_disabled(us.nia_id, true))
    wait(5s)
    expect page.texts(css(".alert.warning")) == [hold] and list.texts(css("tbody small")) == [hold]
    expect refusal(us.fay, offering(id, 0, [1, 1, 0], after_all: [pay_26]))
      == "This negotiation is on hold."
    expect detail(us.fay, id).my_ruled_out == [pay_26, pay_28]

    us.ada.send(Server.people.set_disabled(us.nia_id, false))
    wait(5s)
    expect page.is_visible(notice) and list.is_visible(notice)
    fay = open_page(us.fay, id)
    expect not fay.screen().contains("No choice")
    fay.click("Make the first offer")
    fay.click("Pay: $26")
    fay.click("I can do Pay: $26 after all")
    fay.click("Send this offer")
    wait(5s)
    expect page.texts(css(".tiles .choice")) == ["$26", "6 pm", "10 days"]
    expect not page.screen().contains("No choice") and not list.screen().contains("No choice")
    expect detail(us.fay, id).my_ruled_out == [pay_28]
  })
}

test "the page and the list name each such term" with scenarios, test_tabs {
  play(() => {
    us = cast()
    id = us.open_and_score(fay_cant: [pay_26, pay_28, five_pm], nia_cant: [pay_24, six_pm])
    for address in ["/negotiations/{id}", "/"] {
      screen = us.ada.open_tab(address).screen()
      for name in ["Pay", "Finish"] {
        expect screen.contains("No choice of {name} is open to both sides")
      }

      expect not screen.contains("No choice of Vacation")
    }
  })
}

test "the notice that both have given points is as wide as this one, with the same gap below it"
    with scenarios, test_tabs {
  play(() => {
    us = cast()
    id = us.open_and_score(fay_cant: [five_pm], nia_cant: [six_pm])
    ada = open_page(us.ada, id)
    ada.resize(each(1280, 390), 800)
    other = ada.bounding_box(css(".alert.warning"))
    words = "Both sides have given their points. Either can send the first offer."
    box = ada.bounding_box(css(".alert", text: words))
    card = ada.bounding_box(css(".with-aside"))
    expect (box.x, box.width) == (other.x, other.width)
    gap = card.y - (box.y + box.height)
    expect gap > 8.0 and gap == box.y - (other.y + other.height)
  })
}
