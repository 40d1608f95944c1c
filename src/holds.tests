// A negotiation is on hold while either side is disabled.
import calls { Edit }
import test_tabs { BrowserTab, css }
import server/scenarios { TestClient, checkpoint, kill, start, wait }
import ../share/terms { Agenda }
import ./account { signed_in }
import ./agendas
import ./cast {
  cast, detail, ending, fays_points, nias_points, offering, refusal, sample_agenda, scoring,
}
import ./main { play }
import ./offers
import ./people { id_of }
import ./screens { open_page }

test "during a hold, only offers are stopped, and what has ended stays ended" with scenarios {
  play(() => {
    us = cast()
    (id, unscored) = (us.open_and_score(), us.open())
    us.ada.send(Server.people.set_disabled(us.fay_id, true))
    renamed = Agenda { ..sample_agenda(), title: "Care for Mia" }
    _ = us.ada.send(Server.agendas.revise(unscored, Edit.of(sample_agenda(), renamed)))
    _ = us.nia.send(scoring(id, fays_points, was: nias_points))
    expect refusal(us.nia, offering(id, 0, [2, 0, 2])) == "This negotiation is on hold."

    us.nia.send(ending(id, 0))
    expect refusal(us.nia, offering(id, 0, [2, 0, 2])) == "This negotiation has ended."
    expect refusal(us.nia, Server.offers.accept(id, 0)) == "This negotiation has ended."
    us.ada.send(Server.people.set_disabled(us.fay_id, false))
    expect detail(signed_in("Fay"), id).outcome is some(:ended(_))
  })
}

test "an agent who is disabled or demoted puts nothing on hold" with scenarios {
  play(() => {
    (us, admin) = (cast(), signed_in("admin"))
    (id, ada_id) = (us.open_and_score(), id_of(admin, "Ada"))
    admin.send(
      each(Server.people.set_disabled(ada_id, true), Server.people.set_role(ada_id, :client))
    )
    us.nia.send(offering(id, 0, [1, 0, 1]))
    us.fay.send(Server.offers.accept(id, 1))
  })
}

test "the hold that's shown agrees with the account, even if the server crashes or its disk fails"
    with scenarios {
  play(() => {
    us = cast()
    (id, was_disabled) = (us.open(), each(false, true))
    us.ada.send(Server.people.set_disabled(us.nia_id, was_disabled))
    _ = simulate(() => us.ada.post_call(Server.people.set_disabled(us.nia_id, not was_disabled)))
    is_disabled = us.ada.send(Server.people.list()).any(it => it.is_disabled)
    expect detail(us.fay, id).obstacle == if is_disabled { some(:disabled([:nanny])) } else { none }
  })
}

// ## Through the page

test "an offer isn't accepted if its sender is disabled while the question is open"
    with scenarios, test_tabs {
  play(() => {
    us = cast()
    id = us.open_and_score()
    us.nia.send(offering(id, 0, [1, 0, 1]))
    fay = open_page(us.fay, id)
    fay.click("Accept this offer")
    us.ada.send(Server.people.set_disabled(us.nia_id, true))
    wait(5s)
    fay.click("Yes, accept")
    expect detail(us.fay, id).outcome is none
    expect fay.has_text(css("body"), "This negotiation is on hold.")
  })
}

test "a counteroffer that was begun before a hold is refused, and can be sent after it"
    with scenarios, test_tabs {
  play(() => {
    us = cast()
    id = us.open_and_score()
    us.nia.send(offering(id, 0, [1, 0, 1]))
    fay = open_page(us.fay, id)
    fay.click("Make a counteroffer")
    fay.click("Finish: 6 pm")
    us.ada.send(Server.people.set_disabled(us.nia_id, true))
    wait(5s)
    fay.click("Send this offer")
    expect detail(us.fay, id).offers.size == 1
    expect fay.has_text(css("dialog"), "This negotiation is on hold.")

    us.ada.send(Server.people.set_disabled(us.nia_id, false))
    wait(5s)
    fay.click("Send this offer")
    expect detail(us.fay, id).offers.map(it => it.picks) == [[1, 0, 1], [1, 1, 1]]
  })
}

// The labels of the buttons that send or accept an offer, or that open the dialog for one.
fn moves(tab: BrowserTab) -> List<Text> {
  tab.texts(css("main button")).filter(it => it.lower_ascii().contains("offer"))
}

test "a hold is shown at once and after a restart, and then it goes on where it was"
    with scenarios, test_tabs {
  play(() => {
    us = cast()
    id = us.open_and_score()
    us.nia.send(offering(id, 0, [1, 0, 1]))
    (fay, ada) = (open_page(us.fay, id), open_page(us.ada, id))
    (fays_list, adas_list) = (us.fay.open_tab("/"), us.ada.open_tab("/"))
    wait(10s)
    (before, since) = (fay.screen(), checkpoint())

    us.ada.send(Server.people.set_disabled(us.nia_id, true))
    wait(500ms)
    if each(false, true) {
      kill()
      start([])
      for tab in [fay, ada, fays_list, adas_list] { tab.reload() }
    }

    hold = "On hold: Nia can't take part at present"
    for tab in [fay, ada] {
      expect tab.texts(css("main .alert, main .status")) == [hold]
      expect tab.texts(css(".tiles .choice")) == ["$26", "5 pm", "15 days"]
      expect moves(tab).is_empty() and not tab.screen().contains("you both")
    }

    expect fays_list.texts(css(".badge")) == [hold] and fays_list.count(css(".my-move")) == 0
    expect adas_list.texts(css("tbody td:nth-child(5)")) == ["Trading offers {hold}"]

    us.ada.send(Server.people.set_disabled(us.nia_id, false))
    wait(10s)
    expect since.outgoing_calls("MAIL").is_empty()
    expect fay.screen() == before
    expect fays_list.texts(css(".badge")) == ["You have an offer to answer"]
    expect fay.texts(css(".score p")) == ["Your score 42 of a possible 135"]
    expect fay.texts(css(".trade dd")) == ["$26 → $28", "5 pm → 6 pm"]
    expect fay.texts(css(".gains .primary")) == ["+45 for you"]

    fay.click("Accept this offer")
    fay.click("Yes, accept")
    expect fay.is_visible("Fay and Nia have agreed")
    agreement = fay.screen()
    us.ada.send(Server.people.set_disabled(us.nia_id, true))
    wait(5s)
    expect fay.screen() == agreement and fays_list.texts(css(".badge")) == ["Agreed"]
  })
}

// How far a negotiation has got.
type Progress = unscored | half_scored | scored | offered_by_fay | offered_by_nia | agreed | ended

test "at any stage, everyone is told who is disabled in place of whose move it is, until it's over"
    with scenarios, test_tabs {
  play(() => {
    (us, progress) = (cast(), each(Progress.all))
    id = if progress is :unscored | :half_scored { us.open() } else { us.open_and_score() }
    if progress is :half_scored { _ = us.fay.send(scoring(id, fays_points)) }
    if progress is :offered_by_fay | :agreed { us.fay.send(offering(id, 0, [0, 0, 0])) }
    if progress is :offered_by_nia { us.nia.send(offering(id, 0, [0, 0, 0])) }
    if progress is :agreed { us.nia.send(Server.offers.accept(id, 1)) }
    if progress is :ended { us.ada.send(ending(id, 0)) }

    who = each("Fay", "Nia", "Fay and Nia")
    var readers: List<TestClient> = [copy us.ada]
    for (name, client, user_id) in [
      ("Fay", copy us.fay, us.fay_id),
      ("Nia", copy us.nia, us.nia_id),
    ] {
      if who.contains(name) {
        us.ada.send(Server.people.set_disabled(user_id, true))
      } else {
        readers.push(client)
      }
    }

    for reader in readers {
      (page, list) = (open_page(reader, id), reader.open_tab("/"))
      expect moves(page).is_empty() and not page.screen().contains("you both")
      for text in [page.screen(), list.screen()] {
        expect text.contains("On hold: {who} can't take part at present")
          == (progress is not :agreed | :ended)
        for move in ["Waiting for", "first offer", "to answer", "Give your points"] {
          expect not text.contains(move)
        }
      }
    }
  })
}
