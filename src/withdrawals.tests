// A negotiation can't go on once a side's invitation has been withdrawn.
import test_tabs { css }
import server/scenarios { checkpoint, kill, set_peer, start, wait }
import ./account { joined }
import ./agendas
import ./cast { cast, detail, fays_points, invitee, sample_agenda, scoring }
import ./main { play }
import ./people
import ./screens { name_fay_and_nia, open_page, open_points }

const notice = "Can't go on: Noor's invitation was withdrawn"

test "everyone is told of a withdrawn invitation, and the agent closes it and starts again"
    with scenarios, test_tabs {
  play(() => {
    us = cast()
    noor_id = invitee(us.ada, "Noor")
    id = us.ada.send(Server.agendas.open(us.fay_id, noor_id, sample_agenda()))
    us.ada.send(Server.people.withdraw(noor_id))
    if each(false, true) {
      expect detail(joined("Noor"), id) fails e and e.kind is :not_found
      kill()
      start([])
    }

    (fay, ada) = (us.fay.open_tab("/"), us.ada.open_tab("/"))
    expect fay.texts(css(".badge")) == [notice] and fay.count(css(".my-move")) == 0
    expect ada.texts(css("tbody td:nth-child(5)")) == ["Giving points {notice}"]
    for tab in [fay, ada] {
      tab.visit("/negotiations/{id}")
      expect tab.texts(css("main .alert")) == [notice]
      expect not tab.is_visible("Give my points") and not tab.screen().contains("points yet")
    }

    ada.click("Close this negotiation")
    ada.click("End it")
    wait(5s)
    for tab in [fay, ada] {
      expect tab.is_visible("Ended with no agreement") and not tab.is_visible(notice)
    }

    ada.click("Start another with these terms")
    name_fay_and_nia(ada, title: "Care for Leo")
    ada.click("Open the negotiation")
    expect ada.texts(css(".agenda dt")) == ["Pay", "Finish", "Vacation"]
    expect ada.is_visible("Nia hasn't given points yet")
  })
}

test "a form for points that was open before a withdrawal is refused" with scenarios, test_tabs {
  play(() => {
    us = cast()
    noor_id = invitee(us.ada, "Noor")
    id = us.ada.send(Server.agendas.open(us.fay_id, noor_id, sample_agenda()))
    fay = open_points(us.fay, id)
    fay.type("Pay: $24", "45")
    fay.set_network(:late_request(5s))
    fay.click("Save my points")
    us.ada.send(Server.people.withdraw(noor_id))
    wait(6s)
    expect detail(us.fay, id).my_points is none
    expect fay.is_visible(notice) and not fay.is_visible("Save my points")
    expect fay.is_visible("This negotiation can't go on, since an invitation was withdrawn.")
  })
}

test "points that were given before a withdrawal can be read, and not changed"
    with scenarios, test_tabs {
  play(() => {
    us = cast()
    noor_id = invitee(us.ada, "Noor")
    id = us.ada.send(Server.agendas.open(noor_id, us.fay_id, sample_agenda()))
    _ = us.fay.send(scoring(id, fays_points))
    us.ada.send(Server.people.withdraw(noor_id))
    fay = open_page(us.fay, id)
    expect fay.texts(css("main .status")) == ["Noor gave no points", "Fay has given points"]
    expect not fay.is_visible("Change my points")
    fay.click("See all my points")
    expect fay.value("Pay: $26") == "30" and fay.is_disabled("Pay: $26")
    expect fay.is_visible(notice) and not fay.is_visible("Save my points")
    expect not fay.screen().contains("ended")
  })
}

type Account = invited | disabled | withdrawn | disabled_then_withdrawn

test "a withdrawal is given in place of a hold, and names everyone whom it's about"
    with scenarios, test_tabs {
  play(() => {
    us = cast()
    ids = [invitee(us.ada, "Flo"), invitee(us.ada, "Noor")]
    _ = us.ada.send(Server.agendas.open(ids[0], ids[1], sample_agenda()))
    (flo, noor) = (each(Account.all), each(Account.all))
    for i, account in [flo, noor] {
      if account is :disabled | :disabled_then_withdrawn {
        us.ada.send(Server.people.set_disabled(ids[i], true))
      }

      if is_gone(account) { us.ada.send(Server.people.withdraw(ids[i])) }
    }

    expected = match (flo, noor) {
      _ if is_gone(flo) and is_gone(noor) =>
        "Can't go on: Flo's and Noor's invitations were withdrawn"
      _ if is_gone(flo) => "Can't go on: Flo's invitation was withdrawn"
      _ if is_gone(noor) => notice
      (:disabled, :disabled) => "On hold: Flo and Noor can't take part at present"
      (:disabled, _) => "On hold: Flo can't take part at present"
      (_, :disabled) => "On hold: Noor can't take part at present"
      else => "Waiting for both sides' points"
    }

    expect us.ada.open_tab("/").texts(css("tbody td:nth-child(5)")) == ["Giving points {expected}"]
  })
}

fn is_gone(account: Account) -> Bool { account is :withdrawn | :disabled_then_withdrawn }

test "an email that was held up doesn't ask for points after a withdrawal" with scenarios {
  play(() => {
    us = cast()
    noor_id = invitee(us.ada, "Noor")
    wait(10s)
    set_peer("smtp", :down)
    _ = us.ada.send(Server.agendas.open(us.fay_id, noor_id, sample_agenda()))
    is_withdrawn = each(false, true)
    if is_withdrawn { us.ada.send(Server.people.withdraw(noor_id)) }
    wait(1m)
    since = checkpoint()
    set_peer("smtp", :ok)
    wait(15m)
    expect since.outgoing_calls("MAIL fay@").is_empty() == is_withdrawn
  })
}
