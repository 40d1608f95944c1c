// A negotiation can't go on once a side's invitation has been withdrawn.
import test_tabs { css }
import server/scenarios { anonymous, checkpoint, kill, set_peer, start, wait }
import ./account { joined, mailed_code, signed_in }
import ./agendas
import ./cast { cast, detail, ending, fays_points, invitee, refusal, sample_agenda, scoring }
import ./main { play }
import ./people { invited }
import ./reset
import ./screens { name_fay_and_nia, open_page, open_points }
import ./negotiations

const notice = "Can't go on: Noor's invitation was withdrawn"

test "everyone is told of a withdrawn invitation, and the agent closes it and starts again"
    with scenarios, test_tabs {
  play(() => {
    us = cast()
    noor_id = invitee(us.ada, "Noor")
    id = us.ada.send(Server.agendas.open(us.fay_id, noor_id, sample_agenda()))
    us.ada.send(Server.people.withdraw(noor_id))
    if each(false, true) {
      expect detail(joined("Noor"), id) fails e and e.kind is :not_found
      kill()
      start([])
    }

    (fay, ada) = (us.fay.open_tab("/"), us.ada.open_tab("/"))
    expect fay.texts(css(".badge")) == [notice] and fay.count(css(".my-move")) == 0
    expect ada.texts(css("tbody td:nth-child(5)")) == ["Giving points {notice}"]
    for tab in [fay, ada] {
      tab.visit("/negotiations/{id}")
      expect tab.texts(css("main .alert")) == [notice]
      expect not tab.is_visible("Give my points") and not tab.screen().contains("points yet")
    }

    ada.click("Close this negotiation")
    ada.click("End it")
    wait(5s)
    for tab in [fay, ada] {
      expect tab.is_visible("Ended with no agreement") and not tab.is_visible(notice)
    }

    ada.click("Start another with these terms")
    name_fay_and_nia(ada, title: "Care for Leo")
    ada.click("Open the negotiation")
    expect ada.texts(css(".agenda dt")) == ["Pay", "Finish", "Vacation"]
    expect ada.is_visible("Nia hasn't given points yet")
  })
}

test "a negotiation outlasts a side's withdrawn invitation, and nobody inherits the seat"
    with scenarios, test_tabs {
  play(() => {
    us = cast()
    var since = checkpoint()
    (noor_id, code) = (invitee(us.ada, "Noor"), mailed_code("Noor", since))
    id = us.ada.send(Server.agendas.open(us.fay_id, noor_id, sample_agenda()))
    office = us.ada.open_tab("/people")
    office.click("Withdraw the invitation to noor@example.com")
    expect not office.is_visible("noor@example.com")
    kill()
    start([])

    expect anonymous().send(Server.reset.set_password(code, "a-password")) fails _
    expect refusal(us.ada, Server.agendas.open(us.fay_id, noor_id, sample_agenda()))
      == "Choose someone from the list."
    expect refusal(us.fay, scoring(id, fays_points))
      == "This negotiation can't go on, since an invitation was withdrawn."
    expect open_page(us.fay, id).is_visible(notice)
    expect us.ada.open_tab("/").has_text(css("tbody"), notice)

    // The address is free again, and whoever gets it is a stranger here.
    newcomer = if each(true, false) { joined("Noor") } else { invited("Noor").0 }
    expect newcomer.send(Server.negotiations.list()).is_empty()
    expect newcomer.send(scoring(id, fays_points)) fails e and e.kind is :not_found

    wait(10s)
    since = checkpoint()
    us.fay.send(ending(id, 0))
    wait(10s)
    expect since.outgoing_calls("MAIL").size == 1 and since.outgoing_calls("MAIL ada@").size == 1
  })
}

test "a form for points that was open before a withdrawal is refused" with scenarios, test_tabs {
  play(() => {
    us = cast()
    noor_id = invitee(us.ada, "Noor")
    id = us.ada.send(Server.agendas.open(us.fay_id, noor_id, sample_agenda()))
    fay = open_points(us.fay, id)
    fay.type("Pay: $24", "45")
    fay.set_network(:late_request(5s))
    fay.click("Save my points")
    us.ada.send(Server.people.withdraw(noor_id))
    wait(6s)
    expect detail(us.fay, id).my_points is none
    expect fay.is_visible(notice) and not fay.is_visible("Save my points")
    expect fay.is_visible("This negotiation can't go on, since an invitation was withdrawn.")
  })
}

test "points that were given before a withdrawal can be read, and not changed"
    with scenarios, test_tabs {
  play(() => {
    us = cast()
    noor_id = invitee(us.ada, "Noor")
    id = us.ada.send(Server.agendas.open(noor_id, us.fay_id, sample_agenda()))
    _ = us.fay.send(scoring(id, fays_points))
    us.ada.send(Server.people.withdraw(noor_id))
    fay = open_page(us.fay, id)
    expect fay.texts(css("main .status")) == ["Noor gave no points", "Fay has given points"]
    expect not fay.is_visible("Change my points")
    fay.click("See all my points")
    expect fay.value("Pay: $26") == "30" and fay.is_disabled("Pay: $26")
    expect fay.is_visible(notice) and not fay.is_visible("Save my points")
    expect not fay.screen().contains("ended")
    expect fay.texts(css("main h1, .lead"))
      == ["Your points", "These are the points that you gave. They can't be changed now."]
  })
}

type Account = invited | disabled | withdrawn | disabled_then_withdrawn

test "a withdrawal is given in place of a hold, and names everyone whom it's about"
    with scenarios, test_tabs {
  play(() => {
    us = cast()
    ids = [invitee(us.ada, "Flo"), invitee(us.ada, "Noor")]
    _ = us.ada.send(Server.agendas.open(ids[0], ids[1], sample_agenda()))
    (flo, noor) = (each(Account.all), each(Account.all))
    for i, account in [flo, noor] {
      if account is :disabled | :disabled_then_withdrawn {
        us.ada.send(Server.people.set_disabled(ids[i], true))
      }

      if is_gone(account) { us.ada.send(Server.people.withdraw(ids[i])) }
    }

    expected = match (flo, noor) {
      _ if is_gone(flo) and is_gone(noor) =>
        "Can't go on: Flo's and Noor's invitations were withdrawn"
      _ if is_gone(flo) => "Can't go on: Flo's invitation was withdrawn"
      _ if is_gone(noor) => notice
      (:disabled, :disabled) => "On hold: Flo and Noor can't take part at present"
      (:disabled, _) => "On hold: Flo can't take part at present"
      (_, :disabled) => "On hold: Noor can't take part at present"
      else => "Waiting for both sides' points"
    }

    expect us.ada.open_tab("/").texts(css("tbody td:nth-child(5)")) == ["Giving points {expected}"]
  })
}

fn is_gone(account: Account) -> Bool { account is :withdrawn | :disabled_then_withdrawn }

test "an email that was held up doesn't ask for points after a withdrawal" with scenarios {
  play(() => {
    us = cast()
    noor_id = invitee(us.ada, "Noor")
    wait(10s)
    set_peer("smtp", :down)
    _ = us.ada.send(Server.agendas.open(us.fay_id, noor_id, sample_agenda()))
    is_withdrawn = each(false, true)
    if is_withdrawn { us.ada.send(Server.people.withdraw(noor_id)) }
    wait(1m)
    since = checkpoint()
    set_peer("smtp", :ok)
    wait(15m)
    expect since.outgoing_calls("MAIL fay@").is_empty() == is_withdrawn
  })
}

test "a side who has accepted their invitation can't be withdrawn" with scenarios {
  play(() => {
    us = cast()
    id = us.open_and_score()
    expect each(us.ada, signed_in("admin")).send(Server.people.withdraw(us.nia_id)) fails _
    expect us.nia.send(Server.account.my_name()) == "Nia"
    expect detail(us.nia, id).my_points is not none
  })
}
