// A negotiation can't go on once a side's invitation has been withdrawn.
import test_tabs { css }
import server/scenarios { kill, start, wait }
import ./account { address_of, joined }
import ./agendas
import ./cast { Cast, cast, sample_agenda }
import ./main { play }
import ./negotiations
import ./people { id_of }

// Ada invites someone who doesn't accept. This returns their id.
fn invitee(us: Cast, name: Str) -> Text {
  us.ada.send(Server.people.invite(name, address_of(name), :client))
  id_of(us.ada, name)
}

const notice = "Can't go on: Noor's invitation was withdrawn"

test "everyone is told of a withdrawn invitation, and the agent closes it and starts again"
    with scenarios, test_tabs {
  play(() => {
    us = cast()
    noor_id = invitee(us, "Noor")
    id = us.ada.send(Server.agendas.open(us.fay_id, noor_id, sample_agenda()))
    us.ada.send(Server.people.withdraw(noor_id))
    if each(false, true) {
      expect joined("Noor").send(Server.negotiations.one(id)) fails e and e.kind is :not_found
      kill()
      start([])
    }

    (fay, ada) = (us.fay.open_tab("/"), us.ada.open_tab("/"))
    expect fay.texts(css(".badge")) == [notice] and fay.count(css(".my-move")) == 0
    expect ada.texts(css("tbody td:nth-child(5)")) == ["Giving points {notice}"]
    for tab in [fay, ada] {
      tab.visit("/negotiations/{id}")
      expect tab.texts(css("main .alert")) == [notice]
      expect not tab.is_visible("Give my points") and not tab.screen().contains("points yet")
    }

    ada.click("Close this negotiation")
    ada.click("End it")
    wait(5s)
    for tab in [fay, ada] {
      expect tab.is_visible("Ended with no agreement") and not tab.is_visible(notice)
    }

    ada.click("Start another with these terms")
    ada.type("Family", "fay@example.com (Fay)")
    ada.type("Nanny", "nia@example.com (Nia)")
    ada.type("Title", "Care for Leo")
    ada.click("Open the negotiation")
    expect ada.texts(css(".agenda dt")) == ["Pay", "Finish", "Vacation"]
    expect ada.is_visible("Nia hasn't given points yet")
  })
}

test "a form for points that was open before a withdrawal is refused" with scenarios, test_tabs {
  play(() => {
    us = cast()
    noor_id = invitee(us, "Noor")
    id = us.ada.send(Server.agendas.open(us.fay_id, noor_id, sample_agenda()))
    fay = us.fay.open_tab("/negotiations/{id}/points")
    fay.type("Pay: $24", "45")
    fay.set_network(:late_request(5s))
    fay.click("Save my points")
    us.ada.send(Server.people.withdraw(noor_id))
    wait(6s)
    expect us.fay.send(Server.negotiations.one(id)).my_points is none
    expect fay.is_visible(notice) and not fay.is_visible("Save my points")
    expect not fay.is_visible("Your points are saved.")
  })
}
