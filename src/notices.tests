import calls { Seen }
import server/scenarios { anonymous, checkpoint, last_as_reply, set_peer, wait }
import ./account { address_of, mailed_code, signed_in }
import ./agendas
import ./cast {
  cast, ending, fays_points, invitee, mailed, nias_points, offering, pay_24, sample_agenda, scoring,
  six_pm,
}
import ./main { play }
import ./offers
import ./people { id_of }
import ./reset
import ./roles { Role }

test "each step mails just the people who need to know" with scenarios {
  play(() => {
    us = cast()
    var since = checkpoint()
    id = us.open()
    expect mailed(since) == ["Fay", "Nia"]

    since = checkpoint()
    _ = us.fay.send(scoring(id, fays_points))
    expect mailed(since).is_empty()
    _ = us.nia.send(scoring(id, nias_points))
    expect mailed(since) == ["Fay"]

    since = checkpoint()
    us.fay.send(offering(id, 0, [0, 1, 0], "A private word"))
    expect mailed(since) == ["Nia"]
    expect last_as_reply(since.outgoing_calls("MAIL nia@example.com")).body.trim()
      == "You have a new offer.\n\nhttps://app.example/negotiations/{id}"

    since = checkpoint()
    us.nia.send(Server.offers.accept(id, 1))
    expect mailed(since) == ["Ada", "Fay"]
  })
}

test "nobody is told that the other side has changed its points" with scenarios {
  play(() => {
    us = cast()
    id = us.open_and_score()
    wait(10s)
    since = checkpoint()
    _ = us.nia.send(scoring(id, fays_points, was: nias_points))
    expect mailed(since).is_empty()
  })
}

test "the mail is the same whether or not a choice was ruled out or reopened" with scenarios {
  play(() => {
    us = cast()
    id = us.open_and_score(nia_cant: each([], [pay_24]))
    wait(10s)
    var since = checkpoint()
    us.fay.send(offering(id, 0, [0, 1, 0]))
    expect mailed(since) == ["Nia"]

    since = checkpoint()
    us.nia.send(Server.offers.accept(id, 1, [pay_24]))
    expect mailed(since) == ["Ada", "Fay"]
    for name in ["Ada", "Fay"] {
      expect last_as_reply(since.outgoing_calls("MAIL {address_of(name)}")).body.trim()
        == "The terms have been agreed.\n\nhttps://app.example/negotiations/{id}"
    }
  })
}

test "an offer that reopens a choice sends one email, with only a sentence and a link"
    with scenarios {
  play(() => {
    us = cast()
    id = us.open_and_score(nia_cant: [six_pm])
    us.fay.send(offering(id, 0, [0, 0, 0]))
    wait(10s)
    since = checkpoint()
    us.nia.send(offering(id, 1, [2, 1, 2], after_all: [six_pm]))
    expect mailed(since) == ["Fay"] and since.outgoing_calls("MAIL").size == 1
    expect last_as_reply(since.outgoing_calls("MAIL")).body.trim()
      == "You have a new offer.\n\nhttps://app.example/negotiations/{id}"
  })
}

test "someone who has been disabled isn't mailed" with scenarios {
  play(() => {
    us = cast()
    id = us.open()
    wait(10s)
    us.ada.send(Server.people.set_disabled(us.nia_id, true))
    since = checkpoint()
    us.ada.send(ending(id, 0))
    expect mailed(since) == ["Fay"]
  })
}

test "someone is only mailed about a negotiation once they've accepted their invitation"
    with scenarios {
  play(() => {
    us = cast()
    var since = checkpoint()
    (noor_id, code) = (invitee(us.ada, "Noor"), mailed_code("Noor", since))

    since = checkpoint()
    id = us.ada.send(Server.agendas.open(us.fay_id, noor_id, sample_agenda()))
    expect mailed(since) == ["Fay"]

    anonymous().send(Server.reset.set_password(code, "a-password"))
    wait(10s)
    since = checkpoint()
    us.ada.send(ending(id, 0))
    expect mailed(since) == ["Fay", "Noor"]
  })
}

test "everyone but whoever ended it is told, and not why" with scenarios {
  play(() => {
    us = cast()
    id = us.open()
    (ender, told) =
      each((copy us.nia, "Ada Fay"), (copy us.ada, "Fay Nia"), (signed_in("admin"), "Ada Fay Nia"))
    wait(10s)
    since = checkpoint()
    ender.send(Server.offers.end(id, Seen.of(0), "A private word"))
    expect mailed(since).join(" ") == told
    expect last_as_reply(since.outgoing_calls("MAIL fay@example.com")).body.trim()
      == "A negotiation has ended with no agreement.\n\nhttps://app.example/negotiations/{id}"
  })
}

test "an agent who has been demoted isn't told how a negotiation finished" with scenarios {
  play(() => {
    (us, admin) = (cast(), signed_in("admin"))
    id = us.open_and_score()
    us.nia.send(offering(id, 0, [2, 1, 0]))
    admin.send(Server.people.set_role(id_of(admin, "Ada"), :client))
    wait(10s)
    since = checkpoint()
    us.fay.send(each(Server.offers.accept(id, 1), ending(id, 1)))
    expect mailed(since) == ["Nia"]
  })
}

test "mail that was held up only goes to those who still have a seat" with scenarios {
  play(() => {
    (us, admin) = (cast(), signed_in("admin"))
    id = us.open()
    wait(10s)
    set_peer("smtp", :down)
    us.fay.send(ending(id, 0))
    wait(1m)
    (role, told) = each((Role.client, "Nia"), (Role.admin, "Ada Nia"))
    admin.send(Server.people.set_role(id_of(admin, "Ada"), role))

    since = checkpoint()
    set_peer("smtp", :ok)
    wait(15m)
    expect mailed(since).join(" ") == told
  })
}
