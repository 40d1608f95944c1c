// A negotiation is on hold while either side is disabled.
import calls { Edit, Seen }
import test_tabs { css }
import server/scenarios { wait }
import ../share/terms { Agenda }
import ./account { signed_in }
import ./agendas
import ./cast { cast, ending, fays_points, nias_points, offering, refusal, sample_agenda }
import ./main { play }
import ./negotiations
import ./offers
import ./people { id_of }
import ./points

test "during a hold, only offers are stopped, and what has ended stays ended" with scenarios {
  play(() => {
    us = cast()
    (id, unscored) = (us.open_and_score(), us.open())
    us.ada.send(Server.people.set_disabled(us.fay_id, true))
    renamed = Agenda { ..sample_agenda(), title: "Care for Mia" }
    _ = us.ada.send(Server.agendas.revise(unscored, Edit.of(sample_agenda(), renamed)))
    terms = Seen.of(sample_agenda().terms)
    _ = us.nia.send(Server.points.save(id, terms, Edit.of(nias_points, fays_points)))
    expect refusal(us.nia, offering(id, 0, [2, 0, 2])) == "This negotiation is on hold."

    us.nia.send(ending(id, 0))
    expect refusal(us.nia, offering(id, 0, [2, 0, 2])) == "This negotiation has ended."
    expect refusal(us.nia, Server.offers.accept(id, 0)) == "This negotiation has ended."
    us.ada.send(Server.people.set_disabled(us.fay_id, false))
    expect signed_in("Fay").send(Server.negotiations.one(id)).outcome is some(:ended(_))
  })
}

test "an agent who is disabled or demoted puts nothing on hold" with scenarios {
  play(() => {
    (us, admin) = (cast(), signed_in("admin"))
    (id, ada_id) = (us.open_and_score(), id_of(admin, "Ada"))
    admin.send(
      each(Server.people.set_disabled(ada_id, true), Server.people.set_role(ada_id, :client))
    )
    us.nia.send(offering(id, 0, [1, 0, 1]))
    us.fay.send(Server.offers.accept(id, 1))
  })
}

// ## Through the page

test "an offer isn't accepted if its sender is disabled while the question is open"
    with scenarios, test_tabs {
  play(() => {
    us = cast()
    id = us.open_and_score()
    us.nia.send(offering(id, 0, [1, 0, 1]))
    fay = us.fay.open_tab("/negotiations/{id}")
    fay.click("Accept this offer")
    us.ada.send(Server.people.set_disabled(us.nia_id, true))
    wait(5s)
    fay.click("Yes, accept")
    expect us.fay.send(Server.negotiations.one(id)).outcome is none
    expect fay.has_text(css("body"), "This negotiation is on hold.")
  })
}

test "a counteroffer that was begun before a hold is refused, and can be sent after it"
    with scenarios, test_tabs {
  play(() => {
    us = cast()
    id = us.open_and_score()
    us.nia.send(offering(id, 0, [1, 0, 1]))
    fay = us.fay.open_tab("/negotiations/{id}")
    fay.click("Make a counteroffer")
    fay.click("Finish: 6 pm")
    us.ada.send(Server.people.set_disabled(us.nia_id, true))
    wait(5s)
    fay.click("Send this offer")
    expect us.fay.send(Server.negotiations.one(id)).offers.size == 1
    expect fay.has_text(css("dialog"), "This negotiation is on hold.")

    us.ada.send(Server.people.set_disabled(us.nia_id, false))
    wait(5s)
    fay.click("Send this offer")
    expect us.fay.send(Server.negotiations.one(id)).offers.map(it => it.picks)
      == [[1, 0, 1], [1, 1, 1]]
  })
}
