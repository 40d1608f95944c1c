// Inviting someone again corrects their name.
import test_tabs { css }
import server/scenarios { anonymous, becomes_true, checkpoint, kill, start, wait }
import ./account { address_of, mailed_code, signed_in }
import ./agendas
import ./cast {
  cast, detail, ending, fays_points, invitee, nias_points, offering, sample_agenda, scoring,
}
import ./main { play }
import ./negotiations
import ./offers
import ./people { invited }
import ./reset
import ./screens { open_page }

test "a corrected name reaches the open negotiation and its agreement, and not one that's over"
    with scenarios, test_tabs {
  play(() => {
    us = cast()
    nanny_id = invitee(us.ada, "Nai Okafor", mailbox: "Okafor")
    opening = Server.agendas.open(us.fay_id, nanny_id, sample_agenda())
    (first, second) = (us.ada.send(opening), us.ada.send(opening))
    wait(1m)
    us.ada.send(ending(first, 0))  // That's the latest activity, so it's listed first.
    _ = us.fay.send(scoring(second, fays_points))
    fay = open_page(us.fay, second)

    since = checkpoint()
    us.ada.send(Server.people.invite("Nia Okafor", address_of("Okafor"), :client))
    code = mailed_code("Okafor", since)
    expect becomes_true(1s, () => fay.is_visible("Nia Okafor hasn't given points yet"))
    expect not fay.screen().contains("Nai")
    expect open_page(us.fay, first).has_text(css(".people"), "Nai Okafor")
    expect us.fay.open_tab("/").texts(css(".summaries p")).map(it => it.cut_text(" · ").0)
      == ["With Nai Okafor", "With Nia Okafor"]
    expect us.ada.open_tab("/").texts(css("tbody td:nth-child(3)")) == ["Nai Okafor", "Nia Okafor"]
    expect detail(us.fay, second).my_points == fays_points

    anonymous().send(Server.reset.set_password(code, "a-password"))
    nanny = signed_in("Okafor")
    _ = nanny.send(scoring(second, nias_points))
    nanny.send(offering(second, 0, [1, 0, 1]))
    us.fay.send(Server.offers.accept(second, 1))
    wait(5s)
    expect fay.is_visible("Fay and Nia Okafor have agreed")
  })
}

test "any agent's correction reaches each seat of that person's, and outlasts a withdrawal"
    with scenarios {
  play(() => {
    (us, (abe, _)) = (cast(), invited("Abe", :agent))

    // She's mistyped as someone else, whose own name has to stay.
    flo_id = invitee(us.ada, "Fay", mailbox: "Flo")
    ids = [
      (copy flo_id, copy us.fay_id),
      (copy us.fay_id, copy flo_id),
      (copy us.fay_id, copy us.nia_id),
    ].map(((family, nanny)) => us.ada.send(Server.agendas.open(family, nanny, sample_agenda())))

    abe.send(Server.people.invite("Flo", "FLO@example.com", :client))
    expect abe.send(Server.negotiations.list()).is_empty()
    expect abe.send(Server.people.invite("Mal", address_of("Fay"), :client)) fails _
    if each(false, true) {
      // Whoever is invited at that address next is another person.
      us.ada.send(Server.people.withdraw(flo_id))
      us.ada.send(Server.people.invite("Mal", address_of("Flo"), :client))
    }

    kill()
    start([])
    names = ids.map(id => detail(us.fay, id).names)
    expect names.map(it => "{it.family} {it.nanny} {it.agent}")
      == ["Flo Fay Ada", "Fay Flo Ada", "Fay Nia Ada"]
  })
}
