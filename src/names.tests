// Inviting someone again corrects their name.
import test_tabs { css }
import server/scenarios { anonymous, checkpoint, wait }
import ./account { address_of, mailed_code, signed_in }
import ./agendas
import ./cast { cast, ending, fays_points, nias_points, offering, sample_agenda, scoring }
import ./main { play }
import ./negotiations
import ./offers
import ./people { id_of }
import ./reset

test "a corrected name reaches the open negotiation and its agreement, and not one that's over"
    with scenarios, test_tabs {
  play(() => {
    us = cast()
    us.ada.send(Server.people.invite("Nai Okafor", address_of("Okafor"), :client))
    opening = Server.agendas.open(us.fay_id, id_of(us.ada, "Okafor"), sample_agenda())
    (first, second) = (us.ada.send(opening), us.ada.send(opening))
    us.ada.send(ending(first, 0))
    wait(1m)
    _ = us.fay.send(scoring(second, fays_points))
    fay = us.fay.open_tab("/negotiations/{second}")

    since = checkpoint()
    us.ada.send(Server.people.invite("Nia Okafor", address_of("Okafor"), :client))
    code = mailed_code("Okafor", since)
    expect fay.is_visible("Nia Okafor hasn't given points yet") and not fay.screen().contains("Nai")
    expect us.fay.open_tab("/negotiations/{first}").has_text(css(".people"), "Nai Okafor")
    expect us.fay.open_tab("/").texts(css(".summaries p")).map(it => it.cut_text(" · ").0)
      == ["With Nia Okafor", "With Nai Okafor"]
    expect us.ada.open_tab("/").texts(css("tbody td:nth-child(3)")) == ["Nia Okafor", "Nai Okafor"]
    expect us.fay.send(Server.negotiations.one(second)).my_points == fays_points

    anonymous().send(Server.reset.set_password(code, "a-password"))
    nanny = signed_in("Okafor")
    _ = nanny.send(scoring(second, nias_points))
    nanny.send(offering(second, 0, [1, 0, 1]))
    us.fay.send(Server.offers.accept(second, 1))
    wait(5s)
    expect fay.is_visible("Fay and Nia Okafor have agreed")
  })
}
