// The screens at a phone's width. These run in Chromium.
import calls { Edit, Seen }
import test_tabs { css }
import server/scenarios
import ../share/scoring { Scorecard, blank_card }
import ../share/terms { Agenda }
import ./agendas
import ./cast { cast, fays_points, nias_points, offering, sample_agenda }
import ./main { play }
import ./offers
import ./points

fn scoring_on(agenda: Agenda, id: Str, card: Scorecard) -> calls.ExportCall<Scorecard> {
  Server.points.save(id, Seen.of(agenda.terms), Edit.of(blank_card(agenda.terms), card))
}

test "a long word in a term leaves the points inside their card" with scenarios, test_tabs {
  play(() => {
    us = cast()
    var agenda = sample_agenda()
    agenda.terms[0].name = "Kinderbetreuungskostenzuschussregelungen"
    id = us.ada.send(Server.agendas.open(us.fay_id, us.nia_id, agenda))
    _ = us.fay.send(scoring_on(agenda, id, fays_points))
    _ = us.nia.send(scoring_on(agenda, id, nias_points))
    us.nia.send(offering(id, 0, [0, 0, 0]))

    fay = us.fay.open_tab("/negotiations/{id}")
    fay.resize(390, 800)
    card = fay.bounding_box(css("aside.private"))
    figure = fay.bounding_box(css(".breakdown .number", text: "45 of 45"))
    expect card.x <= figure.x and figure.x + figure.width <= card.x + card.width
    expect not fay.overflows_horizontally(css("html"))
  })
}
