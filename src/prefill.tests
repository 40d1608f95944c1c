// A negotiation that's started from an earlier one fills in each side's points screen.
import server/scenarios { TestClient }
import ../share/terms { Agenda }
import ./account { signed_in }
import ./cast {
  cast, detail, ending, fays_points, nias_points, offering, pay_24, pay_26, pay_28, refusal,
  sample_agenda, scoring, sheet_with, term,
}
import ./main { play }
import ./negotiations
import ./offers
import ./people { invited }
import ./agendas

// Each choice's points, with "x" for one that's ruled out, and "new" for one that has no match.
fn written(ratings: List<List<Rating?>>) -> Text {
  rows = ratings.map(row => {
    cells = row.map(found => {
      rating = found else return Text("new")
      Text("{rating.points}{if rating.is_ruled_out { "x" } else { "" }}")
    })

    cells.join(", ")
  })

  rows.join("; ")
}

fn nias_ratings_for(terms: List<Term>) -> Text {
  written(carry_over(sheet_with(nias_points, [pay_24]), sample_agenda().terms, terms))
}

test "a choice matches whatever its case, its spaces and its invisible characters" {
  (name, text) =
    each((" FINISH ", "5 PM"), ("Fin\u{ad}ish", "5\u{202f}pm"), ("finish\u{200b}", "  5 \t pm"))
  expect nias_ratings_for([term(1, name, ["6 pm", text, "5pm", "5 p.m."])]) == "3, 25, new, new"
}

test "a choice only matches under its own term" {
  expect nias_ratings_for([term(1, "Finish", ["$26", "6 pm"]), term(2, "Pay", ["6 pm", "$24"])])
    == "new, 3; new, 0x"

  earlier = [term(1, "Vacation", ["5 days", "8 days"]), term(2, "Sick days", ["5 days", "8 days"])]
  expect written(carry_over(sheet_with([[1, 2], [3, 4]]), earlier, earlier.reversed()))
    == "3, 4; 1, 2"
}

test "a term's name and a choice's text aren't run together" {
  expect nias_ratings_for([term(1, "Finish 5", ["pm", "am"]), term(2, "Pay$", ["24", "26"])])
    == "new, new; new, new"
}

// What someone's points screen is sent to start from, or "" if there's nothing.
fn sent_to(reader: TestClient, id: Str) -> Text {
  prefill = detail(reader, id).prefill else return ""
  "{prefill.title}: {written(prefill.ratings)}"
}

const fays: Text = "Care for Leo: 45, 30, 5; 0, 70; 20, 12, 0"
const nias: Text = "Care for Leo: 0x, 40, 65; 25, 3; 0, 33, 50"

test "each side is sent its own earlier points until it saves, and the agency is sent none"
    with scenarios {
  play(() => {
    (us, admin) = (cast(), signed_in("admin"))
    earlier = us.open_and_score(nia_cant: [pay_24])
    id = each(copy us.ada, copy admin).send(us.starting_from(earlier))
    expect (sent_to(us.fay, id), sent_to(us.nia, id), sent_to(admin, id)) == (fays, nias, "")
    _ = us.fay.send(scoring(id, fays_points))
    expect (sent_to(us.fay, id), sent_to(us.nia, id)) == ("", nias)
  })
}

test "someone who is new, or who has changed sides, is sent nothing of the earlier one"
    with scenarios {
  play(() => {
    (us, (noor, noor_id)) = (cast(), invited("Noor"))
    earlier = us.open_and_score(nia_cant: [pay_24])
    agenda = Agenda { ..sample_agenda(), title: "Leo again" }
    [new_nanny, new_family, swapped] = [
      (us.fay_id, noor_id),
      (noor_id, us.nia_id),
      (us.nia_id, us.fay_id),
    ].map(((family, nanny)) => us.ada.send(Server.agendas.open(family, nanny, agenda, earlier)))
      else panic("there are three")
    expect (sent_to(us.fay, new_nanny), sent_to(noor, new_nanny)) == (fays, "")
    expect (sent_to(noor, new_family), sent_to(us.nia, new_family)) == ("", nias)
    expect (sent_to(us.fay, swapped), sent_to(us.nia, swapped)) == ("", "")
    expect not noor.post_call(Server.negotiations.one(new_nanny)).body.contains(earlier)
  })
}

test "what's filled in counts for nothing until it's saved" with scenarios {
  play(() => {
    us = cast()
    earlier = us.open_and_score(fay_cant: [pay_26, pay_28], nia_cant: [pay_24])
    id = us.ada.send(us.starting_from(earlier))
    _ = us.fay.send(scoring(id, fays_points, [pay_26, pay_28]))
    deal = detail(us.nia, id)
    expect deal.prefill is not none and deal.scored == [:family]
    expect deal.my_points is none and deal.my_ruled_out.is_empty()
    expect detail(us.ada, id).deadlocks.is_empty()
    expect refusal(us.fay, offering(id, 0, [0, 0, 0]))
      == "Offers can begin once both sides have given their points."
  })
}

test "nothing that's done in the new negotiation changes the earlier one" with scenarios {
  play(() => {
    us = cast()
    earlier = us.open_and_score(nia_cant: [pay_24])
    everyone = [copy us.fay, copy us.nia, copy us.ada]
    before = everyone.map(it => detail(it, earlier))

    id = us.ada.send(us.starting_from(earlier))
    _ = us.fay.send(scoring(id, nias_points, [pay_28]))
    _ = us.nia.send(scoring(id, fays_points, [pay_24]))
    us.nia.send(offering(id, 0, [0, 0, 0], after_all: [pay_24]))
    us.fay.send(each(Server.offers.accept(id, 1), ending(id, 1)))
    expect everyone.map(it => detail(it, earlier)) == before
  })
}
