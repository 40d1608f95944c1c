// What a points screen does when it starts over with changes that weren't saved.
import calls { Edit }
import test_tabs { BrowserTab, css }
import server/scenarios { wait }
import ../share/terms { Term }
import ./agendas
import ./cast { Cast, cast, nias_points, rescoring, sample_agenda, six_pm, term }
import ./main { play }
import ./negotiations
import ./phone { is_in_view }
import ./starting_again { points_screen, shown }

with scenarios, test_tabs

const filled = "Filled in from “Care for Leo”. Check them, then save."

const gone =
  "Your agent changed the terms, so your unsaved changes are gone. Check everything, then save."

const six_pm_box = "I can't do this: Finish: 6 pm"

// Ada replaces one term, and the open screens catch up.
fn revise(us: Cast, id: Str, position: Int, new: Term) {
  was = us.ada.send(Server.negotiations.one(id)).agenda
  var now = copy was
  now.terms[position] = new
  _ = us.ada.send(Server.agendas.revise(id, Edit.of(was, now)))
  wait(5s)
}

fn has_saved(us: Cast, id: Str) -> Bool {
  us.nia.send(Server.negotiations.one(id)).my_points is not none
}

fn on_a_phone(us: Cast, id: Str) -> BrowserTab {
  nia = points_screen(us.nia, id)
  nia.resize(390, 800)
  nia
}

test "a filled-in screen says that it dropped a tick and a slider's points, and is refused once" {
  play(() => {
    us = cast()
    id = us.ada.send(us.starting_from(us.open_and_score()))
    nia = on_a_phone(us, id)
    nia.click(six_pm_box)
    nia.type("Slider for Vacation: 15 days", "45")
    revise(us, id, 0, term(1, "Pay", ["$24", "$26", "$28", "$20"]))
    expect shown(nia) == "{gone} {filled} 0, 40, 65, 0 new; 25, 3; 0, 33, 50"
    nia.click("Save my points")
    expect not has_saved(us, id) and is_in_view(nia, "#changes-gone")

    nia.click(six_pm_box)
    nia.click("Save my points")
    saved = us.nia.send(Server.negotiations.one(id))
    expect saved.my_points == some([[0, 40, 65, 0], [25, 0], [0, 33, 50]])
    expect saved.my_ruled_out == [six_pm]
  })
}

test "a screen that had no changes starts over without a word, and saves at once" {
  play(() => {
    us = cast()
    id = us.ada.send(us.starting_from(us.open_and_score()))
    nia = points_screen(us.nia, id)
    if each(false, true) {
      for points in ["45", "33"] { nia.type("Slider for Vacation: 15 days", points) }
    }

    revise(us, id, 0, term(1, "Pay", ["$24", "$26", "$28", "$20"]))
    expect shown(nia) == "{filled} 0, 40, 65, 0 new; 25, 3; 0, 33, 50"
    nia.click("Save my points")
    expect has_saved(us, id)
  })
}

test "a rewording that brings in newer points from the earlier one says what it dropped" {
  play(() => {
    us = cast()
    earlier = us.open_and_score()
    id = us.ada.send(us.starting_from(earlier))
    nia = points_screen(us.nia, id)
    nia.click(six_pm_box)
    _ = us.nia.send(rescoring(earlier, nias_points, [[0, 41, 65], [25, 3], [0, 33, 50]]))
    revise(us, id, 0, term(1, "PAY", ["$24", "$26", "$28"]))
    nia.click("Save my points")
    expect not has_saved(us, id)
    expect shown(nia) == "{gone} {filled} 0, 41, 65; 25, 3; 0, 33, 50"
  })
}

test "a blank screen says so too, ahead of any other refusal" {
  play(() => {
    us = cast()
    id = us.open()
    nia = on_a_phone(us, id)
    nia.type("Slider for Pay: $26", "40")
    revise(us, id, 2, term(3, "Vacation", ["10 days", "15 days"]))
    expect shown(nia) == "{gone} 0, 0, 0; 0, 0; 0, 0"
    (typed, refusal) = each(("0", "So far they're all equal."), ("101", "from 0 to 100."))
    nia.type("Pay: $24", typed)
    nia.click("Save my points")
    expect is_in_view(nia, "#changes-gone") and not nia.has_text(css("form"), refusal)
    nia.click("Save my points")
    expect nia.has_text(css("form"), refusal) and not has_saved(us, id)
  })
}
