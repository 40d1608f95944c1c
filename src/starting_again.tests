// The points screen of a negotiation that was started from an earlier one.
import test_tabs { BrowserTab, css }
import server/scenarios { kill, start, wait }
import ./cast {
  Cast, cast, detail, ending, fays_points, nias_points, offering, pay_24, pay_26, sample_agenda,
  scoring, six_pm,
}
import ./main { play }
import ./offers
import ./people
import ./screens { begin_points, filled_in, name_fay_and_nia, open_page, shown }

with scenarios, test_tabs

const blank = "0, 0, 0; 0, 0; 0, 0, 0"

fn begin_another(us: Cast, earlier: Str) -> BrowserTab {
  ada = open_page(us.ada, earlier)
  ada.click("Start another with these terms")
  ada
}

fn retype(ada: BrowserTab, number: Int, name: Str, choices: [Str]) {
  ada.type("Name of term {number}", name)
  for i, text in choices { ada.type("Text of choice {i + 1} of term {number}", text) }
}

// Returns the new negotiation's id.
fn finish(ada: BrowserTab) -> Text {
  name_fay_and_nia(ada, title: "Leo again")
  ada.click("Open the negotiation")
  Text(ada.address().strip_prefix("/negotiations/") else panic("it wasn't opened"))
}

// Ada closes "Care for Leo", and starts another that has $25 too. This returns both ids.
fn add_25(us: Cast) -> (Text, Text) {
  earlier = us.open_and_score(nia_cant: [pay_24])
  us.ada.send(ending(earlier, 0))
  ada = begin_another(us, earlier)
  ada.click("Add a choice to term 1")
  retype(ada, 1, "Pay", ["$24", "$25", "$26", "$28"])
  (earlier, finish(ada))
}

test "each side starts from its own points and ticks, and only an added choice is new" {
  play(() => {
    us = cast()
    (_, id) = add_25(us)
    if each(false, true) {
      kill()
      start([])
    }

    expect shown(begin_points(us.fay, id)) == "{filled_in} 45, 0 new, 30, 5; 0, 70; 20, 12, 0"
    expect shown(begin_points(us.nia, id)) == "{filled_in} 0x, 0 new, 40, 65; 25, 3; 0, 33, 50"
  })
}

test "it only fills in the form, which can be saved as it is, and then shows what was saved" {
  play(() => {
    us = cast()
    (earlier, id) = add_25(us)
    (fay, nia) = (begin_points(us.fay, id), begin_points(us.nia, id))
    ada = open_page(us.ada, id)
    expect ada.texts(css("aside .status"))
      == ["Fay hasn't given points yet", "Nia hasn't given points yet"]
    ada.click("Edit the terms")
    ada.click("Remove choice 3 of term 3")
    ada.click("Save the terms")

    fay.reload()
    expect shown(fay) == "{filled_in} 45, 0 new, 30, 5; 0, 70; 20, 12"
    fay.click("Save my points")
    expect fay.address() == "/negotiations/{id}" and fay.is_visible("Your points are saved.")
    nia.reload()
    nia.type("Pay: $25", "20")
    nia.click("Save my points")
    nia.click("Change my points")
    expect shown(nia) == "0x, 20, 40, 65; 25, 3; 0, 33"

    wait(5s)
    fay.click("Make the first offer")
    for choice in ["Pay: $24", "Finish: 6 pm", "Vacation: 10 days"] {
      expect fay.is_checked(choice)
    }

    expect fay.texts(css("dialog .score p")) == ["Your score 135 of a possible 135"]
    fay.visit("/negotiations/{earlier}/points")
    nia.visit("/negotiations/{earlier}/points")
    expect shown(fay) == "45, 30, 5; 0, 70; 20, 12, 0"
    expect shown(nia) == "0x, 40, 65; 25, 3; 0, 33, 50"
  })
}

test "choices match by how they read, in any order, and not under a renamed term" {
  play(() => {
    us = cast()
    ada = begin_another(us, us.open_and_score(nia_cant: [pay_24]))
    ada.click("Remove choice 3 of term 1")
    wait(3s)  // The page drops a press that lands just as a row is removed.
    ada.click("Remove choice 3 of term 3")
    retype(ada, 1, "Vacation", ["20 days", "10 days"])
    retype(ada, 2, "PAY", ["$28", "$26"])
    retype(ada, 3, "End of day", ["5 pm", "6 pm"])
    expect shown(begin_points(us.nia, finish(ada))) == "{filled_in} 50, 0; 65, 40; 0 new, 0 new"
  })
}

test "it uses what the earlier one has saved when the screen is opened" {
  play(() => {
    us = cast()
    earlier = us.open()
    _ = us.fay.send(scoring(earlier, fays_points))
    id = finish(begin_another(us, earlier))
    expect shown(begin_points(us.fay, id)) == "{filled_in} 45, 30, 5; 0, 70; 20, 12, 0"
    nia = begin_points(us.nia, id)
    expect shown(nia) == blank

    nia.click("Leo again")
    _ = us.nia.send(scoring(earlier, nias_points, [pay_24]))
    if each(false, true) { nia.back() } else { nia.click("Give my points") }
    expect shown(nia) == "{filled_in} 0x, 40, 65; 25, 3; 0, 33, 50"
  })
}

test "a choice that was reopened comes unticked, at 0" {
  play(() => {
    us = cast()
    earlier = us.open_and_score(nia_cant: [pay_24, six_pm])
    us.fay.send(offering(earlier, 0, [1, 1, 1]))
    us.nia.send(Server.offers.accept(earlier, 1, [six_pm]))
    id = finish(begin_another(us, earlier))
    expect shown(begin_points(us.nia, id)) == "{filled_in} 0x, 40, 65; 25, 0; 0, 33, 50"
  })
}

test "ticks that are filled in for a whole term are refused until one is cleared" {
  play(() => {
    us = cast()
    ada = begin_another(us, us.open_and_score(nia_cant: [pay_24, pay_26]))
    ada.click("Remove choice 3 of term 1")
    id = finish(ada)
    nia = begin_points(us.nia, id)
    expect shown(nia) == "{filled_in} 0x, 0x; 25, 3; 0, 33, 50"
    nia.click("Save my points")
    expect nia.has_text(css("form"), "Leave at least one choice of Pay open.")
    nia.click("I can't do this: Pay: $26")
    nia.click("Save my points")
    nia.click("Change my points")
    expect shown(nia) == "0x, 0; 25, 3; 0, 33, 50"
  })
}

type Beginning = from_scratch | all_renamed | from_unscored_copy

test "the screen is blank if there's no earlier one, no match, or no points just one back" {
  play(() => {
    us = cast()
    (beginning, first) = (each(Beginning.all), us.open_and_score(nia_cant: [pay_24]))
    earlier = if beginning is :from_unscored_copy {
      finish(begin_another(us, first))
    } else {
      first
    }

    ada = begin_another(us, earlier)
    match beginning {
      :from_scratch => {
        ada.click("Negotiations")
        ada.click("New negotiation")
        ada.click("Remove choice 4 of term 1")
        for choice in [4, 3] {
          wait(3s)
          ada.click("Remove choice {choice} of term 2")
        }

        for t, it in sample_agenda().terms {
          retype(ada, t + 1, it.name, it.choices.map(choice => choice.text[..]))
        }
      }
      :all_renamed => for t, name in ["Wage", "End", "Leave"] { retype(ada, t + 1, name, []) }
      :from_unscored_copy => {}
    }

    id = finish(ada)
    for side in [copy us.fay, copy us.nia] { expect shown(begin_points(side, id)) == blank }
  })
}

type Detour = reload | refusal | link_and_back | to_a_blank_form

test "the agent's form keeps to the negotiation that it was started from" {
  play(() => {
    us = cast()
    ada = begin_another(us, us.open_and_score())
    ada.type("Title", "Leo")
    detour = each(Detour.all)
    match detour {
      :reload => ada.reload()
      :refusal => ada.click("Open the negotiation")
      :link_and_back => {
        ada.click("Negotiations")
        ada.back()
      }
      :to_a_blank_form => {
        ada.click("Negotiations")
        ada.click("New negotiation")
        retype(ada, 1, "Pay", [])
      }
    }

    fay = begin_points(us.fay, finish(ada))
    expect fay.is_visible(filled_in) == (detour is not :to_a_blank_form)
  })
}

// ## While the screen is open
// starting_over.tests has an edit of the terms, and a save in another tab.

test "a lost reply doesn't stop what was filled in from being saved" {
  play(() => {
    us = cast()
    id = us.ada.send(us.starting_from(us.open_and_score(nia_cant: [pay_24])))
    nia = begin_points(us.nia, id)
    nia.set_network(each(:ok, :lost_reply(1), :late_request(5s)))
    nia.click("Save my points")
    wait(20s)
    expect nia.address() == "/negotiations/{id}"
    deal = detail(us.nia, id)
    expect deal.my_points == nias_points and deal.my_ruled_out == [pay_24]
  })
}

test "what was filled in isn't shown as given once the negotiation has ended" {
  play(() => {
    us = cast()
    id = us.ada.send(us.starting_from(us.open_and_score()))
    nia = begin_points(us.nia, id)
    us.ada.send(ending(id, 0))
    wait(5s)
    expect shown(nia) == "This negotiation ended before you had given your points. "
  })
}

test "if the other side signs in where a session has ended, they aren't shown what was filled in" {
  play(() => {
    us = cast()
    id = us.ada.send(us.starting_from(us.open_and_score(nia_cant: [pay_24])))
    tab = begin_points(us.nia, id)
    tab.type("Finish: 6 pm", "9")
    us.ada.send(Server.people.set_disabled(us.nia_id, true))
    us.ada.send(Server.people.set_disabled(us.nia_id, false))
    wait(1m)
    tab.type("Email", "fay@example.com")
    tab.type("Password", "a-password")
    tab.click("Sign in")
    wait(5s)
    expect shown(tab) == "{filled_in} 45, 30, 5; 0, 70; 20, 12, 0"
  })
}
