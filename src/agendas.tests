import test_tabs { BrowserTab, css }
import server/scenarios { anonymous, becomes_true, checkpoint, kill, start }
import ./account { address_of, joined, mailed_code, signed_in }
import ./cast {
  Cast, cast, detail, ending, fays_points, nias_points, offering, refusal, sample_agenda, scoring,
  term,
}
import ./main { play }
import ./negotiations
import ./offers
import ./people { id_of, invited }
import ./screens { name_fay_and_nia, open_page }

test "a negotiation is listed for its three people and an admin, and nobody else" with scenarios {
  play(() => {
    us = cast()
    _ = us.open()
    expect us.fay.send(Server.negotiations.list()).map(it => it.seat) == [:side(:family)]
    expect us.nia.send(Server.negotiations.list()).map(it => it.seat) == [:side(:nanny)]
    expect us.ada.send(Server.negotiations.list()).map(it => it.seat) == [:agent]
    expect signed_in("admin").send(Server.negotiations.list()).map(it => it.seat) == [:agent]
    expect joined("Mal").send(Server.negotiations.list()).is_empty()
    expect invited("Abe", :agent).0.send(Server.negotiations.list()).is_empty()
  })
}

test "an admin can do all that the negotiation's agent can, and another agent can't"
    with scenarios {
  play(() => {
    (us, admin, (abe, _)) = (cast(), signed_in("admin"), invited("Abe", :agent))
    id = us.open()
    change = Edit.of(sample_agenda(), Agenda { ..sample_agenda(), title: "Care for Mia" })
    expect abe.send(Server.agendas.terms_of(id)) fails e and e.kind is :not_found
    expect abe.send(Server.agendas.revise(id, change)) fails e and e.kind is :not_found
    expect abe.send(ending(id, 0)) fails e and e.kind is :not_found

    expect admin.send(Server.agendas.terms_of(id)) == sample_agenda().terms
    _ = admin.send(Server.agendas.revise(id, change))
    admin.send(ending(id, 0))
    deal = detail(us.ada, id)
    expect (deal.agenda.title, deal.names.agent) == ("Care for Mia", "Ada")
    expect deal.outcome is some(:ended(it)) and it.by is :agent
  })
}

test "an admin who is a side has only that side's seat" with scenarios {
  play(() => {
    (us, admin) = (cast(), signed_in("admin"))
    id = us.ada.send(Server.agendas.open(id_of(admin, "admin"), us.nia_id, sample_agenda()))
    change = Edit.of(sample_agenda(), Agenda { ..sample_agenda(), title: "Mine" })
    expect refusal(admin, Server.agendas.revise(id, change)) == "Only the agent can do that."
    _ = admin.send(scoring(id, fays_points))
    admin.send(ending(id, 0))
    expect detail(us.nia, id).outcome is some(:ended(it)) and it.by == :side(:family)
  })
}

test "another is only started from one in which its opener has the agent's seat" with scenarios {
  play(() => {
    (us, admin, (abe, _)) = (cast(), signed_in("admin"), invited("Abe", :agent))
    (id, admins_own) = (
      us.open(),
      us.ada.send(Server.agendas.open(id_of(admin, "admin"), us.nia_id, sample_agenda())),
    )
    for agent in [copy us.ada, copy admin] { expect refusal(agent, us.starting_from(id)) == "" }
    for asked in [copy id, "none"] {
      expect refusal(abe, us.starting_from(asked)) == "You have no negotiation at this address."
    }

    expect refusal(admin, us.starting_from(admins_own)) == "Only the agent can do that."
  })
}

test "an agent who is demoted no longer sees their negotiations, and the sides carry on"
    with scenarios {
  play(() => {
    (us, admin) = (cast(), signed_in("admin"))
    id = us.open()
    admin.send(Server.people.set_role(id_of(admin, "Ada"), :client))
    expect us.ada.send(Server.negotiations.list()).is_empty()
    expect detail(us.ada, id) fails e and e.kind is :not_found
    expect us.ada.send(ending(id, 0)) fails e and e.kind is :not_found

    _ = us.fay.send(scoring(id, fays_points))
    _ = us.nia.send(scoring(id, nias_points))
    us.fay.send(offering(id, 0, [0, 1, 0]))
    us.nia.send(Server.offers.accept(id, 1))
    expect detail(admin, id).outcome is some(:agreed(_))
  })
}

test "it takes an agent, and two other people who can sign in" with scenarios {
  play(() => {
    us = cast()
    expect us.fay.send(Server.agendas.open(us.fay_id, us.nia_id, sample_agenda())) fails e
      and e.kind is :forbidden
    expect refusal_for(us, us.fay_id) == "The family and the nanny have to be different people."
    expect refusal_for(us, "nobody") == "Choose someone from the list."
    expect refusal_for(us, id_of(us.ada, "Ada"))
      == "You can't take a side in a negotiation that you run."
    us.ada.send(Server.people.set_disabled(us.nia_id, true))
    expect refusal_for(us, us.nia_id) == "That account has been disabled."
  })
}

fn refusal_for(us: Cast, nanny_id: Str) -> Text {
  refusal(us.ada, Server.agendas.open(us.fay_id, nanny_id, sample_agenda()))
}

test "nothing is opened for a family that's disabled" with scenarios {
  play(() => {
    us = cast()
    us.ada.send(Server.people.set_disabled(us.fay_id, true))
    expect refusal_for(us, us.nia_id) == "That account has been disabled."
    expect us.nia.send(Server.negotiations.list()).is_empty()
  })
}

test "no term or choice is listed twice" with scenarios {
  play(() => {
    us = cast()
    var agenda = sample_agenda()
    agenda.terms[1] = term(2, "pay", ["Weekly", "Monthly"])
    expect us.open(agenda) fails e and e.message == "There are two terms called “pay”."
    agenda.terms[1] = term(2, "Finish", ["5 pm", "6 pm", "5 PM"])
    expect us.open(agenda) fails e and e.message == "“5 PM” is listed twice under Finish."
    expect refusal(us.ada, Server.agendas.revise(us.open(), Edit.of(sample_agenda(), agenda)))
      == "“5 PM” is listed twice under Finish."
  })
}

test "a choice isn't listed twice by way of an extra space" with scenarios {
  play(() => {
    us = cast()
    var agenda = sample_agenda()
    agenda.terms[1] = term(2, "Finish", ["5 pm", "5  pm"])
    expect refusal(us.ada, Server.agendas.open(us.fay_id, us.nia_id, agenda))
      == "“5  pm” is listed twice under Finish."
  })
}

// Each of these is drawn as one space. Most come from pasting, as a phone's "5 pm" has a narrow
// one.
table Gap   | text: Str {
  single    | " "
  double    | "  "
  tab       | "\t"
  no_break  | "\u{a0}"
  narrow    | "\u{202f}"
  invisible | "\u{200b} \u{ad}"
}

type Word = pm | am | p | m
data Typed { first: Word, second: Word, gap: Gap, is_padded: Bool, is_upper: Bool }

fn Typed.text(self) -> Text {
  margin = if @is_padded { @gap.text } else { "" }
  text: Text = "{margin}{@first.name}{@gap.text}{@second.name}{margin}"
  if @is_upper { text.upper_ascii() } else { text }
}

test "two names are a repeat exactly if they have the same words" (one: Typed, other: Typed) {
  retyped = Typed { ..other, first: one.first, second: one.second }
  expect first_repeat([one.text(), retyped.text()]) is not none
  expect (first_repeat([one.text(), other.text()]) is not none) == (other == retyped)
  expect first_repeat([one.text(), "{one.first.name}{one.second.name}"]) is none
}

// An Agenda of the wrong size can't be built, so this writes the JSON by hand.
fn status_for_size(us: Cast, terms: Int, choices: Int) -> Int {
  choice_list = List.filled_by(choices, c => `{"id":#,"text":"#"}`.replace("#", "{c}")).join(",")
  term_list = List.filled_by(terms, t => {
    `{"id":#,"name":"#","choices":[`.replace("#", "{t}") + choice_list + "]}"
  })

  people = "\"family_id\":\"{us.fay_id}\",\"nanny_id\":\"{us.nia_id}\""
  agenda = "\{\"title\":\"Care\",\"terms\":[{term_list.join(",")}]}"
  us.ada.post("/_calls/agendas/open", "\{{people},\"agenda\":{agenda}}").status()
}

test "a negotiation has 2 to 8 terms, each with 2 to 6 choices" with scenarios {
  play(() => {
    us = cast()
    for (terms, choices) in [(2, 2), (8, 6)] { expect status_for_size(us, terms, choices) == 200 }
    for (terms, choices) in [(1, 2), (9, 2), (2, 1), (2, 7)] {
      expect status_for_size(us, terms, choices) == 400
    }
  })
}

test "a negotiation is opened once, even if the call is repeated after a crash" with scenarios {
  play(() => {
    us = cast()
    same_call = us.ada.with_header("idempotency-key", "k1")
    id = same_call.send(Server.agendas.open(us.fay_id, us.nia_id, sample_agenda()))
    kill()
    start([])
    expect same_call.send(Server.agendas.open(us.fay_id, us.nia_id, sample_agenda())) == id
    expect us.fay.send(Server.negotiations.list()).size == 1
  })
}

test "neither side can change the terms, and a stranger can't find them" with scenarios {
  play(() => {
    us = cast()
    (id, mal) = (us.open(), joined("Mal"))
    change = Edit.of(sample_agenda(), Agenda { ..sample_agenda(), title: "Mine" })
    expect us.fay.send(Server.agendas.revise(id, change)) fails e and e.kind is :forbidden
    expect mal.send(Server.agendas.revise(id, change)) fails e and e.kind is :not_found
    expect detail(mal, id) fails e and e.kind is :not_found
  })
}

// ## Through the page

fn start_form(us: Cast) -> BrowserTab {
  tab = us.ada.open_tab("/")
  tab.click("New negotiation")
  name_fay_and_nia(tab, title: "Care for Mia")
  tab
}

test "an agent opens a negotiation, and each side finds it listed" with scenarios, test_tabs {
  play(() => {
    us = cast()
    tab = start_form(us)
    tab.click("Remove term 2")
    tab.click("Remove choice 1 of term 1")
    tab.click("Add Notice period")
    tab.click("Write your own term")
    tab.type("Name of term 4", "Car")
    tab.type("Text of choice 1 of term 4", "Her own")
    tab.type("Text of choice 2 of term 4", "Ours")
    tab.click("Open the negotiation")
    expect tab.texts(css(".agenda dt")) == ["Hourly pay", "Paid vacation", "Notice period", "Car"]
    expect tab.texts(css(".agenda dd")).join("|")
      == "$26|$28|$30|10 days|15 days|20 days|2 weeks|4 weeks|6 weeks|Her own|Ours"

    tab.visit("/")
    expect tab.texts(css("tbody td")).first_items(4) == ["Care for Mia", "Fay", "Nia", "Ada"]
    expect us.fay.open_tab("/").has_text(css("a.card"), "With Nia")
    expect us.nia.open_tab("/").has_text(css("a.card"), "With Fay")
  })
}

test "a blank choice is explained, and a client has no form" with scenarios, test_tabs {
  play(() => {
    us = cast()
    tab = start_form(us)
    tab.click("Add a choice to term 3")
    tab.click("Open the negotiation")
    expect tab.is_visible("Enter a choice of up to 60 characters.")
    expect us.ada.send(Server.negotiations.list()).is_empty()
    expect not us.fay.open_tab("/").is_visible("New negotiation")
    expect not us.fay.open_tab("/new").is_visible("Open the negotiation")
  })
}

test "the agent corrects a choice, and the sides see it at once" with scenarios, test_tabs {
  play(() => {
    us = cast()
    id = us.open()
    (ada, nia) = (open_page(us.ada, id), open_page(us.nia, id))
    expect not nia.is_visible("Edit the terms")
    ada.click("Edit the terms")
    ada.type("Text of choice 3 of term 1", "$29")
    ada.click("Save the terms")
    expect becomes_true(5s, () => nia.is_visible("$29"))
  })
}

test "an agent invites a nanny without leaving the form" with scenarios, test_tabs {
  play(() => {
    us = cast()
    tab = start_form(us)
    tab.click("Invite someone")
    tab.type("Their name", "Noor")
    tab.type("Their email", "noor@example.com")
    tab.click("Invite")
    tab.type("Nanny", "noo")
    tab.press("enter")
    tab.click("Open the negotiation")
    expect us.fay.send(Server.negotiations.list()).map(it => (it.title, it.names.nanny))
      == [("Care for Mia", "Noor")]
  })
}

// Anyone can join under any name. Only their address has been shown to be theirs.
fn join_as(name: Str, mailbox: Str) {
  (address, since) = (address_of(mailbox), checkpoint())
  anonymous().send(Server.account.join(name, address, "a-password", none))
  anonymous().send(Server.account.join(name, address, "a-password", mailed_code(mailbox, since)))
}

test "a stranger who puts the family's address in their name doesn't get the family's seat"
    with scenarios, test_tabs {
  play(() => {
    join_as("Fay (fay@example.com)", "mal")
    us = cast()
    tab = start_form(us)
    tab.type("Family", "fay@example.com")
    tab.press("enter")
    tab.click("Open the negotiation")
    expect signed_in("mal").send(Server.negotiations.list()).map(it => it.title) == []
    expect us.fay.send(Server.negotiations.list()).size == 1
  })
}
