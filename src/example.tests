// The example in README.md, from its third step. Change the two together.
import test_tabs { BrowserTab, css }
import server/scenarios { wait }
import ./cast { cast }
import ./main { play }
import ./screens { name_fay_and_nia }

with scenarios, test_tabs

// Each choice of the terms that a new negotiation starts with, and then Fay's points and Nia's.
const points: List<(Text, Int, Int)> = [
  ("Hourly pay: $24", 45, 0),
  ("Hourly pay: $26", 30, 40),
  ("Hourly pay: $28", 5, 65),
  ("Hourly pay: $30", 0, 75),
  ("Finishing time: 5:00 pm", 0, 25),
  ("Finishing time: 5:30 pm", 30, 15),
  ("Finishing time: 6:00 pm", 60, 3),
  ("Finishing time: 6:30 pm", 70, 0),
  ("Paid vacation: 10 days", 20, 0),
  ("Paid vacation: 15 days", 12, 33),
  ("Paid vacation: 20 days", 0, 50),
]

fn score_in(tab: BrowserTab) -> Text { tab.texts(css(".score b")).join(" ") }

test "README.md's example runs as it's shown" {
  play(() => {
    us = cast()
    ada = us.ada.open_tab("/new")
    name_fay_and_nia(ada, title: "Care for Leo")
    ada.click("Open the negotiation")

    (fay, nia) = (us.fay.open_tab("/"), us.nia.open_tab("/"))
    for tab in [fay, nia] {
      tab.click(css("a.card"))
      tab.click("Give my points")
    }

    for (choice, fays, nias) in points {
      fay.type(choice, "{fays}")
      nia.type(choice, "{nias}")
    }

    for tab in [fay, nia] { tab.click("Save my points") }
    wait(5s)
    fay.click("Make the first offer")
    for choice in ["Hourly pay: $24", "Finishing time: 5:00 pm", "Paid vacation: 10 days"] {
      fay.click(choice)
    }

    fay.click("Send this offer")
    wait(5s)
    expect (score_in(fay), score_in(nia)) == ("65", "25")
    expect nia.texts(css(".trade:first-child :is(dd, .badge)"))
      == ["$24 → $30", "5:00 pm → 6:00 pm", "+53 for you", "Better for Fay too"]

    nia.click("Offer suggestion 1")
    nia.click("Send this offer")
    wait(5s)
    expect (score_in(fay), score_in(nia)) == ("80", "78")
    fay.click("Accept this offer")
    fay.click("Yes, accept")
    wait(5s)
    for tab in [fay, nia, ada] {
      expect tab.is_visible("Fay and Nia have agreed")
      expect tab.texts(css(".tiles .choice")) == ["$30", "6:00 pm", "10 days"]
    }
  })
}
