// What an agreement shows, on the screen and in print.
import test_tabs { css }
import server/scenarios { wait }
import ./cast { cast, offering }
import ./main { play }
import ./offers
import ./screens { open_page }

with scenarios, test_tabs

// The printout gets handed to the other side, so this lists all that's on it below the site's
// header.
test "a printed agreement has the terms, and none of its reader's points or scores" {
  play(() => {
    us = cast()
    id = us.open_and_score()
    us.fay.send(offering(id, 0, [0, 0, 0]))
    us.nia.send(offering(id, 1, [2, 1, 0]))
    us.fay.send(Server.offers.accept(id, 2))

    tab = open_page(each(us.fay, us.nia), id)
    expect tab.screen().contains("Your score")
    tab.set_printing(true)
    expect not tab.is_visible(css(".meter"))
    printed = tab.screen().lines()[2..].join(" ").replace(" (you)", "")
    expect printed
      == [
        "Care for Leo (Fay) F FayFamily (Nia) N NiaNanny (Ada) A AdaAgent",
        "Fay and Nia have agreed Pay $28 Finish 6 pm Vacation 10 days",
        "Offered by Nia on Mar 1, 2027, 9:00 AM. Accepted by Fay on Mar 1, 2027, 9:00 AM.",
      ].join(" ")
  })
}

test "the accepted offer's message is shown and printed, and an earlier one's isn't printed" {
  play(() => {
    us = cast()
    id = us.open_and_score()
    us.fay.send(offering(id, 0, [0, 0, 0], "Our opening."))
    us.nia.send(offering(id, 1, [2, 1, 0], "From 1 April."))
    us.fay.send(Server.offers.accept(id, 2))

    for tab in [open_page(us.fay, id), open_page(us.nia, id), open_page(us.ada, id)] {
      for is_printing in [false, true] {
        tab.set_printing(is_printing)
        expect tab.has_text(css(".agreement"), "From 1 April.")
        expect tab.screen().contains("From 1 April.")
        expect tab.screen().contains("Our opening.") == not is_printing
      }
    }
  })
}

test "an agreement says when it was offered and when it was accepted" {
  play(() => {
    us = cast()
    id = us.open_and_score()
    wait(1h)
    us.nia.send(offering(id, 0, [1, 0, 1]))
    wait(50h)
    us.fay.send(Server.offers.accept(id, 1))
    wait(24h)

    tab = open_page(us.fay, id)
    for is_printing in [false, true] {
      tab.set_printing(is_printing)
      expect tab.has_text(css(".agreement"), "Offered by Nia on Mar 1, 2027, 10:00 AM.")
      expect tab.has_text(css(".agreement"), "Accepted by Fay on Mar 3, 2027, 12:00 PM.")
    }
  })
}
