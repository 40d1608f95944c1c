import calls { Edit, Seen }
import server/scenarios { Checkpoint, checkpoint, last_as_reply, wait }
import ./account { address_of }
import ./cast { cast, ending, fays_points, nias_points, offering, sample_agenda, scoring }
import ./main { play }
import ./offers
import ./points
import ./people

// Waits for the mail to go out, and returns who got any.
fn mailed(since: Checkpoint) -> List<Text> {
  wait(10s)
  names: List<Text> = ["Ada", "Fay", "Nia"]
  names.filter(name => not since.outgoing_calls("MAIL {address_of(name)}").is_empty())
}

test "each step mails just the people who need to know" with scenarios {
  play(() => {
    us = cast()
    var since = checkpoint()
    id = us.open()
    expect mailed(since) == ["Fay", "Nia"]

    since = checkpoint()
    _ = us.fay.send(scoring(id, fays_points))
    expect mailed(since).is_empty()
    _ = us.nia.send(scoring(id, nias_points))
    expect mailed(since) == ["Fay"]

    since = checkpoint()
    us.fay.send(offering(id, 0, [0, 1, 0], "A private word"))
    expect mailed(since) == ["Nia"]
    expect last_as_reply(since.outgoing_calls("MAIL nia@example.com")).body.trim()
      == "You have a new offer.\n\nhttps://app.example/negotiations/{id}"

    since = checkpoint()
    us.nia.send(Server.offers.accept(id, 1))
    expect mailed(since) == ["Ada", "Fay"]
  })
}

test "nobody is told that the other side has changed its points" with scenarios {
  play(() => {
    us = cast()
    id = us.open_and_score()
    wait(10s)
    since = checkpoint()
    terms = Seen.of(sample_agenda().terms)
    _ = us.nia.send(Server.points.save(id, terms, Edit.of(nias_points, fays_points)))
    expect mailed(since).is_empty()
  })
}

test "someone who has been disabled isn't mailed" with scenarios {
  play(() => {
    us = cast()
    id = us.open()
    wait(10s)
    us.ada.send(Server.people.set_disabled(us.nia_id, true))
    since = checkpoint()
    us.ada.send(ending(id, 0))
    expect mailed(since) == ["Fay"]
  })
}
