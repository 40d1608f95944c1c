// Each of these plays a scene twice, changing only a secret, and then has the outsiders try every
// query and mutation, including any that's added later. It fails if they can tell the two apart.
import calls { Edit, Seen }
import server/scenarios { TestClient, anonymous }
import server/two_worlds
import ./account { joined, signed_in }
import ./agendas
import ./cast { cast, ending, fays_points, nias_points, offering, sample_agenda, scoring }
import ./main { play }
import ./people { invited }
import ./points

// These only work with arguments that agree with each other, which the test can't make up.
fn try_writes(outsider: TestClient, id: Str, offers_seen: Int) {
  _ = outsider.post_call(Server.agendas.open("a", "b", sample_agenda()))
  _ = outsider.post_call(Server.agendas.revise(id, Edit.of(sample_agenda(), sample_agenda())))
  for guess in [copy nias_points, fays_points] {
    _ = outsider.post_call(
      Server.points.save(id, Seen.of(sample_agenda().terms), Edit.of(guess, guess))
    )
  }

  _ = outsider.post_call(offering(id, offers_seen, [9, 9, 9]))
}

test "before the first offer, nobody can tell what the nanny's points are" with scenarios {
  set_time_limit(5m)
  two_worlds.run(play, worlds => {
    us = cast()
    id = us.open()
    outsiders = [copy us.fay, copy us.ada, signed_in("admin")]
    _ = worlds.secretly_either(
      owner: us.nia,
      outsiders: outsiders,
      () => us.nia.post_call(scoring(id, nias_points)),
      () => us.nia.post_call(scoring(id, [[100, 1, 0], [0, 7], [3, 99, 4]])),
    )
    for outsider in outsiders { try_writes(outsider, id, 0) }
  })
}

// The second points differ everywhere, and would put the suggestions in another order if that went
// by the nanny's gain or by the total. They prefer the same changes to the offer on the table.
test "suggestions don't tell the family how much the nanny would gain" with scenarios {
  set_time_limit(5m)
  two_worlds.run(play, worlds => {
    us = cast()
    id = us.open()
    _ = us.fay.send(scoring(id, fays_points))
    outsiders = [copy us.fay, copy us.ada]
    _ = worlds.secretly_either(
      owner: us.nia,
      outsiders: outsiders,
      () => us.nia.post_call(scoring(id, nias_points)),
      () => us.nia.post_call(scoring(id, [[1, 99, 100], [12, 10], [5, 8, 9]])),
    )
    us.fay.send(offering(id, 0, [0, 0, 0]))
    expect us.fay.send(Server.offers.suggestions(id)).trades.size == 3
    for outsider in outsiders { try_writes(outsider, id, 1) }
  })
}

test "a stranger or another agent can't tell that a negotiation exists" with scenarios {
  set_time_limit(5m)
  two_worlds.run(play, worlds => {
    (us, outsiders) = (cast(), [joined("Mal"), invited("Abe", :agent).0, anonymous()])
    opened = worlds.secretly(owner: us.fay, outsiders: outsiders, () => {
      us.ada.post_call(Server.agendas.open(us.fay_id, us.nia_id, sample_agenda()))
    })

    id = opened.body.replace("\"", "")
    for outsider in outsiders { try_writes(outsider, id, 0) }
  })
}
