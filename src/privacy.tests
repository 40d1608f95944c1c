// Each of these plays a scene twice, changing only a secret, and then has the outsiders try every
// query and mutation, including any that's added later. It fails if they can tell the two apart.
import calls { Edit }
import server/scenarios { TestClient, anonymous }
import server/two_worlds
import ./account { joined, signed_in }
import ./agendas
import ./cast {
  cast, detail, fays_points, nias_points, offering, pay_24, refusal, sample_agenda, scoring,
}
import ./main { play }
import ./negotiations
import ./people { invited }

// These get furthest with arguments that agree with each other, which the search can't make up.
// None of them changes the negotiation.
fn try_writes(outsider: TestClient, id: Str, offers_seen: Int) {
  _ = outsider.post_call(Server.agendas.open("a", "b", sample_agenda()))
  _ = outsider.post_call(Server.agendas.open("a", "b", sample_agenda(), some(Text(id))))
  _ = outsider.post_call(Server.agendas.revise(id, Edit.of(sample_agenda(), sample_agenda())))
  for guess in [copy nias_points, fays_points] {
    _ = outsider.post_call(scoring(id, guess, was: guess))
  }

  _ = outsider.post_call(offering(id, offers_seen, [9, 9, 9]))
  _ = outsider.post_call(Server.offers.accept(id, offers_seen))
}

test "before the first offer, nobody can tell what the nanny's points are" with scenarios {
  set_time_limit(5m)
  two_worlds.run(play, worlds => {
    us = cast()
    us.use_each_write()
    id = us.open()
    outsiders = [copy us.fay, copy us.ada, signed_in("admin")]
    _ = worlds.secretly_either(
      owner: us.nia,
      outsiders: outsiders,
      () => us.nia.post_call(scoring(id, nias_points)),
      () => us.nia.post_call(scoring(id, [[100, 1, 0], [0, 7], [3, 99, 4]])),
    )
    for outsider in outsiders { try_writes(outsider, id, 0) }
  })
}

// The second points differ everywhere, and would put the suggestions in another order if that went
// by the nanny's gain or by the total. They prefer the same changes to the offer on the table.
test "suggestions don't tell the family how much the nanny would gain" with scenarios {
  set_time_limit(5m)
  two_worlds.run(play, worlds => {
    us = cast()
    us.use_each_write()
    id = us.open()
    _ = us.fay.send(scoring(id, fays_points))
    outsiders = [copy us.fay, copy us.ada]
    _ = worlds.secretly_either(
      owner: us.nia,
      outsiders: outsiders,
      () => us.nia.post_call(scoring(id, nias_points)),
      () => us.nia.post_call(scoring(id, [[1, 99, 100], [12, 10], [5, 8, 9]])),
    )
    us.fay.send(offering(id, 0, [0, 0, 0]))
    expect us.fay.send(Server.offers.suggestions(id)).trades.size == 3
    for outsider in outsiders { try_writes(outsider, id, 1) }
  })
}

// The second points are three times the first, plus a little, so they prefer the same offers.
test "offers, acceptances and their refusals don't give away the nanny's points" with scenarios {
  set_time_limit(5m)
  two_worlds.run(play, worlds => {
    us = cast()
    us.use_each_write()
    id = us.open()
    _ = us.fay.send(scoring(id, fays_points))
    _ = worlds.secretly_either(
      owner: us.nia,
      outsiders: [copy us.fay, copy us.ada],
      () => us.nia.post_call(scoring(id, [[0, 20, 32], [12, 1], [0, 16, 25]])),
      () => us.nia.post_call(scoring(id, [[1, 61, 97], [77, 44], [5, 53, 80]])),
    )
    for seen in 0..3 { us.fay.send(offering(id, seen, [2 - seen, 0, 0])) }
    expect refusal(us.fay, offering(id, 3, [2, 1, 0])).contains("revised your offer twice")
    expect refusal(us.fay, offering(id, 3, [0, 0, 0])).contains("same as the offer")
    expect refusal(us.fay, offering(id, 2, [0, 1, 1])).contains("A new offer has come in")
    expect refusal(us.fay, Server.offers.accept(id, 3)).contains("your own offer")
    us.fay.send(offering(id, 3, [0, 1, 1]))

    // Nia's offer is left on the table, so that the search can answer it too.
    us.nia.send(offering(id, 4, [2, 0, 2]))
    expect refusal(us.fay, Server.offers.accept(id, 4)).contains("has been replaced")
    try_writes(us.ada, id, 5)
  })
}

// Her points are the same in both, since she gives $24 none anyway.
test "where there's no trade, nobody can tell what the nanny has ruled out" with scenarios {
  set_time_limit(5m)
  two_worlds.run(play, worlds => {
    us = cast()
    us.use_each_write()
    id = us.open()
    _ = us.fay.send(scoring(id, fays_points))
    outsiders = [copy us.fay, copy us.ada, signed_in("admin")]
    _ = worlds.secretly_either(
      owner: us.nia,
      outsiders: outsiders,
      () => us.nia.post_call(scoring(id, nias_points)),
      () => us.nia.post_call(scoring(id, nias_points, [pay_24])),
    )
    us.fay.send(offering(id, 0, [0, 1, 0]))
    for outsider in outsiders { try_writes(outsider, id, 1) }
  })
}

test "nobody can tell that the nanny has reopened a choice" with scenarios {
  set_time_limit(5m)
  two_worlds.run(play, worlds => {
    us = cast()
    us.use_each_write()
    id = us.open()
    _ = us.fay.send(scoring(id, fays_points))
    outsiders = [copy us.fay, copy us.ada]
    _ = worlds.secretly_either(
      owner: us.nia,
      outsiders: outsiders,
      () => us.nia.post_call(scoring(id, nias_points)),
      () => us.nia.post_call(scoring(id, nias_points, [pay_24])),
    )

    // Afterward she can't tell either, and the test needs to see that there was a secret.
    _ = detail(us.nia, id)
    us.nia.send(offering(id, 0, [0, 0, 2], after_all: [pay_24]))
    for outsider in outsiders { try_writes(outsider, id, 1) }
  })
}

test "starting again shows the nanny's points to nobody, not even whoever takes her place"
    with scenarios {
  set_time_limit(5m)
  two_worlds.run(play, worlds => {
    (us, (noor, noor_id)) = (cast(), invited("Noor"))
    us.use_each_write()
    earlier = us.open()
    outsiders = [copy us.fay, copy us.ada, noor]
    _ = worlds.secretly_either(
      owner: us.nia,
      outsiders: outsiders,
      () => us.nia.post_call(scoring(earlier, nias_points, [pay_24])),
      () => us.nia.post_call(scoring(earlier, [[100, 1, 0], [0, 7], [3, 99, 4]])),
    )
    for (family, nanny) in [(us.fay_id, us.nia_id), (us.fay_id, noor_id), (us.nia_id, us.fay_id)] {
      id = us.ada.send(Server.agendas.open(family, nanny, sample_agenda(), earlier))
      for outsider in outsiders { _ = outsider.post_call(Server.negotiations.one(id)) }
    }
  })
}

test "a stranger or another agent can't tell that a negotiation exists" with scenarios {
  set_time_limit(5m)
  two_worlds.run(play, worlds => {
    (us, outsiders) = (cast(), [joined("Mal"), invited("Abe", :agent).0, anonymous()])
    opened = worlds.secretly(owner: us.fay, outsiders: outsiders, () => {
      us.ada.post_call(Server.agendas.open(us.fay_id, us.nia_id, sample_agenda()))
    })

    id = opened.body.replace("\"", "")
    for outsider in outsiders { try_writes(outsider, id, 0) }
  })
}
