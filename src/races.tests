// Two people act at the same moment.
import calls { Edit }
import tasks
import server/scenarios
import ./agendas
import ./cast {
  cast, detail, ending, fays_points, nias_points, offering, refusal, sample_agenda, scoring, six_pm,
}
import ./main { play }
import ./offers
import ./people

with scenarios

// Runs both at once, and returns whether each went through. A run is long, so the simulation tries
// few orders, and each call gets a turn at starting first.
fn race(first: concurrent fn() -> Text, second: concurrent fn() -> Text) -> (Bool, Bool) {
  leader = each(0, 1)
  refusals = tasks.map_index(2, i => if i == leader { first() } else { second() })
  (refusals[leader] == "", refusals[1 - leader] == "")
}

test "if both sides send a first offer at once, exactly one is on the table" {
  play(() => {
    us = cast()
    id = us.open_and_score()
    simulate(only: [], () => {
      (by_fay, by_nia) = race(
        () => refusal(us.fay, offering(id, 0, [0, 1, 0])),
        () => refusal(us.nia, offering(id, 0, [2, 0, 2])),
      )
      expect by_fay != by_nia
      expect detail(us.ada, id).offers.map(it => it.sender)
        == [if by_fay { :family } else { :nanny }]
    })
  })
}

test "points that cross the first offer are either saved before it or refused" {
  play(() => {
    us = cast()
    id = us.open_and_score()
    saving = scoring(id, fays_points, was: nias_points)
    simulate(only: [], () => {
      (is_rescored, is_sent) =
        race(() => refusal(us.nia, saving), () => refusal(us.fay, offering(id, 0, [0, 0, 0])))
      expect is_sent
      expect detail(us.nia, id).my_points == if is_rescored { fays_points } else { nias_points }
    })
  })
}

test "if the terms are edited just as they're scored, exactly one of those counts" {
  play(() => {
    us = cast()
    id = us.open()
    var reversed = sample_agenda()
    reversed.terms[0].choices.reverse()
    revising = Server.agendas.revise(id, Edit.of(sample_agenda(), reversed))
    simulate(only: [], () => {
      (is_revised, is_scored) =
        race(() => refusal(us.ada, revising), () => refusal(us.fay, scoring(id, fays_points)))
      deal = detail(us.fay, id)
      expect is_revised != is_scored
      expect (deal.agenda == reversed, deal.my_points is not none) == (is_revised, is_scored)
    })
  })
}

test "if an offer is accepted just as it's revised, exactly one of those counts" {
  play(() => {
    us = cast()
    id = us.open_and_score()
    us.fay.send(offering(id, 0, [2, 1, 2]))
    simulate(only: [], () => {
      (is_agreed, is_revised) = race(
        () => refusal(us.nia, Server.offers.accept(id, 1)),
        () => refusal(us.fay, offering(id, 1, [0, 1, 0])),
      )
      deal = detail(us.ada, id)
      expect is_agreed != is_revised
      expect (deal.outcome is not none, deal.offers.size)
        == if is_agreed { (true, 1) } else { (false, 2) }
    })
  })
}

test "if an offer is accepted just as the agent closes it, exactly one of those counts" {
  play(() => {
    us = cast()
    id = us.open_and_score()
    us.fay.send(offering(id, 0, [0, 1, 0]))
    simulate(only: [], () => {
      (is_agreed, is_ended) = race(
        () => refusal(us.nia, Server.offers.accept(id, 1)),
        () => refusal(us.ada, ending(id, 1)),
      )
      outcome = detail(us.fay, id).outcome
      expect is_agreed != is_ended
      expect (outcome is some(:agreed(_)), outcome is some(:ended(_))) == (is_agreed, is_ended)
    })
  })
}

test "an answer that crosses the disabling of the other side is saved before it or refused" {
  play(() => {
    us = cast()
    id = us.open_and_score()
    us.nia.send(offering(id, 0, [1, 0, 1]))
    before = detail(us.fay, id)
    answer = each(Server.offers.accept(id, 1), offering(id, 1, [1, 1, 1]))
    simulate(only: [], () => {
      (is_answered, is_disabled) = race(
        () => refusal(us.fay, answer),
        () => refusal(us.ada, Server.people.set_disabled(us.nia_id, true)),
      )
      deal = detail(us.fay, id)
      expect is_disabled
      expect ((deal.offers, deal.outcome) != (before.offers, before.outcome)) == is_answered
      if not is_answered {
        expect refusal(us.fay, answer) == "This negotiation is on hold."
      }
    })
  })
}

test "if an acceptance with a tick crosses a revision, the choice is reopened only if it counts" {
  play(() => {
    us = cast()
    id = us.open_and_score(nia_cant: [six_pm])
    us.fay.send(offering(id, 0, [1, 1, 1]))
    simulate(only: [], () => {
      (is_agreed, is_revised) = race(
        () => refusal(us.nia, Server.offers.accept(id, 1, [six_pm])),
        () => refusal(us.fay, offering(id, 1, [0, 1, 0])),
      )
      expect is_agreed != is_revised
      expect detail(us.nia, id).my_ruled_out.is_empty() == is_agreed
    })
  })
}
