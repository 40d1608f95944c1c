#!/usr/bin/env python3
"""Plays the largest negotiation through the built server: 8 terms of 6 choices, all at full length.

Each side rules out a choice of every term, and the first offer reopens two of its sender's. Each
takes its first suggestion until there are none, and every answer is compared with a plain search
here. Then the last offer is accepted, and the agreement has to survive a restart. So does a hold on
a second negotiation, which leaves the agreement alone. That one is started from the first with
everything in reverse order, and each side's points have to be filled in there.
"""
import itertools
import random

from built_server import PASSWORD, browser, join, sheet, start_server, wait_for

TERMS, CHOICES = 8, 6


def largest_agenda():
    def term(t):
        choices = [{"id": t * 10 + c, "text": str(c).ljust(60, "é")} for c in range(CHOICES)]
        return {"id": t, "name": str(t).ljust(40, "é"), "choices": choices}

    return {"title": "é" * 100, "terms": [term(t) for t in range(TERMS)]}


def gain(card, picks, offer):
    return sum(row[new] - row[old] for row, new, old in zip(card, picks, offer))


def best_gains(offer, mine, theirs, ruled_out):
    nearby = {
        tuple({t: c, u: d}.get(term, pick) for term, pick in enumerate(offer))
        for t, u in itertools.combinations(range(TERMS), 2)
        for c, d in itertools.product(range(CHOICES), repeat=2)
    }
    possible = [picks for picks in nearby if ruled_out.isdisjoint(enumerate(picks))]
    gains = [gain(mine, picks, offer) for picks in possible if gain(theirs, picks, offer) > 0]
    return sorted((it for it in gains if it > 0), reverse=True)[:3]


def negotiate(admin):
    sides = [join("fay"), join("nia")]
    ids = {person["name"]: person["id"] for person in admin("people/list")}
    agenda = largest_agenda()
    id = admin("agendas/open", family_id=ids["fay"], nanny_id=ids["nia"], agenda=agenda)

    draw = random.Random(1)
    cards = [[[draw.randint(0, 100) for _ in range(CHOICES)] for _ in range(TERMS)] for _ in sides]
    limits = [{(t, t % CHOICES) for t in range(TERMS)}, {(t, 1 + t % 5) for t in range(TERMS)}]
    for side, card, ruled_out in zip(sides, cards, limits):
        for t, c in ruled_out:
            card[t][c] = 0
        change = {"was": sheet([[0] * CHOICES] * TERMS), "now": sheet(card, ruled_out)}
        side("points/save", id=id, seen_terms=agenda["terms"], change=change)

    offer = [0] * TERMS
    for sent in itertools.count():
        sender, receiver = sent % 2, 1 - sent % 2
        ticks = [{"term": t, "choice": c} for t, c in limits[sender] & set(enumerate(offer))]
        sides[sender]("offers/send", id=id, seen=sent, picks=offer, message="é" * 500, after_all=ticks)
        limits[sender] -= set(enumerate(offer))
        ruled_out = limits[0] | limits[1]
        trades = sides[receiver]("offers/suggestions", id=id)["trades"]
        mine, theirs = cards[receiver], cards[sender]
        assert [gain(mine, it, offer) for it in trades] == best_gains(offer, mine, theirs, ruled_out)
        assert all(gain(theirs, it, offer) > 0 and ruled_out.isdisjoint(enumerate(it)) for it in trades)
        if not trades:
            assert sent >= 3, "the points should leave room for several trades"
            sides[receiver]("offers/accept", id=id, offer_number=sent + 1)
            return id, offer, [(side, sheet(card, it)) for side, card, it in zip(sides, cards, limits)]
        offer = trades[0]


def main():
    server, admin = start_server(), browser()
    try:
        wait_for(lambda: admin("account/sign_in", email="admin@example.com", password=PASSWORD))
        id, agreed, sheets = negotiate(admin)
        ids = {person["name"]: person["id"] for person in admin("people/list")}
        agenda = largest_agenda()
        agenda["terms"] = [term | {"choices": term["choices"][::-1]} for term in agenda["terms"][::-1]]
        held = admin("agendas/open", family_id=ids["fay"], nanny_id=ids["nia"], agenda=agenda, started_from=id)
        for side, saved in sheets:
            assert side("negotiations/one", id=held)["prefill"]["ratings"] == [row[::-1] for row in saved[::-1]]
        admin("people/set_disabled", id=ids["nia"], is_disabled=True)
        server.kill()
        server.wait()
        server = start_server()
        deal = wait_for(lambda: admin("negotiations/one", id=id))
        assert "agreed" in deal["outcome"] and deal["offers"][-1]["picks"] == agreed
        assert deal.get("my_points") is None and deal.get("obstacle") is None
        assert admin("negotiations/one", id=held)["obstacle"] == {"disabled": ["nanny"]}
    finally:
        server.kill()
        server.wait()


main()
