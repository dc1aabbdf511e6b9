#!/usr/bin/env python3
# Three siblings accept a week's 28 offers, each in a call of its own that's sent three times, all at
# once. Each offer is taken just once.
from concurrent.futures import ThreadPoolExecutor
from datetime import date, timedelta

from service import add_family, add_schedule, call, running, send, stretches

first, last = date.today() + timedelta(2), date.today() + timedelta(8)

with running():
    family, tokens = add_family(["Ann", "Ben", "Cat"], "America/Chicago")

    for start, end in [("08:00", "09:41"), ("09:41", "12:00"), ("15:00", "18:00"), ("17:00", "20:07")]:
        add_schedule(tokens[0], "need", start, end, first, last)
    for token in tokens:
        add_schedule(token, "availability", "07:00", "21:00", first, last)

    def accept(token, gap):
        status, reply = send(token, "POST", "/offers/accept", stretches([gap]))
        return "done" if status == 201 else reply.get("code", reply["error"])

    gaps = call(tokens[0], "GET", "/gaps")["items"]
    offers = [(token, gap) for token in tokens for gap in call(token, "GET", "/offers")["items"]]
    with ThreadPoolExecutor(3 * len(offers)) as pool:
        sent = [[pool.submit(accept, *offer) for _ in range(3)] for offer in offers]

    outcomes = [sorted(each.result() for each in calls) for calls in sent]
    assert outcomes == [["done", "not_a_gap", "not_a_gap"]] * 28, outcomes

    visits = call(tokens[0], "GET", "/visits")["items"]
    assert stretches(visits) == stretches(gaps)
    assert [visit["sibling_id"] for visit in visits] == [gap["proposed_sibling_id"] for gap in gaps]
