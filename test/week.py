#!/usr/bin/env python3
# Three siblings take what they're offered for a week, all at once, and it outlasts a kill.
from concurrent.futures import ThreadPoolExecutor
from datetime import date, timedelta

from service import add_family, add_schedule, call, running

first, last = date.today() + timedelta(2), date.today() + timedelta(7)
gaps_path = f"/gaps?from={first}&to={last}"

with running():
    family, tokens = add_family(["Ann", "Ben", "Cat"], "America/Chicago")
    token_of = {sibling["id"]: token for sibling, token in zip(family["siblings"], tokens)}

    add_schedule(tokens[0], "need", "08:00", "18:00", first, last)
    add_schedule(tokens[1], "day_center", "10:00", "16:00", first, last)
    for token in tokens:
        add_schedule(token, "availability", "07:00", "19:00", first, last)

    def take(gap):
        times = {"starts_at": gap["starts_at"], "ends_at": gap["ends_at"]}
        call(token_of[gap["proposed_sibling_id"]], "POST", "/visits", times, 201)

    gaps = call(tokens[0], "GET", gaps_path)["items"]
    assert [gap["minutes"] for gap in gaps] == [120] * 12, gaps
    with ThreadPoolExecutor(6) as pool:
        list(pool.map(take, gaps))

with running():
    assert call(tokens[1], "GET", gaps_path)["items"] == []
    balances = call(tokens[2], "GET", f"/balances?through={last}")
    standings = [(each["credited_minutes"], each["standing"]) for each in balances["siblings"]]
    assert standings == [(480, "even")] * 3, balances
