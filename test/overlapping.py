#!/usr/bin/env python3
# Twelve siblings, who are always available, have the most periods of need that can run for all seven
# years. Each lasts a day and overlaps all of the others, so that each one's end cuts a gap.
import time
from datetime import date, timedelta
from itertools import combinations

from service import add_family, call, running

SIBLINGS, PERIODS = 12, 488
first, last = date.today() - timedelta(1820), date.today() + timedelta(728)

with running():
    family, tokens = add_family([f"Sibling {n}" for n in range(SIBLINGS)], "UTC")

    def all_day(token, kind, minute):
        clock = f"{minute // 60:02}:{minute % 60:02}"
        call(token, "POST", "/schedules", {"kind": kind, "first_day": str(first), "start_time": clock, "end_time": clock}, 201)

    def timed(path):
        started = time.monotonic()
        reply = call(tokens[0], "GET", path)
        print(f"{time.monotonic() - started:5.2f} s  GET {path}")
        return reply

    for token in tokens:
        all_day(token, "availability", 0)
    for n in range(PERIODS):
        all_day(tokens[0], "need", 2 * n)

    totals = timed(f"/balances?through={last}")
    assert totals["uncovered_minutes"] == totals["needed_minutes"] == ((last - first).days + 1) * 1440, totals

    gaps = timed(f"/gaps?from={last - timedelta(19)}&to={last}")["items"]
    assert [gap["minutes"] for gap in gaps] == ([2] * (PERIODS - 1) + [1440 - 2 * (PERIODS - 1)]) * 20
    for gap in gaps:
        balances = [offer["balance_minutes"] for offer in gap["offers"]]
        assert len(balances) == SIBLINGS and sum(balances) == 0, gap

        # All owe the same, so only a tie can look out of order, by the minute that rounding moved.
        for one, later in combinations(gap["offers"], 2):
            assert one["balance_minutes"] - later["balance_minutes"] <= int(one["sibling_id"] < later["sibling_id"]), gap
