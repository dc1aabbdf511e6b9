#!/usr/bin/env python3
# Twelve siblings, who are always available, have the most periods of need that can run for all seven
# years. Each lasts a day and overlaps all of the others, so that each one's end cuts a gap.
from datetime import date, timedelta
from itertools import combinations

from service import add_family, add_schedule, running, timed

SIBLINGS, PERIODS = 12, 488
first, last = date.today() - timedelta(1820), date.today() + timedelta(728)

with running():
    family, tokens = add_family([f"Sibling {n}" for n in range(SIBLINGS)], "UTC")

    for token in tokens:
        add_schedule(token, "availability", "00:00", "00:00", first)
    for n in range(PERIODS):
        clock = f"{2 * n // 60:02}:{2 * n % 60:02}"
        add_schedule(tokens[0], "need", clock, clock, first)

    totals = timed(tokens[0], "GET", f"/balances?through={last}")
    assert totals["uncovered_minutes"] == totals["needed_minutes"] == ((last - first).days + 1) * 1440, totals

    gaps = timed(tokens[0], "GET", f"/gaps?from={last - timedelta(19)}&to={last}")["items"]
    assert [gap["minutes"] for gap in gaps] == ([2] * (PERIODS - 1) + [1440 - 2 * (PERIODS - 1)]) * 20
    for gap in gaps:
        balances = [offer["balance_minutes"] for offer in gap["offers"]]
        assert len(balances) == SIBLINGS and sum(balances) == 0, gap

        # All owe the same, so only a tie can look out of order, by the minute that rounding moved.
        for one, later in combinations(gap["offers"], 2):
            assert one["balance_minutes"] - later["balance_minutes"] <= int(one["sibling_id"] < later["sibling_id"]), gap
