#!/usr/bin/env python3
# Every minute of the next two years is a gap of its own, as one of twelve siblings is available in
# every other minute. An acceptance from the first of those days to the last spans a million gaps.
from datetime import date, timedelta

from service import add_family, call, run_sql, running, skip_without, stretches, timed

skip_without("psql")

# No minute of need passes during the run, since that would alter the later offers.
first, last = date.today() + timedelta(2), date.today() + timedelta(728)

# The siblings' ids are 1 to 12. Only 500 schedules may be long, so the rest last 31 days each.
FILL = f"""
insert into schedule (family_id, kind, sibling_id, first_day, weekdays, skipped_days, start_time, end_time)
select 1, case when n = 0 then 'need' else 'availability' end, nullif(n, 0),
  date '{first}', '{{mon,tue,wed,thu,fri,sat,sun}}', '{{}}', '00:00', '00:00'
from generate_series(0, 11) n;

insert into schedule (family_id, kind, sibling_id, first_day, last_day, weekdays, skipped_days, start_time, end_time)
select 1, 'availability', 12, date '{first}' + 31 * part, case when n >= 488 then date '{first}' + 31 * part + 30 end,
  '{{mon,tue,wed,thu,fri,sat,sun}}', '{{}}', time '00:00' + n * interval '2 minutes', time '00:01' + n * interval '2 minutes'
from generate_series(0, 719) n, generate_series(0, case when n >= 488 then 23 else 0 end) part;
"""

with running():
    family, tokens = add_family([f"Sibling {n}" for n in range(12)], "UTC")
    run_sql(FILL)

    def listed(path):
        return [gap for day in [first, last] for gap in call(tokens[0], "GET", f"{path}?from={day}&to={day}")["items"]]

    # Offers are looked for in the days on either side too, but those don't count toward 10,000 gaps.
    week = f"from={first + timedelta(1)}&to={first + timedelta(7)}"
    six_days = f"from={first + timedelta(1)}&to={first + timedelta(6)}"
    assert call(tokens[0], "GET", f"/offers?{week}", status=422)["code"] == "too_many_gaps"
    assert call(tokens[0], "GET", f"/offers?{six_days}")["items"] == [
        gap for gap in call(tokens[0], "GET", f"/gaps?{six_days}")["items"] if gap["proposed_sibling_id"] == 1
    ]

    gaps, offers = listed("/gaps"), listed("/offers")
    assert len(gaps) == 2 * 1440
    taken = offers[:100] + offers[-100:]

    visits = timed(tokens[0], "POST", "/offers/accept", stretches(taken), 201)["items"]
    assert stretches(visits) == stretches(taken)
    assert listed("/gaps") == [gap for gap in gaps if gap not in taken]
