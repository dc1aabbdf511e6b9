#!/usr/bin/env python3
# Fills a family to every quota, with need and availability that change every few minutes for seven
# years. Each report still has to add up, and each write past a quota is refused.
from datetime import date, timedelta

from service import add_family, run_sql, running, skip_without, stretches, timed

skip_without("psql")

# The siblings' ids are 1 to 12, and the first helper's is 13.
FILL = """
insert into member (family_id, name, role) select 1, 'Helper', 'helper' from generate_series(1, 1000);

insert into schedule (family_id, kind, sibling_id, first_day, last_day, weekdays, skipped_days, start_time, end_time)
select 1, case when n % 10 = 0 then 'availability' else 'need' end, case when n % 10 = 0 then 1 + n / 10 % 12 end,
  first_day, case when n > 500 then first_day + 30 end, '{mon,tue,wed,thu,fri,sat,sun}',
  array(select first_day + day from generate_series(1, case when n % 10 = 0 then 0 when n > 500 then 15 else 1000 end) day where n % 3 = 0),
  time '00:00' + n % 700 * interval '2 minutes',
  time '00:01' + n % 700 * interval '2 minutes' + case when n % 10 = 0 then interval '10 hours' else interval '0' end
from generate_series(1, 10000) n, lateral (select current_date - 1820 + case when n > 500 then n / 4 else 0 end as first_day) days;

create temporary view slot as
select n, date_trunc('minute', now()) - interval '1800 days' + n * interval '36 minutes' as at from generate_series(1, 100000) n;
insert into visit (family_id, sibling_id, starts_at, ends_at)
select 1, 1 + n % 12, at, at + (1 + n % 40) * interval '1 minute' from slot;
insert into shift (family_id, helper_id, starts_at, ends_at, is_confirmed)
select 1, 13 + n % 1000, at + interval '20 minutes', at + interval '25 minutes', true from slot;

insert into decline (family_id, sibling_id, starts_at, ends_at)
select 1, 1 + n % 12, at, at + (1 + n % 40) * interval '1 minute'
from generate_series(1, 100000 - 11) n, lateral (select date_trunc('minute', now()) + n * interval '10 minutes' as at) times;

-- Turns move as each minute passes. These days stay the first sibling's, since the others decline them.
insert into decline (family_id, sibling_id, starts_at, ends_at)
select 1, sibling, current_date + 695, current_date + 707 from generate_series(2, 12) sibling;

insert into share (family_id, starts_at, sibling_id, share, set_by)
select 1, date_trunc('minute', now()) + n * interval '3 hours', sibling, 1 + n * sibling % 1000, 1
from generate_series(1, 5000) n, generate_series(1, 12) sibling;
analyze;
"""

with running():
    family, tokens = add_family([f"Sibling {n}" for n in range(12)], "Europe/London")
    run_sql(FILL)
    token = tokens[0]

    last = date.today() + timedelta(728)
    for path in ["/balances", f"/balances?through={last}"]:
        totals = timed(token, "GET", path)
        credited = sum(each["credited_minutes"] for each in totals["siblings"])
        owed = sum(each["owed_minutes"] for each in totals["siblings"])
        assert credited == totals["sibling_minutes"] > 0, totals
        assert owed == credited, totals
        assert sum(each["balance_minutes"] for each in totals["siblings"]) == 0, totals

    gaps = timed(token, "GET", f"/gaps?from={last - timedelta(19)}&to={last}")["items"]
    earlier = timed(token, "GET", f"/balances?through={last - timedelta(20)}")
    assert sum(gap["minutes"] for gap in gaps) == totals["uncovered_minutes"] - earlier["uncovered_minutes"] > 0
    for path in ["/gaps", "/offers"]:
        assert timed(token, "GET", f"{path}?to={last}", status=422)["code"] == "too_many_gaps"

    offers = timed(token, "GET", f"/offers?from={last - timedelta(31)}&to={last - timedelta(24)}")["items"]
    taken = offers[::2][:200]  # No two of these touch, so none are joined.
    assert len(taken) == 200

    assert len(timed(token, "GET", "/shares")["changes"]) == 5000
    for path in ["/schedules", "/visits", "/declines", "/shifts", "/helpers"]:
        assert len(timed(token, "GET", path)["items"]) == 200

    times = {"starts_at": f"{last}T10:00:00Z", "ends_at": f"{last}T11:00:00Z"}
    one_day = {"kind": "need", "first_day": str(last), "last_day": str(last), "start_time": "10:00", "end_time": "11:00"}
    shares = [{"sibling_id": sibling["id"], "share": 1} for sibling in family["siblings"]]
    give_back = "/visits/99996/give-back"  # This is the first sibling's last visit.
    for method, path, body in [
        ("POST", "/visits", times),
        ("POST", "/offers/accept", stretches(offers[:1])),
        ("POST", "/declines", stretches([times])),
        ("POST", give_back, None),
        ("POST", "/shifts", {"helper_id": 13, **times}),
        ("POST", "/helpers", {"name": "Rosa"}),
        ("POST", "/schedules", one_day),
        ("PUT", "/schedules/501?correct_past=true", {**one_day, "last_day": None}),
        ("PUT", f"/shares/{last}", {"shares": shares}),
    ]:
        assert timed(token, method, path, body, 409)["code"] == "over_quota"

    # Changing the past is refused ahead of the quota, even for the longest schedule that skips the most days.
    for path in ["/schedules/501", "/schedules/3"]:
        assert timed(token, "PUT", path, {**one_day, "last_day": None}, 409)["code"] == "changes_past"
        assert timed(token, "DELETE", path, status=409)["code"] == "changes_past"

    # With room for 199 more, a call with 200 stretches stores none, and one with 199 fills the quota.
    for path, table in [("/offers/accept", "visit"), ("/declines", "decline")]:
        run_sql(f"delete from {table} where id < 200")
        assert timed(token, "POST", path, stretches(taken), 409)["code"] == "over_quota"
        assert stretches(timed(token, "POST", path, stretches(taken[1:]), 201)["items"]) == stretches(taken[1:])

    timed(token, "DELETE", "/declines/1200", status=204)
    timed(token, "POST", give_back, status=201)

    run_sql("update shift set is_confirmed = false")
    assert sum(gap["booked_minutes"] for gap in timed(token, "GET", "/gaps")["items"]) > 0
