#!/usr/bin/env python3
# The most that handovers can load and show. A family has every quota of helpers, visits, shifts and
# day center schedules, and names as long as they can be once they're escaped.
from datetime import date, timedelta

from service import add_family, call, run_sql, running, skip_without, timed

skip_without("psql")

first, last = date.today() - timedelta(1820), date.today() + timedelta(728)
names = [f"{n:04}" + "\x01" * 96 for n in range(1, 1013)]
everyone = (
    [{"kind": "day_center", "name": None}]
    + [{"kind": "sibling", "name": name} for name in names[:12]]
    + [{"kind": "helper", "name": name} for name in names[12:]]
)

# The siblings' ids are 1 to 12, and the helpers' 13 to 1,012. The first helper's shifts are at
# both ends of the seven years. Everyone else is there for the last 14 days, many times over.
FILL = f"""
set time zone 'UTC';
insert into member (family_id, name, role)
select 1, lpad(n::text, 4, '0') || repeat(chr(1), 96), 'helper' from generate_series(13, 1012) n;

insert into schedule (family_id, kind, first_day, last_day, weekdays, skipped_days, start_time, end_time)
select 1, 'day_center', first_day, case when n > 500 then first_day + 30 end, '{{mon,tue,wed,thu,fri,sat,sun}}',
  array(select first_day + day from generate_series(1, case when n > 500 then 15 else 1000 end) day where n % 3 = 0),
  time '00:00' + n % 700 * interval '2 minutes', time '00:00' + n % 700 * interval '2 minutes'
from generate_series(1, 10000) n, lateral (select case when n > 500 then date '{last}' - 30 else date '{first}' - 1 end as first_day) days;

create temporary view slot as
select n, timestamptz '{last}' - interval '14 days' as at, n % 997 * interval '1 minute' as offset_by from generate_series(1, 100000) n;
insert into visit (family_id, sibling_id, starts_at, ends_at)
select 1, 1 + n % 12, at - offset_by, at - offset_by + interval '14 days' from slot;
insert into shift (family_id, helper_id, starts_at, ends_at, is_confirmed)
select 1, 13 + n, at, at + interval '14 days', true from slot where n <= 999;
insert into shift (family_id, helper_id, starts_at, ends_at, is_confirmed)
select 1, 14 + n % 999, at + offset_by + interval '1 minute', at + offset_by + interval '13 days', true from slot where n > 999 + 201;
insert into shift (family_id, helper_id, starts_at, ends_at)
select 1, 13, at, at + interval '1 hour' from generate_series(1, 200) n,
  lateral (select case when n = 1 then timestamptz '{first}' else timestamptz '{last}' - n * interval '1 hour' end as at) times;
analyze;
"""

with running():
    family, tokens = add_family(names[:12], "Europe/London")
    run_sql(FILL)
    sibling, helper = tokens[0], call(tokens[0], "POST", "/helpers/13/token", status=201)["token"]

    def lists(shift):
        return [shift["takes_over_from"], shift["hands_over_to"]]

    times = {"starts_at": f"{last - timedelta(13)}T00:00:00Z", "ends_at": f"{last - timedelta(2)}T00:00:00Z"}
    booked = timed(sibling, "POST", "/shifts", {"helper_id": 13, **times}, 201)
    assert lists(booked) == [everyone[:13] + everyone[14:]] * 2
    assert lists(timed(helper, "POST", f"/my/shifts/{booked['id']}/confirm")) == [everyone[:13]] * 2

    own = timed(helper, "GET", "/my/shifts")["items"]
    assert [lists(shift) for shift in own] == [[everyone[:1]] * 2] + [[everyone[:13]] * 2] * 199

    # The first page spans all of the years. On the sixth, each shift has everyone at both ends.
    page = {"next": ""}
    for _ in range(6):
        page = timed(sibling, "GET", f"/shifts?after={page['next']}")

    assert len(page["items"]) == 200
    for shift in page["items"]:
        own = shift["helper_id"]
        assert lists(shift) == [everyone[:13] + everyone[14:own] + everyone[own + 1 :]] * 2
