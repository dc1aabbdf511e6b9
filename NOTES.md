# Notes

## Rules that must always hold

1. Every minute in which Dad needs company and has none is listed as a gap, and no other minute is.
2. A gap is offered first to the available sibling who is furthest behind, and never to one who isn't available.
3. Changing the shares never alters what was owed before the change.
4. Overlapping visits split their credit, so the siblings' credited minutes equal the needed minutes that they covered.
5. A helper sees and confirms only her own shifts, and nothing that she's sent depends on another helper's. The one exception is that shifts from before ids were random keep their counted ids.
6. No family sees or changes another's records.
7. A sibling's credited minutes are less than a minute from exact for each different group that they visited in. Their owed minutes are less than a minute from exact for each different set of shares that gives a part to them and to somebody else. With no such group or set, they're exact.
8. The siblings' balances add up to exactly 0.
9. An offer shows the balance that its sibling would have at the start of the gap, if every earlier proposal were recorded as a visit.
10. Accepting never takes a minute that's already covered or isn't proposed to the caller, even when calls race.
11. Accepting whole gaps changes no other gap's times or offers.
12. Nobody is offered a minute that she has declined, and declining never changes which minutes are gaps, or what `GET /balances` says.
13. A handover never names anyone who isn't recorded as being with Dad in that minute. For a repeated write, that's as of its first reply.
14. Showing handovers changes no gap, offer or balance.
15. Rounding to whole minutes never decides whose turn it is.
16. Accepting offers just as `GET /offers` lists them changes no other gap's times or offers.
17. Editing or deleting a schedule never changes a past balance without `correct_past=true`.

## Other rules

- A family's siblings are fixed when it's added. One who isn't taking part yet, or any more, has a share of 0.
- Only a needed minute that a sibling covered is owed, by the shares that held in that minute. An uncovered minute is owed by nobody, and counts in `uncovered_minutes`. That goes for all of a family's history.
- Any one sibling can change the shares, and the change records who did. It can't be backdated, so a family can't enter the changes that it made before it joined.
- A change of shares starts at the family's midnight, or at the next whole minute if it's for today. In a day's last minute it's refused, and has to be set for the next day. It replaces one that's still to start on the same day.
- A sibling earns full credit while a helper is there too, but none in day center hours.
- Siblings who are there together split those minutes equally. A sibling's own overlapping visits count once.
- Minutes are whole. All the minutes with the same shares, or the same visitors, are added up before they're divided. Going down the family's list, the running total of the parts is rounded to the nearest minute, and a half is rounded up. Shares of 1 and 1 are a different set from 2 and 2.
- A new visit or shift lasts at most 20,160 minutes, which is 14 days unless the clocks change. A longer one gets a 400 that names `ends_at` and gives the limit, unless its `starts_at` is itself refused. Longer ones that are already stored still count, and can be listed, confirmed and deleted.
- A planned visit closes its gap at once, and earns its credit as it passes. If it doesn't happen, its sibling has to delete it.
- Adding a schedule that starts in the past, or deleting a visit or a shift, is a correction. It changes past balances too, and needs no flag.
- `changes_past` goes by the schedule's own minutes before the present one, even if another schedule has them too. It comes after any 400 or 404, and before `over_quota`. A `correct_past` that isn't `true` or `false` gets a 400.
- A shift covers nothing until its helper confirms it, which she can also do afterward. Only her token confirms it, and any sibling may issue that token.
- A new shift's id is a random number of 15 digits. Other ids come from counters that all families share. Shifts are listed by their start, and then by id.
- Removing a helper ends her token, and drops the time that she hasn't worked yet. A shift that she hadn't confirmed by then never counts.
- A shift's `takes_over_from` has who is with Dad in the minute before it starts, and its `hands_over_to` has who is in the minute that begins at its `ends_at`. That's the day center in its hours, a sibling in her visits, and a helper in her confirmed shifts, even one who has since been removed. Need makes no difference, and nor do the days or the page that are asked for.
- A handover has the day center first, then siblings in the family's order, then helpers in the order that they were added. Each is there once, though two people may have the same name. The shift's own helper is left out, and a helper is shown no helper at all.
- Handovers follow the records as they stand, for past shifts too.
- A write that's repeated with its `Idempotency-Key` gets its first reply, so its handovers or its `visits_kept` can show a visit that has since been deleted.
- A gap ends wherever one day's period of need ends, even if another period carries on. The exception is a period that lies wholly inside a longer one, which cuts nothing. A period that starts during another makes no cut at its start, and neither does midnight. Overlapping need counts once.
- A gap also ends where the shares change, or, from the present on, those who are available or its `declined_by` do. It's cut at the present, and `GET /gaps` also cuts it at the edges of the days asked for. One that's cut at those edges keeps the offers and balances of the whole gap, but its `booked_minutes` counts only the part that's listed, and accepting that part leaves the rest to be offered afresh.
- A gap that has passed, or that nobody is available for, is listed with no proposal.
- Who is furthest behind is judged at each gap's start, supposing that planned visits happen and that earlier proposals are taken. Each of those counts as a visit would, in its sibling's credit and in what everyone owes. A gap with no proposal counts for nothing.
- Who is furthest behind, and who is tied, goes by balances before they're rounded, to within the limit in README.md.
- Of siblings who are equally far behind, the one with the larger share is asked first, and then the one listed first. A sibling whose share is 0 is asked in their turn like any other, unless they clear their availability.
- Nothing is sent to anyone, and an offer isn't stored.
- A gap's `declined_by` has those whose schedules make them available for it but who have declined it, in the family's order. It's empty once the gap has passed.
- A gap's `booked_minutes` counts each minute once that's in an unconfirmed shift of a helper who hasn't been removed, even if it has passed. It changes no cut or offer.
- The stretches of an acceptance or a decline are joined where they touch or overlap. Each has to pass a new visit's checks, as sent and once joined, and gets the same 400. Minutes before the present one are then dropped, and a joined stretch with none left gets the 409 `passed`, ahead of any other 409.
- An acceptance is judged by the proposals as they stood just before it. Its earliest minute that isn't proposed to the caller gets the 409 `not_a_gap` or `not_your_turn`, ahead of `over_quota`. The message has that minute by the family's clocks.
- A decline makes its sibling unavailable whatever her schedules say, now or later. It leaves her visits alone, and she may still record one in its minutes. Declines from different calls are stored apart, so a minute stays declined until each that has it is withdrawn.
- `visits_kept` goes by the minutes that the call declined, so not by those that had passed. Each visit is there once, in order of start and then id, and any after the first 200 are left out.
- Giving a visit back removes its minutes from the present one on, and stores one decline for them, even of over 14 days. A visit with no minutes left is deleted, and one that has ended gets `passed`. Her other visits in those minutes stay. At the quota of declines it's refused, and the visit stays.
- In a schedule, a time that the clocks skip means the moment when they jump, and one that they repeat means the first.
- Days run from five years before the family joined to two years after today. A schedule may go on past that.
- A family may have 12 siblings, 1,000 helpers, 100,000 visits, 100,000 shifts, 100,000 declines, including those that have passed, 5,000 changes of shares, and 10,000 schedules, of which 500 may run for over 31 days. A schedule may skip 1,000 days, a share is at most 1,000, and days that have over 10,000 gaps have to be asked for in parts. `GET /offers` counts everyone's gaps in those days toward that, and accepting has no such limit.
