# Notes

## Rules that must always hold

1. Every minute in which Dad needs company and has none is listed as a gap, and no other minute is.
2. A gap is offered first to the available sibling who is furthest behind, and rounding to whole minutes never decides who that is.
3. Nobody is offered a minute that she isn't available for, or has declined. Declining never changes which minutes are gaps, or what `GET /balances` says.
4. An offer shows the balance that its sibling would have at the start of the gap, if every earlier proposal were recorded as a visit.
5. Accepting never takes a minute that's already covered or isn't proposed to the caller, even when calls race.
6. Accepting whole gaps, or offers just as `GET /offers` lists them, changes no other gap's times or offers.
7. Overlapping visits split their credit, so the siblings' credited minutes equal the needed minutes that they covered. Their balances add up to exactly 0.
8. A sibling's credited minutes are less than a minute from exact for each different group that she visited in. Her owed minutes are less than a minute from exact for each different set of shares that gives a part to her and to somebody else. With no such group or set, they're exact.
9. Changing the shares never alters what was owed before the change.
10. Editing or deleting a schedule never changes a past balance without `correct_past=true`.
11. A handover never names anyone who isn't recorded as being with Dad in that minute. For a repeated write, that's as of its first reply.
12. A helper sees and confirms only her own shifts, and nothing that she's sent depends on another helper's. The one exception is that shifts from before ids were random keep their counted ids.
13. No family sees or changes another's records.

## Other rules

### Schedules

- A time that the clocks skip means the moment when they jump, and one that they repeat means the first.
- A schedule lists no weekday or skipped day twice.
- Adding a schedule that starts in the past, or deleting a visit or a shift, changes past balances and needs no `correct_past`.
- What's past for a schedule is its own minutes before the one in which the call began, even if another schedule has them too. The refusal for changing those comes after any 400 or 404, and before `over_quota`. A `correct_past` that isn't `true` or `false` gets a 400.

### Shares

- Any one sibling can change the shares, and the change records who did.
- A change starts at the family's midnight, or at the next whole minute if it's for today. In a day's last minute it's refused, and has to be set for the next day. It replaces another for the same day only if that one is still to start.

### Credit and what's owed

- A planned visit closes its gap at once, and earns its credit as it passes. If it doesn't happen, its sibling has to delete it.
- A sibling earns full credit while a helper is there too, but none in day center hours.
- Siblings who are there together split those minutes equally. A sibling's own overlapping visits count once.
- A minute that a sibling covered is owed by the shares that held in that minute.
- Minutes are whole. All the minutes with the same shares, or the same visitors, are added up before they're divided. Going down the family's list, the running total of the parts is rounded to the nearest minute, and a half is rounded up. Shares of 1 and 1 are a different set from 2 and 2.

### Where gaps end

- A gap ends wherever one day's period of need ends, even if another period carries on. The exception is a period that lies wholly inside a longer one, which cuts nothing. A period that starts during another makes no cut at its start, and neither does midnight. Overlapping need counts once.
- A gap also ends where the shares change, and at the present. From the present on, it ends where those who are available change, or its `declined_by` does.
- `GET /gaps` cuts a gap at the edges of the days asked for. The part that's listed keeps the offers and balances of the whole gap, but its `booked_minutes` counts only that part, and accepting it leaves the rest to be offered afresh.
- `GET /offers` lists each gap that has a minute in those days whole, unless the end of the last day that can be planned cuts it.

### Whose turn it is

- Who is furthest behind is judged at each gap's start, supposing that planned visits happen and that earlier proposals are taken. Each of those counts as a visit would, in its sibling's credit and in what everyone owes.
- Of siblings who are equally far behind before rounding, the one with the larger share is asked first, and then the one listed first.
- A gap that has passed, or that nobody is available for, is listed with no proposal, and counts for nothing in later turns.
- A gap's `declined_by` has those whose schedules make them available for it but who have declined it, in the family's order. It's empty once the gap has passed.

### Accepting, declining and giving back

- The stretches of an acceptance or a decline are joined where they touch or overlap. Each has to pass a new visit's checks, as sent and once joined, and gets the same 400. Minutes before the present one are then dropped, and a joined stretch with none left gets the 409 `passed`, ahead of any other 409.
- An acceptance is judged by the proposals as they stood just before it. It's refused for its earliest minute that isn't proposed to the caller, ahead of `over_quota`. The message has that minute by the family's clocks.
- A decline overrides its sibling's schedules, even those that she adds later, but she may still record a visit in its minutes. Declines from different calls are stored apart, so a minute stays declined until each that has it is withdrawn.
- A visit that's given back gets one decline, however long it is. It's deleted if it has no minutes left, and gets `passed` if it has ended. At the quota of declines it's refused, and the visit stays.

### Helpers and shifts

- A shift covers nothing until its helper confirms it, which she can also do afterward.
- A gap's `booked_minutes` counts each minute once that's in an unconfirmed shift of a helper who hasn't been removed, even if it has passed.
- Removing a helper ends her token, and drops the time that she hasn't worked yet.
- A new shift's id is a random number of 15 digits.

### Handovers

- A shift's `takes_over_from` is for the minute before it starts, and its `hands_over_to` is for the minute that begins at its `ends_at`. They count the day center in its hours, a sibling in her visits, and a helper in her confirmed shifts, even one who has since been removed. Need makes no difference, and nor do the days or the page that are asked for.
- A handover has the day center first, then siblings in the family's order, then helpers in the order that they were added. Each is there once, though two people may have the same name. The shift's own helper is left out.
- Handovers follow the records as they stand, for past shifts too.

### Lists and repeated writes

- Visits, declines and shifts are listed by their start, and then by id.
- The two weeks of gaps or offers start on the day `from`, or else today.
- A write that's repeated with its `Idempotency-Key` gets its first reply, so that can show a visit that has since been deleted.

### Sizes and quotas

- A visit or a shift that's already stored counts however long it is, and can be listed, confirmed and deleted. If a new one is too long and its `starts_at` is refused as well, the 400 names `starts_at`.
- A name has 1 to 100 characters, a share is at most 1,000, and a schedule may skip 1,000 days.
- A family may have 1,000 helpers, 100,000 visits, 100,000 shifts, 100,000 declines, including those that have passed, 5,000 changes of shares, and 10,000 schedules, of which 500 may run for over 31 days. A write that would exceed one of those gets the 409 `over_quota`.
- Days that have over 10,000 gaps get the 422 `too_many_gaps`, and have to be asked for in parts. `GET /offers` counts everyone's gaps in those days toward that, and accepting has no such limit.
