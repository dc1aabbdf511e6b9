# Notes

## Open questions

- **What is a share a share of?** Here it's the needed time that the day center and the helpers leave to the siblings, whether or not one of them came. So a gap that nobody fills puts everyone behind. The other reading divides only the time that siblings did cover.
- **Does "before the change" mean before it takes effect, or before it's recorded?** Both hold here, because a change can't be backdated. The price is that a family can't enter the changes that it made before it joined.
- **Does a sibling earn credit while a helper is there too?** Here they do, in full, since they covered needed minutes. They earn none during day center hours, when Dad isn't at home.
- **Furthest behind as of when?** Here it's as of the start of each gap, supposing that planned visits happen and that the earlier proposals are taken. Going by today's balances would hand every gap to the same sibling.
- **Is rule 7 close enough?** Rounding doesn't grow with time, but it can with each different set of shares: ten of them can put what a sibling owes five minutes from exact, and 300 can put it 150 minutes away. Shares of 1 and 1 count as a different set from 2 and 2. A bound that doesn't grow would need another way of rounding, which would move balances that families have already seen.
- **Should one sibling be able to rewrite past need?** Here any of them can, and nothing records who did. Lengthening a daily need from three hours to six doubles what everyone owed for all of its past days. The alternative is to date such changes, as shares are.
- **What about a shift that a helper worked, but hadn't confirmed when she was removed?** Here nobody can confirm it any more, so it stays a gap that the siblings owe. The alternative is to let a sibling confirm a removed helper's shifts.
- **Should a sibling be able to act as a helper?** Here siblings issue her token, so any of them can issue another and confirm her shifts with it. Her own then stops working. The alternative is to have the operator issue it.
- **How long may a visit or a shift be?** Here there's no limit, so a visit that ends in the wrong year hides a year of gaps until it's deleted. A limit would also refuse a sibling who moves in.
- **Should a gap have a longest length?** Here a day and a night of need that overlap make one period that never ends. If the siblings are always available, all of it is offered to one of them. The alternative is to cut gaps at each midnight.
- **May ids show how many records there are?** Apart from new shifts' ids, they come from counters that all families share. So a family can count the visits that others add, and a helper who has shifts from before their ids were random can count those booked between them, which is an exception to rule 5. Renumbering would break the ids that clients hold.
- **Should callers have a rate limit?** Here they have none. Each write that has an `Idempotency-Key` keeps a row for a day, so any member can add hundreds a second. A family at every quota that floods the reports delays others by seconds, and can make the server use nearly 3 GB.

## Rules that must always hold

1. Every minute in which Dad needs company and has none is listed as a gap, and no other minute is.
2. A gap is offered first to the available sibling who is furthest behind, and never to one who isn't available.
3. Changing the shares never alters what was owed before the change.
4. Overlapping visits split their credit, so the siblings' credited minutes equal the needed minutes that they covered.
5. A helper sees and confirms only her own shifts, and nothing that she's sent depends on another helper's.
6. No family sees or changes another's records.
7. A sibling's credited minutes are less than a minute from exact for each different group that they visited in. Their owed minutes are less than a minute from exact for each different set of shares that gives a part to them and to somebody else. With no such group or set, they're exact.

## Other rules

- A family's siblings are fixed when it's added. One who isn't taking part yet, or any more, has a share of 0.
- Any one sibling can change the shares, and the change records who did.
- A change of shares starts at the family's midnight, or at the next whole minute if it's for today. In a day's last minute it's refused, and has to be set for the next day. It replaces one that's still to start on the same day.
- Siblings who are there together split those minutes equally. A sibling's own overlapping visits count once.
- Minutes are whole. All the minutes with the same shares, or the same visitors, are added up before they're divided. Going down the family's list, the running total of the parts is rounded to the nearest minute, and a half is rounded up.
- A planned visit closes its gap at once, and earns its credit as it passes. If it doesn't happen, its sibling has to delete it.
- Editing or deleting a schedule, a visit or a shift is a correction, and changes past balances too. To stop a schedule from now on, give it a `last_day`. Its `kind` can't be changed.
- A shift covers nothing until its helper confirms it, which she can also do afterward.
- A new shift's id is a random number of 15 digits. Shifts are listed by their start, and then by id.
- Removing a helper ends her token, and drops the time that she hasn't worked yet.
- A gap ends where a period of need ends, the shares change, or a sibling becomes or stops being available. Periods of need that overlap count as one. A gap is also cut at the present, and at the edges of the days asked for. One that's cut at those edges keeps the offers and balances of the whole gap.
- A gap that has passed, or that nobody is available for, is listed with no proposal.
- Of siblings who are equally far behind, the one with the larger share is asked first, and then the one listed first. A sibling whose share is 0 is still asked if they're available.
- Nothing is sent to anyone, and an offer isn't stored. A sibling declines one by changing their availability.
- In a schedule, a time that the clocks skip means the moment when they jump, and one that they repeat means the first.
- Days run from five years before the family joined to two years after today. A schedule may go on past that.
- A family may have 12 siblings, 1,000 helpers, 100,000 visits, 100,000 shifts, 5,000 changes of shares, and 10,000 schedules, of which 500 may run for over 31 days. A schedule may skip 1,000 days, a share is at most 1,000, and days that have over 10,000 gaps have to be asked for in parts.
