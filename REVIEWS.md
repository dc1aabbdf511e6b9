# Reviews

## 2027-01-07, at 84748bc

**No bug was found.**

### What was tried

All of it was through HTTP, on the built program and Postgres, apart from loading the largest family's rows.

- **A model written for this review**, which works a minute at a time. It agreed on gaps, offers, balances, acceptances and paged handovers for 714 random families, with declines, visits given back, removed helpers and changes of shares. They were in 14 time zones, around clocks that change at midnight, by half an hour or by two hours, and around the present minute.
- **Seven years of daily need in each of 598 time zones.** Thirteen names differ from an older zone database, all from late 2026 on. The program has the newer one (see 8 below).
- **Odd input:** NUL, half a surrogate pair and SQL in names, `24:00`, leap seconds, the years 0 and 9999, offsets of 23:59, bad cursors, huge ids, and the first and last days. None gave a 500.
- **Strangers:** no token, a replaced token, another family's sibling and helper, a second helper, another sibling and the operator. None reached what isn't theirs.
- **Repeats:** writes sent again with their `Idempotency-Key`, also after the record was deleted or the token replaced, and 20 at once. Each was done once.
- **Races:** 30 acceptances of one gap, acceptances through two copies of the server, 20 changes of one day's shares, 10 give-backs of one visit, and removing a helper while she's booked, confirms and gets a token.
- **Restarts:** the server was killed four times during 95 acceptances, which were retried with their keys. No visit was lost or doubled.
- **Size:** 9,996 gaps with 12 offers each and the longest names, 500 schedules that each skip 1,000 days, and a family at nearly every quota. All were answered.
- README.md's example.

### For the owner to decide

Each was seen, and could hurt a user. All but 8 and 9 follow README.md or NOTES.md, so none is counted as a bug. The families are Ann, Ben and Cat, in UTC.

1. **A helper can't tell "nobody is coming" from "wait for another helper".** Rosa's shift ends at 17:00, when Mira's confirmed one starts. Ann sees Mira in `hands_over_to`, and Rosa sees `[]`, so she may leave before Mira arrives. This is NOTES.md's first open question.
2. **A sibling can say that she can't come, and still count as coming.** Ann has a visit from 08:00 to 20:00, and then declines that whole week as a holiday. She gets 201 with no warning, and the day has no gap, so nobody else is asked. It's the same if she recorded the visit twice and gives one back. Leaving visits alone was asked for. Should the reply name those that remain?
3. **Accepting just what `GET /offers` lists can split a night.** The need is 20:00 to 08:00 daily, and everyone is always available. Ann asks for one day's offers, and gets 20:00 to midnight, with no sign that the gap goes on. She accepts it. Midnight to 08:00 then goes to Ben, and each of the next three nights goes to a different sibling than before. The default two weeks end at midnight too. Should a gap show that it was cut short?
4. **Deleting a schedule erases the credit that was earned under it.** After four weeks, Ann and Ben are each 1,120 minutes ahead. Cat changes the need's start from 08:00 to 10:00, and Ann is 1,120 behind. Cat deletes the schedule, and all three are at 0. It's accepted that siblings may correct the past, but these are also the obvious ways to say that Dad's routine has changed, and nothing warns or keeps the old schedule.
5. **A repeated confirmation names somebody who isn't coming.** Rosa confirms with a key, and takes over from Ben. He gives his visit back. Her repeat still names Ben, while `GET /my/shifts` has `[]`. This is NOTES.md's second open question.
6. **A removed helper's worked shift stays a gap for good** if she hadn't confirmed it. Yesterday's 840 minutes were listed as uncovered, and she can't be given a token again. This is already accepted.
7. **A sibling whose share is 0 can be asked first.** With shares of 1, 1 and 0, Ben unavailable and one visit by Ann, Cat was proposed for 3 of the next 12 days. This is already accepted.
8. **The time zone rules are built into the program** (version 2026f), and README.md doesn't say so. If a country changes its clocks, its families' schedules are off, with no error, until the program is rebuilt with newer rules.
9. **A query's unknown names are ignored,** though a body's get a 400. `GET /balances?to=2027-01-10`, where `through` was meant, answers with the balances until now. Only `until` shows it.

Two figures in README.md's Limits were too low, on input that no real family would have. The owner accepted the first, so may want to look again:

- **Rounding.** It gave five minutes for ten sets of shares, and 150 for 300. On each day d, set the shares to 1000 − d, 1 and 1000 − d, and have Ann cover one minute. Ben owes 10 minutes after ten days and 300 after 300, where under 0.2 is exact. That's still within rule 7.
- **Accepting.** It gave up to two seconds. The release build took 4.4 to judge two stretches that were two years apart, for a family of 12 with 9,988 overlapping schedules of need, 5,000 changes of shares, and nearly 100,000 each of visits, shifts and declines.
