# Reviews

## 2027-01-07, at 84748bc

**No bug was found.**

### What was tried

All of it was through HTTP, on the built program and Postgres, apart from loading the largest family's rows.

- **A model written for this review**, which works a minute at a time. It agreed on gaps, offers, balances, acceptances and paged handovers for 714 random families, with declines, visits given back, removed helpers and changes of shares. They were in 14 time zones, around clocks that change at midnight, by half an hour or by two hours, and around the present minute.
- **Seven years of daily need in each of 598 time zones.** Thirteen names differ from an older zone database, all from late 2026 on. The program has the newer one (see 8 below).
- **Odd input:** NUL, half a surrogate pair and SQL in names, `24:00`, leap seconds, the years 0 and 9999, offsets of 23:59, bad cursors, huge ids, and the first and last days. None gave a 500.
- **Strangers:** no token, a replaced token, another family's sibling and helper, a second helper, another sibling and the operator. None reached what isn't theirs.
- **Repeats:** writes sent again with their `Idempotency-Key`, also after the record was deleted or the token replaced, and 20 at once. Each was done once.
- **Races:** 30 acceptances of one gap, acceptances through two copies of the server, 20 changes of one day's shares, 10 give-backs of one visit, and removing a helper while she's booked, confirms and gets a token.
- **Restarts:** the server was killed four times during 95 acceptances, which were retried with their keys. No visit was lost or doubled.
- **Size:** 9,996 gaps with 12 offers each and the longest names, 500 schedules that each skip 1,000 days, and a family at nearly every quota. All were answered.
- README.md's example.

### For the owner to decide

Each was seen, and could hurt a user. All but 8 and 9 follow README.md or NOTES.md, so none is counted as a bug. The families are Ann, Ben and Cat, in UTC.

1. **A helper can't tell "nobody is coming" from "wait for another helper".** Rosa's shift ends at 17:00, when Mira's confirmed one starts. Ann sees Mira in `hands_over_to`, and Rosa sees `[]`, so she may leave before Mira arrives. This is NOTES.md's first open question.
2. **A sibling can say that she can't come, and still count as coming.** Ann has a visit from 08:00 to 20:00, and then declines that whole week as a holiday. She gets 201 with no warning, and the day has no gap, so nobody else is asked. It's the same if she recorded the visit twice and gives one back. Leaving visits alone was asked for. Should the reply name those that remain?
3. **Accepting just what `GET /offers` lists can split a night.** The need is 20:00 to 08:00 daily, and everyone is always available. Ann asks for one day's offers, and gets 20:00 to midnight, with no sign that the gap goes on. She accepts it. Midnight to 08:00 then goes to Ben, and each of the next three nights goes to a different sibling than before. The default two weeks end at midnight too. Should a gap show that it was cut short?
4. **Deleting a schedule erases the credit that was earned under it.** After four weeks, Ann and Ben are each 1,120 minutes ahead. Cat changes the need's start from 08:00 to 10:00, and Ann is 1,120 behind. Cat deletes the schedule, and all three are at 0. It's accepted that siblings may correct the past, but these are also the obvious ways to say that Dad's routine has changed, and nothing warns or keeps the old schedule.
5. **A repeated confirmation names somebody who isn't coming.** Rosa confirms with a key, and takes over from Ben. He gives his visit back. Her repeat still names Ben, while `GET /my/shifts` has `[]`. This is NOTES.md's second open question.
6. **A removed helper's worked shift stays a gap for good** if she hadn't confirmed it. Yesterday's 840 minutes were listed as uncovered, and she can't be given a token again. This is already accepted.
7. **A sibling whose share is 0 can be asked first.** With shares of 1, 1 and 0, Ben unavailable and one visit by Ann, Cat was proposed for 3 of the next 12 days. This is already accepted.
8. **The time zone rules are built into the program** (version 2026f), and README.md doesn't say so. If a country changes its clocks, its families' schedules are off, with no error, until the program is rebuilt with newer rules.
9. **A query's unknown names are ignored,** though a body's get a 400. `GET /balances?to=2027-01-10`, where `through` was meant, answers with the balances until now. Only `until` shows it.

Two figures in README.md's Limits were too low, on input that no real family would have. The owner accepted the first, so may want to look again:

- **Rounding.** It gave five minutes for ten sets of shares, and 150 for 300. On each day d, set the shares to 1000 − d, 1 and 1000 − d, and have Ann cover one minute. Ben owes 10 minutes after ten days and 300 after 300, where under 0.2 is exact. That's still within rule 7.
- **Accepting.** It gave up to two seconds. The release build took 4.4 to judge two stretches that were two years apart, for a family of 12 with 9,988 overlapping schedules of need, 5,000 changes of shares, and nearly 100,000 each of visits, shifts and declines.

## 2027-01-07, second review, at e2d581e

**No bug was found.** Point 10 comes closest.

### What was tried

This looked where the first review didn't. It was through HTTP, on the built program and Postgres, apart from loading large families' rows.

- **Time passing,** by replacing the `now()` that the routes read. Three families in London, Santiago and Lord Howe each lived through three years of accepting, giving back and changing shares. No past day's balances ever changed. Shares were also set in an hour that repeats, at a midnight that's skipped, on a leap day, and a microsecond either side of 23:59.
- **A failing database.** Its connections were cut 643 times during 900 writes, some just as they committed. The 750 that were retried with a key were each done once, and none without a key was doubled. The failures were 503s, apart from one 500, whose retry worked. The server also recovered by itself from an outage.
- **Upgrades** from 8a45504 and 997da1f, with the old copy still running. Old records, cursors and keys all worked. A booking from before the upgrade that's repeated with its key has no handovers, since it gets its first reply.
- **Many families at once.** Up to 100 wrote together, and one with over 90,000 visits accepted while 20 others wrote. No call failed.
- **Other shapes of the largest family:** 10,000 schedules that are all need, all day center or all one sibling's availability, with nearly 100,000 visits, and removing a helper who has as many shifts. All were answered. The slowest took 5.5 seconds, in `stet build`'s program.
- **Input that's nearly right:** misspelled and doubled fields, somebody else's `sibling_id`, fractions as shares, times with no offset, and offsets in place of time zones. Each got a 400.
- **Smaller things:** adding and clearing a schedule's optional fields, paging through ties while deleting each page's last row, and two siblings using one key.

### For the owner to decide

Each was seen, and could hurt a user. None breaks README.md or NOTES.md, so none is counted as a bug. The families are Ann, Ben and Cat, in UTC, with equal shares, always available, and 12 hours of need a day.

10. **Offers can swap between siblings from one minute to the next, though nobody has done anything.** In a new family, the next 14 days go to Ann, Ben, Cat, Ann and so on. Today's gap begins, and Ann hasn't accepted it. A minute later, all nine of Ben's and Cat's days have swapped, and a minute after that they've swapped back. That happened 480 times in the 12 hours. On the real clock, Ben was shown tomorrow at 07:42, and accepting it got `not_your_turn` at 07:43, 201 at 07:44 and 07:45, and `not_your_turn` at 07:46. Ben and Cat have the same records, but at 07:43 their offers show −239 and −240. That's just what NOTES.md's rounding and rule 9 ask for, but the bound on rounding was accepted as a matter of minutes, and here it moves whole days. Should rounding be able to decide whose turn it is?
11. **A sibling who never answers ends up holding nearly every offer.** Each morning, Ann and Ben accept all that `GET /offers` lists, and Cat neither accepts nor declines. She falls further behind, so more is proposed to her. After 55 days, 32 had gone uncovered, and all 12 open days of the next two weeks were hers. Ann's and Ben's offers were empty, and Ann got `not_your_turn` for a gap that began in an hour. They can see it in `GET /gaps` and record a visit, but nobody can decline for Cat. Should an offer pass on as its gap comes near?
12. **One sibling's change of shares can silently undo another's.** Cat sets 1, 1 and 0 from 1 March, for her baby. Ben then sets 2, 1 and 2 from 1 February, for his new job. He gets 200, with no sign that on 1 March he goes from a fifth to a half. If he sends his for 1 March instead, Cat's is replaced, her share is 2 again, and `GET /shares` has no trace of hers. Should the reply name the changes that it replaces, or that will replace it?
13. **A helper can't take back a confirmation.** Rosa confirms tomorrow's 12 hours, and falls ill. She can't cancel, decline or unconfirm the shift, so the day has no gap until she reaches a sibling some other way.
14. **Ending a schedule as NOTES.md advises can rewrite its past.** The need is on weekends only. After four weeks, Ann sends `PUT` with its kind, first day and times, and a `last_day`. With `weekdays` left out it becomes daily, and past uncovered minutes go from 0 to 14,400. `skipped_days` is cleared in the same way. Sending back just what `GET` gave is refused, for its `id`. This is a further way into point 4.
15. **`GET /healthz` says `ok` while the database can't be reached,** when `GET /gaps` gets 503. An operator who watches it won't learn of the outage. README.md doesn't mention the route.
