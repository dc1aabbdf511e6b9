// The routes by which a sibling lists what's proposed to her, and accepts it.
import error
import json { Json }
import server/db { Tx }
import server/http { Created }
import server/verbs { Verbs }
import ./acceptance_rule { Refusal }
import ./access { Sibling }
import ./gap_list { GapList, most_gaps, too_many_gaps }
import ./gaps { Gap }
import ./horizon { Days, Horizon }
import ./hours { Span }
import ./records { Outlook, report_options }
import ./stretches { SentStretches }
import ./visits { VisitView }

// Accepting does a report's work inside its transaction, where it can't be handed to another
// thread. That takes seconds for a family at every quota.
pub const longest_calculation = 20s

pub fn add_routes(edit router: http.Router<Text>) {
  router.with(report_options, group => group.read("GET /offers", list_offers))

  // Stretches that are two years apart can have a million gaps between them.
  router.with(http.Options { cpu: longest_calculation, memory: 512 << 20 }, group => {
    group.change("POST /offers/accept", accept)
  })
}

// ## Listing

// Offers are listed whole, since accepting a part of one changes later turns. A gap is inside one
// period of need, which ends by the day after it starts, so one more day on each side is enough.
fn list_offers(me: Sibling, request: http.Request, days: Days) -> GapList {
  (outlook, asked) = db.snapshot(tx => {
    horizon = Horizon.load(edit tx, me.own_family())
    window = gap_list.window_for(days, horizon)
    (records.load_outlook(me, edit tx, horizon, horizon.with_days_around(window)), window)
  })

  sibling = outlook.family.position_of(me)
  request.compute(() => {
    var found = gaps_that_reach(outlook, asked)
    found.retain(gap => gap.offers.first()?.sibling == sibling)
    gap_list.show(outlook, found)
  })
}

// Returns the outlook's gaps that have a minute in `asked`. Fails with 422 if there are too many.
fn gaps_that_reach(outlook: Outlook, asked: Span) -> List<Gap> {
  // The gaps of the days around `asked` don't count, so the search has to leave room for them.
  // Each gap has a minute of its own, so they can't outnumber those days' minutes.
  most_gaps_around = outlook.window.minutes() - asked.minutes()
  var found = outlook.find_gaps(most_gaps + most_gaps_around) catch _ { fail too_many_gaps() }
  found.retain(gap => gap.span.start < asked.end and asked.start < gap.span.end)
  if found.size > most_gaps { fail too_many_gaps() }
  found
}

// ## Accepting

data Accepted is Json { items: List<VisitView> }

// The proposals are worked out in the transaction that stores the visits. So if calls race, each is
// judged by what the others have left.
fn accept(me: Sibling, edit tx: Tx, sent: SentStretches) -> Created<Accepted> {
  claim before visits.store(_, _, stored, _) { judge(stretches: stored) returned none }

  horizon = Horizon.load(edit tx, me.own_family())
  stretches = sent.joined(horizon)
  window = Span { start: stretches[0].start, end: stretches[stretches.size - 1].end }
  outlook = records.load_outlook(me, edit tx, horizon, window)

  if judge(outlook, me, stretches) is some(refusal) {
    time = horizon.stamp(refusal.minute).sentence()
    fail if refusal.is_gap {
      error.conflict("the gap at {time} isn't proposed to you", code: "not_your_turn")
    } else {
      error.conflict("there's no gap at {time}", code: "not_a_gap")
    }
  }

  Created(Accepted { items: visits.store(me, edit tx, stretches, horizon.local) })
}

fn judge(outlook: Outlook, me: Sibling, stretches: [Span]) -> Refusal? {
  listed = outlook.find_gaps(outlook.window.minutes()) catch _ {
    panic("each gap has a minute of its own")
  }

  acceptance_rule.refusal(listed, outlook.family.position_of(me), stretches)
}
