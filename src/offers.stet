// The route by which a sibling accepts what's proposed to her.
import error
import json { Json }
import server/db { Tx }
import server/http { Created }
import server/verbs { Verbs }
import ./acceptance { Refusal }
import ./access { Sibling }
import ./answers { Answer }
import ./horizon
import ./hours { Span }
import ./records { Outlook }
import ./visits { VisitView }

// Accepting does a report's work inside its transaction, where it can't be handed to another
// thread. That takes seconds for a family at every quota.
pub const longest_calculation = 20s

pub fn add_routes(edit router: http.Router<Text>) {
  // Stretches that are two years apart can have a million gaps between them.
  router.with(http.Options { cpu: longest_calculation, memory: 512 << 20 }, group => {
    group.change("POST /offers/accept", accept)
  })
}

data Accepted is Json { items: List<VisitView> }

// The proposals are worked out in the transaction that stores the visits. So if calls race, each is
// judged by what the others have left.
fn accept(me: Sibling, edit tx: Tx, answer: Answer) -> Created<Accepted> {
  claim before visits.store(_, _, stored, _) { judge(stretches: stored) returned none }

  limits = horizon.load(edit tx, me.own_family())
  stretches = answer.stretches(limits)
  window = Span { start: stretches[0].start, end: stretches[stretches.size - 1].end }
  family = records.load(me, edit tx)
  outlook = records.load_outlook(me, edit tx, family, window)

  if judge(outlook, me.id, stretches) is some(refusal) {
    time = limits.stamp(refusal.minute).sentence()
    fail if refusal.is_gap {
      error.conflict("the gap at {time} isn't proposed to you", code: "not_your_turn")
    } else {
      error.conflict("there's no gap at {time}", code: "not_a_gap")
    }
  }

  Created(Accepted { items: visits.store(me, edit tx, stretches, limits.local) })
}

fn judge(outlook: Outlook, sibling_id: Int, stretches: [Span]) -> Refusal? {
  sibling = outlook.family.siblings.find_where(each => each.id == sibling_id)
    else panic("the caller is one of her family's siblings")
  listed = outlook.find_gaps(outlook.window.minutes()) catch _ {
    panic("each gap has a minute of its own")
  }

  acceptance.refusal(listed, sibling, stretches)
}
