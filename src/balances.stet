// The route that shows who is ahead or behind. Balances are worked out afresh each time, so a
// correction shows at once.
import error
import json { Json }
import time { Date }
import url
import server/db
import server/http
import server/verbs { Verbs }
import ./access { Sibling }
import ./horizon { Horizon }
import ./hours { Span }
import ./ledger { Ledger }
import ./local_time { Stamp, minute_of }
import ./records { Named, Records, report_options }

pub fn add_routes(edit router: http.Router<Text>) {
  router.with(report_options, group => group.read("GET /balances", show_balances))
}

type Standing = ahead | even | behind

data Balance {
  sibling_id: Int,
  name: Text,
  credited_minutes: Int,
  owed_minutes: Int,
  balance_minutes: Int,
  standing: Standing,
}

data Balances is Json {
  until: Stamp,
  needed_minutes: Int,
  day_center_minutes: Int,
  sibling_minutes: Int,
  helper_minutes: Int,
  uncovered_minutes: Int,
  siblings: List<Balance>,
}

data Through is http.Query { through: Date? = none }

// The lists take `from` and `to`, and ignoring those here would answer for the wrong period.
fn check_query_names(request: http.Request) {
  (_, query) = request.target().cut('?')
  for sent in url.parse_query(query else "") {
    if sent.name != "through" {
      fail error.with_field(
        error.bad_request("isn't known, as balances take only through"),
        sent.name,
      )
    }
  }
}

fn show_balances(me: Sibling, request: http.Request, query: Through) -> Balances {
  check_query_names(request)
  family = db.snapshot(tx => records.load(me, edit tx, Horizon.load(edit tx, me.own_family())))
  end = if query.through is some(day) {
    family.horizon.whole_day("through", day).end
  } else {
    minute_of(family.horizon.now)
  }

  request.compute(() => balances(family, Span { start: family.horizon.first_minute(), end }))
}

spec fn Balances.shows(self, totals: Ledger, siblings: [Named]) -> Bool {
  @day_center_minutes == totals.at_day_center
    and @sibling_minutes == totals.by_siblings
    and @helper_minutes == totals.by_helpers
    and @uncovered_minutes == totals.uncovered
    and @needed_minutes
      == @day_center_minutes + @sibling_minutes + @helper_minutes + @uncovered_minutes
    and @siblings.size == siblings.size
    and every at, shown in @siblings {
      shown.sibling_id == siblings[at].id
        and totals.credited.minutes.get(at) == shown.credited_minutes
        and totals.owed.minutes.get(at) == shown.owed_minutes
        and shown.balance_minutes == shown.credited_minutes - shown.owed_minutes
        and (shown.standing == :ahead) == (shown.credited_minutes > shown.owed_minutes)
        and (shown.standing == :behind) == (shown.credited_minutes < shown.owed_minutes)
    }
}

fn balances(family: Records, period: Span) -> Balances {
  claim if family.calendar(period) returns calendar {
    if ledger.add_up(calendar, family.agreement, period) returns added {
      result.shows(added, family.siblings)
    }
  }

  // Whatever one sibling is ahead, the others are behind.
  claim result.siblings.sum(shown => shown.balance_minutes) == 0

  totals = ledger.add_up(family.calendar(period), family.agreement, period)
  Balances {
    until: family.horizon.stamp(period.end),
    needed_minutes: totals.needed(),
    day_center_minutes: totals.at_day_center,
    sibling_minutes: totals.by_siblings,
    helper_minutes: totals.by_helpers,
    uncovered_minutes: totals.uncovered,
    siblings: List.filled_by(family.siblings.size, at => Balance {
      sibling_id: family.siblings[at].id,
      name: family.siblings[at].name,
      credited_minutes: totals.credited.minutes[at],
      owed_minutes: totals.owed.minutes[at],
      balance_minutes: totals.balance(at),
      standing: standing(totals.balance(at)),
    }),
  }
}

fn standing(balance: Int) -> Standing {
  if balance > 0 { :ahead } else if balance < 0 { :behind } else { :even }
}
