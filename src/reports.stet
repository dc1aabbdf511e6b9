// The routes that work something out from a family's records. Nothing that they work out is stored,
// so a correction shows at once.
import error
import json { Json }
import time { Date }
import url
import server/db
import server/http
import server/verbs { Verbs }
import ./access { Sibling }
import ./gaps { Gap }
import ./horizon { Days, Horizon }
import ./hours { Hours, Span }
import ./ledger { Ledger }
import ./local_time { Stamp, minute_of }
import ./records { Named, Outlook, Records }

// These aren't `query` routes, so that they give back their connection before they compute.
pub fn add_routes(edit router: http.Router<Text>) {
  // The computing may run past `cpu`, but only if loading the records didn't. At every quota, that
  // can take longer than the default.
  router.with(http.Options { slow: :finish, cpu: 2s }, group => {
    group.read("GET /balances", show_balances)
    group.read("GET /gaps", list_gaps)
    group.read("GET /offers", list_offers)
  })
}

// ## Balances

type Standing = ahead | even | behind

data Balance {
  sibling_id: Int,
  name: Text,
  credited_minutes: Int,
  owed_minutes: Int,
  balance_minutes: Int,
  standing: Standing,
}

data Balances is Json {
  until: Stamp,
  needed_minutes: Int,
  day_center_minutes: Int,
  sibling_minutes: Int,
  helper_minutes: Int,
  uncovered_minutes: Int,
  siblings: List<Balance>,
}

data Through is http.Query { through: Date? = none }

// The lists take `from` and `to`, and ignoring those here would answer for the wrong period.
fn check_query_names(request: http.Request) {
  (_, query) = request.target().cut('?')
  for sent in url.parse_query(query else "") {
    if sent.name != "through" {
      fail error.with_field(
        error.bad_request("isn't known, as balances take only through"),
        sent.name,
      )
    }
  }
}

fn show_balances(me: Sibling, request: http.Request, query: Through) -> Balances {
  check_query_names(request)
  family = db.snapshot(tx => records.load(me, edit tx))
  end = if query.through is some(day) {
    family.limits.whole_day("through", day).end
  } else {
    minute_of(family.limits.now)
  }

  request.compute(() => balances(family, Span { start: family.limits.first_minute(), end }))
}

spec fn Balances.shows(self, totals: Ledger, siblings: [Named]) -> Bool {
  @day_center_minutes == totals.at_day_center
    and @sibling_minutes == totals.by_siblings
    and @helper_minutes == totals.by_helpers
    and @uncovered_minutes == totals.uncovered
    and @needed_minutes
      == @day_center_minutes + @sibling_minutes + @helper_minutes + @uncovered_minutes
    and @siblings.size == siblings.size
    and every at, shown in @siblings {
      shown.sibling_id == siblings[at].id
        and totals.credited.minutes.get(at) == shown.credited_minutes
        and totals.owed.minutes.get(at) == shown.owed_minutes
        and shown.balance_minutes == shown.credited_minutes - shown.owed_minutes
        and (shown.standing == :ahead) == (shown.credited_minutes > shown.owed_minutes)
        and (shown.standing == :behind) == (shown.credited_minutes < shown.owed_minutes)
    }
}

fn balances(family: Records, period: Span) -> Balances {
  claim if family.calendar(period) returns calendar {
    if ledger.add_up(calendar, family.agreement, period) returns added {
      result.shows(added, family.siblings)
    }
  }

  // Whatever one sibling is ahead, the others are behind.
  claim result.siblings.sum(shown => shown.balance_minutes) == 0

  totals = ledger.add_up(family.calendar(period), family.agreement, period)
  Balances {
    until: family.limits.stamp(period.end),
    needed_minutes: totals.needed(),
    day_center_minutes: totals.at_day_center,
    sibling_minutes: totals.by_siblings,
    helper_minutes: totals.by_helpers,
    uncovered_minutes: totals.uncovered,
    siblings: List.filled_by(family.siblings.size, at => Balance {
      sibling_id: family.siblings[at].id,
      name: family.siblings[at].name,
      credited_minutes: totals.credited.minutes[at],
      owed_minutes: totals.owed.minutes[at],
      balance_minutes: totals.balance(at),
      standing: standing(totals.balance(at)),
    }),
  }
}

fn standing(balance: Int) -> Standing {
  if balance > 0 { :ahead } else if balance < 0 { :behind } else { :even }
}

// ## Gaps

const most_gaps = 10_000

data OfferView { sibling_id: Int, name: Text, balance_minutes: Int }

data GapView {
  starts_at: Stamp,
  ends_at: Stamp,
  minutes: Int,
  booked_minutes: Int,
  proposed_sibling_id: Int?,
  offers: List<OfferView>,
  declined_by: List<Int>,
}

GapView is Json { writes_null = true }

data GapList is Json { items: List<GapView> }

fn list_gaps(me: Sibling, request: http.Request, days: Days) -> GapList {
  outlook = db.snapshot(tx => {
    family = records.load(me, edit tx)
    window = window_for(days, family.limits)
    records.load_outlook(me, edit tx, family, window)
  })

  request.compute(() => find_gaps(outlook, outlook.window))
}

// Offers are listed whole, since accepting a part of one changes later turns. A gap is inside one
// period of need, which ends by the day after it starts, so one more day on each side is enough.
fn list_offers(me: Sibling, request: http.Request, days: Days) -> GapList {
  (outlook, asked) = db.snapshot(tx => {
    family = records.load(me, edit tx)
    window = window_for(days, family.limits)
    wider = family.limits.with_days_around(window)
    (records.load_outlook(me, edit tx, family, wider), window)
  })

  var listed = request.compute(() => find_gaps(outlook, asked))
  listed.items.retain(gap => gap.proposed_sibling_id == me.id)
  listed
}

// Gaps are listed for two weeks from today, unless other days are asked for.
fn window_for(days: Days, limits: Horizon) -> Span {
  from = days.from else local_time.day_of(limits.local, minute_of(limits.now))
  limits.check_day("from", from)
  to = days.to else min(local_time.days_after(from, 13), limits.last_day)
  limits.window(Days { from, to })
}

// Lists the outlook's gaps that have a minute in `asked`. Only those count toward the limit.
fn find_gaps(outlook: Outlook, asked: Span) -> GapList {
  most_others = outlook.window.minutes() - asked.minutes()
  var found = outlook.find_gaps(most_gaps + most_others) catch _ { fail too_many_gaps() }
  found.retain(gap => gap.span.start < asked.end and asked.start < gap.span.end)
  if found.size > most_gaps { fail too_many_gaps() }

  booked = outlook.booked()
  GapList { items: found.map(gap => view(outlook.family, gap, booked)) }
}

fn too_many_gaps() -> error.Error {
  error.new(422, "those days have over {most_gaps} gaps, so ask for fewer", code: "too_many_gaps")
}

fn view(family: Records, gap: Gap, booked: Hours) -> GapView {
  claim result.starts_at.moment.seconds() == gap.span.start * 60
    and result.ends_at.moment.seconds() == gap.span.end * 60
    and result.minutes == gap.span.end - gap.span.start

  claim result.proposed_sibling_id == result.offers.first()?.sibling_id
  claim result.offers.size == gap.offers.size and every at, offer in gap.offers {
    family.siblings.get(offer.sibling)?.id == result.offers[at].sibling_id
      and result.offers[at].balance_minutes == offer.balance
  }

  claim result.booked_minutes
    == range_list(gap.span.start, gap.span.end).count(minute => booked.has(minute))
  claim result.declined_by.size == gap.declined_by.size and every at, sibling in gap.declined_by {
    family.siblings.get(sibling)?.id == result.declined_by[at]
  }

  offers = gap.offers.map(offer => {
    sibling = family.siblings[offer.sibling]
    OfferView { sibling_id: sibling.id, name: sibling.name, balance_minutes: offer.balance }
  })

  GapView {
    starts_at: family.limits.stamp(gap.span.start),
    ends_at: family.limits.stamp(gap.span.end),
    minutes: gap.span.minutes(),
    booked_minutes: booked.minutes_in(gap.span),
    proposed_sibling_id: offers.first()?.sibling_id,
    offers,
    declined_by: gap.declined_by.map(sibling => family.siblings[sibling].id),
  }
}
