// The route that lists the gaps, and the form in which they're shown. They're worked out afresh
// each time, so a correction shows at once.
import error
import json { Json }
import server/db
import server/http
import server/verbs { Verbs }
import ./access { Sibling }
import ./gaps { Gap }
import ./horizon { Days, Horizon }
import ./hours { Hours, Span }
import ./local_time { Stamp, minute_of }
import ./records { Outlook, Records, report_options }

pub fn add_routes(edit router: http.Router<Text>) {
  router.with(report_options, group => group.read("GET /gaps", list_gaps))
}

// The most gaps that the days of one request may have.
pub const most_gaps = 10_000

data OfferView { sibling_id: Int, name: Text, balance_minutes: Int }

data GapView {
  starts_at: Stamp,
  ends_at: Stamp,
  minutes: Int,
  booked_minutes: Int,
  proposed_sibling_id: Int?,
  offers: List<OfferView>,
  declined_by: List<Int>,
}

GapView is Json { writes_null = true }

pub data GapList is Json { items: List<GapView> }

fn list_gaps(me: Sibling, request: http.Request, days: Days) -> GapList {
  outlook = db.snapshot(tx => {
    horizon = Horizon.load(edit tx, me.own_family())
    records.load_outlook(me, edit tx, horizon, window_for(days, horizon))
  })

  request.compute(() => {
    found = outlook.find_gaps(most_gaps) catch _ { fail too_many_gaps() }
    show(outlook, found)
  })
}

// Gaps are listed for two weeks from today, unless other days are asked for.
pub fn window_for(days: Days, horizon: Horizon) -> Span {
  from = days.from else local_time.day_of(horizon.local, minute_of(horizon.now))
  horizon.check_day("from", from)
  to = days.to else min(local_time.days_after(from, 13), horizon.last_day)
  horizon.window(Days { from, to })
}

pub fn too_many_gaps() -> error.Error {
  error.new(422, "those days have over {most_gaps} gaps, so ask for fewer", code: "too_many_gaps")
}

pub fn show(outlook: Outlook, found: [Gap]) -> GapList {
  booked = outlook.booked()
  GapList { items: found.map(gap => view(outlook.family, gap, booked)) }
}

fn view(family: Records, gap: Gap, booked: Hours) -> GapView {
  claim result.starts_at.moment.seconds() == gap.span.start * 60
    and result.ends_at.moment.seconds() == gap.span.end * 60
    and result.minutes == gap.span.end - gap.span.start

  claim result.proposed_sibling_id == result.offers.first()?.sibling_id
  claim result.offers.size == gap.offers.size and every at, offer in gap.offers {
    family.siblings.get(offer.sibling)?.id == result.offers[at].sibling_id
      and result.offers[at].balance_minutes == offer.balance
  }

  claim result.booked_minutes
    == range_list(gap.span.start, gap.span.end).count(minute => booked.has(minute))
  claim result.declined_by.size == gap.declined_by.size and every at, sibling in gap.declined_by {
    family.siblings.get(sibling)?.id == result.declined_by[at]
  }

  offers = gap.offers.map(offer => {
    sibling = family.siblings[offer.sibling]
    OfferView { sibling_id: sibling.id, name: sibling.name, balance_minutes: offer.balance }
  })

  GapView {
    starts_at: family.horizon.stamp(gap.span.start),
    ends_at: family.horizon.stamp(gap.span.end),
    minutes: gap.span.minutes(),
    booked_minutes: booked.minutes_in(gap.span),
    proposed_sibling_id: offers.first()?.sibling_id,
    offers,
    declined_by: gap.declined_by.map(sibling => family.siblings[sibling].id),
  }
}
