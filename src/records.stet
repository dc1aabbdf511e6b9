// Reads all that a family has recorded, and turns it into the hours that the rules work on.
import sql { Row }
import server/db { Tx }
import server/http
import ./access { Sibling }
import ./agreement { Agreement }
import ./availability { Availability }
import ./calendar { Calendar }
import ./gaps { Gap, Search }
import ./horizon { Horizon }
import ./hours { Hours, Span }
import ./local_time { minute_of, moment_of, span_of }
import ./schedules { Kind, Schedule }
import ./shares
import ./timed_rows { has_minute_in, overlaps }

// For the routes that report on the records. Those aren't `query` routes, so that they give back
// their connection before they compute. The computing may run past `cpu`, but only if loading the
// records didn't, and at every quota that can take longer than the default.
pub const report_options = http.Options { slow: :finish, cpu: 2s }

pub data Named is Row { id: Int, name: Text }
pub data Stay is Row { member_id: Int, starts_at: Moment, ends_at: Moment }

// `siblings` are in the order of their ids, which gives each their position in the rules' lists.
pub type Records {
  pub readonly horizon: Horizon,
  pub readonly siblings: List<Named>,
  pub readonly agreement: Agreement,
  schedules: List<Schedule>,
  visits: List<Stay>,
  confirmed_shifts: List<Stay>,
}

pub fn load(me: Sibling, edit tx: Tx, take horizon: Horizon) -> Records {
  Records {
    horizon,
    siblings: tx.all<Named>("select * from {me.siblings()} order by id"),
    agreement: shares.load_agreement(me, edit tx),
    schedules: tx.all<Schedule>("select * from {me.schedules()}"),
    visits: tx.all<Stay>("select sibling_id as member_id, starts_at, ends_at from {me.visits()}"),
    confirmed_shifts: tx.all<Stay>(
      "select helper_id as member_id, starts_at, ends_at from {me.shifts()} where is_confirmed"
    ),
  }
}

pub fn Records.position_of(self, me: Sibling) -> Int {
  @siblings.find_where(sibling => sibling.id == me.id)
    else panic("the caller is one of her family's siblings")
}

// The result is only complete for the minutes of `period`.
pub fn Records.calendar(self, period: Span) -> Calendar {
  // A sibling's hours are those of their own visits, and the helpers' are those of the shifts.
  claim result.visits.size == @siblings.size
  claim every at, sibling in @siblings {
    every minute: Int {
      result.visits[at].has(minute)
        == any visit in @visits { visit.member_id == sibling.id and visit.has(minute) }
    }
  }

  claim every minute: Int {
    result.shifts.has(minute) == any shift in @confirmed_shifts { shift.has(minute) }
  }

  // A visit that touches another of the same sibling's makes no edge.
  claim every visits in result.visits { visits.is_joined() }

  Calendar {
    // Periods of need that follow or overlap each other are separate gaps, so they can go to
    // different siblings.
    need: Hours.cut_at_ends(@scheduled(:need, period)),
    day_center: Hours.of(@scheduled(:day_center, period)),
    shifts: Hours.of(@confirmed_shifts.map(shift => shift.span())),
    visits: @siblings.map(sibling => {
      Hours.of(@visits.filter(visit => visit.member_id == sibling.id).map(visit => visit.span()))
    }),
  }
}

pub spec fn Stay.has(self, minute: Int) -> Bool {
  @starts_at.seconds() < (minute + 1) * 60 <= @ends_at.seconds()
}

pub fn Stay.span(self) -> Span { span_of(@starts_at, @ends_at) }

fn Records.scheduled(self, kind: Kind, period: Span, sibling_id: Int? = none) -> List<Span> {
  var spans = List<Span>()
  for schedule in @schedules {
    if schedule.kind == kind and schedule.sibling_id == sibling_id {
      schedule.pattern.value.add_spans(edit spans, @horizon.local, period)
    }
  }

  spans
}

// ## What only the gaps depend on

// The records for the gaps in `window`. Declines are kept out of `family`, so no balance can depend
// on them.
pub type Outlook {
  pub readonly family: Records,
  pub readonly window: Span,
  declines: List<Stay>,
  unconfirmed_shifts: List<Stay>,
}

pub fn load_outlook(me: Sibling, edit tx: Tx, horizon: Horizon, window: Span) -> Outlook {
  family = load(me, edit tx, horizon)

  // A decline before the window moves a proposal, and so alters whose turn it is in the window.
  declines = tx.all<Stay>("""
    select sibling_id as member_id, starts_at, ends_at from {me.declines()}
    where {overlaps(horizon.now, moment_of(window.end))}
    """)

  unconfirmed_shifts = tx.all<Stay>("""
    select helper_id as member_id, starts_at, ends_at from {me.shifts()}
    where not is_confirmed and helper_id in (select id from {me.helpers()} where not is_removed)
      and {has_minute_in(window)}
    """)

  Outlook { family, window, declines, unconfirmed_shifts }
}

// Returns the gaps in the window, or fails if there are more than `most`.
pub fn Outlook.find_gaps(self, most: Int) -> List<Gap> {
  (period, now) = (@period(), minute_of(@family.horizon.now))
  search = Search { history_start: period.start, now, window: @window, most }
  gaps.find(@family.calendar(period), @availability(), @family.agreement, search)
}

// The minutes that the window's gaps and offers depend on.
fn Outlook.period(self) -> Span {
  Span { start: @family.horizon.first_minute(), end: @window.end }
}

// Returns each sibling's availability, which is complete from the present to the window's end.
fn Outlook.availability(self) -> List<Availability> {
  // Whatever her schedules say, nobody is available in a minute of one of her own declines.
  claim result.size == @family.siblings.size
  claim every at, sibling in @family.siblings {
    every minute: Int {
      if any decline in @declines { decline.member_id == sibling.id and decline.has(minute) } {
        not result[at].has(minute)
      }
    }
  }

  @family.siblings.map(
    sibling => Availability.of(
      @family.scheduled(:availability, @period(), sibling.id),
      @declines.filter(decline => decline.member_id == sibling.id).map(decline => decline.span()),
    )
  )
}

// Returns the hours that a helper could still confirm, which are complete for the window.
pub fn Outlook.booked(self) -> Hours { Hours.of(@unconfirmed_shifts.map(shift => shift.span())) }
