// The routes for helpers' shifts. A sibling books one, and it counts once its helper confirms it.
import clock
import error
import json { Json }
import sql { Row }
import zone { Zone }
import server/db { Page, Tx }
import server/http { Created }
import server/row
import server/row_ids { Id }
import server/verbs { Verbs }
import ./access { Families, Helper, Shifts, Sibling, Sources }
import ./checks { check_quota }
import ./handovers { Companion, Roster }
import ./horizon { Days, Horizon, Times }
import ./hours { Span }
import ./local_time { Stamp, span_of, stamp }
import ./timed_rows { Paging }

pub fn add_routes(edit router: http.Router<Text>) {
  // At every quota, handovers load about as many records as a report does.
  router.with(http.Options { cpu: 10s }, group => {
    // If 1,000 helpers with long names are all there at once, a page is 250 MB.
    group.with(http.Options { memory: 1 << 30 }, large => large.read("GET /shifts", list_shifts))
    group.change("POST /shifts", book_shift)

    group.read("GET /my/shifts", list_own_shifts)
    group.change("POST /my/shifts/:id/confirm", confirm_shift)
  })

  router.change("DELETE /shifts/:id", cancel_shift)
}

data Shift is Row {
  id: Id<Shifts>,
  helper_id: Int,
  starts_at: Moment,
  ends_at: Moment,
  is_confirmed: Bool,
}

data ShiftView is Json {
  id: Id<Shifts>,
  helper_id: Int,
  starts_at: Stamp,
  ends_at: Stamp,
  is_confirmed: Bool,
  takes_over_from: List<Companion>,
  hands_over_to: List<Companion>,
}

// The lists' only text is members' names. A member is never deleted, so a repeat may show them.
ShiftView is row_ids.Searchable {
  skip takes_over_from
  skip hands_over_to
}

fn Shift.span(self) -> Span { span_of(@starts_at, @ends_at) }

fn Shift.view(self, local: Zone, roster: Roster) -> ShiftView {
  claim roster.is_listed(
    result.takes_over_from,
    (@starts_at.seconds() - 60).floor_div(60),
    @helper_id,
  )
  claim roster.is_listed(result.hands_over_to, @ends_at.seconds().floor_div(60), @helper_id)

  ShiftView {
    id: @id,
    helper_id: @helper_id,
    starts_at: stamp(local, @starts_at),
    ends_at: stamp(local, @ends_at),
    is_confirmed: @is_confirmed,
    takes_over_from: roster.companions(@span().start - 1, @helper_id),
    hands_over_to: roster.companions(@span().end, @helper_id),
  }
}

fn show(edit tx: Tx, shift: Shift, sources: Sources, local: Zone) -> ShiftView {
  shift.view(local, handovers.load(edit tx, sources, local, shift.span()).roster())
}

// A page can span years of records, so this gives back its connection before it computes.
fn page_of(
  request: http.Request,
  family: sql.Rows<Families>,
  shifts: sql.Rows<Shifts>,
  sources: Sources,
  days: Days,
  paging: Paging,
) -> Page<ShiftView> {
  (page, nearby) = db.snapshot(tx => {
    horizon = Horizon.load(edit tx, family)
    found: Page<Shift> = timed_rows.page(edit tx, shifts, horizon.window(days), paging)
    period = period_of(found.items) else return none
    (found, handovers.load(edit tx, sources, horizon.local, period))
  }) else return Page { items: [], next: none }

  items = request.compute(() => {
    roster = nearby.roster()
    page.items.map(shift => shift.view(nearby.local, roster))
  })

  Page { items, next: page.next }
}

// Returns the time from the earliest start to the latest end, or none if there are no shifts.
fn period_of(shifts: [Shift]) -> Span? {
  claim (result is none) == shifts.is_empty()
  claim if result is some(period) {
    every shift in shifts {
      period.start * 60 <= shift.starts_at.seconds()
        and shift.ends_at.seconds() < (period.end + 1) * 60
    }
  }

  start = try shifts.map(shift => shift.span().start).min()
  end = try shifts.map(shift => shift.span().end).max()
  Span { start, end }
}

// ## For siblings

fn list_shifts(me: Sibling, request: http.Request, days: Days, paging: Paging) -> Page<ShiftView> {
  page_of(request, me.own_family(), me.shifts().read_only(), me.handover_sources(), days, paging)
}

data NewShift is Json { helper_id: Int, starts_at: Stamp, ends_at: Stamp }

// Ids from a counter would tell a helper how many shifts were booked between two of hers. These
// have 15 digits, so JavaScript reads them exactly, and they're clear of those that the counter
// gave out.
fn new_id() -> Int { 100_000_000_000_000 + clock.random_id(900_000_000_000_000) }

fn book_shift(me: Sibling, edit tx: Tx, new: NewShift) -> Created<ShiftView> {
  horizon = Horizon.load(edit tx, me.own_family())
  horizon.check_times(Times { starts_at: new.starts_at, ends_at: new.ends_at })
  helper_id = error.check_field(
    "helper_id",
    tx.one<Int>("select id from {me.helpers()} where id = {new.helper_id} and not is_removed"),
    "isn't one of this family's helpers",
  )

  added = row.required(tx.execute_one<Shift>("""
    insert into {me.shifts()} (id, helper_id, starts_at, ends_at)
    values ({new_id()}, {helper_id}, {new.starts_at.moment}, {new.ends_at.moment}) returning *
    """))

  check_quota(row.required(tx.one<Int>("select count(*) from {me.shifts()}")), 100_000, "shifts")
  Created(show(edit tx, added, me.handover_sources(), horizon.local))
}

fn cancel_shift(me: Sibling, edit tx: Tx, id: Id<Shifts>) {
  tx.must_change("delete from {me.shifts()} where id = {id}")
}

// ## For a helper

fn list_own_shifts(
  me: Helper,
  request: http.Request,
  days: Days,
  paging: Paging,
) -> Page<ShiftView> {
  page_of(request, me.own_family(), me.own_shifts(), me.handover_sources(), days, paging)
}

// Another helper's shift gets 404, as if it didn't exist.
fn confirm_shift(me: Helper, edit tx: Tx, id: Id<Shifts>) -> ShiftView {
  tx.must_change(me.confirmation(id.value))
  shift = error.found(tx.find<Shift>(me.own_shifts(), id))
  show(edit tx, shift, me.handover_sources(), Horizon.load(edit tx, me.own_family()).local)
}
