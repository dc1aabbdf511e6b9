// The routes for helpers' shifts. A sibling books one, and it counts once its helper confirms it.
import clock
import error
import json { Json }
import sql { Row }
import zone { Zone }
import server/db { Page, Tx }
import server/http { Created }
import server/owned
import server/row
import server/row_ids { Id }
import server/verbs { Verbs }
import ./access { Helper, Shifts, Sibling }
import ./horizon { Days, Horizon, Times }
import ./local_time { Stamp, moment_of, stamp }
import ./refusals { check_quota }

pub fn add_routes(edit router: http.Router<Text>) {
  router.query("GET /shifts", list_shifts)
  router.change("POST /shifts", book_shift)
  router.change("DELETE /shifts/:id", cancel_shift)

  router.query("GET /my/shifts", list_own_shifts)
  router.change("POST /my/shifts/:id/confirm", confirm_shift)
}

data Shift is Row {
  id: Id<Shifts>,
  helper_id: Int,
  starts_at: Moment,
  ends_at: Moment,
  is_confirmed: Bool,
}

data ShiftView is Json {
  id: Id<Shifts>,
  helper_id: Int,
  starts_at: Stamp,
  ends_at: Stamp,
  is_confirmed: Bool,
}

fn Shift.view(self, local: Zone) -> ShiftView {
  (starts_at, ends_at) = (stamp(local, @starts_at), stamp(local, @ends_at))
  ShiftView { id: @id, helper_id: @helper_id, starts_at, ends_at, is_confirmed: @is_confirmed }
}

type Paging = owned.Wanted<200>

fn page_of(
  edit tx: Tx,
  shifts: sql.Rows<Shifts>,
  limits: Horizon,
  days: Days,
  paging: Paging,
) -> Page<ShiftView> {
  window = limits.window(days)
  rows = shifts.where("ends_at > {moment_of(window.start)} and starts_at < {moment_of(window.end)}")
  page = tx.page<Shift>(rows, "starts_at, id", paging.page())
  Page { items: page.items.map(shift => shift.view(limits.local)), next: page.next }
}

// ## For siblings

fn list_shifts(me: Sibling, edit tx: Tx, days: Days, paging: Paging) -> Page<ShiftView> {
  limits = horizon.load(edit tx, me.own_family())
  page_of(edit tx, me.shifts().read_only(), limits, days, paging)
}

data NewShift is Json { helper_id: Int, starts_at: Stamp, ends_at: Stamp }

// Ids from a counter would tell a helper how many shifts were booked between two of hers. These
// have 15 digits, so JavaScript reads them exactly, and they're clear of those that the counter
// gave out.
fn new_id() -> Int { 100_000_000_000_000 + clock.random_id(900_000_000_000_000) }

fn book_shift(me: Sibling, edit tx: Tx, new: NewShift) -> Created<ShiftView> {
  limits = horizon.load(edit tx, me.own_family())
  limits.check_times(Times { starts_at: new.starts_at, ends_at: new.ends_at })
  helper_id = error.check_field(
    "helper_id",
    tx.one<Int>("select id from {me.helpers()} where id = {new.helper_id} and not is_removed"),
    "isn't one of this family's helpers",
  )

  added = row.required(tx.execute_one<Shift>("""
    insert into {me.shifts()} (id, helper_id, starts_at, ends_at)
    values ({new_id()}, {helper_id}, {new.starts_at.moment}, {new.ends_at.moment}) returning *
    """))

  check_quota(row.required(tx.one<Int>("select count(*) from {me.shifts()}")), 100_000, "shifts")
  Created(added.view(limits.local))
}

fn cancel_shift(me: Sibling, edit tx: Tx, id: Id<Shifts>) {
  tx.must_change("delete from {me.shifts()} where id = {id}")
}

// ## For a helper

fn list_own_shifts(me: Helper, edit tx: Tx, days: Days, paging: Paging) -> Page<ShiftView> {
  limits = horizon.load(edit tx, me.own_family())
  page_of(edit tx, me.own_shifts(), limits, days, paging)
}

// Another helper's shift gets 404, as if it didn't exist.
fn confirm_shift(me: Helper, edit tx: Tx, id: Id<Shifts>) -> ShiftView {
  tx.must_change(me.confirmation(id.value))
  shift = error.found(tx.find<Shift>(me.own_shifts(), id))
  shift.view(horizon.load(edit tx, me.own_family()).local)
}
