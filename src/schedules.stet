// The routes for schedules: when Dad needs company, when he's at the day center, and when each
// sibling could come.
import error
import format { Flat }
import json { Json }
import sql { Row }
import server/db { Page, Tx }
import server/http { Created }
import server/owned
import server/row
import server/row_ids { Id }
import server/verbs { Verbs }
import ./access { Schedules, Sibling }
import ./checks { check_quota, check_that }
import ./horizon { Horizon }
import ./hours { Hours, Span }
import ./local_time { minute_of }
import ./pattern { Pattern }

pub fn add_routes(edit router: http.Router<Text>) {
  router.query("GET /schedules", list_schedules)
  router.change("POST /schedules", add_schedule)
  router.change("PUT /schedules/:id", replace_schedule)
  router.change("DELETE /schedules/:id", delete_schedule)
}

pub type Kind = need | day_center | availability
pub Kind is Json, Row

// `sibling_id` says whose availability it is.
pub data Schedule is Json, Row {
  id: Id<Schedules>,
  kind: Kind,
  sibling_id: Int?,
  pattern: Flat<Pattern>,
}

data Filter is http.Query { kind: Kind? = none }

fn list_schedules(
  me: Sibling,
  edit tx: Tx,
  filter: Filter,
  paging: owned.Wanted<200>,
) -> Page<Schedule> {
  var rows = me.schedules()
  if filter.kind is some(kind) { rows = rows.where("kind = {kind}") }
  tx.page<Schedule>(rows, "id", paging.page())
}

data NewSchedule is Json { kind: Kind, pattern: Flat<Pattern> }

fn validate(horizon: Horizon, pattern: Pattern) {
  horizon.check_day("first_day", pattern.first_day)
  pattern.validate()
}

fn add_schedule(me: Sibling, edit tx: Tx, new: NewSchedule) -> Created<Schedule> {
  sent = new.pattern.value
  validate(Horizon.load(edit tx, me.own_family()), sent)

  sibling_id: Int? = if new.kind == :availability { me.id } else { none }
  added = row.required(tx.execute_one<Schedule>("""
    insert into {me.editable_schedules()}
      (kind, sibling_id, first_day, last_day, weekdays, skipped_days, start_time, end_time)
    values ({new.kind}, {sibling_id}, {sent.first_day}, {sent.last_day}, {sent.weekdays}::text[],
      {sent.skipped_days}::date[], {sent.start_time}, {sent.end_time})
    returning *
    """))

  check_quotas(me, edit tx)
  Created(added)
}

// It may have the fields that only a stored schedule has, so that one can be sent back as it's
// shown. Each is an `Int??` to tell a field that's left out, which is none and isn't checked, from
// one that's null, which is `some(none)` and has to match like any other value.
data Replacement is Json { id: Int??, kind: Kind, sibling_id: Int??, pattern: Flat<Pattern> }

// In a query, a Bool would also take 1, on and yes.
data Flag { is_set: Bool }

Flag is Shown {
  fn text(self) -> Text { "{@is_set}" }
}

Flag is FromText {
  misfit = "must be true or false"

  fn read(text: Str) -> Flag? {
    match text {
      "true" => Flag { is_set: true }
      "false" => Flag { is_set: false }
      else => none
    }
  }
}

data Correction is http.Query { correct_past: Flag = Flag { is_set: false } }

// Fails with 409 if a schedule of Dad's would gain or lose a minute before the present one, since
// that could change past balances. `after` is none if it's to be deleted.
fn check_past_is_kept(horizon: Horizon, before: Schedule, after: Pattern?) {
  if before.kind == :availability { return }

  past = Span { start: horizon.first_minute(), end: minute_of(horizon.now) }
  kept = if after is some(pattern) { pattern.hours_in(horizon.local, past) } else { Hours.of([]) }
  if kept.spans != before.pattern.value.hours_in(horizon.local, past).spans {
    fail error.conflict(
      "that would change hours that have passed, so give it a last_day and add a new schedule, or send ?correct_past=true",
      code: "changes_past",
    )
  }
}

fn replace_schedule(
  me: Sibling,
  edit tx: Tx,
  id: Id<Schedules>,
  query: Correction,
  new: Replacement,
) -> Schedule {
  before = error.found(tx.find<Schedule>(me.editable_schedules(), id))
  if new.id is some(sent) { check_that(sent == id.value, "id", "can't be changed") }
  check_that(new.kind == before.kind, "kind", "can't be changed")
  if new.sibling_id is some(sent) {
    check_that(sent == before.sibling_id, "sibling_id", "can't be changed")
  }

  horizon = Horizon.load(edit tx, me.own_family())
  validate(horizon, new.pattern.value)
  if not query.correct_past.is_set { check_past_is_kept(horizon, before, new.pattern.value) }

  after = Schedule { ..copy before, pattern: new.pattern }
  tx.save(me.editable_schedules(), before, after)
  check_quotas(me, edit tx)
  after
}

fn delete_schedule(me: Sibling, edit tx: Tx, id: Id<Schedules>, query: Correction) {
  before = error.found(tx.find<Schedule>(me.editable_schedules(), id))
  if not query.correct_past.is_set {
    check_past_is_kept(Horizon.load(edit tx, me.own_family()), before, none)
  }

  tx.must_change("delete from {me.editable_schedules()} where id = {id}")
}

data Counts is Row { schedules: Int, long_ones: Int }

// A report's work grows with the days that schedules run for, so long ones have a lower quota.
fn check_quotas(me: Sibling, edit tx: Tx) {
  counts = row.required(tx.one<Counts>("""
    select count(*) as schedules,
      count(*) filter (where last_day is null or last_day - first_day >= 31) as long_ones
    from {me.schedules()}
    """))

  check_quota(counts.schedules, 10_000, "schedules")
  check_quota(counts.long_ones, 500, "schedules that run for over 31 days")
}
