// The routes for siblings' visits. One in the future is a plan, and earns its credit as it passes.
import error
import format { Flat }
import json { Json }
import sql { Row }
import zone { Zone }
import server/db { Page, Tx }
import server/http { Created }
import server/row
import server/row_ids { Id }
import server/verbs { Verbs }
import ./access { Sibling, Visits }
import ./answers
import ./declines { DeclineView }
import ./horizon { Days, Times }
import ./hours { Span }
import ./local_time { Stamp, moment_of, span_of, stamp }
import ./refusals { check_quota }
import ./timed_rows { Paging }

pub fn add_routes(edit router: http.Router<Text>) {
  router.query("GET /visits", list_visits)
  router.change("POST /visits", add_visit)
  router.change("DELETE /visits/:id", delete_visit)
  router.change("POST /visits/:id/give-back", give_back)
}

data Visit is Row { id: Id<Visits>, sibling_id: Int, starts_at: Moment, ends_at: Moment }
pub data VisitView is Json { id: Id<Visits>, sibling_id: Int, starts_at: Stamp, ends_at: Stamp }

fn Visit.view(self, local: Zone) -> VisitView {
  (starts_at, ends_at) = (stamp(local, @starts_at), stamp(local, @ends_at))
  VisitView { id: @id, sibling_id: @sibling_id, starts_at, ends_at }
}

fn list_visits(me: Sibling, edit tx: Tx, days: Days, paging: Paging) -> Page<VisitView> {
  limits = horizon.load(edit tx, me.own_family())
  page: Page<Visit> = timed_rows.page(edit tx, me.visits(), limits.window(days), paging)
  Page { items: page.items.map(visit => visit.view(limits.local)), next: page.next }
}

// Returns the first 200 of the caller's visits that have a minute in any of `spans`.
pub fn own_during(me: Sibling, edit tx: Tx, spans: [Span], local: Zone) -> List<VisitView> {
  starts = spans.map(span => moment_of(span.start))
  ends = spans.map(span => moment_of(span.end))
  found = tx.all<Visit>("""
    select * from {me.own_visits()}
    where tstzrange(starts_at, ends_at) && (
      select range_agg(tstzrange(span_start, span_end))
      from unnest({starts}::timestamptz[], {ends}::timestamptz[]) as span (span_start, span_end))
    order by starts_at, id limit 200
    """)

  found.map(visit => visit.view(local))
}

fn add_visit(me: Sibling, edit tx: Tx, times: Times) -> Created<VisitView> {
  limits = horizon.load(edit tx, me.own_family())
  limits.check_times(times)
  span = span_of(times.starts_at.moment, times.ends_at.moment)
  Created(store(me, edit tx, [span], limits.local)[0])
}

// Stores a visit for each of `spans`, within the quota, and returns them in the same order.
pub fn store(me: Sibling, edit tx: Tx, spans: [Span], local: Zone) -> List<VisitView> {
  added = spans.map(span => row.required(tx.execute_one<Visit>("""
    insert into {me.own_visits()} (sibling_id, starts_at, ends_at)
    values ({me.id}, {moment_of(span.start)}, {moment_of(span.end)}) returning *
    """)))

  check_quota(row.required(tx.one<Int>("select count(*) from {me.visits()}")), 100_000, "visits")
  added.map(visit => visit.view(local))
}

fn delete_visit(me: Sibling, edit tx: Tx, id: Id<Visits>) {
  tx.must_change("delete from {me.own_visits()} where id = {id}")
}

data GivenBack is Json { decline: Flat<DeclineView>, visits_kept: List<VisitView> }

// A repeat gets its first reply, even if one of those visits has since been deleted.
GivenBack is row_ids.Searchable { skip visits_kept }

// She declines the minutes that she gives back, or she might be proposed for them again.
fn give_back(me: Sibling, edit tx: Tx, id: Id<Visits>) -> Created<GivenBack> {
  visit = error.found(tx.find<Visit>(me.own_visits(), id))
  limits = horizon.load(edit tx, me.own_family())
  whole = span_of(visit.starts_at, visit.ends_at)
  rest = answers.still_to_come(whole, limits.now)
  if rest == whole {
    delete_visit(me, edit tx, id)
  } else {
    tx.must_change("update {me.own_visits()} set ends_at = {moment_of(rest.start)} where id = {id}")
  }

  declined = declines.store(me, edit tx, [rest], limits.local)
  Created(GivenBack { decline: Flat(declined.items[0]), visits_kept: declined.visits_kept })
}
