// The routes by which a sibling says that she can't come, whatever her schedules say. She declines
// some stretches of time, or gives a visit back.
import error
import format { Flat }
import json { Json }
import zone { Zone }
import server/db { Page, Tx }
import server/http { Created }
import server/row
import server/row_ids { Id }
import server/verbs { Verbs }
import ./access { Declines, Sibling, Visits }
import ./checks { check_quota }
import ./diary { Entry, EntryView }
import ./horizon { Days, Horizon }
import ./hours { Span }
import ./local_time { moment_of, span_of }
import ./stretches { SentStretches }
import ./timed_rows { Paging }
import ./visits { VisitView }

pub fn add_routes(edit router: http.Router<Text>) {
  router.query("GET /declines", list_declines)
  router.change("POST /declines", add_declines)
  router.change("DELETE /declines/:id", withdraw_decline)
  router.change("POST /visits/:id/give-back", give_back)
}

type DeclineView = EntryView<Declines>

fn list_declines(me: Sibling, edit tx: Tx, days: Days, paging: Paging) -> Page<DeclineView> {
  diary.list(me, edit tx, me.declines(), days, paging)
}

fn withdraw_decline(me: Sibling, edit tx: Tx, id: Id<Declines>) {
  tx.must_change("delete from {me.own_declines()} where id = {id}")
}

// ## Declining

// A decline leaves her visits alone, so she's told of those that she still counts as coming to.
data Declined is Json { items: List<DeclineView>, visits_kept: List<VisitView> }

// A repeat gets its first reply, even if one of those visits has since been deleted.
Declined is row_ids.Searchable { skip visits_kept }

fn add_declines(me: Sibling, edit tx: Tx, sent: SentStretches) -> Created<Declined> {
  horizon = Horizon.load(edit tx, me.own_family())
  Created(decline(me, edit tx, sent.joined(horizon), horizon.local))
}

// Stores a decline for each of `spans`, within the quota, and returns them in the same order.
fn decline(me: Sibling, edit tx: Tx, spans: [Span], local: Zone) -> Declined {
  items = diary.add(me, edit tx, me.own_declines(), spans, local)
  count = row.required(tx.one<Int>("select count(*) from {me.declines()}"))
  check_quota(count, 100_000, "declines")
  Declined { items, visits_kept: own_visits_in(me, edit tx, spans).map(visit => visit.view(local)) }
}

// Returns the first 200 of the caller's visits that have a minute in any of `spans`.
fn own_visits_in(me: Sibling, edit tx: Tx, spans: [Span]) -> List<Entry<Visits>> {
  starts = spans.map(span => moment_of(span.start))
  ends = spans.map(span => moment_of(span.end))
  tx.all<Entry<Visits>>("""
    select * from {me.own_visits()}
    where tstzrange(starts_at, ends_at) && (
      select range_agg(tstzrange(span_start, span_end))
      from unnest({starts}::timestamptz[], {ends}::timestamptz[]) as span (span_start, span_end))
    order by starts_at, id limit 200
    """)
}

// ## Giving a visit back

data GivenBack is Json { decline: Flat<DeclineView>, visits_kept: List<VisitView> }

// Its repeats are as a decline's.
GivenBack is row_ids.Searchable { skip visits_kept }

// She declines the minutes that she gives back, or she might be proposed for them again.
fn give_back(me: Sibling, edit tx: Tx, id: Id<Visits>) -> Created<GivenBack> {
  visit = error.found(tx.find<Entry<Visits>>(me.own_visits(), id))
  horizon = Horizon.load(edit tx, me.own_family())
  whole = span_of(visit.starts_at, visit.ends_at)
  rest = stretches.still_to_come(whole, horizon.now)
  if rest == whole {
    visits.delete_visit(me, edit tx, id)
  } else {
    tx.must_change("update {me.own_visits()} set ends_at = {moment_of(rest.start)} where id = {id}")
  }

  declined = decline(me, edit tx, [rest], horizon.local)
  Created(GivenBack { decline: Flat(declined.items[0]), visits_kept: declined.visits_kept })
}
