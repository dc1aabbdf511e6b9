// The routes by which a sibling says that she can't come, whatever her schedules say.
import json { Json }
import sql { Row }
import zone { Zone }
import server/db { Page, Tx }
import server/http { Created }
import server/row
import server/row_ids { Id }
import server/verbs { Verbs }
import ./access { Declines, Sibling }
import ./answers { Answer }
import ./horizon { Days }
import ./hours { Span }
import ./local_time { Stamp, moment_of, stamp }
import ./refusals { check_quota }
import ./timed_rows { Paging }
import ./visits { VisitView }

pub fn add_routes(edit router: http.Router<Text>) {
  router.query("GET /declines", list_declines)
  router.change("POST /declines", add_declines)
  router.change("DELETE /declines/:id", withdraw_decline)
}

data Decline is Row { id: Id<Declines>, sibling_id: Int, starts_at: Moment, ends_at: Moment }
pub data DeclineView is Json { id: Id<Declines>, sibling_id: Int, starts_at: Stamp, ends_at: Stamp }

fn Decline.view(self, local: Zone) -> DeclineView {
  (starts_at, ends_at) = (stamp(local, @starts_at), stamp(local, @ends_at))
  DeclineView { id: @id, sibling_id: @sibling_id, starts_at, ends_at }
}

fn list_declines(me: Sibling, edit tx: Tx, days: Days, paging: Paging) -> Page<DeclineView> {
  limits = horizon.load(edit tx, me.own_family())
  page: Page<Decline> = timed_rows.page(edit tx, me.declines(), limits.window(days), paging)
  Page { items: page.items.map(decline => decline.view(limits.local)), next: page.next }
}

// A decline leaves her visits alone, so she's told of those that she still counts as coming to.
pub data Declined is Json { items: List<DeclineView>, visits_kept: List<VisitView> }

// A repeat gets its first reply, even if one of those visits has since been deleted.
Declined is row_ids.Searchable { skip visits_kept }

fn add_declines(me: Sibling, edit tx: Tx, answer: Answer) -> Created<Declined> {
  limits = horizon.load(edit tx, me.own_family())
  Created(store(me, edit tx, answer.stretches(limits), limits.local))
}

// Stores a decline for each of `spans`, within the quota, and returns them in the same order.
pub fn store(me: Sibling, edit tx: Tx, spans: [Span], local: Zone) -> Declined {
  added = spans.map(span => row.required(tx.execute_one<Decline>("""
    insert into {me.own_declines()} (sibling_id, starts_at, ends_at)
    values ({me.id}, {moment_of(span.start)}, {moment_of(span.end)}) returning *
    """)))

  count = row.required(tx.one<Int>("select count(*) from {me.declines()}"))
  check_quota(count, 100_000, "declines")
  Declined {
    items: added.map(decline => decline.view(local)),
    visits_kept: visits.own_during(me, edit tx, spans, local),
  }
}

fn withdraw_decline(me: Sibling, edit tx: Tx, id: Id<Declines>) {
  tx.must_change("delete from {me.own_declines()} where id = {id}")
}
