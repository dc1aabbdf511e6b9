// The routes for siblings' visits. One in the future is a plan, and earns its credit as it passes.
// Giving one back is a way of declining, so that's in declines.stet.
import zone { Zone }
import server/db { Page, Tx }
import server/http { Created }
import server/row
import server/row_ids { Id }
import server/verbs { Verbs }
import ./access { Sibling, Visits }
import ./checks { check_quota }
import ./diary { EntryView }
import ./horizon { Days, Horizon, Times }
import ./hours { Span }
import ./local_time { span_of }
import ./timed_rows { Paging }

pub fn add_routes(edit router: http.Router<Text>) {
  router.query("GET /visits", list_visits)
  router.change("POST /visits", add_visit)
  router.change("DELETE /visits/:id", delete_visit)
}

pub type VisitView = EntryView<Visits>

fn list_visits(me: Sibling, edit tx: Tx, days: Days, paging: Paging) -> Page<VisitView> {
  diary.list(me, edit tx, me.visits(), days, paging)
}

fn add_visit(me: Sibling, edit tx: Tx, times: Times) -> Created<VisitView> {
  horizon = Horizon.load(edit tx, me.own_family())
  horizon.check_times(times)
  span = span_of(times.starts_at.moment, times.ends_at.moment)
  Created(store(me, edit tx, [span], horizon.local)[0])
}

// Stores a visit for each of `spans`, within the quota, and returns them in the same order.
pub fn store(me: Sibling, edit tx: Tx, spans: [Span], local: Zone) -> List<VisitView> {
  added = diary.add(me, edit tx, me.own_visits(), spans, local)
  check_quota(row.required(tx.one<Int>("select count(*) from {me.visits()}")), 100_000, "visits")
  added
}

pub fn delete_visit(me: Sibling, edit tx: Tx, id: Id<Visits>) {
  tx.must_change("delete from {me.own_visits()} where id = {id}")
}
