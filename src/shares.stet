// The routes for dated shares. A change can be replaced or withdrawn until it starts.
import error
import json { Json }
import sql { Row }
import time { Date }
import server/db { Tx }
import server/http
import server/row
import server/verbs { Verbs }
import ./access { Sibling }
import ./agreement { Agreement, Change }
import ./checks { check_quota, check_that }
import ./horizon { Horizon }
import ./hours { Span }
import ./local_time { Stamp, minute_of, moment_of, stamp }
import ./tally { Weight }

pub fn add_routes(edit router: http.Router<Text>) {
  router.query("GET /shares", show_shares)
  router.change("PUT /shares/:day", set_shares)
  router.change("DELETE /shares/:day", withdraw_change)
}

data Share is Json, Row { sibling_id: Int, share: Weight }

// A change has a row for each sibling, and `shares` has them in the order of their ids.
data StoredChange is Row { starts_at: Moment, set_by: Int, shares: List<Weight> }

fn opening_shares(me: Sibling, edit tx: Tx) -> List<Share> {
  tx.all<Share>("""
    select id as sibling_id, opening_share as share from {me.siblings()}
    where opening_share is not null order by id
    """)
}

fn stored_changes(me: Sibling, edit tx: Tx) -> List<StoredChange> {
  tx.all<StoredChange>("""
    select starts_at, set_by, array_agg(share.share order by sibling_id) as shares
    from {me.shares()} group by starts_at, set_by order by starts_at
    """)
}

pub fn load_agreement(me: Sibling, edit tx: Tx) -> Agreement {
  // allow(slow-guard): stored rows are checked once as they load, and the quota keeps that short
  Agreement {
    opening: opening_shares(me, edit tx).map(each => each.share),
    changes: stored_changes(me, edit tx).map(change => {
      Change { start: minute_of(change.starts_at), shares: change.shares }
    }),
  }
}

data ChangeView is Json { starts_at: Stamp, set_by: Int, shares: List<Share> }
data History is Json { opening: List<Share>, changes: List<ChangeView> }

fn show_shares(me: Sibling, edit tx: Tx) -> History {
  local = Horizon.load(edit tx, me.own_family()).local
  opening = opening_shares(me, edit tx)
  changes = stored_changes(me, edit tx).map(change => ChangeView {
    starts_at: stamp(local, change.starts_at),
    set_by: change.set_by,
    shares: List.filled_by(opening.size, at => Share { ..opening[at], share: change.shares[at] }),
  })

  History { opening, changes }
}

// Returns what's left of `day`, in whole minutes, or fails with 409 if it has passed.
fn rest_of(day: Date, horizon: Horizon) -> Span {
  whole = horizon.whole_day("day", day)
  start = agreement.start_of_change(whole, horizon.now)
    else fail error.conflict("shares can't be changed for a day that has passed", code: "backdated")

  Span { start, end: whole.end }
}

// Returns whether a change was due to start in `span`.
fn delete_change(me: Sibling, edit tx: Tx, span: Span) -> Bool {
  deleted = tx.execute_and_count("""
    delete from {me.shares()}
    where starts_at >= {moment_of(span.start)} and starts_at < {moment_of(span.end)}
    """)

  deleted > 0
}

data NewShares is Json { shares: List<Share> }

fn set_shares(me: Sibling, edit tx: Tx, day: Date, new: NewShares) -> ChangeView {
  shares = new.shares.sorted_by(each => each.sibling_id)
  sibling_ids = tx.all<Int>("select id from {me.siblings()} order by id")
  check_that(
    shares.map(each => each.sibling_id) == sibling_ids,
    "shares",
    "must name each sibling once",
  )
  check_that(shares.any(each => each.share > 0), "shares", "can't all be 0")

  horizon = Horizon.load(edit tx, me.own_family())
  rest = rest_of(day, horizon)
  _ = delete_change(me, edit tx, rest)

  starts_at = moment_of(rest.start)
  for each in shares {
    tx.execute("""
      insert into {me.shares()} (starts_at, sibling_id, share, set_by)
      values ({starts_at}, {each.sibling_id}, {each.share}, {me.id})
      """)
  }

  count = row.required(tx.one<Int>("select count(distinct starts_at) from {me.shares()}"))
  check_quota(count, 5_000, "changes of shares")
  ChangeView { starts_at: stamp(horizon.local, starts_at), set_by: me.id, shares }
}

fn withdraw_change(me: Sibling, edit tx: Tx, day: Date) {
  rest = rest_of(day, Horizon.load(edit tx, me.own_family()))
  if not delete_change(me, edit tx, rest) {
    fail error.not_found("no change is still to start on that day")
  }
}
