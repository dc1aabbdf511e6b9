// What visits and declines have in common. Each is an entry in a sibling's diary, and `T` is the
// table that it's kept in, which is `Visits` or `Declines`.
import json { Json }
import sql { Row }
import zone { Zone }
import server/db { Page, Tx }
import server/row
import server/row_ids { Id, Table }
import ./access { Sibling }
import ./horizon { Days, Horizon }
import ./hours { Span }
import ./local_time { Stamp, moment_of, stamp }
import ./timed_rows { Paging }

pub data Entry<T: Table of Int> { id: Id<T>, sibling_id: Int, starts_at: Moment, ends_at: Moment }
pub Entry<T> is Row

pub data EntryView<T: Table of Int> { id: Id<T>, sibling_id: Int, starts_at: Stamp, ends_at: Stamp }
pub EntryView<T> is Json

pub fn Entry.view(self, local: Zone) -> EntryView<T> {
  (starts_at, ends_at) = (stamp(local, @starts_at), stamp(local, @ends_at))
  EntryView { id: @id, sibling_id: @sibling_id, starts_at, ends_at }
}

pub fn list<T: sql.Named + Table of Int>(
  me: Sibling,
  edit tx: Tx,
  rows: sql.Rows<T>,
  days: Days,
  paging: Paging,
) -> Page<EntryView<T>> {
  horizon = Horizon.load(edit tx, me.own_family())
  page: Page<Entry<T>> = timed_rows.page(edit tx, rows, horizon.window(days), paging)
  Page { items: page.items.map(entry => entry.view(horizon.local)), next: page.next }
}

// Adds an entry of the caller's for each of `spans`, and returns them in the same order.
pub fn add<T: sql.Named + Table of Int>(
  me: Sibling,
  edit tx: Tx,
  own: sql.Writable<T>,
  spans: [Span],
  local: Zone,
) -> List<EntryView<T>> {
  added = spans.map(span => row.required(tx.execute_one<Entry<T>>("""
    insert into {own} (sibling_id, starts_at, ends_at)
    values ({me.id}, {moment_of(span.start)}, {moment_of(span.end)}) returning *
    """)))

  added.map(entry => entry.view(local))
}
