// Visits, declines and shifts are all rows that have a `starts_at` and an `ends_at`. This is how
// they're picked out by time, and listed.
import sql { Row }
import server/db { Page, Tx }
import server/owned
import ./hours { Span }
import ./local_time { moment_of }

pub type Timed {}

// The condition that a row ends after `start` and starts before `end`.
pub fn overlaps(start: Moment, end: Moment) -> sql.Fragment<Timed> {
  "ends_at > {start} and starts_at < {end}"
}

pub fn has_minute_in(window: Span) -> sql.Fragment<Timed> {
  overlaps(moment_of(window.start), moment_of(window.end))
}

pub type Paging = owned.Wanted<200>

// Returns a page of the rows that have a minute in `window`, by their start and then their id.
pub fn page<R: Row + Owned, T: sql.Named>(
  edit tx: Tx,
  rows: sql.Rows<T>,
  window: Span,
  paging: Paging,
) -> Page<R> {
  tx.page<R>(rows.where("{has_minute_in(window)}"), "starts_at, id", paging.page())
}
