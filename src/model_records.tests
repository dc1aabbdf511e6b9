// A plain model of a family's records, which says what holds in each minute. Like model.tests, it
// uses none of the program's code, and not even the time zone library.
import time { Date }
import ./model { Slot }

// Clocks that change from one offset to another, in minutes. If a country changes its rules, its
// row has to follow.
pub table Clocks    | time_zone: Str        | changes_at: Str        | before: Int | after: Int {
  skip_an_hour      | "Europe/London"       | "2027-03-28T01:00:00Z" | 0           | 60
  repeat_an_hour    | "Europe/London"       | "2027-10-31T01:00:00Z" | 60          | 0
  skip_first_hour   | "America/Havana"      | "2028-03-12T05:00:00Z" | -300        | -240
  repeat_first_hour | "America/Havana"      | "2027-11-07T05:00:00Z" | -240        | -300
  skip_last_hour    | "America/Nuuk"        | "2027-03-28T01:00:00Z" | -120        | -60
  repeat_last_hour  | "America/Santiago"    | "2027-04-04T03:00:00Z" | -180        | -240
  repeat_half_hour  | "Australia/Lord_Howe" | "2027-04-03T15:00:00Z" | 660         | 630
  stay              | "Asia/Kathmandu"      | "2028-02-29T00:00:00Z" | 345         | 345
}

pub fn parse_minute(text: Str) -> Int { (time.parse(text) else panic("not a time")).seconds() / 60 }

// Days are counted from 1970.
pub fn date(day: Int) -> Date {
  Date { year: 1970, month: 1, day: 1 }.plus_days(day) else panic("not a day")
}

// The latest time that the clocks have shown. It stands still while they repeat themselves.
fn Clocks.reached(self, change: Int, minute: Int) -> Int {
  if minute < change { minute + @before } else { max(minute + @after, change - 1 + @before) }
}

// `who` counts only for availability. A weekday is 0 for Monday, and times are minutes of the day.
pub data Schedule {
  id: Int,
  kind: Text,
  who: Int,
  first_day: Int,
  last_day: Int?,
  weekdays: List<Int>,
  skipped_days: List<Int>,
  start_time: Int,
  end_time: Int,
}

fn Schedule.length(self) -> Int {
  @end_time - @start_time + if @end_time > @start_time { 0 } else { 1_440 }
}

fn Schedule.starts_on(self, day: Int) -> Bool {
  @first_day <= day <= (@last_day else day)
    and @weekdays.has((day + 3) % 7)
    and not @skipped_days.has(day)
}

fn Schedule.has(self, local: Int) -> Bool {
  @starts_on((local - @start_time) / 1_440) and (local - @start_time) % 1_440 < @length()
}

// A sibling's visit or decline, or a helper's shift.
pub data Stay { id: Int, who: Int, start: Int, end: Int, is_confirmed: Bool = false }

pub data Change { start: Int, shares: List<Int> }

// The model covers a week, in the middle of which the clocks change.
pub const days_in_all = 7

pub data Records {
  clocks: Clocks,
  clocks_change: Int,
  schedules: List<Schedule> = [],
  visits: List<Stay> = [],
  declines: List<Stay> = [],
  shifts: List<Stay> = [],
  helpers: List<(Int, Text)> = [],  // each one's id and name, in the order that they were added
  removed_helpers: List<Int> = [],
  changes: List<Change> = [],
}

pub fn Records.new(clocks: Clocks) -> Records {
  Records { clocks, clocks_change: parse_minute(clocks.changes_at) }
}

fn Records.local(self, minute: Int) -> Int { @clocks.reached(@clocks_change, minute) }
pub fn Records.day_of(self, minute: Int) -> Int { @local(minute) / 1_440 }
pub fn Records.first_day(self) -> Int { @day_of(@clocks_change) - days_in_all / 2 }

// Returns the first minute at which the clocks have reached this time.
pub fn Records.minute_at(self, day: Int, time_of_day: Int = 0) -> Int {
  wanted = day * 1_440 + time_of_day
  var minute = wanted - max(@clocks.before, @clocks.after)
  while @local(minute) < wanted { minute += 1 }

  minute
}

// Whether an edit adds or removes a minute of Dad's schedule before `now`. None is a deletion.
pub fn Records.changes_past(self, before: Schedule, after: Schedule?, now: Int) -> Bool {
  if before.kind == "availability" { return false }

  for minute in @minute_at(@first_day())..now {
    if before.has(@local(minute)) != (after is some(edited) and edited.has(@local(minute))) {
      return true
    }
  }

  false
}

// Returns the start and the end of each day's periods of need.
fn Records.periods_of_need(self) -> List<(Int, Int)> {
  var periods = List<(Int, Int)>()
  for schedule in @schedules {
    for day in @first_day()..@first_day() + days_in_all {
      if schedule.kind != "need" or not schedule.starts_on(day) { continue }

      start = @minute_at(day, schedule.start_time)
      end = @minute_at(day, schedule.start_time + schedule.length())
      if start < end { periods.push((start, end)) }
    }
  }

  periods
}

pub fn Records.slots(self) -> List<Slot> {
  (start, end) = (@minute_at(@first_day()), @minute_at(@first_day() + days_in_all))
  need_ends = model.cutting_ends(@periods_of_need())
  List.filled_by(end - start, at => @slot(start + at, need_ends))
}

fn Records.slot(self, minute: Int, need_ends: [Int]) -> Slot {
  running = @schedules.filter(schedule => schedule.has(@local(minute)))
  started = @changes.filter(change => change.start <= minute)
  Slot {
    start: minute,
    end: minute + 1,
    is_needed: running.any(each => each.kind == "need"),
    is_after_need_ends: need_ends.has(minute),
    is_at_day_center: running.any(each => each.kind == "day_center"),
    has_helper: @shifts.any(shift => shift.is_confirmed and shift.start <= minute < shift.end),
    is_booked: @shifts.any(shift => {
      not shift.is_confirmed
        and not @removed_helpers.has(shift.who)
        and shift.start <= minute < shift.end
    }),
    is_visiting: [0, 1, 2].map(
      who => @visits.any(visit => visit.who == who and visit.start <= minute < visit.end)
    ),
    is_available: [0, 1, 2].map(
      who => running.any(each => each.kind == "availability" and each.who == who)
    ),
    has_declined: [0, 1, 2].map(
      who => @declines.any(decline => decline.who == who and decline.start <= minute < decline.end)
    ),
    shares: started.max_by(change => change.start)?.shares else [1, 1, 1],
    has_new_shares: @changes.any(change => change.start == minute),
  }
}

pub data Companion { kind: Text, name: Text? }

// Returns who is with Dad in `minute`, apart from the helper whose id is `own`.
pub fn Records.companions(self, minute: Int, own: Int) -> List<Companion> {
  var listed = List<Companion>()
  if @schedules.any(each => each.kind == "day_center" and each.has(@local(minute))) {
    listed.push(Companion { kind: "day_center", name: none })
  }

  for who, name in ["Ann Okafor", "Ben Okafor", "Cat Okafor"] {
    if @visits.any(visit => visit.who == who and visit.start <= minute < visit.end) {
      listed.push(Companion { kind: "sibling", name })
    }
  }

  working = @shifts.filter(shift => shift.is_confirmed and shift.start <= minute < shift.end)
  for (id, name) in @helpers {
    if id != own and working.any(shift => shift.who == id) {
      listed.push(Companion { kind: "helper", name })
    }
  }

  listed
}
