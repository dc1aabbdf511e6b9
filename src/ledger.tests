import ./agreement { Change }
import ./hours { Hours }

fn between(start: Int, end: Int) -> Hours { Hours.of([Span { start, end }]) }

fn example() -> Calendar {
  Calendar {
    need: between(0, 600),
    day_center: between(0, 60),
    shifts: between(270, 420),
    visits: [between(30, 240), between(180, 300), between(600, 700)],
  }
}

const equal_shares = Agreement { opening: [1, 1, 1], changes: [] }

test "overlapping visits split their credit, and time that isn't needed earns none" {
  ledger = add_up(example(), equal_shares, Span { start: 0, end: 1_000 })
  expect ledger.credited.minutes == [150, 90, 0] and ledger.owed.minutes == [80, 80, 80]
  expect (ledger.at_day_center, ledger.by_siblings, ledger.by_helpers, ledger.uncovered)
    == (60, 240, 120, 180)
  expect ledger.balance(0) == 70 and ledger.balance(2) == -80
}

test "new shares only divide the minutes from their start" {
  changed = Agreement { opening: [1, 1, 1], changes: [Change { start: 240, shares: [0, 1, 3] }] }
  expect add_up(example(), changed, Span { start: 0, end: 240 }).owed.minutes == [60, 60, 60]
  expect add_up(example(), changed, Span { start: 0, end: 600 }).owed.minutes == [60, 75, 105]
}
