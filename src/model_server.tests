// Has a family act at random on both the real server and the model, and compares their reports.
import json
import keys
import random { Rng }
import server/scenarios { Reply, TestClient, move_clock }
import ./model { Slot }
import ./model_records {
  Change, Clocks, Companion, Records, Schedule, Stay, date, days_in_all, parse_minute,
}
import ./scenes { Person, new_family, test_keys, with_server }

with scenarios
with Keys, keys.KeyChecks = test_keys()

test "the reports agree with the model, whatever is recorded and however the clocks change" {
  set_time_limit(120s)
  clocks = each(Clocks.all)
  seed = Int(clocks) * 100 + each(0..5)
  with_server(() => {
    var family = Family(clocks, seed)
    for _ in 0..4 {
      for _ in 0..18 { family.act() }

      slots = family.records.slots()
      family.check_balances(slots)
      family.check_gaps(slots)
      family.check_offers(slots)
      family.check_handovers(slots)
      family.accept_until_done(slots)
    }
  })
}

type Family { rng: Rng, records: Records, now: Int, siblings: List<Person>, helpers: List<Person> }

fn Family.new(clocks: Clocks, seed: Int) -> Family {
  var records = Records(clocks)
  now = records.minute_at(records.first_day() + 1)
  move_clock(1m * (now - parse_minute("2027-03-01T09:00:00Z")))

  // Another family's records must make no difference, and it keeps ids apart from positions.
  _ = new_family("Lind").ann.schedule("need", "00:00", "00:00")

  trio = new_family("Okafor", clocks.time_zone)
  helpers = ["Rosa", "Mira"].map(name => trio.ann.new_helper(name))
  records.helpers = [(helpers[0].id, "Rosa"), (helpers[1].id, "Mira")]
  Family {
    rng: random.new(u64(seed)),
    records,
    now,
    siblings: [trio.ann, trio.ben, trio.cat],
    helpers,
  }
}

// ## What the family does

fn Family.act(edit self) {
  match @rng.below(31) {
    0..=7 => @add_schedule()
    8 => @replace_schedule()
    9 => @delete_schedule()
    10..=14 => @add_visit()
    15 => @delete_visit()
    16..=18 => @book_shift()
    19 => @cancel_shift()
    20 => @replace_helper()
    21 | 22 => @set_shares()
    23 => @withdraw_shares()
    24 | 25 => @decline()
    26 => @withdraw_decline()
    27 | 28 => @give_back()
    else => @let_time_pass()
  }
}

fn Family.any_day(edit self) -> Int { @records.first_day() + @rng.below(days_in_all) }

// Most are from a short list, so that periods touch, and start or end as the clocks change.
fn Family.any_time(edit self) -> Int {
  usual = [0, 30, 60, 105, 120, 480, 1_020, 1_380, 1_410]
  usual.get(@rng.below(13)) else @rng.below(1_440)
}

fn Family.any_schedule(edit self, id: Int, kind: Str, who: Int) -> Schedule {
  first_day = min(@any_day(), @any_day())
  last_day: Int? = if @rng.below(2) == 0 { first_day + @rng.below(6) } else { none }
  days_off = [@rng.below(10), @rng.below(10)]
  weekdays = [0, 1, 2, 3, 4, 5, 6].filter(day => not days_off.has(day))
  skipped_days = [@any_day()].filter(day => first_day <= day <= (last_day else day))
  (start_time, end_time) = (@any_time(), @any_time())
  Schedule { id, kind, who, first_day, last_day, weekdays, skipped_days, start_time, end_time }
}

const weekday_names: List<Text> = ["mon", "tue", "wed", "thu", "fri", "sat", "sun"]

fn clock_time(minutes: Int) -> Text { "{(minutes / 60).zero_pad(2)}:{(minutes % 60).zero_pad(2)}" }

fn schedule_body(schedule: Schedule) -> Text {
  fields = json.object()
    .text("kind", schedule.kind)
    .put("first_day", date(schedule.first_day))
    .put("weekdays", schedule.weekdays.map(day => copy weekday_names[day]))
    .put("skipped_days", schedule.skipped_days.map(date))
    .text("start_time", clock_time(schedule.start_time))
    .text("end_time", clock_time(schedule.end_time))

  if schedule.last_day is some(day) {
    fields.put("last_day", date(day)).finish()
  } else {
    fields.finish()
  }
}

fn Family.add_schedule(edit self) {
  kind = ["need", "need", "need", "day_center"].get(@rng.below(8)) else "availability"
  who = @rng.below(3)
  var schedule = @any_schedule(0, kind, who)
  schedule.id = @siblings[who].client.post("/schedules", schedule_body(schedule)).int_at("id")
  @records.schedules.push(schedule)
}

fn Family.replace_schedule(edit self) {
  before = take_any(edit @rng, edit @records.schedules) else return
  other = @any_schedule(before.id, before.kind, before.who)

  // Most edits change one thing, so that many leave the past alone, or nearly do.
  var after = copy before
  match @rng.below(6) {
    0 => after.last_day = max(before.first_day, @records.day_of(@now) - @rng.below(2))
    1 => after.weekdays = copy other.weekdays
    2 => after.skipped_days = [@any_day()]
    3 => after.end_time = other.end_time
    else => after = copy other
  }

  after.skipped_days.retain(day => after.first_day <= day <= (after.last_day else day))
  @change_schedule(before, after)
  @records.schedules.push(after)
}

fn Family.delete_schedule(edit self) {
  schedule = take_any(edit @rng, edit @records.schedules) else return
  @change_schedule(schedule, none)
}

// Edits a schedule, or deletes it if `after` is none. That's sent as a correction only once it has
// been refused, and until then the past balances have to stay as they were.
fn Family.change_schedule(self, before: Schedule, after: Schedule?) {
  client = @siblings[before.who].client
  (balances, schedules) = (client.get("/balances").body, client.get("/schedules").body)
  var reply = send_schedule(client, "/schedules/{before.id}", after)
  expect client.get("/balances").body == balances

  if @records.changes_past(before, after, @now) {
    expect reply.status() == 409 and reply.text_at("code") == "changes_past"
    expect client.get("/schedules").body == schedules
    reply = send_schedule(client, "/schedules/{before.id}?correct_past=true", after)
  }

  expect reply.status() == if after is none { 204 } else { 200 }
}

fn send_schedule(client: TestClient, path: Str, schedule: Schedule?) -> Reply {
  if schedule is some(sent) { client.put(path, schedule_body(sent)) } else { client.delete(path) }
}

fn take_any<T>(edit rng: Rng, edit items: List<T>) -> T? {
  if items.is_empty() { none } else { items.remove(rng.below(items.size)) }
}

fn Family.any_stay(edit self, who: Int) -> Stay {
  (day, time_of_day) = (@any_day(), @any_time())
  start = @records.minute_at(day, time_of_day)
  Stay { id: 0, who, start, end: start + max(@any_time(), 1) }
}

fn times(stay: Stay) -> json.Writer {
  json.object()
    .put("starts_at", Moment.from_seconds(stay.start * 60))
    .put("ends_at", Moment.from_seconds(stay.end * 60))
}

fn Family.add_visit(edit self) {
  who = @rng.below(3)
  var visit = @any_stay(who)
  visit.id = @siblings[who].client.post("/visits", times(visit).finish()).int_at("id")
  @records.visits.push(visit)
}

fn Family.delete_visit(edit self) {
  visit = take_any(edit @rng, edit @records.visits) else return
  expect @siblings[visit.who].client.delete("/visits/{visit.id}").status() == 204
}

fn Family.give_back(edit self) {
  visit = take_any(edit @rng, edit @records.visits) else return
  reply = @siblings[visit.who].give_back(visit.id)
  if visit.start < @now {
    @records.visits.push(Stay { ..visit, end: min(visit.end, @now) })
  }

  if visit.end > @now {
    decline = Stay { ..visit, id: reply.int_at("id"), start: max(visit.start, @now) }
    @records.declines.push(decline)
    @check_visits_kept(reply, [decline])
  } else {
    expect reply.text_at("code") == "passed"
  }
}

// She has to be told of just those visits by which she still counts as coming in a declined minute.
fn Family.check_visits_kept(self, reply: Reply, declined: [Stay]) {
  expected = @records.visits.filter(visit => declined.any(decline => {
    decline.who == visit.who and max(decline.start, visit.start) < min(decline.end, visit.end)
  }))

  expect expected.sorted_by(visit => (visit.start, visit.id))
    == List.filled_by(reply.int_at("visits_kept.size"), at => Stay {
      id: reply.int_at("visits_kept.{at}.id"),
      who: @position_of(reply.int_at("visits_kept.{at}.sibling_id")),
      start: parse_minute(reply.text_at("visits_kept.{at}.starts_at")),
      end: parse_minute(reply.text_at("visits_kept.{at}.ends_at")),
    })
}

fn stretches_body(stays: [Stay]) -> Text {
  "\{\"times\": [{stays.map(stay => times(stay).finish()).join(",")}]}"
}

// Returns what's left of each run of minutes that are in `sent`, or none if one has passed.
fn Family.runs_left(self, sent: [Stay]) -> List<Stay>? {
  minutes = sent.flat_map(stay => List.filled_by(stay.end - stay.start, at => stay.start + at))
  var runs = List<Stay>()
  for minute in minutes.sorted() {
    if runs.all(run => run.end < minute) { runs.push(Stay { ..sent[0], start: minute }) }
    runs[runs.size - 1].end = minute + 1
  }

  if runs.any(run => run.end <= @now) { return none }
  runs.map(run => Stay { ..run, start: max(run.start, @now) })
}

// Checks that a reply has just the `expected` records, and returns them with their ids.
fn Family.added(self, reply: Reply, expected: [Stay]) -> List<Stay> {
  expect reply.status() == 201 and reply.int_at("items.size") == expected.size
  List.filled_by(expected.size, at => {
    expect parse_minute(reply.text_at("items.{at}.starts_at")) == expected[at].start
    expect parse_minute(reply.text_at("items.{at}.ends_at")) == expected[at].end
    expect @position_of(reply.int_at("items.{at}.sibling_id")) == expected[at].who
    Stay { ..expected[at], id: reply.int_at("items.{at}.id") }
  })
}

fn Family.decline(edit self) {
  who = @rng.below(3)
  var sent = List<Stay>()
  for _ in 0..=@rng.below(4) { sent.push(@any_stay(who)) }

  reply = @siblings[who].client.post("/declines", stretches_body(sent))
  if @runs_left(sent) is some(runs) {
    @records.declines.append(@added(reply, runs))
    @check_visits_kept(reply, runs)
  } else {
    expect reply.text_at("code") == "passed"
  }
}

// Tries to accept stretches at or near the gaps that are to come, until a call changes the records.
fn Family.accept_until_done(edit self, slots: [Slot]) {
  end = slots[slots.size - 1].end
  gaps = model.gaps_between(slots, @now, @now, end)
  for _ in 0..min(gaps.size, 6) {
    chosen = gaps[@rng.below(gaps.size)]
    who = chosen.offers.first()?.0 else @rng.below(3)
    sent = gaps.filter(gap => gap == chosen or @rng.below(2 * gaps.size) == 0).map(gap => {
      start = min(gap.start + @any_nudge(), end - 1)
      Stay { id: 0, who, start, end: (gap.end - @any_nudge()).clamp(start + 1, end) }
    })

    if @accept(gaps, sent.reversed()) { return }
  }
}

fn Family.any_nudge(edit self) -> Int { [-90, -1, 1, 30].get(@rng.below(10)) else 0 }

fn Family.accept(edit self, gaps: [model.Gap], sent: [Stay]) -> Bool {
  reply = @siblings[sent[0].who].client.post("/offers/accept", stretches_body(sent))
  runs = @runs_left(sent) else {
    expect reply.text_at("code") == "passed"
    return false
  }

  for run in runs {
    for minute in run.start..run.end {
      gap = gaps.first_where(each => each.start <= minute < each.end)
      if gap is some(found) and found.offers.first()?.0 == run.who { continue }

      expect reply.text_at("code") == if gap is none { "not_a_gap" } else { "not_your_turn" }
      expect reply.text_at("error")
        .words()
        .any(word => { word.starts_with("20") and parse_minute(word) == minute })
      return false
    }
  }

  @records.visits.append(@added(reply, runs))
  true
}

fn Family.withdraw_decline(edit self) {
  decline = take_any(edit @rng, edit @records.declines) else return
  expect @siblings[decline.who].client.delete("/declines/{decline.id}").status() == 204
}

fn Family.book_shift(edit self) {
  helper = @helpers[@rng.below(2)]
  var shift = @any_stay(helper.id)
  booked = @siblings[0].client.post("/shifts", times(shift).int("helper_id", helper.id).finish())
  shift.id = booked.int_at("id")
  shift.is_confirmed = @rng.below(3) > 0
  if shift.is_confirmed {
    confirmed = helper.confirm(booked)
    expect confirmed.status() == 200
    expect json.try_decode<ShownShift>(confirmed.body)
      == @expected_shift(shift, is_for_helper: true)
  }

  @records.shifts.push(shift)
}

fn Family.cancel_shift(edit self) {
  shift = take_any(edit @rng, edit @records.shifts) else return
  expect @siblings[1].client.delete("/shifts/{shift.id}").status() == 204
}

fn Family.replace_helper(edit self) {
  gone = @helpers.remove(0)
  expect @siblings[2].client.delete("/helpers/{gone.id}").status() == 204
  for edit shift in @records.shifts {
    if shift.who == gone.id { shift.end = min(shift.end, @now) }
  }

  @records.shifts.retain(shift => shift.start < shift.end)
  @records.removed_helpers.push(gone.id)
  @helpers.push(@siblings[2].new_helper("After {gone.id}"))
  @records.helpers.push((@helpers[1].id, "After {gone.id}"))
}

// Drops any change that's still to start on `day`. Returns when a new one would, if it's not too
// late.
fn Family.clear_day(edit self, day: Int) -> Int? {
  (start, end) = (max(@records.minute_at(day), @now + 1), @records.minute_at(day + 1))
  @records.changes.retain(change => not start <= change.start < end)
  if start < end { start } else { none }
}

data Share is json.Json { sibling_id: Int, share: Int }

fn Family.set_shares(edit self) {
  day = @any_day()
  var shares: List<Int> = [@rng.below(4), @rng.below(4), @rng.below(4)]
  shares[@rng.below(3)] = 1 + @rng.below(9)

  // They needn't be sent in the family's order.
  sent = [2, 0, 1].map(who => Share { sibling_id: @siblings[who].id, share: shares[who] })
  reply = @siblings[@rng.below(3)].client.put(
    "/shares/{date(day)}",
    json.object().put("shares", sent).finish(),
  )

  start = @clear_day(day)
  expect reply.status() == if start is none { 409 } else { 200 }
  if start is some(minute) { @records.changes.push(Change { start: minute, shares }) }
}

fn Family.withdraw_shares(edit self) {
  (day, count) = (@any_day(), @records.changes.size)
  status = if @clear_day(day) is none {
    409
  } else if @records.changes.size < count {
    204
  } else {
    404
  }

  expect @siblings[1].client.delete("/shares/{date(day)}").status() == status
}

fn Family.let_time_pass(edit self) {
  left = @records.minute_at(@records.first_day() + days_in_all) - @now
  minutes = min(@rng.below(700), left)
  move_clock(1m * minutes)
  @now += minutes
}

// ## The comparison

fn Family.check_balances(edit self, slots: [Slot]) {
  day = @any_day()
  for (query, end) in [("", @now), ("?through={date(day)}", @records.minute_at(day + 1))] {
    (reply, expected) = (@siblings[0].client.get("/balances{query}"), model.outcome(slots, end))
    expect parse_minute(reply.text_at("until")) == end
    expect ["needed", "day_center", "sibling", "helper", "uncovered"].map(
      by => reply.int_at("{by}_minutes")
    )
      == [
        expected.needed,
        expected.at_day_center,
        expected.by_siblings,
        expected.by_helpers,
        expected.uncovered,
      ]

    for who, sibling in @siblings {
      fields = ["sibling_id", "credited_minutes", "owed_minutes", "balance_minutes"]
      expect fields.map(field => reply.int_at("siblings.{who}.{field}")) == [
        sibling.id,
        expected.credited.rounded(who),
        expected.owed.rounded(who),
        expected.balance(who),
      ]
    }
  }
}

fn Family.check_gaps(edit self, slots: [Slot]) {
  (first, one, another) = (@records.first_day(), @any_day(), @any_day())
  for (from, to) in [(first, first + days_in_all - 1), (min(one, another), max(one, another))] {
    reply = @siblings[1].client.get("/gaps?from={date(from)}&to={date(to)}")
    expect @listed_gaps(reply)
      == model.gaps_between(slots, @now, @records.minute_at(from), @records.minute_at(to + 1))
  }
}

// Each sibling accepts her offers for some days just as they're listed, and then deletes the
// visits.
fn Family.check_offers(edit self, slots: [Slot]) {
  (first, last) = (@records.first_day(), @records.first_day() + days_in_all - 1)
  gaps = model.gaps_between(slots, @now, slots[0].start, slots[slots.size - 1].end)

  // The model doesn't know where a gap ends if it runs past the week.
  (one, another) = (min(@any_day(), last - 1), min(@any_day(), last - 1))
  (from, to) = (min(one, another), max(one, another))
  (start, end) = (@records.minute_at(from), @records.minute_at(to + 1))

  for who, sibling in @siblings {
    listed = @listed_gaps(sibling.client.get("/offers?from={date(from)}&to={date(to)}"))
    if not listed.is_empty() {
      sent = listed.map(gap => Stay { id: 0, who, start: gap.start, end: gap.end })
      accepted = sibling.client.post("/offers/accept", stretches_body(sent))
      expect @listed_gaps(sibling.client.get("/gaps?from={date(first)}&to={date(last)}"))
        == gaps.filter(gap => not listed.has(gap))

      for at in 0..accepted.int_at("items.size") {
        expect sibling.client.delete("/visits/{accepted.int_at("items.{at}.id")}").status() == 204
      }
    }

    expect listed
      == gaps.filter(gap => gap.offers.first()?.0 == who and gap.start < end and gap.end > start)
  }
}

data ShownShift is json.Json {
  id: Int,
  takes_over_from: List<Companion>,
  hands_over_to: List<Companion>,
}

data ShownShifts is json.Json { items: List<ShownShift> }

fn Family.expected_shift(self, shift: Stay, is_for_helper: Bool = false) -> ShownShift {
  [takes_over_from, hands_over_to] = [shift.start - 1, shift.end].map(minute => {
    @records.companions(minute, shift.who)
      .filter(each => not is_for_helper or each.kind != "helper")
  }) else panic("a shift has two ends")

  ShownShift { id: shift.id, takes_over_from, hands_over_to }
}

fn shown_shifts(page: Reply) -> List<ShownShift> {
  (json.try_decode<ShownShifts>(page.body) else panic("not a page of shifts")).items
}

// Random shifts seldom meet anyone exactly. These start and end within a minute of when somebody
// comes or goes, or the clocks change.
fn Family.book_at_edges(edit self, slots: [Slot]) -> List<Stay> {
  var edges: List<Int> = [@records.clocks_change]
  for stay in @records.visits + @records.shifts { edges.extend([stay.start, stay.end]) }
  for at in 1..slots.size {
    if slots[at].is_at_day_center != slots[at - 1].is_at_day_center { edges.push(slots[at].start) }
  }

  var booked = List<Stay>()
  for helper in copy @helpers {
    one = edges[@rng.below(edges.size)] + @rng.below(3) - 1
    another = edges[@rng.below(edges.size)] + @rng.below(3) - 1
    start = min(one, another)
    var shift = Stay { id: 0, who: helper.id, start, end: max(max(one, another), start + 1) }
    reply = @siblings[0].client.post("/shifts", times(shift).int("helper_id", helper.id).finish())
    shift.id = reply.int_at("id")
    expect json.try_decode<ShownShift>(reply.body) == @expected_shift(shift)
    booked.push(shift)
  }

  booked
}

fn Family.check_handovers(edit self, slots: [Slot]) {
  at_edges = @book_at_edges(slots)
  shifts = (@records.shifts + at_edges).sorted_by(shift => (shift.start, shift.id))
  expect @siblings[2].pages("/shifts?limit={2 + @rng.below(9)}").flat_map(shown_shifts)
    == shifts.map(shift => @expected_shift(shift))

  (helper, day) = (copy @helpers[@rng.below(2)], @any_day())
  expect helper.pages("/my/shifts?from={date(day)}").flat_map(shown_shifts)
    == shifts
      .filter(shift => shift.who == helper.id and shift.end > @records.minute_at(day))
      .map(shift => @expected_shift(shift, is_for_helper: true))

  for shift in at_edges {
    expect @siblings[1].client.delete("/shifts/{shift.id}").status() == 204
  }
}

data ListedOffer { sibling_id: Int, balance_minutes: Int }

data ListedGap {
  starts_at: Text,
  ends_at: Text,
  minutes: Int,
  booked_minutes: Int,
  proposed_sibling_id: Int?,
  offers: List<ListedOffer>,
  declined_by: List<Int>,
}

data Listed is json.Json { items: List<ListedGap> }

fn Family.listed_gaps(self, reply: Reply) -> List<model.Gap> {
  listed = json.try_decode<Listed>(reply.body) else panic("not a list of gaps")
  listed.items.map(gap => {
    (start, end) = (parse_minute(gap.starts_at), parse_minute(gap.ends_at))
    expect gap.minutes == end - start and gap.proposed_sibling_id == gap.offers.first()?.sibling_id
    offers = gap.offers.map(offer => (@position_of(offer.sibling_id), offer.balance_minutes))
    declined_by = gap.declined_by.map(id => @position_of(id))
    model.Gap { start, end, offers, declined_by, booked: gap.booked_minutes }
  })
}

fn Family.position_of(self, id: Int) -> Int {
  @siblings.find_where(sibling => sibling.id == id) else panic("not one of the siblings")
}
