import keys
import tasks
import server/scenarios { Reply, move_clock }
import ./scenes {
  Trio, day_1, family_available, family_taking_turns, new_family, offered, order_of_turns,
  proposals, stretches, test_keys, with_server,
}

with scenarios
with Keys, keys.KeyChecks = test_keys()

// ## Listing

test "a sibling's offers are the gaps that are proposed to her, and are refused as gaps are" {
  with_server(() => {
    Trio { ann, ben, .. } = family_taking_turns()
    (gaps, offers) =
      (ann.client.get("/gaps?to=2027-03-05"), ann.client.get("/offers?to=2027-03-05"))
    expect offers.json_at("items") == "[{gaps.json_at("items.0")},{gaps.json_at("items.3")}]"
    expect proposals(ben.client.get("/offers"))
      == ["03", "06", "09", "12"].map(day => "03-{day}T08:00 to 03-{day}T20:00 for Ben Okafor")

    for query in ["from=9999-12-31", "to=2029-03-02", "from=2027-03-05&to=2027-03-04", "to=soon"] {
      (refused, as_gaps) = (ann.client.get("/offers?{query}"), ann.client.get("/gaps?{query}"))
      expect refused.status() == 400 and refused.body == as_gaps.body
    }
  })
}

test "an offer is listed whole from either of its days, and accepting it moves no other night" {
  with_server(() => {
    ann = family_available("00:00", "00:00").ann
    _ = ann.schedule("need", "20:00", "08:00", first_day: "03-02")
    _ = ann.book(ann.new_helper("Rosa"), "03-02T23:00", "03-03T01:00")
    for day in ["03-02", "03-03"] {
      offers = ann.client.get("/offers?from=2027-{day}&to=2027-{day}")
      expect stretches(offers) == ["03-02T20:00 to 03-03T08:00"]
      expect (offers.int_at("items.0.minutes"), offers.int_at("items.0.booked_minutes"))
        == (720, 120)
    }

    gaps = ann.gaps_on("03-02")
    expect stretches(gaps) == ["03-02T20:00 to 03-03T00:00"]
    expect (gaps.int_at("items.0.minutes"), gaps.int_at("items.0.booked_minutes")) == (240, 60)

    nights = "/gaps?from=2027-03-02&to=2027-03-05"
    expect order_of_turns(ann.client.get(nights)) == "Ann Ben Cat Ann"
    expect ann.accept([("03-02T20:00", "03-03T08:00")]).status() == 201
    expect order_of_turns(ann.client.get(nights)) == "Ben Cat Ann"
  })
}

test "only the present and the end of the family's last day cut an offer short" {
  with_server(() => {
    ann = new_family("Okafor", "UTC").ann
    for kind in ["need", "availability"] {
      _ = ann.schedule(kind, "20:00", "10:00", first_day: "02-28")
    }

    expect stretches(ann.client.get("/offers?to=2027-03-01"))
      == ["03-01T09:00 to 03-01T10:00", "03-01T20:00 to 03-02T10:00"]
    expect stretches(ann.client.get("/offers?from=2029-03-01"))
      == ["02-28T20:00 to 03-01T10:00", "03-01T20:00 to 03-02T00:00"]
    for days in ["from=2027-02-28&to=2027-02-28", "from=2022-03-01&to=2022-03-01"] {
      expect stretches(ann.client.get("/offers?{days}")).is_empty()
    }
  })
}

test "the days asked for may have 10,000 gaps, whoever's they are and however many are around them" {
  set_time_limit(120s)
  with_server(() => {
    Trio { ann, ben, .. } = new_family("Okafor", "UTC")
    _ = ann.schedule("availability", "00:00", "00:00")
    times = List.filled_by(101, at => "0{8 + at / 60}:{(at % 60).zero_pad(2)}")
    for at in 0..100 {
      _ = ann.schedule("need", times[at], times[at + 1], first_day: "03-02")
    }

    days = "from=2027-03-03&to=2027-06-10"
    for path in ["/gaps", "/offers"] {
      expect ann.client.get("{path}?{days}").int_at("items.size") == 10_000
    }

    _ = ann.schedule("need", "20:00", "21:00", first_day: "04-20", last_day: "04-20")
    for (caller, path) in [(ann, "/gaps"), (ann, "/offers"), (ben, "/offers")] {
      refused = caller.client.get("{path}?{days}")
      expect refused.status() == 422 and refused.text_at("code") == "too_many_gaps"
    }
  })
}

// ## Accepting

const day_2: (Str, Str) = ("03-03T08:00", "03-03T20:00")
const day_4: (Str, Str) = ("03-05T08:00", "03-05T20:00")

fn is_refused(reply: Reply, code: Str, time: Str) -> Bool {
  reply.status() == 409
    and reply.text_at("code") == code
    and reply.text_at("error").contains("2027-{time}:00Z")
}

fn outcome(reply: Reply) -> Text {
  if reply.status() == 201 { "done" } else { reply.text_at("code") }
}

test "accepting whole gaps records a visit for each, once, and leaves the other offers alone" {
  has_key = each(false, true)
  with_server(() => {
    var ann = family_taking_turns().ann
    if has_key { ann.client = ann.client.with_header("idempotency-key", "k") }
    hers: List<Text> = ["03-02T08:00 to 03-02T20:00", "03-05T08:00 to 03-05T20:00"]
    expect stretches(ann.client.get("/offers?from=2027-03-02&to=2027-03-05")) == hers
    others = ann.client.get("/gaps?from=2027-03-03&to=2027-03-04")
    expect offered(others) == ["Ben -240, Cat -240, Ann 480", "Cat -480, Ann 240, Ben 240"]

    accepted = ann.accept([day_4, day_1])
    expect accepted.status() == 201 and stretches(accepted) == hers
    expect ann.client.get("/gaps?to=2027-03-05").body == others.body

    again = ann.accept([day_4, day_1])
    if has_key {
      expect again.status() == 201 and again.body == accepted.body
    } else {
      expect is_refused(again, "not_a_gap", "03-02T08:00")
    }

    expect ann.client.get("/visits").json_at("items") == accepted.json_at("items")
  })
}

test "the earliest minute that isn't proposed to her refuses the whole call, unless one has passed" {
  with_server(() => {
    Trio { ann, ben, cat } = family_taking_turns()
    too_long = ("03-02T08:00", "03-02T20:01")
    expect is_refused(ann.accept([day_1, day_2]), "not_your_turn", "03-03T08:00")
    expect is_refused(ann.accept([too_long]), "not_a_gap", "03-02T20:00")
    expect is_refused(ann.accept([day_2, too_long]), "not_a_gap", "03-02T20:00")
    expect outcome(ann.accept([day_2, ("03-01T08:00", "03-01T09:00")])) == "passed"
    expect ann.accept([]).status() == 400
    expect ann.accept([("03-02T00:00", "03-10T00:00"), ("03-10T00:00", "03-18T00:00")]).status()
      == 400

    for sibling in [ann, ben, cat] { _ = sibling.decline([("03-02T12:00", "03-02T12:01")]) }
    expect is_refused(ann.accept([day_1]), "not_your_turn", "03-02T12:00")
    expect stretches(ann.client.get("/visits")).is_empty()
  })
}

test "a refusal gives its time as the gaps do, by the family's clocks" {
  with_server(() => {
    for time_zone in ["UTC", "Asia/Kathmandu", "America/St_Johns", "Pacific/Chatham"] {
      ann = new_family("Of {time_zone}", time_zone).ann
      _ = ann.schedule("need", "00:00", "00:00", first_day: "03-03")
      time = ann.visit("03-04T10:00", "03-04T11:00").text_at("starts_at")
      expect ann.accept([("03-04T10:00", "03-04T11:00")]).text_at("error")
        == "there's no gap at {time}"
    }
  })
}

test "stretches that touch make one visit, and what's left of their gap is offered afresh" {
  with_server(() => {
    ann = family_taking_turns().ann
    accepted = ann.accept([("03-02T08:00", "03-02T09:30"), ("03-02T09:30", "03-02T11:00")])
    expect stretches(accepted) == ["03-02T08:00 to 03-02T11:00"]
    expect stretches(ann.gaps_on("03-02")) == ["03-02T11:00 to 03-02T20:00"]
    expect offered(ann.gaps_on("03-02")) == ["Ben -60, Cat -60, Ann 120"]
  })
}

test "each stretch is judged as things stood before the call" {
  with_server(() => {
    ann = family_taking_turns().ann
    expect ann.accept([("03-02T08:00", "03-02T11:00"), ("03-02T12:00", "03-02T13:00")]).status()
      == 201
    expect is_refused(ann.accept([("03-02T11:00", "03-02T12:00")]), "not_your_turn", "03-02T11:00")
  })
}

test "a stretch may span several gaps, and starts no sooner than the present minute" {
  with_server(() => {
    ann = new_family().ann
    for kind in ["need", "availability"] { _ = ann.schedule(kind, "00:00", "00:00") }
    move_clock(30s)
    expect stretches(ann.accept([("02-28T00:00", "03-04T12:00")])) == ["03-01T09:00 to 03-04T12:00"]
  })
}

test "a booked minute can be accepted until its shift is confirmed" {
  with_server(() => {
    ann = family_taking_turns().ann
    rosa = ann.new_helper("Rosa")
    _ = rosa.confirm(ann.book(rosa, "03-02T07:00", "03-02T10:00"))
    _ = ann.book(rosa, "03-02T09:00", "03-02T12:00")
    expect is_refused(ann.accept([day_1]), "not_a_gap", "03-02T08:00")
    expect ann.accept([("03-02T10:00", "03-02T20:00")]).status() == 201
  })
}

// ## Acceptances that race

test "of ten calls at once that accept the same gap, just one succeeds" {
  with_server(() => {
    ann = family_taking_turns().ann
    outcomes = tasks.map_index(10, _ => outcome(ann.accept([day_1])))
    expect outcomes.count(each => each == "done") == 1
    expect outcomes.count(each => each == "not_a_gap") == 9
    expect stretches(ann.client.get("/visits")) == ["03-02T08:00 to 03-02T20:00"]
  })
}

test "of calls at once for parts of a gap, none succeeds after an earlier part has ended her turn" {
  with_server(() => {
    ann = family_taking_turns().ann
    parts = [("03-02T08:00", "03-02T11:00"), ("03-02T12:00", "03-02T13:00")]
    outcomes = tasks.map_index(2, at => outcome(ann.accept([parts[at]])))

    // The later part leaves the earlier one hers, so both succeed only in that order.
    visits = ann.client.get("/visits")
    expect outcomes == ["done", "not_your_turn"]
      or (outcomes == ["done", "done"]
        and visits.int_at("items.1.id") < visits.int_at("items.0.id"))
  })
}

test "siblings who accept their own whole gaps at once all succeed" {
  with_server(() => {
    Trio { ann, ben, cat } = family_taking_turns()
    siblings = [ann, ben, cat]
    outcomes = tasks.map_index(6, at => {
      outcome(siblings[at % 3].accept([("03-0{at + 2}T08:00", "03-0{at + 2}T20:00")]))
    })

    expect outcomes.all(each => each == "done")
    expect stretches(siblings[0].client.get("/gaps?to=2027-03-07")).is_empty()
  })
}
