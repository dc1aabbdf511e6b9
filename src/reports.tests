import json
import keys
import server/scenarios { move_clock, wait }
import ./scenes {
  Trio, each_siblings, order_of_turns, proposals, family_available, family_taking_turns, new_family,
  offered, operator, schedule_body, stretches, test_keys, times, with_server, with_token,
}

with scenarios
with Keys, keys.KeyChecks = test_keys()

test "a day's need is divided among the day center, siblings, a helper and nobody" {
  with_server(() => {
    Trio { ann, ben, cat } = new_family()
    rosa = ann.new_helper("Rosa")
    _ = ann.schedule("need", "08:00", "20:00")
    _ = ann.schedule("day_center", "09:00", "12:00", `"weekdays": ["mon"]`)
    _ = ann.visit("03-01T11:00", "03-01T15:00")
    _ = ann.visit("03-01T14:00", "03-01T15:00")  // Recording it twice earns no more.
    _ = ben.visit("03-01T14:00", "03-01T16:30")
    _ = rosa.confirm(ann.book(rosa, "03-01T16:00", "03-01T18:00"))
    _ = ann.book(rosa, "03-01T18:00", "03-01T20:00")  // She hasn't confirmed this one.

    day = cat.client.get("/balances?through=2027-03-01")
    expect ["needed", "day_center", "sibling", "helper", "uncovered"].map(
      by => day.int_at("{by}_minutes")
    ) == [720, 180, 270, 90, 180]
    expect each_siblings(day, "credited_minutes") == [150, 120, 0]
    expect each_siblings(day, "owed_minutes") == [90, 90, 90]
    expect each_siblings(day, "balance_minutes") == [60, 30, -90]
    expect day.text_at("siblings.0.standing") == "ahead"
    expect day.text_at("siblings.2.standing") == "behind"
  })
}

test "a visit earns its credit as it passes" {
  with_server(() => {
    ann = new_family().ann
    _ = ann.schedule("need", "10:00", "20:00")
    _ = ann.visit("03-01T10:00", "03-01T12:00")
    expect each_siblings(ann.client.get("/balances"), "credited_minutes") == [0, 0, 0]

    wait(90m)
    so_far = ann.client.get("/balances")
    expect so_far.text_at("until") == "2027-03-01T10:30:00Z"
    expect each_siblings(so_far, "balance_minutes") == [20, -10, -10]
    expect so_far.text_at("siblings.0.standing") == "ahead"
  })
}

test "a change of shares leaves what was owed before it, even earlier that day" {
  with_server(() => {
    family = new_family()
    _ = family.ann.schedule("need", "07:01", "12:01")
    _ = family.ann.visit("03-01T07:01", "03-02T12:01")
    before = family.ann.client.get("/balances").body

    _ = family.set_shares("03-01", [0, 1, 2])  // It starts at 09:01.
    _ = family.set_shares("03-02", [1, 0, 0])
    expect family.ann.client.get("/balances").body == before
    expect each_siblings(family.ann.client.get("/balances?through=2027-03-01"), "owed_minutes")
      == [40, 100, 160]
    expect each_siblings(family.ann.client.get("/balances?through=2027-03-02"), "owed_minutes")
      == [340, 100, 160]
  })
}

test "a gap goes to the available sibling furthest behind, and closes when they take it" {
  with_server(() => {
    Trio { ann, ben, cat } = new_family()
    _ = ann.schedule("need", "08:00", "14:00")
    _ = ann.schedule("day_center", "10:00", "12:00", `"skipped_days": ["2027-03-03"]`)
    _ = ann.visit("03-01T08:30", "03-01T14:00")
    for sibling in [ann, ben] { _ = sibling.schedule("availability", "08:00", "13:00") }
    _ = cat.schedule("availability", "08:00", "18:00", `"weekdays": ["wed"]`)

    gaps = ann.client.get("/gaps?to=2027-03-03")
    expect proposals(gaps) == [
      "03-01T08:00 to 03-01T08:30 for nobody",
      "03-02T08:00 to 03-02T10:00 for Ben Okafor",
      "03-02T12:00 to 03-02T13:00 for Ben Okafor",
      "03-02T13:00 to 03-02T14:00 for nobody",
      "03-03T08:00 to 03-03T13:00 for Cat Okafor",
      "03-03T13:00 to 03-03T14:00 for Cat Okafor",
    ]

    expect gaps.int_at("items.1.proposed_sibling_id") == ben.id
    expect gaps.int_at("items.1.offers.0.balance_minutes") == -70
    expect gaps.int_at("items.1.offers.1.sibling_id") == ann.id

    _ = ben.visit("03-02T08:00", "03-02T14:00")
    expect proposals(ann.client.get("/gaps?from=2027-03-02&to=2027-03-02")).is_empty()
  })
}

test "a shift closes a gap only while it's confirmed and its helper is there to work it" {
  with_server(() => {
    ann = new_family().ann
    rosa = ann.new_helper("Rosa")
    _ = ann.schedule("need", "10:00", "12:00", last_day: "03-01")
    shift = ann.book(rosa, "03-01T10:00", "03-01T11:00")
    expect proposals(ann.client.get("/gaps")) == ["03-01T10:00 to 03-01T12:00 for nobody"]

    _ = rosa.confirm(shift)
    expect proposals(ann.client.get("/gaps")) == ["03-01T11:00 to 03-01T12:00 for nobody"]

    _ = ann.client.delete("/helpers/{rosa.id}")
    expect proposals(ann.client.get("/gaps")) == ["03-01T10:00 to 03-01T12:00 for nobody"]
  })
}

test "a night is one gap, and the day after it is another, even as the clocks change" {
  with_server(() => {
    Trio { ann, ben, .. } = new_family()
    _ = ann.schedule("need", "20:00", "08:00", `"weekdays": ["sat"]`)
    _ = ann.schedule("need", "08:00", "20:00", `"weekdays": ["sun"]`)
    for sibling in [ann, ben] { _ = sibling.schedule("availability", "00:00", "00:00") }

    gaps = ann.client.get("/gaps?from=2027-03-27&to=2027-03-28")
    expect proposals(gaps)
      == ["03-27T20:00 to 03-28T08:00 for Ann Okafor", "03-28T08:00 to 03-28T20:00 for Ben Okafor"]
    expect gaps.int_at("items.0.minutes") == 11 * 60
  })
}

test "reports are of two weeks unless asked, and stay within the family's days" {
  with_server(() => {
    ann = new_family().ann
    _ = ann.schedule("need", "10:00", "12:00")
    expect ann.client.get("/gaps").int_at("items.size") == 14
    expect ann.client.get("/gaps?from=2029-03-01").int_at("items.size") == 1
    expect ann.client.get("/balances?through=2022-03-01").int_at("needed_minutes") == 0
    for path in ["/gaps?from=9999-12-31", "/gaps?to=2029-03-02", "/balances?through=2022-02-28"] {
      expect ann.client.get(path).status() == 400
    }
  })
}

test "balances aren't given for a period other than the one that was asked for" {
  with_server(() => {
    ann = family_taking_turns().ann
    for (field, query) in [
      ("to", "to=2027-03-04"),
      ("from", "from=2027-03-02&through=2027-03-04"),
      ("from", "from=2027-03-02&to=2027-03-04"),
    ] {
      refused = ann.client.get("/balances?{query}")
      expect refused.status() == 400 and refused.text_at("field") == field
    }

    expect ann.client.get("/balances?through=2027-03-04").int_at("uncovered_minutes") == 2_160
    expect ann.client.get("/gaps?through=2027-03-04").body == ann.client.get("/gaps").body
  })
}

test "balances refuse every query name but through, and say which" (names: List<Text>) {
  with_server(() => {
    ann = new_family().ann
    for name in names + ["Through", "through[]", "limit", ""] {
      if name == "through" { continue }

      pair = name.percent_encode()
      for query in ["{pair}=", "{pair}=2027-03-04", "through=2027-03-04&{pair}=1"] {
        refused = ann.client.get("/balances?{query}")
        expect refused.status() == 400
        if not name.is_empty() { expect refused.text_at("field") == name }
      }
    }

    for query in ["", "through=", "&thr%6Fugh=2027-03-04&"] {
      expect ann.client.get("/balances?{query}").status() == 200
    }
  })
}

test "a gap that runs to the end of the family's last day can be taken, or given to a helper" {
  with_server(() => {
    ann = new_family().ann
    rosa = ann.new_helper("Rosa")
    _ = ann.schedule("need", "20:00", "08:00")
    last_day = "/gaps?from=2029-03-01"
    gaps = ann.client.get(last_day)
    expect proposals(gaps)
      == ["03-01T00:00 to 03-01T08:00 for nobody", "03-01T20:00 to 03-02T00:00 for nobody"]

    evening = json.object()
      .text("starts_at", gaps.text_at("items.1.starts_at"))
      .text("ends_at", gaps.text_at("items.1.ends_at"))
    expect ann.client.post("/visits", evening.finish()).status() == 201
    expect proposals(ann.client.get(last_day)) == ["03-01T00:00 to 03-01T08:00 for nobody"]
    expect ann.client.post("/shifts", evening.int("helper_id", rosa.id).finish()).status() == 201
  })
}

test "balances and offers count from the first day that a family may record" {
  with_server(() => {
    Trio { ann, ben, .. } = new_family()
    _ = ann.schedule("need", "00:00", "01:00", first_day: "2022-03-01", last_day: "2022-03-01")
    _ = ann.visit("2022-03-01T00:00", "2022-03-01T01:00")
    expect each_siblings(ann.client.get("/balances"), "balance_minutes") == [40, -20, -20]

    _ = ann.schedule("need", "10:00", "12:00")
    for sibling in [ann, ben] { _ = sibling.schedule("availability", "00:00", "00:00") }
    gaps = ann.client.get("/gaps?to=2027-03-01")
    expect proposals(gaps) == ["03-01T10:00 to 03-01T12:00 for Ben Okafor"]
    expect [0, 1].map(at => gaps.int_at("items.0.offers.{at}.balance_minutes")) == [-20, 40]
  })
}

test "the opening shares go to the siblings that they were given to" {
  with_server(() => {
    siblings = `[{"name": "Eva", "share": 3}, {"name": "Ada", "share": 0}, {"name": "Bo"}]`
    added = operator()
      .post("/families", `{"name": "Lind", "time_zone": "UTC", "siblings": ` + siblings + "}")
    id = added.int_at("siblings.0.id")
    eva = with_token("Eva", operator().post("/siblings/{id}/token", "").text_at("token"))
    _ = eva.post("/schedules", schedule_body("need", "07:00", "08:00"))
    _ = eva.post("/visits", times("03-01T07:00", "03-01T08:00").finish())

    balances = eva.get("/balances")
    expect [0, 1, 2].map(at => balances.text_at("siblings.{at}.name")) == ["Eva", "Ada", "Bo"]
    expect each_siblings(balances, "owed_minutes") == [45, 0, 15]
  })
}

// ## What's owed

test "siblings owe shares of the time that they gave, so the one who never came is asked first" {
  with_server(() => {
    Trio { ann, ben, cat } = new_family("Okafor", "UTC", [2, 2, 1])
    _ = ann.schedule("need", "08:00", "20:00", first_day: "02-01")
    for number in 1..=28 {
      day = "02-{number.zero_pad(2)}"
      _ = ann.visit("{day}T08:00", "{day}T10:00")
      _ = ben.visit("{day}T18:00", "{day}T20:00")
    }

    so_far = ann.client.get("/balances?through=2027-02-28")
    expect so_far.int_at("sibling_minutes") == 6_720
      and so_far.int_at("uncovered_minutes") == 13_440
    expect each_siblings(so_far, "owed_minutes") == [2_688, 2_688, 1_344]
    expect each_siblings(so_far, "balance_minutes") == [672, 672, -1_344]

    for sibling in [ann, ben, cat] {
      _ = sibling.schedule("availability", "08:00", "20:00", first_day: "03-02")
    }

    expect offered(ann.client.get("/gaps?from=2027-03-02&to=2027-03-05")) == [
      "Cat -1344, Ann 672, Ben 672",
      "Cat -768, Ann 384, Ben 384",
      "Cat -192, Ann 96, Ben 96",
      "Ann -192, Ben -192, Cat 384",
    ]
  })
}

test "nobody owes an uncovered minute, and a gap with no proposal counts for nothing" {
  with_server(() => {
    ann = family_available("08:00", "20:00", "03-03").ann
    _ = ann.schedule("need", "08:00", "20:00", first_day: "03-02")

    gaps = ann.client.get("/gaps?from=2027-03-02&to=2027-03-03")
    expect proposals(gaps)
      == ["03-02T08:00 to 03-02T20:00 for nobody", "03-03T08:00 to 03-03T20:00 for Ann Okafor"]
    expect offered(gaps) == ["", "Ann 0, Ben 0, Cat 0"]

    balances = ann.client.get("/balances?through=2027-03-03")
    expect balances.int_at("uncovered_minutes") == 1_440
    expect each_siblings(balances, "owed_minutes") == [0, 0, 0]
    for at in 0..3 { expect balances.text_at("siblings.{at}.standing") == "even" }
  })
}

test "a visit is owed by the shares that held during it, even if its sibling had none" {
  with_server(() => {
    family = new_family("Okafor", "UTC")
    _ = family.ann.schedule("need", "08:00", "20:00", first_day: "03-02")
    _ = family.set_shares("03-03", [1, 1, 0])
    _ = family.ann.visit("03-02T09:00", "03-02T12:00")
    _ = family.cat.visit("03-03T09:00", "03-03T12:00")

    first_day = family.ann.client.get("/balances?through=2027-03-02")
    expect each_siblings(first_day, "owed_minutes") == [60, 60, 60]
    both_days = family.ann.client.get("/balances?through=2027-03-03")
    expect each_siblings(both_days, "owed_minutes") == [150, 150, 60]
    expect each_siblings(both_days, "balance_minutes") == [30, -150, 120]
  })
}

test "an offer shows the balance that its sibling has once the earlier proposals are visits" {
  with_server(() => {
    family = new_family("Okafor", "UTC", [3, 2, 2])
    siblings = [family.ann, family.ben, family.cat]
    _ = family.ann.schedule("need", "10:00", "11:41", first_day: "03-02")
    _ = family.ben.visit("03-03T11:24", "03-03T13:00")
    _ = family.set_shares("03-06", [1, 0, 5])
    for sibling in siblings {
      _ = sibling.schedule("availability", "08:00", "20:00", `"skipped_days": ["2027-03-04"]`)
    }

    // Each day's need starts with its one gap, so the offers show the balances of the night before.
    gaps = family.ann.client.get("/gaps?from=2027-03-02&to=2027-03-09")
    for at in 0..8 {
      if at == 2 {
        expect offered(gaps)[at] == ""
        continue
      }

      before = family.ann.client.get("/balances?through=2027-03-0{at + 1}")
      balances = each_siblings(before, "balance_minutes")
      expect balances.sum() == 0
      for turn in 0..3 {
        offer = "items.{at}.offers.{turn}"
        who = siblings.find_where(sibling => sibling.id == gaps.int_at("{offer}.sibling_id"))
          else panic("not one of the siblings")
        expect gaps.int_at("{offer}.balance_minutes") == balances[who]
        if turn == 0 {
          (start, end) = (gaps.text_at("items.{at}.starts_at"), gaps.text_at("items.{at}.ends_at"))
          expect siblings[who].visit(start[5..16], end[5..16]).status() == 201
        }
      }
    }
  })
}

// ## Turns and rounding

test "turns stay as they are while a gap goes by unaccepted" {
  with_server(() => {
    ann = family_available("00:00", "00:00").ann
    _ = ann.schedule("need", "08:00", "20:00")
    for _ in 0..6 {
      expect order_of_turns(ann.client.get("/gaps?from=2027-03-02&to=2027-03-03")) == "Ben Cat"
      move_clock(1m)
    }
  })
}

test "siblings with the same records are tied, however their balances are rounded" {
  (first_end, offers) = each(
    ("19:28", "Ben -230, Cat -229, Ann 459"),
    ("19:29", "Ben -229, Cat -230, Ann 459"),
    ("19:30", "Ben -230, Cat -230, Ann 460"),
  )

  with_server(() => {
    Trio { ann, ben, cat } = family_available("00:00", "00:00")
    _ = ann.schedule("need", "08:00", first_end, first_day: "03-02", last_day: "03-02")
    _ = ann.schedule("need", "08:00", "20:00", first_day: "03-03")
    expect order_of_turns(ann.client.get("/gaps?to=2027-03-07")) == "Ann Ben Cat Ann Ben Cat"
    expect offered(ann.gaps_on("03-03")) == [offers]

    day_2 = ("03-03T08:00", "03-03T20:00")
    expect cat.accept([day_2]).text_at("code") == "not_your_turn"
    expect ben.accept([day_2]).status() == 201
  })
}

test "siblings who visited together are tied, though one is shown with the odd minute" {
  with_server(() => {
    Trio { ann, ben, .. } = new_family("Okafor", "UTC")
    _ = ann.schedule("need", "08:00", "20:00", first_day: "03-02")
    for sibling in [ann, ben] {
      _ = sibling.schedule("availability", "00:00", "00:00")
      _ = sibling.visit("03-02T08:00", "03-02T09:01")
    }

    expect proposals(ann.gaps_on("03-02")) == ["03-02T09:01 to 03-02T20:00 for Ann Okafor"]
    expect offered(ann.gaps_on("03-02")) == ["Ann 11, Ben 9"]
    expect each_siblings(ann.client.get("/balances?through=2027-03-02"), "balance_minutes")
      == [11, 9, -20]
  })
}

// ## Periods of need that overlap

test "a day and a night that overlap are separate gaps, and midnight cuts neither" {
  with_server(() => {
    ann = family_available("00:00", "00:00").ann
    _ = ann.schedule("need", "07:00", "21:00", first_day: "03-02")
    _ = ann.schedule("need", "20:00", "08:00", first_day: "03-02")

    gaps = ann.client.get("/gaps?from=2027-03-02&to=2027-03-03")
    expect proposals(gaps) == [
      "03-02T07:00 to 03-02T21:00 for Ann Okafor",
      "03-02T21:00 to 03-03T08:00 for Ben Okafor",
      "03-03T08:00 to 03-03T21:00 for Cat Okafor",
      "03-03T21:00 to 03-04T00:00 for Ben Okafor",
    ]

    expect offered(gaps) == [
      "Ann 0, Ben 0, Cat 0",
      "Ben -280, Cat -280, Ann 560",
      "Cat -500, Ben 160, Ann 340",
      "Ben -100, Cat 20, Ann 80",
    ]
  })
}

test "a period inside a longer one cuts no gap, and overlapping need counts once" {
  with_server(() => {
    ann = new_family("Okafor", "UTC").ann
    for (start, end) in [
      ("08:00", "10:00"),
      ("08:00", "20:00"),
      ("08:00", "20:00"),
      ("12:00", "13:00"),
      ("18:00", "22:00"),
    ] {
      _ = ann.schedule("need", start, end, first_day: "03-02", last_day: "03-02")
    }

    expect proposals(ann.client.get("/gaps"))
      == ["03-02T08:00 to 03-02T20:00 for nobody", "03-02T20:00 to 03-02T22:00 for nobody"]
    expect ann.client.get("/balances?through=2027-03-02").int_at("needed_minutes") == 840
  })
}

// ## Shifts that aren't confirmed

test "a gap counts each booked minute once, until its shift is confirmed or its helper removed" {
  with_server(() => {
    ann = family_taking_turns().ann
    rosa = ann.new_helper("Rosa")
    first = ann.book(rosa, "03-02T07:00", "03-02T10:00")
    _ = ann.book(rosa, "03-02T09:00", "03-02T12:00")
    expect proposals(ann.gaps_on("03-02")) == ["03-02T08:00 to 03-02T20:00 for Ann Okafor"]
    expect ann.gaps_on("03-02").int_at("items.0.booked_minutes") == 240
    expect ann.gaps_on("03-03").int_at("items.0.booked_minutes") == 0

    _ = rosa.confirm(first)
    expect proposals(ann.gaps_on("03-02")) == ["03-02T10:00 to 03-02T20:00 for Ann Okafor"]
    expect ann.gaps_on("03-02").int_at("items.0.booked_minutes") == 120

    _ = ann.client.delete("/helpers/{rosa.id}")
    expect ann.gaps_on("03-02").int_at("items.0.booked_minutes") == 0
  })
}

test "a shift that has passed stays booked only while its helper could still confirm it" {
  with_server(() => {
    ann = new_family().ann
    rosa = ann.new_helper("Rosa")
    _ = ann.schedule("need", "20:00", "08:00", first_day: "02-28")
    _ = ann.book(rosa, "02-28T23:00", "03-01T02:00")
    expect ["02-28", "03-01"].map(day => ann.gaps_on(day).int_at("items.0.booked_minutes"))
      == [60, 120]

    _ = ann.client.delete("/helpers/{rosa.id}")
    expect ann.client.get("/shifts").int_at("items.size") == 1
    expect ann.gaps_on("03-01").int_at("items.0.booked_minutes") == 0
  })
}

// ## A sibling's own offers

test "a sibling's offers are the gaps that are proposed to her, and are refused as gaps are" {
  with_server(() => {
    Trio { ann, ben, .. } = family_taking_turns()
    (gaps, offers) =
      (ann.client.get("/gaps?to=2027-03-05"), ann.client.get("/offers?to=2027-03-05"))
    expect offers.json_at("items") == "[{gaps.json_at("items.0")},{gaps.json_at("items.3")}]"
    expect proposals(ben.client.get("/offers"))
      == ["03", "06", "09", "12"].map(day => "03-{day}T08:00 to 03-{day}T20:00 for Ben Okafor")

    for query in ["from=9999-12-31", "to=2029-03-02", "from=2027-03-05&to=2027-03-04", "to=soon"] {
      (refused, as_gaps) = (ann.client.get("/offers?{query}"), ann.client.get("/gaps?{query}"))
      expect refused.status() == 400 and refused.body == as_gaps.body
    }
  })
}

test "an offer is listed whole from either of its days, and accepting it moves no other night" {
  with_server(() => {
    ann = family_available("00:00", "00:00").ann
    _ = ann.schedule("need", "20:00", "08:00", first_day: "03-02")
    _ = ann.book(ann.new_helper("Rosa"), "03-02T23:00", "03-03T01:00")
    for day in ["03-02", "03-03"] {
      offers = ann.client.get("/offers?from=2027-{day}&to=2027-{day}")
      expect stretches(offers) == ["03-02T20:00 to 03-03T08:00"]
      expect (offers.int_at("items.0.minutes"), offers.int_at("items.0.booked_minutes"))
        == (720, 120)
    }

    gaps = ann.gaps_on("03-02")
    expect stretches(gaps) == ["03-02T20:00 to 03-03T00:00"]
    expect (gaps.int_at("items.0.minutes"), gaps.int_at("items.0.booked_minutes")) == (240, 60)

    nights = "/gaps?from=2027-03-02&to=2027-03-05"
    expect order_of_turns(ann.client.get(nights)) == "Ann Ben Cat Ann"
    expect ann.accept([("03-02T20:00", "03-03T08:00")]).status() == 201
    expect order_of_turns(ann.client.get(nights)) == "Ben Cat Ann"
  })
}

test "only the present and the end of the family's last day cut an offer short" {
  with_server(() => {
    ann = new_family("Okafor", "UTC").ann
    for kind in ["need", "availability"] {
      _ = ann.schedule(kind, "20:00", "10:00", first_day: "02-28")
    }

    expect stretches(ann.client.get("/offers?to=2027-03-01"))
      == ["03-01T09:00 to 03-01T10:00", "03-01T20:00 to 03-02T10:00"]
    expect stretches(ann.client.get("/offers?from=2029-03-01"))
      == ["02-28T20:00 to 03-01T10:00", "03-01T20:00 to 03-02T00:00"]
    for days in ["from=2027-02-28&to=2027-02-28", "from=2022-03-01&to=2022-03-01"] {
      expect stretches(ann.client.get("/offers?{days}")).is_empty()
    }
  })
}
