import keys
import server/scenarios { wait }
import ./scenes {
  Trio, each_siblings, family_available, family_taking_turns, new_family, offered, operator,
  proposals, schedule_body, test_keys, times, with_server, with_token,
}

with scenarios
with Keys, keys.KeyChecks = test_keys()

test "a day's need is divided among the day center, siblings, a helper and nobody" {
  with_server(() => {
    Trio { ann, ben, cat } = new_family()
    rosa = ann.new_helper("Rosa")
    _ = ann.schedule("need", "08:00", "20:00")
    _ = ann.schedule("day_center", "09:00", "12:00", `"weekdays": ["mon"]`)
    _ = ann.visit("03-01T11:00", "03-01T15:00")
    _ = ann.visit("03-01T14:00", "03-01T15:00")  // Recording it twice earns no more.
    _ = ben.visit("03-01T14:00", "03-01T16:30")
    _ = rosa.confirm(ann.book(rosa, "03-01T16:00", "03-01T18:00"))
    _ = ann.book(rosa, "03-01T18:00", "03-01T20:00")  // She hasn't confirmed this one.

    day = cat.client.get("/balances?through=2027-03-01")
    expect ["needed", "day_center", "sibling", "helper", "uncovered"].map(
      by => day.int_at("{by}_minutes")
    ) == [720, 180, 270, 90, 180]
    expect each_siblings(day, "credited_minutes") == [150, 120, 0]
    expect each_siblings(day, "owed_minutes") == [90, 90, 90]
    expect each_siblings(day, "balance_minutes") == [60, 30, -90]
    expect day.text_at("siblings.0.standing") == "ahead"
    expect day.text_at("siblings.2.standing") == "behind"
  })
}

test "a visit earns its credit as it passes" {
  with_server(() => {
    ann = new_family().ann
    _ = ann.schedule("need", "10:00", "20:00")
    _ = ann.visit("03-01T10:00", "03-01T12:00")
    expect each_siblings(ann.client.get("/balances"), "credited_minutes") == [0, 0, 0]

    wait(90m)
    so_far = ann.client.get("/balances")
    expect so_far.text_at("until") == "2027-03-01T10:30:00Z"
    expect each_siblings(so_far, "balance_minutes") == [20, -10, -10]
    expect so_far.text_at("siblings.0.standing") == "ahead"
  })
}

test "balances and offers count from the first day that a family may record" {
  with_server(() => {
    Trio { ann, ben, .. } = new_family()
    _ = ann.schedule("need", "00:00", "01:00", first_day: "2022-03-01", last_day: "2022-03-01")
    _ = ann.visit("2022-03-01T00:00", "2022-03-01T01:00")
    expect each_siblings(ann.client.get("/balances"), "balance_minutes") == [40, -20, -20]

    _ = ann.schedule("need", "10:00", "12:00")
    for sibling in [ann, ben] { _ = sibling.schedule("availability", "00:00", "00:00") }
    gaps = ann.client.get("/gaps?to=2027-03-01")
    expect proposals(gaps) == ["03-01T10:00 to 03-01T12:00 for Ben Okafor"]
    expect [0, 1].map(at => gaps.int_at("items.0.offers.{at}.balance_minutes")) == [-20, 40]
  })
}

// ## What's owed

test "the opening shares go to the siblings that they were given to" {
  with_server(() => {
    siblings = `[{"name": "Eva", "share": 3}, {"name": "Ada", "share": 0}, {"name": "Bo"}]`
    added = operator()
      .post("/families", `{"name": "Lind", "time_zone": "UTC", "siblings": ` + siblings + "}")
    id = added.int_at("siblings.0.id")
    eva = with_token("Eva", operator().post("/siblings/{id}/token", "").text_at("token"))
    _ = eva.post("/schedules", schedule_body("need", "07:00", "08:00"))
    _ = eva.post("/visits", times("03-01T07:00", "03-01T08:00").finish())

    balances = eva.get("/balances")
    expect [0, 1, 2].map(at => balances.text_at("siblings.{at}.name")) == ["Eva", "Ada", "Bo"]
    expect each_siblings(balances, "owed_minutes") == [45, 0, 15]
  })
}

test "a visit is owed by the shares that held during it, even if its sibling had none" {
  with_server(() => {
    family = new_family("Okafor", "UTC")
    _ = family.ann.schedule("need", "08:00", "20:00", first_day: "03-02")
    _ = family.set_shares("03-03", [1, 1, 0])
    _ = family.ann.visit("03-02T09:00", "03-02T12:00")
    _ = family.cat.visit("03-03T09:00", "03-03T12:00")

    first_day = family.ann.client.get("/balances?through=2027-03-02")
    expect each_siblings(first_day, "owed_minutes") == [60, 60, 60]
    both_days = family.ann.client.get("/balances?through=2027-03-03")
    expect each_siblings(both_days, "owed_minutes") == [150, 150, 60]
    expect each_siblings(both_days, "balance_minutes") == [30, -150, 120]
  })
}

test "a change of shares leaves what was owed before it, even earlier that day" {
  with_server(() => {
    family = new_family()
    _ = family.ann.schedule("need", "07:01", "12:01")
    _ = family.ann.visit("03-01T07:01", "03-02T12:01")
    before = family.ann.client.get("/balances").body

    _ = family.set_shares("03-01", [0, 1, 2])  // It starts at 09:01.
    _ = family.set_shares("03-02", [1, 0, 0])
    expect family.ann.client.get("/balances").body == before
    expect each_siblings(family.ann.client.get("/balances?through=2027-03-01"), "owed_minutes")
      == [40, 100, 160]
    expect each_siblings(family.ann.client.get("/balances?through=2027-03-02"), "owed_minutes")
      == [340, 100, 160]
  })
}

test "nobody owes an uncovered minute, and a gap with no proposal counts for nothing" {
  with_server(() => {
    ann = family_available("08:00", "20:00", "03-03").ann
    _ = ann.schedule("need", "08:00", "20:00", first_day: "03-02")

    gaps = ann.client.get("/gaps?from=2027-03-02&to=2027-03-03")
    expect proposals(gaps)
      == ["03-02T08:00 to 03-02T20:00 for nobody", "03-03T08:00 to 03-03T20:00 for Ann Okafor"]
    expect offered(gaps) == ["", "Ann 0, Ben 0, Cat 0"]

    balances = ann.client.get("/balances?through=2027-03-03")
    expect balances.int_at("uncovered_minutes") == 1_440
    expect each_siblings(balances, "owed_minutes") == [0, 0, 0]
    for at in 0..3 { expect balances.text_at("siblings.{at}.standing") == "even" }
  })
}

// ## The period that's asked for

test "balances are through one of the family's days" {
  with_server(() => {
    ann = new_family().ann
    _ = ann.schedule("need", "10:00", "12:00")
    expect ann.client.get("/balances?through=2022-03-01").int_at("needed_minutes") == 0
    expect ann.client.get("/balances?through=2022-02-28").status() == 400
  })
}

test "balances aren't given for a period other than the one that was asked for" {
  with_server(() => {
    ann = family_taking_turns().ann
    for (field, query) in [
      ("to", "to=2027-03-04"),
      ("from", "from=2027-03-02&through=2027-03-04"),
      ("from", "from=2027-03-02&to=2027-03-04"),
    ] {
      refused = ann.client.get("/balances?{query}")
      expect refused.status() == 400 and refused.text_at("field") == field
    }

    expect ann.client.get("/balances?through=2027-03-04").int_at("uncovered_minutes") == 2_160
    expect ann.client.get("/gaps?through=2027-03-04").body == ann.client.get("/gaps").body
  })
}

test "balances refuse every query name but through, and say which" (names: List<Text>) {
  with_server(() => {
    ann = new_family().ann
    for name in names + ["Through", "through[]", "limit", ""] {
      if name == "through" { continue }

      pair = name.percent_encode()
      for query in ["{pair}=", "{pair}=2027-03-04", "through=2027-03-04&{pair}=1"] {
        refused = ann.client.get("/balances?{query}")
        expect refused.status() == 400
        if not name.is_empty() { expect refused.text_at("field") == name }
      }
    }

    for query in ["", "through=", "&thr%6Fugh=2027-03-04&"] {
      expect ann.client.get("/balances?{query}").status() == 200
    }
  })
}
