import json
import keys
import server/scenarios
import ./scenes {
  Trio, family_available, family_taking_turns, new_family, offered, proposals, test_keys,
  with_server,
}

with scenarios
with Keys, keys.KeyChecks = test_keys()

// ## The days that are listed

test "gaps are listed for two weeks unless asked, and stay within the family's days" {
  with_server(() => {
    ann = new_family().ann
    _ = ann.schedule("need", "10:00", "12:00")
    expect ann.client.get("/gaps").int_at("items.size") == 14
    expect ann.client.get("/gaps?from=2029-03-01").int_at("items.size") == 1
    for path in ["/gaps?from=9999-12-31", "/gaps?to=2029-03-02"] {
      expect ann.client.get(path).status() == 400
    }
  })
}

test "a gap that runs to the end of the family's last day can be taken, or given to a helper" {
  with_server(() => {
    ann = new_family().ann
    rosa = ann.new_helper("Rosa")
    _ = ann.schedule("need", "20:00", "08:00")
    last_day = "/gaps?from=2029-03-01"
    gaps = ann.client.get(last_day)
    expect proposals(gaps)
      == ["03-01T00:00 to 03-01T08:00 for nobody", "03-01T20:00 to 03-02T00:00 for nobody"]

    evening = json.object()
      .text("starts_at", gaps.text_at("items.1.starts_at"))
      .text("ends_at", gaps.text_at("items.1.ends_at"))
    expect ann.client.post("/visits", evening.finish()).status() == 201
    expect proposals(ann.client.get(last_day)) == ["03-01T00:00 to 03-01T08:00 for nobody"]
    expect ann.client.post("/shifts", evening.int("helper_id", rosa.id).finish()).status() == 201
  })
}

// ## Where gaps end

test "a night is one gap, and the day after it is another, even as the clocks change" {
  with_server(() => {
    Trio { ann, ben, .. } = new_family()
    _ = ann.schedule("need", "20:00", "08:00", `"weekdays": ["sat"]`)
    _ = ann.schedule("need", "08:00", "20:00", `"weekdays": ["sun"]`)
    for sibling in [ann, ben] { _ = sibling.schedule("availability", "00:00", "00:00") }

    gaps = ann.client.get("/gaps?from=2027-03-27&to=2027-03-28")
    expect proposals(gaps)
      == ["03-27T20:00 to 03-28T08:00 for Ann Okafor", "03-28T08:00 to 03-28T20:00 for Ben Okafor"]
    expect gaps.int_at("items.0.minutes") == 11 * 60
  })
}

test "a day and a night that overlap are separate gaps, and midnight cuts neither" {
  with_server(() => {
    ann = family_available("00:00", "00:00").ann
    _ = ann.schedule("need", "07:00", "21:00", first_day: "03-02")
    _ = ann.schedule("need", "20:00", "08:00", first_day: "03-02")

    gaps = ann.client.get("/gaps?from=2027-03-02&to=2027-03-03")
    expect proposals(gaps) == [
      "03-02T07:00 to 03-02T21:00 for Ann Okafor",
      "03-02T21:00 to 03-03T08:00 for Ben Okafor",
      "03-03T08:00 to 03-03T21:00 for Cat Okafor",
      "03-03T21:00 to 03-04T00:00 for Ben Okafor",
    ]

    expect offered(gaps) == [
      "Ann 0, Ben 0, Cat 0",
      "Ben -280, Cat -280, Ann 560",
      "Cat -500, Ben 160, Ann 340",
      "Ben -100, Cat 20, Ann 80",
    ]
  })
}

test "a period inside a longer one cuts no gap, and overlapping need counts once" {
  with_server(() => {
    ann = new_family("Okafor", "UTC").ann
    for (start, end) in [
      ("08:00", "10:00"),
      ("08:00", "20:00"),
      ("08:00", "20:00"),
      ("12:00", "13:00"),
      ("18:00", "22:00"),
    ] {
      _ = ann.schedule("need", start, end, first_day: "03-02", last_day: "03-02")
    }

    expect proposals(ann.client.get("/gaps"))
      == ["03-02T08:00 to 03-02T20:00 for nobody", "03-02T20:00 to 03-02T22:00 for nobody"]
    expect ann.client.get("/balances?through=2027-03-02").int_at("needed_minutes") == 840
  })
}

// ## Shifts

test "a shift closes a gap only while it's confirmed and its helper is there to work it" {
  with_server(() => {
    ann = new_family().ann
    rosa = ann.new_helper("Rosa")
    _ = ann.schedule("need", "10:00", "12:00", last_day: "03-01")
    shift = ann.book(rosa, "03-01T10:00", "03-01T11:00")
    expect proposals(ann.client.get("/gaps")) == ["03-01T10:00 to 03-01T12:00 for nobody"]

    _ = rosa.confirm(shift)
    expect proposals(ann.client.get("/gaps")) == ["03-01T11:00 to 03-01T12:00 for nobody"]

    _ = ann.client.delete("/helpers/{rosa.id}")
    expect proposals(ann.client.get("/gaps")) == ["03-01T10:00 to 03-01T12:00 for nobody"]
  })
}

test "a gap counts each booked minute once, until its shift is confirmed or its helper removed" {
  with_server(() => {
    ann = family_taking_turns().ann
    rosa = ann.new_helper("Rosa")
    first = ann.book(rosa, "03-02T07:00", "03-02T10:00")
    _ = ann.book(rosa, "03-02T09:00", "03-02T12:00")
    expect proposals(ann.gaps_on("03-02")) == ["03-02T08:00 to 03-02T20:00 for Ann Okafor"]
    expect ann.gaps_on("03-02").int_at("items.0.booked_minutes") == 240
    expect ann.gaps_on("03-03").int_at("items.0.booked_minutes") == 0

    _ = rosa.confirm(first)
    expect proposals(ann.gaps_on("03-02")) == ["03-02T10:00 to 03-02T20:00 for Ann Okafor"]
    expect ann.gaps_on("03-02").int_at("items.0.booked_minutes") == 120

    _ = ann.client.delete("/helpers/{rosa.id}")
    expect ann.gaps_on("03-02").int_at("items.0.booked_minutes") == 0
  })
}

test "a shift that has passed stays booked only while its helper could still confirm it" {
  with_server(() => {
    ann = new_family().ann
    rosa = ann.new_helper("Rosa")
    _ = ann.schedule("need", "20:00", "08:00", first_day: "02-28")
    _ = ann.book(rosa, "02-28T23:00", "03-01T02:00")
    expect ["02-28", "03-01"].map(day => ann.gaps_on(day).int_at("items.0.booked_minutes"))
      == [60, 120]

    _ = ann.client.delete("/helpers/{rosa.id}")
    expect ann.client.get("/shifts").int_at("items.size") == 1
    expect ann.gaps_on("03-01").int_at("items.0.booked_minutes") == 0
  })
}
