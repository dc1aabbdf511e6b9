// Whose turn it is, as the server shows it.
import keys
import server/scenarios { move_clock }
import ./scenes {
  Trio, each_siblings, family_available, new_family, offered, order_of_turns, proposals, test_keys,
  with_server,
}

with scenarios
with Keys, keys.KeyChecks = test_keys()

test "a gap goes to the available sibling furthest behind, and closes when they take it" {
  with_server(() => {
    Trio { ann, ben, cat } = new_family()
    _ = ann.schedule("need", "08:00", "14:00")
    _ = ann.schedule("day_center", "10:00", "12:00", `"skipped_days": ["2027-03-03"]`)
    _ = ann.visit("03-01T08:30", "03-01T14:00")
    for sibling in [ann, ben] { _ = sibling.schedule("availability", "08:00", "13:00") }
    _ = cat.schedule("availability", "08:00", "18:00", `"weekdays": ["wed"]`)

    gaps = ann.client.get("/gaps?to=2027-03-03")
    expect proposals(gaps) == [
      "03-01T08:00 to 03-01T08:30 for nobody",
      "03-02T08:00 to 03-02T10:00 for Ben Okafor",
      "03-02T12:00 to 03-02T13:00 for Ben Okafor",
      "03-02T13:00 to 03-02T14:00 for nobody",
      "03-03T08:00 to 03-03T13:00 for Cat Okafor",
      "03-03T13:00 to 03-03T14:00 for Cat Okafor",
    ]

    expect gaps.int_at("items.1.proposed_sibling_id") == ben.id
    expect gaps.int_at("items.1.offers.0.balance_minutes") == -70
    expect gaps.int_at("items.1.offers.1.sibling_id") == ann.id

    _ = ben.visit("03-02T08:00", "03-02T14:00")
    expect proposals(ann.client.get("/gaps?from=2027-03-02&to=2027-03-02")).is_empty()
  })
}

test "siblings owe shares of the time that they gave, so the one who never came is asked first" {
  with_server(() => {
    Trio { ann, ben, cat } = new_family("Okafor", "UTC", [2, 2, 1])
    _ = ann.schedule("need", "08:00", "20:00", first_day: "02-01")
    for number in 1..=28 {
      day = "02-{number.zero_pad(2)}"
      _ = ann.visit("{day}T08:00", "{day}T10:00")
      _ = ben.visit("{day}T18:00", "{day}T20:00")
    }

    so_far = ann.client.get("/balances?through=2027-02-28")
    expect so_far.int_at("sibling_minutes") == 6_720
      and so_far.int_at("uncovered_minutes") == 13_440
    expect each_siblings(so_far, "owed_minutes") == [2_688, 2_688, 1_344]
    expect each_siblings(so_far, "balance_minutes") == [672, 672, -1_344]

    for sibling in [ann, ben, cat] {
      _ = sibling.schedule("availability", "08:00", "20:00", first_day: "03-02")
    }

    expect offered(ann.client.get("/gaps?from=2027-03-02&to=2027-03-05")) == [
      "Cat -1344, Ann 672, Ben 672",
      "Cat -768, Ann 384, Ben 384",
      "Cat -192, Ann 96, Ben 96",
      "Ann -192, Ben -192, Cat 384",
    ]
  })
}

test "a sibling whose share is 0 is asked in her turn like any other" {
  with_server(() => {
    Trio { ann, cat, .. } = new_family("Okafor", "UTC", [1, 1, 0])
    _ = ann.schedule("need", "08:00", "20:00", first_day: "03-02")
    for sibling in [ann, cat] { _ = sibling.schedule("availability", "00:00", "00:00") }
    _ = ann.visit("03-02T08:00", "03-02T20:00")
    expect offered(ann.gaps_on("03-03")) == ["Cat 0, Ann 360"]
    expect offered(ann.gaps_on("03-04")) == ["Ann 0, Cat 720"]
  })
}

test "an offer shows the balance that its sibling has once the earlier proposals are visits" {
  with_server(() => {
    family = new_family("Okafor", "UTC", [3, 2, 2])
    siblings = [family.ann, family.ben, family.cat]
    _ = family.ann.schedule("need", "10:00", "11:41", first_day: "03-02")
    _ = family.ben.visit("03-03T11:24", "03-03T13:00")
    _ = family.set_shares("03-06", [1, 0, 5])
    for sibling in siblings {
      _ = sibling.schedule("availability", "08:00", "20:00", `"skipped_days": ["2027-03-04"]`)
    }

    // Each day's need starts with its one gap, so the offers show the balances of the night before.
    gaps = family.ann.client.get("/gaps?from=2027-03-02&to=2027-03-09")
    for at in 0..8 {
      if at == 2 {
        expect offered(gaps)[at] == ""
        continue
      }

      before = family.ann.client.get("/balances?through=2027-03-0{at + 1}")
      balances = each_siblings(before, "balance_minutes")
      expect balances.sum() == 0
      for turn in 0..3 {
        offer = "items.{at}.offers.{turn}"
        who = siblings.find_where(sibling => sibling.id == gaps.int_at("{offer}.sibling_id"))
          else panic("not one of the siblings")
        expect gaps.int_at("{offer}.balance_minutes") == balances[who]
        if turn == 0 {
          (start, end) = (gaps.text_at("items.{at}.starts_at"), gaps.text_at("items.{at}.ends_at"))
          expect siblings[who].visit(start[5..16], end[5..16]).status() == 201
        }
      }
    }
  })
}

// ## Turns and rounding

test "turns stay as they are while a gap goes by unaccepted" {
  with_server(() => {
    ann = family_available("00:00", "00:00").ann
    _ = ann.schedule("need", "08:00", "20:00")
    for _ in 0..6 {
      expect order_of_turns(ann.client.get("/gaps?from=2027-03-02&to=2027-03-03")) == "Ben Cat"
      move_clock(1m)
    }
  })
}

test "siblings with the same records are tied, however their balances are rounded" {
  (first_end, offers) = each(
    ("19:28", "Ben -230, Cat -229, Ann 459"),
    ("19:29", "Ben -229, Cat -230, Ann 459"),
    ("19:30", "Ben -230, Cat -230, Ann 460"),
  )

  with_server(() => {
    Trio { ann, ben, cat } = family_available("00:00", "00:00")
    _ = ann.schedule("need", "08:00", first_end, first_day: "03-02", last_day: "03-02")
    _ = ann.schedule("need", "08:00", "20:00", first_day: "03-03")
    expect order_of_turns(ann.client.get("/gaps?to=2027-03-07")) == "Ann Ben Cat Ann Ben Cat"
    expect offered(ann.gaps_on("03-03")) == [offers]

    day_2 = ("03-03T08:00", "03-03T20:00")
    expect cat.accept([day_2]).text_at("code") == "not_your_turn"
    expect ben.accept([day_2]).status() == 201
  })
}

test "siblings who visited together are tied, though one is shown with the odd minute" {
  with_server(() => {
    Trio { ann, ben, .. } = new_family("Okafor", "UTC")
    _ = ann.schedule("need", "08:00", "20:00", first_day: "03-02")
    for sibling in [ann, ben] {
      _ = sibling.schedule("availability", "00:00", "00:00")
      _ = sibling.visit("03-02T08:00", "03-02T09:01")
    }

    expect proposals(ann.gaps_on("03-02")) == ["03-02T09:01 to 03-02T20:00 for Ann Okafor"]
    expect offered(ann.gaps_on("03-02")) == ["Ann 11, Ben 9"]
    expect each_siblings(ann.client.get("/balances?through=2027-03-02"), "balance_minutes")
      == [11, 9, -20]
  })
}
