import json
import keys
import time { Date }
import server/scenarios { Reply, move_clock }
import ./local_time { days_after }
import ./scenes { Person, Trio, each_siblings, new_family, schedule_body, test_keys, with_server }

with scenarios
with Keys, keys.KeyChecks = test_keys()

fn path_of(added: Reply) -> Text { "/schedules/{added.int_at("id")}" }

test "any sibling can edit or delete one of Dad's schedules" {
  with_server(() => {
    Trio { ann, ben, .. } = new_family()
    id = ann.schedule("day_center", "09:00", "15:00", `"weekdays": ["mon", "thu"]`).int_at("id")
    _ = ann.schedule("need", "08:00", "20:00")

    closed = schedule_body("day_center", "09:00", "14:00", `"skipped_days": ["2027-03-04"]`)
    expect ben.client.put("/schedules/{id}", closed).status() == 200
    expect ben.client.put("/schedules/{id}", closed.replace("day_center", "availability")).status()
      == 400

    listed = ann.client.get("/schedules?kind=day_center")
    expect listed.int_at("items.size") == 1 and listed.text_at("items.0.end_time") == "14:00:00"
    expect listed.text_at("items.0.skipped_days.0") == "2027-03-04"

    expect ben.client.delete("/schedules/{id}").status() == 204
    expect ann.client.get("/schedules").int_at("items.size") == 1
  })
}

test "siblings see each other's availability, but change only their own" {
  with_server(() => {
    Trio { ann, ben, .. } = new_family()
    path = path_of(ann.schedule("availability", "17:00", "21:00"))
    expect ben.client.get("/schedules").int_at("items.0.sibling_id") == ann.id
    expect ben.client.put(path, schedule_body("availability", "09:00", "21:00")).status() == 404
    expect ben.client.delete(path).status() == 404
    expect ann.client.delete(path).status() == 204
  })
}

test "an edit can be sent again, but not by another family or once the schedule is deleted" {
  with_server(() => {
    (ann, stranger) = (new_family().ann, new_family("Lind").ann)
    path = path_of(ann.schedule("day_center", "12:00", "14:00"))
    body = schedule_body("day_center", "12:00", "15:00", `"weekdays": ["mon", "wed"]`)
    first = ann.client.put(path, body)
    expect first.status() == 200

    with_key = ann.client.with_header("idempotency-key", "k")
    for client in [ann.client, with_key, with_key] {
      again = client.put(path, body)
      expect again.status() == 200 and again.body == first.body
    }

    expect stranger.client.put(path, body.replace("15:00", "16:00")).status() == 404
    expect ann.client.get("/schedules").json_at("items.0") == first.body

    expect ann.client.delete(path).status() == 204
    expect ann.client.put(path, body).status() == 404
  })
}

test "a schedule that makes no sense is refused, by the field that's wrong" {
  with_server(() => {
    ann = new_family().ann
    for (field, body) in [
      ("start_time", schedule_body("need", "08:00:30", "20:00")),
      ("end_time", schedule_body("need", "08:00", "20:00:01")),
      ("last_day", schedule_body("need", "08:00", "20:00", last_day: "02-28")),
      ("weekdays", schedule_body("need", "08:00", "20:00", `"weekdays": []`)),
      ("weekdays", schedule_body("need", "08:00", "20:00", `"weekdays": ["mon", "mon"]`)),
      ("skipped_days", schedule_body("need", "08:00", "20:00", `"skipped_days": ["2026-03-04"]`)),
      ("first_day", schedule_body("need", "08:00", "20:00", first_day: "2022-02-28")),
      ("first_day", schedule_body("need", "08:00", "20:00", first_day: "2029-03-02")),
    ] {
      refused = ann.client.post("/schedules", body)
      expect refused.status() == 400 and refused.text_at("field") == field
    }
  })
}

test "a schedule may skip 1,000 days, and none twice" {
  with_server(() => {
    ann = new_family().ann
    first = Date { year: 2027, month: 3, day: 2 }
    days = List.filled_by(1_001, at => days_after(first, at))
    for skipped in [days, [first, first]] {
      refused = ann.schedule("need", "08:00", "20:00", "\"skipped_days\": {json.encode(skipped)}")
      expect refused.status() == 400 and refused.text_at("field") == "skipped_days"
    }

    most = "\"skipped_days\": {json.encode(days[..1_000])}"
    expect ann.schedule("need", "08:00", "20:00", most).status() == 201
  })
}

test "only a schedule that runs for over 31 days counts toward the 500 long ones" {
  set_time_limit(120s)
  with_server(() => {
    ann = new_family("Okafor", "UTC").ann
    for _ in 0..500 {
      expect ann.schedule("need", "08:00", "20:00").status() == 201
    }

    expect ann.schedule("need", "08:00", "20:00", first_day: "03-02", last_day: "04-01").status()
      == 201
    refused = ann.schedule("need", "08:00", "20:00", first_day: "03-02", last_day: "04-02")
    expect refused.status() == 409 and refused.text_at("code") == "over_quota"
  })
}

test "a schedule can be sent back with its own id and sibling_id, but no other" {
  with_server(() => {
    Trio { ann, ben, .. } = new_family()
    for (kind, own, other) in [("need", "null", "{ann.id}"), ("availability", "{ann.id}", "null")] {
      added = ann.schedule(kind, "08:00", "20:00")
      path = path_of(added)
      for body in [added.body, schedule_body(kind, "08:00", "20:00", "\"sibling_id\": {own}")] {
        expect ann.client.put(path, body).body == added.body
      }

      for (field, value) in [
        ("id", "{added.int_at("id") + 1}"),
        ("id", "null"),
        ("id", "true"),
        ("sibling_id", "{ben.id}"),
        ("sibling_id", other),
      ] {
        refused =
          ann.client.put(path, schedule_body(kind, "07:00", "20:00", "\"{field}\": {value}"))
        expect refused.status() == 400 and refused.text_at("field") == field
      }

      expect ann.client.post("/schedules", added.body).text_at("field") == "id"
    }
  })
}

// ## Changes that reach the past

fn Person.through_yesterday(self) -> Reply { @client.get("/balances?through=2027-02-28") }

fn changes_past(reply: Reply) -> Bool {
  reply.status() == 409 and reply.text_at("code") == "changes_past"
}

test "an edit or a deletion that changes Dad's past is refused, unless it's sent as a correction" {
  with_server(() => {
    Trio { ann, cat, .. } = new_family("Okafor", "UTC")
    need = path_of(ann.schedule("need", "08:00", "20:00", first_day: "02-01"))
    center = path_of(ann.schedule("day_center", "12:00", "15:00", first_day: "02-01"))
    _ = ann.visit("02-28T08:00", "02-28T10:00")
    before = ann.client.get("/schedules").body
    expect each_siblings(ann.through_yesterday(), "balance_minutes") == [80, -40, -40]

    later = schedule_body("need", "10:00", "20:00", first_day: "02-01")
    longer = schedule_body("day_center", "09:00", "15:00", first_day: "02-01")
    for (path, body) in [(need, later), (center, longer)] {
      for query in ["", "?correct_past=false"] {
        for refused in [cat.client.put(path + query, body), cat.client.delete(path + query)] {
          expect changes_past(refused)
          expect ["last_day", "new schedule", "?correct_past=true"].all(
            advice => refused.text_at("error").contains(advice)
          )
        }
      }
    }

    expect ann.client.get("/schedules").body == before
    expect each_siblings(ann.through_yesterday(), "balance_minutes") == [80, -40, -40]

    expect cat.client.put("{need}?correct_past=true", later).status() == 200
    expect each_siblings(ann.through_yesterday(), "balance_minutes") == [0, 0, 0]
    expect cat.client.delete("{center}?correct_past=true").status() == 204
    expect ann.through_yesterday().int_at("day_center_minutes") == 0
  })
}

test "need that's still to start, and availability, are edited and deleted freely" {
  (kind, day) = each(("need", "03-02"), ("availability", "02-01"))
  with_server(() => {
    cat = new_family("Okafor", "UTC").cat
    path = path_of(cat.schedule(kind, "08:00", "20:00", first_day: day))
    later = schedule_body(kind, "10:00", "20:00", first_day: day)
    expect cat.client.put(path, later).status() == 200
    expect cat.client.delete(path).status() == 204
  })
}

test "the present minute isn't past, and the one before it is" {
  with_server(() => {
    ann = new_family("Okafor", "UTC").ann
    path = path_of(ann.schedule("need", "08:00", "20:00"))
    move_clock(30s)
    expect changes_past(ann.client.put(path, schedule_body("need", "08:00", "08:59")))
    expect ann.client.put(path, schedule_body("need", "08:00", "09:00")).status() == 200
    move_clock(30s)
    expect changes_past(ann.client.put(path, schedule_body("need", "08:00", "09:01")))
  })
}

test "a 400 or a 404 comes before changes_past" {
  with_server(() => {
    (ann, stranger) = (new_family().ann, new_family("Lind").ann)
    path = path_of(ann.schedule("need", "08:00", "20:00", first_day: "02-01"))
    later = schedule_body("need", "10:00", "20:00", first_day: "02-01")
    for (field, query, body) in [
      ("kind", "", schedule_body("day_center", "10:00", "20:00", first_day: "02-01")),
      ("start_time", "", schedule_body("need", "10:00:30", "20:00", first_day: "02-01")),
      ("correct_past", "?correct_past=maybe", later),
      ("correct_past", "?correct_past=1", later),
    ] {
      refused = ann.client.put(path + query, body)
      expect refused.status() == 400 and refused.text_at("field") == field
    }

    expect stranger.client.put(path, later).status() == 404
    expect stranger.client.delete(path).status() == 404
  })
}

test "ending a weekend schedule doesn't make its past daily" {
  with_server(() => {
    ann = new_family("Okafor", "UTC").ann
    weekends = `"weekdays": ["sat", "sun"]`
    path = path_of(ann.schedule("need", "08:00", "20:00", weekends, first_day: "02-01"))
    expect ann.through_yesterday().int_at("uncovered_minutes") == 5_760

    daily = schedule_body("need", "08:00", "20:00", first_day: "02-01", last_day: "03-01")
    expect changes_past(ann.client.put(path, daily))

    // She adds the last day to the schedule as it's shown.
    shown = ann.client.get("/schedules").json_at("items.0")
    expect ann.client.put(path, shown.replace("}", `, "last_day": "2027-03-01"}`)).status() == 200
    expect ann.through_yesterday().int_at("uncovered_minutes") == 5_760
  })
}
