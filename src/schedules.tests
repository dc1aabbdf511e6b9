import keys
import server/scenarios { Reply, move_clock }
import ./scenes { Person, Trio, new_family, schedule_body, test_keys, with_server }

with scenarios
with Keys, keys.KeyChecks = test_keys()

test "any sibling can correct or delete one of Dad's schedules" {
  with_server(() => {
    Trio { ann, ben, .. } = new_family()
    id = ann.schedule("day_center", "09:00", "15:00", `"weekdays": ["mon", "thu"]`).int_at("id")
    _ = ann.schedule("need", "08:00", "20:00")

    closed = schedule_body("day_center", "09:00", "14:00", `"skipped_days": ["2027-03-04"]`)
    expect ben.client.put("/schedules/{id}", closed).status() == 200
    expect ben.client.put("/schedules/{id}", closed.replace("day_center", "availability")).status()
      == 400

    listed = ann.client.get("/schedules?kind=day_center")
    expect listed.int_at("items.size") == 1 and listed.text_at("items.0.end_time") == "14:00:00"
    expect listed.text_at("items.0.skipped_days.0") == "2027-03-04"

    expect ben.client.delete("/schedules/{id}").status() == 204
    expect ann.client.get("/schedules").int_at("items.size") == 1
  })
}

test "siblings see each other's availability, but change only their own" {
  with_server(() => {
    Trio { ann, ben, .. } = new_family()
    path = "/schedules/{ann.schedule("availability", "17:00", "21:00").int_at("id")}"
    expect ben.client.get("/schedules").int_at("items.0.sibling_id") == ann.id
    expect ben.client.put(path, schedule_body("availability", "09:00", "21:00")).status() == 404
    expect ben.client.delete(path).status() == 404
    expect ann.client.delete(path).status() == 204
  })
}

test "a correction can be sent again, but not by another family or once the schedule is deleted" {
  with_server(() => {
    (ann, stranger) = (new_family().ann, new_family("Lind").ann)
    path = "/schedules/{ann.schedule("day_center", "12:00", "14:00").int_at("id")}"
    body = schedule_body("day_center", "12:00", "15:00", `"weekdays": ["mon", "wed"]`)
    first = ann.client.put(path, body)
    expect first.status() == 200

    with_key = ann.client.with_header("idempotency-key", "k")
    for client in [ann.client, with_key, with_key] {
      again = client.put(path, body)
      expect again.status() == 200 and again.body == first.body
    }

    expect stranger.client.put(path, body.replace("15:00", "16:00")).status() == 404
    expect ann.client.get("/schedules").json_at("items.0") == first.body

    expect ann.client.delete(path).status() == 204
    expect ann.client.put(path, body).status() == 404
  })
}

test "a schedule that makes no sense is refused, by the field that's wrong" {
  with_server(() => {
    ann = new_family().ann
    for (field, body) in [
      ("start_time", schedule_body("need", "08:00:30", "20:00")),
      ("end_time", schedule_body("need", "08:00", "20:00:01")),
      ("last_day", schedule_body("need", "08:00", "20:00", `"last_day": "2027-02-28"`)),
      ("weekdays", schedule_body("need", "08:00", "20:00", `"weekdays": []`)),
      ("skipped_days", schedule_body("need", "08:00", "20:00", `"skipped_days": ["2026-03-04"]`)),
      ("first_day", schedule_body("need", "08:00", "20:00").replace("2027-03-01", "2022-02-28")),
      ("first_day", schedule_body("need", "08:00", "20:00").replace("2027-03-01", "2029-03-02")),
    ] {
      refused = ann.client.post("/schedules", body)
      expect refused.status() == 400 and refused.text_at("field") == field
    }
  })
}

test "a schedule can be sent back with its own id and sibling_id, but no other" {
  with_server(() => {
    Trio { ann, ben, .. } = new_family()
    for (kind, own, other) in [("need", "null", "{ann.id}"), ("availability", "{ann.id}", "null")] {
      added = ann.schedule(kind, "08:00", "20:00")
      path = "/schedules/{added.int_at("id")}"
      for body in [added.body, schedule_body(kind, "08:00", "20:00", "\"sibling_id\": {own}")] {
        expect ann.client.put(path, body).body == added.body
      }

      for (field, value) in [
        ("id", "{added.int_at("id") + 1}"),
        ("id", "null"),
        ("id", "true"),
        ("sibling_id", "{ben.id}"),
        ("sibling_id", other),
      ] {
        refused =
          ann.client.put(path, schedule_body(kind, "07:00", "20:00", "\"{field}\": {value}"))
        expect refused.status() == 400 and refused.text_at("field") == field
      }

      expect ann.client.post("/schedules", added.body).text_at("field") == "id"
    }
  })
}

// ## Changes that reach the past

fn four_weeks_old(kind: Str, start_time: Str, end_time: Str, more: Str = "") -> Text {
  schedule_body(kind, start_time, end_time, more).replace("03-01", "02-01")
}

fn Person.through_yesterday(self) -> Reply { @client.get("/balances?through=2027-02-28") }

fn balances(reply: Reply) -> List<Int> {
  [0, 1, 2].map(at => reply.int_at("siblings.{at}.balance_minutes"))
}

fn changes_past(reply: Reply) -> Bool {
  reply.status() == 409 and reply.text_at("code") == "changes_past"
}

test "an edit or a deletion that changes Dad's past is refused, unless it's sent as a correction" {
  with_server(() => {
    Trio { ann, cat, .. } = new_family("Okafor", "UTC")
    need = "/schedules/{ann.schedule_from("02-01", "need", "08:00", "20:00").int_at("id")}"
    center = "/schedules/{ann.schedule_from("02-01", "day_center", "12:00", "15:00").int_at("id")}"
    _ = ann.visit("02-28T08:00", "02-28T10:00")
    before = ann.client.get("/schedules").body
    expect balances(ann.through_yesterday()) == [80, -40, -40]

    later = four_weeks_old("need", "10:00", "20:00")
    for (path, body) in [(need, later), (center, four_weeks_old("day_center", "09:00", "15:00"))] {
      for query in ["", "?correct_past=false"] {
        for refused in [cat.client.put(path + query, body), cat.client.delete(path + query)] {
          expect changes_past(refused)
          expect ["last_day", "new schedule", "?correct_past=true"].all(
            advice => refused.text_at("error").contains(advice)
          )
        }
      }
    }

    expect ann.client.get("/schedules").body == before
    expect balances(ann.through_yesterday()) == [80, -40, -40]

    expect cat.client.put("{need}?correct_past=true", later).status() == 200
    expect balances(ann.through_yesterday()) == [0, 0, 0]
    expect cat.client.delete("{center}?correct_past=true").status() == 204
    expect ann.through_yesterday().int_at("day_center_minutes") == 0
  })
}

test "need that's still to start, and availability, are edited and deleted freely" {
  (kind, day) = each(("need", "03-02"), ("availability", "02-01"))
  with_server(() => {
    cat = new_family("Okafor", "UTC").cat
    path = "/schedules/{cat.schedule_from(day, kind, "08:00", "20:00").int_at("id")}"
    expect cat.client.put(path, schedule_body(kind, "10:00", "20:00").replace("03-01", day))
        .status()
      == 200
    expect cat.client.delete(path).status() == 204
  })
}

test "the present minute isn't past, and the one before it is" {
  with_server(() => {
    ann = new_family("Okafor", "UTC").ann
    path = "/schedules/{ann.schedule("need", "08:00", "20:00").int_at("id")}"
    move_clock(30s)
    expect changes_past(ann.client.put(path, schedule_body("need", "08:00", "08:59")))
    expect ann.client.put(path, schedule_body("need", "08:00", "09:00")).status() == 200
    move_clock(30s)
    expect changes_past(ann.client.put(path, schedule_body("need", "08:00", "09:01")))
  })
}

test "a 400 or a 404 comes before changes_past" {
  with_server(() => {
    (ann, stranger) = (new_family().ann, new_family("Lind").ann)
    path = "/schedules/{ann.schedule_from("02-01", "need", "08:00", "20:00").int_at("id")}"
    for (field, query, body) in [
      ("kind", "", four_weeks_old("day_center", "10:00", "20:00")),
      ("start_time", "", four_weeks_old("need", "10:00:30", "20:00")),
      ("correct_past", "?correct_past=maybe", four_weeks_old("need", "10:00", "20:00")),
      ("correct_past", "?correct_past=1", four_weeks_old("need", "10:00", "20:00")),
    ] {
      refused = ann.client.put(path + query, body)
      expect refused.status() == 400 and refused.text_at("field") == field
    }

    expect stranger.client.put(path, four_weeks_old("need", "10:00", "20:00")).status() == 404
    expect stranger.client.delete(path).status() == 404
  })
}

test "ending a weekend schedule doesn't make its past daily" {
  with_server(() => {
    ann = new_family("Okafor", "UTC").ann
    weekends = four_weeks_old("need", "08:00", "20:00", `"weekdays": ["sat", "sun"]`)
    path = "/schedules/{ann.client.post("/schedules", weekends).int_at("id")}"
    expect ann.through_yesterday().int_at("uncovered_minutes") == 5_760

    last_day = `, "last_day": "2027-03-01"}`
    daily = four_weeks_old("need", "08:00", "20:00")
    expect changes_past(ann.client.put(path, daily.replace("}", last_day)))
    shown = ann.client.get("/schedules").json_at("items.0")
    expect ann.client.put(path, shown.replace("}", last_day)).status() == 200
    expect ann.through_yesterday().int_at("uncovered_minutes") == 5_760
  })
}
