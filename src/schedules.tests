import keys
import server/scenarios
import ./scenes { Trio, new_family, schedule_body, test_keys, with_server }

with scenarios
with Keys, keys.KeyChecks = test_keys()

test "any sibling can correct or delete one of Dad's schedules" {
  with_server(() => {
    Trio { ann, ben, .. } = new_family()
    id = ann.schedule("day_center", "09:00", "15:00", `"weekdays": ["mon", "thu"]`).int_at("id")
    _ = ann.schedule("need", "08:00", "20:00")

    closed = schedule_body("day_center", "09:00", "14:00", `"skipped_days": ["2027-03-04"]`)
    expect ben.client.put("/schedules/{id}", closed).status() == 200
    expect ben.client.put("/schedules/{id}", closed.replace("day_center", "availability")).status()
      == 400

    listed = ann.client.get("/schedules?kind=day_center")
    expect listed.int_at("items.size") == 1 and listed.text_at("items.0.end_time") == "14:00:00"
    expect listed.text_at("items.0.skipped_days.0") == "2027-03-04"

    expect ben.client.delete("/schedules/{id}").status() == 204
    expect ann.client.get("/schedules").int_at("items.size") == 1
  })
}

test "siblings see each other's availability, but change only their own" {
  with_server(() => {
    Trio { ann, ben, .. } = new_family()
    path = "/schedules/{ann.schedule("availability", "17:00", "21:00").int_at("id")}"
    expect ben.client.get("/schedules").int_at("items.0.sibling_id") == ann.id
    expect ben.client.put(path, schedule_body("availability", "09:00", "21:00")).status() == 404
    expect ben.client.delete(path).status() == 404
    expect ann.client.delete(path).status() == 204
  })
}

test "a correction can be sent again, but not by another family or once the schedule is deleted" {
  with_server(() => {
    (ann, stranger) = (new_family().ann, new_family("Lind").ann)
    path = "/schedules/{ann.schedule("day_center", "12:00", "14:00").int_at("id")}"
    body = schedule_body("day_center", "12:00", "15:00", `"weekdays": ["mon", "wed"]`)
    first = ann.client.put(path, body)
    expect first.status() == 200

    with_key = ann.client.with_header("idempotency-key", "k")
    for client in [ann.client, with_key, with_key] {
      again = client.put(path, body)
      expect again.status() == 200 and again.body == first.body
    }

    expect stranger.client.put(path, body.replace("15:00", "16:00")).status() == 404
    expect ann.client.get("/schedules").json_at("items.0") == first.body

    expect ann.client.delete(path).status() == 204
    expect ann.client.put(path, body).status() == 404
  })
}

test "a schedule that makes no sense is refused, by the field that's wrong" {
  with_server(() => {
    ann = new_family().ann
    for (field, body) in [
      ("start_time", schedule_body("need", "08:00:30", "20:00")),
      ("end_time", schedule_body("need", "08:00", "20:00:01")),
      ("last_day", schedule_body("need", "08:00", "20:00", `"last_day": "2027-02-28"`)),
      ("weekdays", schedule_body("need", "08:00", "20:00", `"weekdays": []`)),
      ("skipped_days", schedule_body("need", "08:00", "20:00", `"skipped_days": ["2026-03-04"]`)),
      ("first_day", schedule_body("need", "08:00", "20:00").replace("2027-03-01", "2022-02-28")),
      ("first_day", schedule_body("need", "08:00", "20:00").replace("2027-03-01", "2029-03-02")),
    ] {
      refused = ann.client.post("/schedules", body)
      expect refused.status() == 400 and refused.text_at("field") == field
    }
  })
}
