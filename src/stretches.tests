import keys
import server/scenarios { move_clock }
import ./scenes { new_family, stretches, test_keys, with_server }

with scenarios
with Keys, keys.KeyChecks = test_keys()

test "stretches that touch or overlap are joined, and only then lose the minutes that have passed" {
  with_server(() => {
    ann = new_family().ann
    move_clock(30s)
    added = ann.decline([
      ("03-02T12:01", "03-02T13:00"),
      ("03-02T11:00", "03-02T12:00"),
      ("03-01T08:00", "03-01T09:01"),
      ("03-02T10:00", "03-02T11:30"),
      ("03-01T07:00", "03-01T08:00"),
    ])

    expect stretches(added)
      == ["03-01T09:00 to 03-01T09:01", "03-02T10:00 to 03-02T12:00", "03-02T12:01 to 03-02T13:00"]
  })
}

test "a stretch that has passed refuses the whole call" {
  with_server(() => {
    ann = new_family().ann
    refused = ann.decline([("03-02T10:00", "03-02T12:00"), ("03-01T08:00", "03-01T09:00")])
    expect refused.status() == 409 and refused.text_at("code") == "passed"
    expect stretches(ann.client.get("/declines")).is_empty()
  })
}

test "a stretch is checked as a visit is, as sent and once joined, before any minute is dropped" {
  with_server(() => {
    ann = new_family("Okafor", "UTC").ann
    passed = ("01-01T08:00", "01-01T09:00")
    for (one, another) in [
      (("03-02T00:00", "03-10T00:00"), ("03-10T00:00", "03-18T00:00")),
      (("02-16T00:00", "03-01T00:00"), ("03-01T00:00", "03-02T00:01")),
      (("03-02T08:00", "03-02T20:00"), ("03-02T12:00", "03-02T12:00")),
      (("03-02T08:00", "03-02T20:00"), ("03-02T13:00", "03-02T12:00")),
    ] {
      refused = ann.decline([passed, one, another])
      expect refused.status() == 400 and refused.text_at("field") == "ends_at"
    }

    expect ann.decline([("2029-03-02T00:00", "2029-03-02T01:00")]).text_at("field") == "starts_at"
    expect stretches(ann.client.get("/declines")).is_empty()

    expect stretches(ann.decline([("03-02T00:00", "03-10T00:00"), ("03-10T00:00", "03-16T00:00")]))
      == ["03-02T00:00 to 03-16T00:00"]
  })
}

test "a call has 1 to 200 stretches, counted as they're sent" {
  with_server(() => {
    ann = new_family().ann
    for (count, status) in [(0, 400), (1, 201), (200, 201), (201, 400)] {
      expect ann.decline(List.filled(count, ("03-02T10:00", "03-02T12:00"))).status() == status
    }
  })
}
