import keys
import server/access_test { Customer }
import server/db { Schema }
import server/scenarios
import server/test_db
import ./database
import ./main
import ./scenes {
  Trio, day_1, family_taking_turns, new_family, schedule_body, stretches, test_keys, with_server,
}

with scenarios
with Keys, keys.KeyChecks = test_keys()

// The test repeats its requests on new servers, and knows an id only by its value. If a schedule
// that it has added has the same id as a member, it doesn't add that schedule again, and its PUT
// gets 404.
fn with_distinct_ids(scene: fn()) {
  test_db.run(
    main.main,
    database.Migrations.steps,
    inserts: [
      "alter sequence member_id_seq restart with 20000",
      "alter sequence schedule_id_seq restart with 30000",
      "alter sequence visit_id_seq restart with 40000",
      "alter sequence decline_id_seq restart with 50000",
    ],
    scene,
  )
}

fn set_up_family(name: Str) -> Customer {
  family = new_family(name)
  Trio { ann, ben, .. } = family
  (rosa, spare) = (ann.new_helper("Rosa {name}"), ann.new_helper("Mira {name}"))
  for kind in ["need", "day_center", "availability"] {
    id = ann.schedule(kind, "12:00", "14:00", `"weekdays": ["mon", "tue"]`).int_at("id")
    _ = ann.client.put(
      "/schedules/{id}",
      schedule_body(kind, "12:00", "15:00", `"weekdays": ["mon", "wed"]`),
    )
  }

  _ = ann.schedule("need", "08:00", "20:00")
  _ = ann.visit("03-01T08:00", "03-01T10:00")
  _ = ann.visit("03-02T08:00", "03-02T10:00")
  always = ann.schedule("availability", "00:00", "00:00").int_at("id")
  own = schedule_body("availability", "00:00", "00:00", "\"sibling_id\": {ann.id}")
  expect ann.client.put("/schedules/{always}", own).status() == 200
  expect ann.accept([("03-07T08:00", "03-07T10:00")]).status() == 201
  _ = ann.decline([("03-05T08:00", "03-05T10:00"), ("03-06T08:00", "03-06T10:00")])
  _ = rosa.confirm(ann.book(rosa, "03-02T10:00", "03-02T12:00"))
  _ = ann.book(rosa, "03-03T10:00", "03-03T12:00")
  _ = spare.confirm(ann.book(spare, "03-04T10:00", "03-04T12:00"))
  _ = ann.book(spare, "02-28T10:00", "02-28T12:00")
  _ = rosa.client.get("/my/shifts?after={rosa.client.get("/my/shifts?limit=1").text_at("next")}")
  _ = family.set_shares("04-05", [2, 1, 1])

  Customer {
    people: [ann.client, ben.client, rosa.client],
    refused: [(rosa.client, "/* except /my/* /healthz")],
    never_changes: [
      ([rosa.client], "select * from shift where helper_id <> {rosa.id}"),
      ([ben.client], "select * from visit where sibling_id = {ann.id}"),
      ([ben.client], "select * from decline where sibling_id = {ann.id}"),
      ([ben.client], "select * from schedule where sibling_id = {ann.id}"),
    ],
    leavers: [(spare.client, ann.client.new_request("DELETE", "/helpers/{spare.id}", ""))],
  }
}

// This finds each route by itself, including any that are added later.
test "each route keeps families apart, and a helper to her own shifts" {
  set_time_limit(10m)
  access_test.run(
    with_distinct_ids,
    set_up_family,
    [
      :untested("/families"),  // Only the operator calls these two, as families.tests checks.
      :untested("/siblings/*"),
    ],
    read_rows: test_db.rows,
  )
}

test "a helper can't see or answer offers, and only its own sibling reaches a visit or a decline" {
  with_server(() => {
    Trio { ann, ben, .. } = family_taking_turns()
    (rosa, stranger) = (ann.new_helper("Rosa"), new_family("Lind").ann)
    visit_id = ann.visit("03-03T10:00", "03-03T12:00").int_at("id")
    decline_path = "/declines/{ann.decline([day_1]).int_at("items.0.id")}"

    for reply in [
      rosa.client.get("/offers"),
      rosa.accept([day_1]),
      rosa.client.get("/declines"),
      rosa.decline([day_1]),
      rosa.client.delete(decline_path),
      rosa.give_back(visit_id),
    ] {
      expect reply.status() == 403
    }

    expect stretches(stranger.client.get("/declines")).is_empty()
    for other in [stranger, ben] {
      expect other.client.delete(decline_path).status() == 404
      expect other.give_back(visit_id).status() == 404
    }
  })
}
