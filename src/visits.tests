import keys
import tasks
import server/db
import server/scenarios { move_clock }
import server/test_db
import ./scenes {
  Trio, day_1, family_taking_turns, new_family, offered, stretches, test_keys, with_server,
}

with scenarios
with Keys, keys.KeyChecks = test_keys()

test "visits are listed in order, by the family's days and clocks" {
  with_server(() => {
    Trio { ann, ben, .. } = new_family()
    _ = ann.visit("04-05T23:30", "04-06T01:00")
    _ = ben.visit("04-05T08:00", "04-05T23:00")

    listed = ann.client.get("/visits")
    expect listed.int_at("items.size") == 2 and listed.int_at("items.0.sibling_id") == ben.id
    on_the_6th = ben.client.get("/visits?from=2027-04-06&to=2027-04-06")
    expect on_the_6th.int_at("items.size") == 1
    expect on_the_6th.text_at("items.0.starts_at") == "2027-04-06T00:30:00+01:00"
    expect ben.client.get("/visits?from=2027-04-06&to=2027-04-05").status() == 400
  })
}

test "only its own sibling deletes a visit" {
  with_server(() => {
    Trio { ann, ben, .. } = new_family()
    path = "/visits/{ann.visit("03-02T10:00", "03-02T12:00").int_at("id")}"
    expect ben.client.delete(path).status() == 404
    expect ann.client.delete(path).status() == 204
    expect ann.client.get("/visits").int_at("items.size") == 0
  })
}

test "a visit is whole minutes, in order, and near the present" {
  with_server(() => {
    ann = new_family().ann
    for (starts_at, ends_at) in [
      ("2027-03-02T10:00:00Z", "2027-03-02T11:00:00+01:00"),
      ("2027-03-02T10:00:30Z", "2027-03-02T11:00:00Z"),
      ("2027-03-02T10:00:00", "2027-03-02T11:00:00"),
      ("0000-01-01T00:00:00Z", "2027-03-02T11:00:00Z"),
      ("2027-03-02T10:00:00Z", "9999-12-31T23:59:00Z"),
    ] {
      body = json.object().text("starts_at", starts_at).text("ends_at", ends_at).finish()
      expect ann.client.post("/visits", body).status() == 400
    }
  })
}

test "a retry doesn't record a visit twice, even if a reply is lost" {
  with_server(() => {
    var ann = new_family().ann
    ann.client = ann.client.with_header("idempotency-key", "k")
    _ = simulate(only: [:lost_reply], () => ann.visit("03-02T10:00", "03-02T12:00"))
    expect ann.visit("03-02T10:00", "03-02T12:00").status() == 201
    expect ann.client.get("/visits").int_at("items.size") == 1
  })
}

test "a visit lasts 14 days at most, and one that ends in the wrong year is told so" {
  with_server(() => {
    ann = new_family("Okafor", "UTC").ann
    for ends_at in ["2027-03-16T10:01:00Z", "2028-03-02T12:00:00Z", "2072-03-02T12:00:00Z"] {
      body = json.object().text("starts_at", "2027-03-02T10:00:00Z").text("ends_at", ends_at)
      refused = ann.client.post("/visits", body.finish())
      expect refused.status() == 400 and refused.text_at("field") == "ends_at"
      expect refused.contains("14 days (20,160 minutes)")
    }

    expect ann.client.get("/visits").int_at("items.size") == 0
    expect ann.visit("03-02T10:00", "03-16T10:00").status() == 201
  })
}

test "a longer visit that's already stored still counts, and can be listed and deleted" {
  with_server(() => {
    ann = new_family("Okafor", "UTC").ann
    _ = ann.schedule("need", "10:00", "11:00")
    id = ann.visit("03-01T00:00", "03-02T00:00").int_at("id")
    with db.Pool = db.new_pool(), db.Db = test_db.of_scene() {
      expect db.execute("update visit set ends_at = '2027-04-01T00:00:00Z'") == 1
    }

    expect ann.client.get("/balances?through=2027-04-01").int_at("sibling_minutes") == 31 * 60
    expect ann.client.get("/visits?from=2027-03-31").int_at("items.0.id") == id
    expect ann.client.delete("/visits/{id}").status() == 204
  })
}

// ## Giving a visit back

test "a visit that's given back before it starts is deleted, and its minutes are declined" {
  with_server(() => {
    ann = family_taking_turns().ann
    id = ann.accept([("03-02T08:00", "03-02T09:30"), ("03-02T09:30", "03-02T11:00")])
      .int_at("items.0.id")
    decline = ann.give_back(id)
    expect decline.status() == 201 and stretches(ann.client.get("/visits")).is_empty()
    expect ann.client.get("/declines").json_at("items")
      == "[{decline.body.replace(`,"visits_kept":[]`, "")}]"

    gaps = ann.gaps_on("03-02")
    expect stretches(gaps) == ["03-02T08:00 to 03-02T11:00", "03-02T11:00 to 03-02T20:00"]
    expect offered(gaps) == ["Ben 0, Cat 0", "Ann -60, Cat -60, Ben 120"]
    expect gaps.json_at("items.0.declined_by") == "[{ann.id}]"
  })
}

test "a visit that's given back while it's under way keeps its id and its credit" {
  with_server(() => {
    Trio { ann, ben, .. } = family_taking_turns()
    id = ann.visit("03-02T10:00", "03-02T14:00").int_at("id")
    move_clock(27h + 30s)

    expect ann.give_back(id).status() == 201
    kept = ann.client.get("/visits")
    expect stretches(kept) == ["03-02T10:00 to 03-02T12:00"] and kept.int_at("items.0.id") == id
    expect ann.client.get("/balances").int_at("siblings.0.credited_minutes") == 120
    again = ann.give_back(id)
    expect again.status() == 409 and again.text_at("code") == "passed"
    expect stretches(ann.client.get("/declines")) == ["03-02T12:00 to 03-02T14:00"]

    expect offered(ann.gaps_on("03-02"))[1] == "Ben -40, Cat -40"
    expect ben.accept([("03-02T11:00", "03-02T12:00")]).text_at("code") == "passed"
    expect stretches(ben.accept([("03-02T11:00", "03-02T14:00")])) == ["03-02T12:00 to 03-02T14:00"]
  })
}

test "a visit that's given back in its first minute is deleted, and her other visits stay" {
  with_server(() => {
    ann = new_family().ann
    _ = ann.visit("03-01T10:00", "03-01T11:00")
    move_clock(30s)
    expect ann.give_back(ann.visit("03-01T09:00", "03-01T12:00").int_at("id")).status() == 201
    expect stretches(ann.client.get("/visits")) == ["03-01T10:00 to 03-01T11:00"]
  })
}

test "a stored visit of over 14 days is given back as one decline" {
  with_server(() => {
    ann = new_family("Okafor", "UTC").ann
    id = ann.visit("03-01T00:00", "03-02T00:00").int_at("id")
    with db.Pool = db.new_pool(), db.Db = test_db.of_scene() {
      expect db.execute("update visit set ends_at = '2027-04-01T00:00:00Z'") == 1
    }

    expect ann.give_back(id).status() == 201
    expect stretches(ann.client.get("/declines")) == ["03-01T09:00 to 04-01T00:00"]
  })
}

test "of calls at once that give back the same visit, just one stores a decline" {
  with_server(() => {
    ann = new_family().ann
    id = ann.visit("03-02T10:00", "03-02T12:00").int_at("id")
    expect tasks.map_index(4, _ => ann.give_back(id).status()).sorted() == [201, 404, 404, 404]
    expect stretches(ann.client.get("/declines")) == ["03-02T10:00 to 03-02T12:00"]
  })
}

test "a helper can't see or answer offers, and only its own sibling reaches a visit or a decline" {
  with_server(() => {
    Trio { ann, ben, .. } = family_taking_turns()
    (rosa, stranger) = (ann.new_helper("Rosa"), new_family("Lind").ann)
    visit_id = ann.visit("03-03T10:00", "03-03T12:00").int_at("id")
    decline_path = "/declines/{ann.decline([day_1]).int_at("items.0.id")}"

    for reply in [
      rosa.client.get("/offers"),
      rosa.accept([day_1]),
      rosa.client.get("/declines"),
      rosa.decline([day_1]),
      rosa.client.delete(decline_path),
      rosa.give_back(visit_id),
    ] {
      expect reply.status() == 403
    }

    expect stretches(stranger.client.get("/declines")).is_empty()
    for other in [stranger, ben] {
      expect other.client.delete(decline_path).status() == 404
      expect other.give_back(visit_id).status() == 404
    }
  })
}
