import json
import keys
import server/db
import server/scenarios
import server/test_db
import ./scenes { Trio, new_family, test_keys, with_server }

with scenarios
with Keys, keys.KeyChecks = test_keys()

test "visits are listed in order, by the family's days and clocks" {
  with_server(() => {
    Trio { ann, ben, .. } = new_family()
    _ = ann.visit("04-05T23:30", "04-06T01:00")
    _ = ben.visit("04-05T08:00", "04-05T23:00")

    listed = ann.client.get("/visits")
    expect listed.int_at("items.size") == 2 and listed.int_at("items.0.sibling_id") == ben.id
    on_the_6th = ben.client.get("/visits?from=2027-04-06&to=2027-04-06")
    expect on_the_6th.int_at("items.size") == 1
    expect on_the_6th.text_at("items.0.starts_at") == "2027-04-06T00:30:00+01:00"
    expect ben.client.get("/visits?from=2027-04-06&to=2027-04-05").status() == 400
  })
}

test "only its own sibling deletes a visit" {
  with_server(() => {
    Trio { ann, ben, .. } = new_family()
    path = "/visits/{ann.visit("03-02T10:00", "03-02T12:00").int_at("id")}"
    expect ben.client.delete(path).status() == 404
    expect ann.client.delete(path).status() == 204
    expect ann.client.get("/visits").int_at("items.size") == 0
  })
}

test "a visit is whole minutes, in order, and near the present" {
  with_server(() => {
    ann = new_family().ann
    for (starts_at, ends_at) in [
      ("2027-03-02T10:00:00Z", "2027-03-02T11:00:00+01:00"),
      ("2027-03-02T10:00:30Z", "2027-03-02T11:00:00Z"),
      ("2027-03-02T10:00:00", "2027-03-02T11:00:00"),
      ("0000-01-01T00:00:00Z", "2027-03-02T11:00:00Z"),
      ("2027-03-02T10:00:00Z", "9999-12-31T23:59:00Z"),
    ] {
      body = json.object().text("starts_at", starts_at).text("ends_at", ends_at).finish()
      expect ann.client.post("/visits", body).status() == 400
    }
  })
}

test "a retry doesn't record a visit twice, even if a reply is lost" {
  with_server(() => {
    var ann = new_family().ann
    ann.client = ann.client.with_header("idempotency-key", "k")
    _ = simulate(only: [:lost_reply], () => ann.visit("03-02T10:00", "03-02T12:00"))
    expect ann.visit("03-02T10:00", "03-02T12:00").status() == 201
    expect ann.client.get("/visits").int_at("items.size") == 1
  })
}

test "a visit lasts 14 days at most, and one that ends in the wrong year is told so" {
  with_server(() => {
    ann = new_family("Okafor", "UTC").ann
    for ends_at in ["2027-03-16T10:01:00Z", "2028-03-02T12:00:00Z", "2072-03-02T12:00:00Z"] {
      body = json.object().text("starts_at", "2027-03-02T10:00:00Z").text("ends_at", ends_at)
      refused = ann.client.post("/visits", body.finish())
      expect refused.status() == 400 and refused.text_at("field") == "ends_at"
      expect refused.contains("14 days (20,160 minutes)")
    }

    expect ann.client.get("/visits").int_at("items.size") == 0
    expect ann.visit("03-02T10:00", "03-16T10:00").status() == 201
  })
}

test "a longer visit that's already stored still counts, and can be listed and deleted" {
  with_server(() => {
    ann = new_family("Okafor", "UTC").ann
    _ = ann.schedule("need", "10:00", "11:00")
    id = ann.visit("03-01T00:00", "03-02T00:00").int_at("id")
    with db.Pool = db.new_pool(), db.Db = test_db.of_scene() {
      expect db.execute("update visit set ends_at = '2027-04-01T00:00:00Z'") == 1
    }

    expect ann.client.get("/balances?through=2027-04-01").int_at("sibling_minutes") == 31 * 60
    expect ann.client.get("/visits?from=2027-03-31").int_at("items.0.id") == id
    expect ann.client.delete("/visits/{id}").status() == 204
  })
}
