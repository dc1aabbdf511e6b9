import keys
import server/scenarios
import ./scenes { Trio, new_family, test_keys, with_server }

with scenarios
with Keys, keys.KeyChecks = test_keys()

test "visits are listed in order, by the family's days and clocks" {
  with_server(() => {
    Trio { ann, ben, .. } = new_family()
    _ = ann.visit("04-05T23:30", "04-06T01:00")
    _ = ben.visit("04-05T08:00", "04-05T23:00")

    listed = ann.client.get("/visits")
    expect listed.int_at("items.size") == 2 and listed.int_at("items.0.sibling_id") == ben.id
    on_the_6th = ben.client.get("/visits?from=2027-04-06&to=2027-04-06")
    expect on_the_6th.int_at("items.size") == 1
    expect on_the_6th.text_at("items.0.starts_at") == "2027-04-06T00:30:00+01:00"
    expect ben.client.get("/visits?from=2027-04-06&to=2027-04-05").status() == 400
  })
}

test "only its own sibling deletes a visit" {
  with_server(() => {
    Trio { ann, ben, .. } = new_family()
    path = "/visits/{ann.visit("03-02T10:00", "03-02T12:00").int_at("id")}"
    expect ben.client.delete(path).status() == 404
    expect ann.client.delete(path).status() == 204
    expect ann.client.get("/visits").int_at("items.size") == 0
  })
}

test "a visit is whole minutes, in order, and near the present" {
  with_server(() => {
    ann = new_family().ann
    for (starts_at, ends_at) in [
      ("2027-03-02T10:00:00Z", "2027-03-02T11:00:00+01:00"),
      ("2027-03-02T10:00:30Z", "2027-03-02T11:00:00Z"),
      ("2027-03-02T10:00:00", "2027-03-02T11:00:00"),
      ("0000-01-01T00:00:00Z", "2027-03-02T11:00:00Z"),
      ("2027-03-02T10:00:00Z", "9999-12-31T23:59:00Z"),
    ] {
      body = json.object().text("starts_at", starts_at).text("ends_at", ends_at).finish()
      expect ann.client.post("/visits", body).status() == 400
    }
  })
}

test "a retry doesn't record a visit twice, even if a reply is lost" {
  with_server(() => {
    var ann = new_family().ann
    ann.client = ann.client.with_header("idempotency-key", "k")
    _ = simulate(only: [:lost_reply], () => ann.visit("03-02T10:00", "03-02T12:00"))
    expect ann.visit("03-02T10:00", "03-02T12:00").status() == 201
    expect ann.client.get("/visits").int_at("items.size") == 1
  })
}
