import keys
import server/scenarios
import ./scenes { Trio, new_family, stretches, test_keys, with_server }

with scenarios
with Keys, keys.KeyChecks = test_keys()

test "declines are listed in order and in pages, by the family's days and clocks" {
  with_server(() => {
    Trio { ann, ben, cat } = new_family()
    _ = ann.decline([("04-05T23:30", "04-06T01:00")])
    added = ben.decline([("04-05T08:00", "04-05T23:00")])
    expect added.status() == 201 and added.int_at("items.0.sibling_id") == ben.id

    first = cat.client.get("/declines?limit=1")
    expect first.json_at("items") == added.json_at("items")
    second = cat.client.get("/declines?after={first.text_at("next")}")
    expect stretches(second) == ["04-06T00:30 to 04-06T02:00"]
    expect cat.client.get("/declines?from=2027-04-06").json_at("items") == second.json_at("items")
    expect cat.client.get("/declines?to=2027-04-05").json_at("items") == first.json_at("items")
    expect cat.client.get("/declines?from=2027-04-06&to=2027-04-05").status() == 400
  })
}

test "only its own sibling withdraws a decline" {
  with_server(() => {
    Trio { ann, ben, .. } = new_family()
    path = "/declines/{ann.decline([("03-02T10:00", "03-02T12:00")]).int_at("items.0.id")}"
    expect ben.client.delete(path).status() == 404
    expect ann.client.delete(path).status() == 204
    expect stretches(ann.client.get("/declines")).is_empty()
  })
}
