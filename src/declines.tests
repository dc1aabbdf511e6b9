import keys
import server/scenarios { move_clock }
import ./scenes {
  Trio, day_1, family_taking_turns, new_family, offered, stretches, test_keys, with_server,
}

with scenarios
with Keys, keys.KeyChecks = test_keys()

test "declines are listed in order and in pages, by the family's days and clocks" {
  with_server(() => {
    Trio { ann, ben, cat } = new_family()
    _ = ann.decline([("04-05T23:30", "04-06T01:00")])
    added = ben.decline([("04-05T08:00", "04-05T23:00")])
    expect added.status() == 201 and added.int_at("items.0.sibling_id") == ben.id

    first = cat.client.get("/declines?limit=1")
    expect first.json_at("items") == added.json_at("items")
    second = cat.client.get("/declines?after={first.text_at("next")}")
    expect stretches(second) == ["04-06T00:30 to 04-06T02:00"]
    expect cat.client.get("/declines?from=2027-04-06").json_at("items") == second.json_at("items")
    expect cat.client.get("/declines?to=2027-04-05").json_at("items") == first.json_at("items")
    expect cat.client.get("/declines?from=2027-04-06&to=2027-04-05").status() == 400
  })
}

test "only its own sibling withdraws a decline" {
  with_server(() => {
    Trio { ann, ben, .. } = new_family()
    path = "/declines/{ann.decline([("03-02T10:00", "03-02T12:00")]).int_at("items.0.id")}"
    expect ben.client.delete(path).status() == 404
    expect ann.client.delete(path).status() == 204
    expect stretches(ann.client.get("/declines")).is_empty()
  })
}

test "a declined gap goes to the next in turn, and later offers follow from that" {
  with_server(() => {
    Trio { ann, ben, cat } = family_taking_turns()
    path = "/declines/{ann.decline([day_1]).int_at("items.0.id")}"
    expect offered(ann.gaps_on("03-02")) == ["Ben 0, Cat 0"]
    expect ann.gaps_on("03-02").json_at("items.0.declined_by") == "[{ann.id}]"
    expect offered(ann.gaps_on("03-03")) == ["Ann -240, Cat -240, Ben 480"]

    for sibling in [cat, ben] { _ = sibling.decline([day_1]) }
    unwanted = ann.gaps_on("03-02")
    expect unwanted.json_at("items.0.proposed_sibling_id") == "null"
    expect unwanted.json_at("items.0.declined_by") == "[{ann.id},{ben.id},{cat.id}]"
    expect offered(ann.gaps_on("03-03")) == ["Ann 0, Ben 0, Cat 0"]

    expect ben.client.delete(path).status() == 404
    expect ann.client.delete(path).status() == 204
    expect offered(ann.gaps_on("03-02")) == ["Ann 0"]
  })
}

test "declines that touch cut a gap as one, and only while their sibling's schedules have it" {
  with_server(() => {
    ann = family_taking_turns().ann
    _ = ann.decline([("03-02T12:00", "03-02T13:00")])
    _ = ann.decline([("03-02T13:00", "03-02T14:00")])
    cut = ann.gaps_on("03-02")
    expect stretches(cut)
      == ["03-02T08:00 to 03-02T12:00", "03-02T12:00 to 03-02T14:00", "03-02T14:00 to 03-02T20:00"]
    expect offered(cut) == ["Ann 0, Ben 0, Cat 0", "Ben -80, Cat -80", "Cat -120, Ben 0, Ann 120"]
    expect [0, 1, 2].map(at => cut.json_at("items.{at}.declined_by")) == ["[]", "[{ann.id}]", "[]"]

    id = ann.client.get("/schedules?kind=availability").int_at("items.0.id")
    expect ann.client.delete("/schedules/{id}").status() == 204
    whole = ann.gaps_on("03-02")
    expect offered(whole) == ["Ben 0, Cat 0"] and whole.json_at("items.0.declined_by") == "[]"

    _ = ann.schedule("availability", "00:00", "00:00")
    expect ann.gaps_on("03-02").body == cut.body
  })
}

test "a decline cuts nothing and isn't shown once its minutes have passed" {
  with_server(() => {
    ann = family_taking_turns().ann
    _ = ann.decline([("03-02T10:00", "03-02T12:01")])
    move_clock(27h + 30s)

    gaps = ann.gaps_on("03-02")
    expect stretches(gaps)
      == ["03-02T08:00 to 03-02T12:00", "03-02T12:00 to 03-02T12:01", "03-02T12:01 to 03-02T20:00"]
    expect [0, 1, 2].map(at => gaps.json_at("items.{at}.declined_by")) == ["[]", "[{ann.id}]", "[]"]
  })
}

test "a decline leaves her visits and the balances alone, and she may still volunteer" {
  with_server(() => {
    ann = family_taking_turns().ann
    _ = ann.visit("03-02T10:00", "03-02T12:00")
    paths = ["/visits", "/balances?through=2027-03-05"]
    before = paths.map(path => ann.client.get(path).body)

    expect ann.decline([("03-01T00:00", "03-08T00:00")]).status() == 201
    expect paths.map(path => ann.client.get(path).body) == before
    expect ann.visit("03-03T10:00", "03-03T12:00").status() == 201
  })
}
