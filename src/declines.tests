import keys
import tasks
import server/db
import server/scenarios { move_clock }
import server/test_db
import ./scenes {
  Trio, day_1, family_taking_turns, new_family, offered, stretches, test_keys, with_server,
}

with scenarios
with Keys, keys.KeyChecks = test_keys()

test "declines are listed in order and in pages, by the family's days and clocks" {
  with_server(() => {
    Trio { ann, ben, cat } = new_family()
    _ = ann.decline([("04-05T23:30", "04-06T01:00")])
    added = ben.decline([("04-05T08:00", "04-05T23:00")])
    expect added.status() == 201 and added.int_at("items.0.sibling_id") == ben.id

    first = cat.client.get("/declines?limit=1")
    expect first.json_at("items") == added.json_at("items")
    second = cat.client.get("/declines?after={first.text_at("next")}")
    expect stretches(second) == ["04-06T00:30 to 04-06T02:00"]
    expect cat.client.get("/declines?from=2027-04-06").json_at("items") == second.json_at("items")
    expect cat.client.get("/declines?to=2027-04-05").json_at("items") == first.json_at("items")
    expect cat.client.get("/declines?from=2027-04-06&to=2027-04-05").status() == 400
  })
}

test "only its own sibling withdraws a decline" {
  with_server(() => {
    Trio { ann, ben, .. } = new_family()
    path = "/declines/{ann.decline([("03-02T10:00", "03-02T12:00")]).int_at("items.0.id")}"
    expect ben.client.delete(path).status() == 404
    expect ann.client.delete(path).status() == 204
    expect stretches(ann.client.get("/declines")).is_empty()
  })
}

test "a declined gap goes to the next in turn, and later offers follow from that" {
  with_server(() => {
    Trio { ann, ben, cat } = family_taking_turns()
    path = "/declines/{ann.decline([day_1]).int_at("items.0.id")}"
    expect offered(ann.gaps_on("03-02")) == ["Ben 0, Cat 0"]
    expect ann.gaps_on("03-02").json_at("items.0.declined_by") == "[{ann.id}]"
    expect offered(ann.gaps_on("03-03")) == ["Ann -240, Cat -240, Ben 480"]

    for sibling in [cat, ben] { _ = sibling.decline([day_1]) }
    unwanted = ann.gaps_on("03-02")
    expect unwanted.json_at("items.0.proposed_sibling_id") == "null"
    expect unwanted.json_at("items.0.declined_by") == "[{ann.id},{ben.id},{cat.id}]"
    expect offered(ann.gaps_on("03-03")) == ["Ann 0, Ben 0, Cat 0"]

    expect ben.client.delete(path).status() == 404
    expect ann.client.delete(path).status() == 204
    expect offered(ann.gaps_on("03-02")) == ["Ann 0"]
  })
}

test "declines that touch cut a gap as one, and only while their sibling's schedules have it" {
  with_server(() => {
    ann = family_taking_turns().ann
    _ = ann.decline([("03-02T12:00", "03-02T13:00")])
    _ = ann.decline([("03-02T13:00", "03-02T14:00")])
    cut = ann.gaps_on("03-02")
    expect stretches(cut)
      == ["03-02T08:00 to 03-02T12:00", "03-02T12:00 to 03-02T14:00", "03-02T14:00 to 03-02T20:00"]
    expect offered(cut) == ["Ann 0, Ben 0, Cat 0", "Ben -80, Cat -80", "Cat -120, Ben 0, Ann 120"]
    expect [0, 1, 2].map(at => cut.json_at("items.{at}.declined_by")) == ["[]", "[{ann.id}]", "[]"]

    id = ann.client.get("/schedules?kind=availability").int_at("items.0.id")
    expect ann.client.delete("/schedules/{id}").status() == 204
    whole = ann.gaps_on("03-02")
    expect offered(whole) == ["Ben 0, Cat 0"] and whole.json_at("items.0.declined_by") == "[]"

    _ = ann.schedule("availability", "00:00", "00:00")
    expect ann.gaps_on("03-02").body == cut.body
  })
}

test "a decline cuts nothing and isn't shown once its minutes have passed" {
  with_server(() => {
    ann = family_taking_turns().ann
    _ = ann.decline([("03-02T10:00", "03-02T12:01")])
    move_clock(27h + 30s)

    gaps = ann.gaps_on("03-02")
    expect stretches(gaps)
      == ["03-02T08:00 to 03-02T12:00", "03-02T12:00 to 03-02T12:01", "03-02T12:01 to 03-02T20:00"]
    expect [0, 1, 2].map(at => gaps.json_at("items.{at}.declined_by")) == ["[]", "[{ann.id}]", "[]"]
  })
}

test "a decline leaves her visits and the balances alone, and she may still volunteer" {
  with_server(() => {
    ann = family_taking_turns().ann
    _ = ann.visit("03-02T10:00", "03-02T12:00")
    paths = ["/visits", "/balances?through=2027-03-05"]
    before = paths.map(path => ann.client.get(path).body)

    expect ann.decline([("03-01T00:00", "03-08T00:00")]).status() == 201
    expect paths.map(path => ann.client.get(path).body) == before
    expect ann.visit("03-03T10:00", "03-03T12:00").status() == 201
  })
}

// ## Giving a visit back

test "a visit that's given back before it starts is deleted, and its minutes are declined" {
  with_server(() => {
    ann = family_taking_turns().ann
    id = ann.accept([("03-02T08:00", "03-02T09:30"), ("03-02T09:30", "03-02T11:00")])
      .int_at("items.0.id")
    decline = ann.give_back(id)
    expect decline.status() == 201 and stretches(ann.client.get("/visits")).is_empty()
    expect ann.client.get("/declines").json_at("items")
      == "[{decline.body.replace(`,"visits_kept":[]`, "")}]"

    gaps = ann.gaps_on("03-02")
    expect stretches(gaps) == ["03-02T08:00 to 03-02T11:00", "03-02T11:00 to 03-02T20:00"]
    expect offered(gaps) == ["Ben 0, Cat 0", "Ann -60, Cat -60, Ben 120"]
    expect gaps.json_at("items.0.declined_by") == "[{ann.id}]"
  })
}

test "a visit that's given back while it's under way keeps its id and its credit" {
  with_server(() => {
    Trio { ann, ben, .. } = family_taking_turns()
    id = ann.visit("03-02T10:00", "03-02T14:00").int_at("id")
    move_clock(27h + 30s)

    expect ann.give_back(id).status() == 201
    kept = ann.client.get("/visits")
    expect stretches(kept) == ["03-02T10:00 to 03-02T12:00"] and kept.int_at("items.0.id") == id
    expect ann.client.get("/balances").int_at("siblings.0.credited_minutes") == 120
    again = ann.give_back(id)
    expect again.status() == 409 and again.text_at("code") == "passed"
    expect stretches(ann.client.get("/declines")) == ["03-02T12:00 to 03-02T14:00"]

    expect offered(ann.gaps_on("03-02"))[1] == "Ben -40, Cat -40"
    expect ben.accept([("03-02T11:00", "03-02T12:00")]).text_at("code") == "passed"
    expect stretches(ben.accept([("03-02T11:00", "03-02T14:00")])) == ["03-02T12:00 to 03-02T14:00"]
  })
}

test "a visit that's given back in its first minute is deleted, and her other visits stay" {
  with_server(() => {
    ann = new_family().ann
    _ = ann.visit("03-01T10:00", "03-01T11:00")
    move_clock(30s)
    expect ann.give_back(ann.visit("03-01T09:00", "03-01T12:00").int_at("id")).status() == 201
    expect stretches(ann.client.get("/visits")) == ["03-01T10:00 to 03-01T11:00"]
  })
}

test "a stored visit of over 14 days is given back as one decline" {
  with_server(() => {
    ann = new_family("Okafor", "UTC").ann
    id = ann.visit("03-01T00:00", "03-02T00:00").int_at("id")
    with db.Pool = db.new_pool(), db.Db = test_db.of_scene() {
      expect db.execute("update visit set ends_at = '2027-04-01T00:00:00Z'") == 1
    }

    expect ann.give_back(id).status() == 201
    expect stretches(ann.client.get("/declines")) == ["03-01T09:00 to 04-01T00:00"]
  })
}

test "of calls at once that give back the same visit, just one stores a decline" {
  with_server(() => {
    ann = new_family().ann
    id = ann.visit("03-02T10:00", "03-02T12:00").int_at("id")
    expect tasks.map_index(4, _ => ann.give_back(id).status()).sorted() == [201, 404, 404, 404]
    expect stretches(ann.client.get("/declines")) == ["03-02T10:00 to 03-02T12:00"]
  })
}

// ## The visits that she still has

test "declining a holiday tells her of the visit that she forgot, which she can then give back" {
  with_server(() => {
    Trio { ann, ben, .. } = family_taking_turns()
    forgotten = ann.visit("03-04T08:00", "03-04T20:00")
    _ = ann.visit("03-09T00:00", "03-09T04:00")
    _ = ben.visit("03-05T08:00", "03-05T20:00")

    declined = ann.decline([("03-02T00:00", "03-09T00:00")])
    expect declined.status() == 201 and declined.json_at("visits_kept") == "[{forgotten.body}]"
    expect stretches(ann.gaps_on("03-04")).is_empty()

    expect ann.give_back(forgotten.int_at("id")).json_at("visits_kept") == "[]"
    expect stretches(ann.gaps_on("03-04")) == ["03-04T08:00 to 03-04T20:00"]
    expect not ann.client.get("/declines").contains("visits_kept")
  })
}

test "giving back a visit that she recorded twice tells her of the other" {
  with_server(() => {
    ann = family_taking_turns().ann
    first = ann.visit("03-04T08:00", "03-04T20:00")
    second = ann.visit("03-04T08:00", "03-04T20:00")

    given_back = ann.give_back(first.int_at("id"))
    decline = ann.client.get("/declines").json_at("items.0")
    expect given_back.body == decline.replace("}", ",\"visits_kept\":[{second.body}]}")
  })
}

test "she's told of her first 200 visits in the declined minutes, by start and then by id" {
  with_server(() => {
    ann = new_family().ann
    for at in 0..201 { _ = ann.visit("03-02T1{2 - at % 3}:00", "03-02T15:00") }

    declined = ann.decline([("03-02T12:00", "03-02T13:00"), ("03-02T14:00", "03-02T15:00")])
    expect declined.int_at("visits_kept.size") == 200
    expect declined.json_at("visits_kept") == ann.client.get("/visits").json_at("items")
  })
}

test "a repeat gets its first reply, even once a visit that it names is gone" {
  is_given_back = each(false, true)
  with_server(() => {
    var ann = new_family().ann
    plain = copy ann.client
    id = ann.visit("03-02T10:00", "03-02T12:00").int_at("id")
    kept = ann.visit("03-02T11:00", "03-02T13:00").int_at("id")

    ann.client = plain.with_header("idempotency-key", "k")
    var replies = List<Text>()
    for status in [204, 404] {
      reply = if is_given_back {
        ann.give_back(id)
      } else {
        ann.decline([("03-02T12:00", "03-02T13:00")])
      }

      expect reply.status() == 201 and reply.int_at("visits_kept.0.id") == kept
      replies.push(reply.body)
      expect plain.delete("/visits/{kept}").status() == status
    }

    expect replies[0] == replies[1]
  })
}

test "if she accepts and declines a gap at once, she's refused it or is told that she has it" {
  declining = each(0, 1)
  with_server(() => {
    ann = family_taking_turns().ann
    replies = tasks.map_index(2, at => {
      if at == declining { ann.decline([day_1]) } else { ann.accept([day_1]) }
    })

    expect replies[declining].json_at("visits_kept") == ann.client.get("/visits").json_at("items")
  })
}
