import keys
import tasks
import server/db
import server/scenarios
import server/test_db
import server/two_worlds
import ./scenes { Person, Trio, each_items, new_family, test_keys, with_server }

with scenarios
with Keys, keys.KeyChecks = test_keys()

test "a helper sees and confirms only her own shifts, and nobody confirms for her" {
  with_server(() => {
    ann = new_family().ann
    (rosa, mira) = (ann.new_helper("Rosa"), ann.new_helper("Mira"))
    shift = ann.book(rosa, "03-02T10:00", "03-02T12:00")
    _ = ann.book(mira, "03-02T12:00", "03-02T14:00")

    own = rosa.client.get("/my/shifts")
    expect own.int_at("items.size") == 1 and own.int_at("items.0.id") == shift.int_at("id")
    expect rosa.client.get("/shifts").status() == 403
    expect mira.confirm(shift).status() == 404 and ann.confirm(shift).status() == 403
    expect ann.client.get("/shifts").json_at("items.0.is_confirmed") == "false"

    expect rosa.confirm(shift).json_at("is_confirmed") == "true"
    expect rosa.confirm(shift).status() == 200
    expect ann.client.get("/shifts").json_at("items.1.is_confirmed") == "false"

    expect ann.client.delete("/shifts/{shift.int_at("id")}").status() == 204
    expect rosa.client.get("/my/shifts").int_at("items.size") == 0
  })
}

test "a shift is for one of the family's present helpers" {
  with_server(() => {
    Trio { ann, ben, .. } = new_family()
    (gone, stranger) = (ann.new_helper("Rosa"), new_family("Lind").ann.new_helper("Mira"))
    _ = ann.client.delete("/helpers/{gone.id}")
    for person in [ben, gone, stranger] {
      expect ann.book(person, "03-02T10:00", "03-02T12:00").text_at("field") == "helper_id"
    }
  })
}

test "a shift lasts 14 days at most" {
  with_server(() => {
    ann = new_family("Okafor", "UTC").ann
    rosa = ann.new_helper("Rosa")
    refused = ann.book(rosa, "03-02T10:00", "03-16T10:01")
    expect refused.status() == 400 and refused.text_at("field") == "ends_at"
    expect refused.contains("14 days (20,160 minutes)")
    expect ann.client.get("/shifts").int_at("items.size") == 0
    expect ann.book(rosa, "03-02T10:00", "03-16T10:00").status() == 201
  })
}

test "a longer shift that's already stored can be listed, confirmed, cut short and deleted" {
  with_server(() => {
    ann = new_family("Okafor", "UTC").ann
    rosa = ann.new_helper("Rosa")
    _ = ann.schedule("need", "10:00", "11:00", first_day: "02-01")
    shift = ann.book(rosa, "02-01T00:00", "02-02T00:00")
    with db.Pool = db.new_pool(), db.Db = test_db.of_scene() {
      expect db.execute("update shift set ends_at = '2027-04-01T00:00:00Z'") == 1
    }

    expect rosa.client.get("/my/shifts?from=2027-03-31").int_at("items.size") == 1
    expect rosa.confirm(shift).status() == 200
    expect ann.client.get("/balances?through=2027-04-01").int_at("helper_minutes") == 59 * 60

    expect ann.client.delete("/helpers/{rosa.id}").status() == 204
    expect ann.client.get("/shifts").text_at("items.0.ends_at") == "2027-03-01T09:00:00Z"
    expect ann.client.delete("/shifts/{shift.int_at("id")}").status() == 204
  })
}

test "a helper who's removed keeps the time that she has worked, and no more" {
  with_server(() => {
    ann = new_family().ann
    (rosa, mira) = (ann.new_helper("Rosa"), ann.new_helper("Mira"))
    for day in ["02-28", "03-01", "03-02"] { _ = ann.book(rosa, "{day}T08:00", "{day}T12:00") }
    _ = ann.book(mira, "03-03T08:00", "03-03T12:00")

    _ = ann.client.delete("/helpers/{rosa.id}")
    left = ann.client.get("/shifts")
    expect left.int_at("items.size") == 3 and left.int_at("items.2.helper_id") == mira.id
    expect left.text_at("items.0.ends_at") == "2027-02-28T12:00:00Z"
    expect left.text_at("items.1.ends_at") == "2027-03-01T09:00:00Z"
  })
}

test "a helper who's removed can't list or confirm even the shifts that are kept" {
  with_server(() => {
    ann = new_family().ann
    rosa = ann.new_helper("Rosa")
    shift = ann.book(rosa, "02-28T08:00", "02-28T12:00")

    _ = ann.client.delete("/helpers/{rosa.id}")
    expect rosa.client.get("/my/shifts").status() == 401 and rosa.confirm(shift).status() == 401
    expect ann.client.get("/shifts").json_at("items.0.is_confirmed") == "false"
  })
}

test "a shift that's booked just as its helper is removed doesn't outlast her" {
  with_server(() => {
    Trio { ann, ben, .. } = new_family()
    rosa = ann.new_helper("Rosa")
    statuses = tasks.map_index(3, turn => {
      if turn == 1 { return ben.client.delete("/helpers/{rosa.id}").status() }
      ann.book(rosa, "03-02T10:00", "03-02T12:00").status()
    })

    // Whichever comes first, nothing is left.
    expect statuses[1] == 204 and statuses[0] is 201 | 400 and statuses[2] is 201 | 400
    expect ann.client.get("/shifts").int_at("items.size") == 0
  })
}

fn Person.ids_by_page(self, query: Str) -> List<List<Int>> {
  @pages("/my/shifts?{query}").map(page => each_items(page, "id"))
}

test "a helper's pages have each of her shifts once, in order, even those that start together" {
  with_server(() => {
    ann = new_family().ann
    (rosa, mira) = (ann.new_helper("Rosa"), ann.new_helper("Mira"))
    var booked = List<(Int, Int)>()
    for day in [4, 3, 2, 3, 5, 3] {
      (start, end) = ("03-0{day}T10:00", "03-0{day}T12:00")
      _ = ann.book(mira, start, end)
      booked.push((day, ann.book(rosa, start, end).int_at("id")))
    }

    _ = ann.book(mira, "03-06T10:00", "03-06T12:00")
    ids = booked.sorted().map(((_, id)) => id)
    for limit in 1..=7 {
      expect rosa.ids_by_page("limit={limit}") == ids.chunks(limit).map(page => copy page)
      expect rosa.ids_by_page("limit={limit}&from=2027-03-03&to=2027-03-04")
        == ids[1..5].chunks(limit).map(page => copy page)
    }

    // Another helper's cursor is only a place in her own list.
    cursor = mira.client.get("/my/shifts?limit=4").text_at("next")
    rest = rosa.client.get("/my/shifts?from=2027-03-04&after={cursor}")
    expect rest.int_at("items.size") == 2 and rest.int_at("items.0.id") == ids[4]
    expect rosa.client.get("/my/shifts?after=nonsense").status() == 400
  })
}

test "a helper can't tell that another has shifts, by any page, id, handover or refusal" {
  set_time_limit(5m)
  two_worlds.run(with_server, worlds => {
    ann = new_family().ann
    (rosa, mira) = (ann.new_helper("Rosa"), ann.new_helper("Mira"))
    _ = ann.schedule("need", "08:00", "20:00")
    earlier = ann.book(rosa, "03-03T10:00", "03-03T12:00")

    // Mira's shifts come before, beside, between and after Rosa's.
    hidden = worlds.secretly(owner: mira.client, outsiders: [rosa.client], () => {
      for day in [2, 3, 4, 6] {
        _ = mira.confirm(ann.book(mira, "03-0{day}T10:00", "03-0{day}T12:00"))
      }

      // She's also there at both ends of Rosa's, where a sibling would see her in the handovers.
      _ = mira.confirm(ann.book(mira, "03-03T09:00", "03-05T13:00"))
      ann.book(mira, "03-05T10:00", "03-05T12:00")
    })

    later = ann.book(rosa, "03-05T10:00", "03-05T12:00")
    expect rosa.ids_by_page("limit=1") == [[earlier.int_at("id")], [later.int_at("id")]]
    expect rosa.ids_by_page("limit=2").size == 1
    expect rosa.confirm(hidden).status() == 404
    expect rosa.confirm(earlier).status() == 200
    worlds.also_get(["/my/shifts?from=2027-03-04&to=2027-03-04&limit=1"])
  })
}
