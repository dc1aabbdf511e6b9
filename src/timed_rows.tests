import keys
import server/scenarios
import ./scenes { Trio, each_items, new_family, stretches, test_keys, with_server }

with scenarios
with Keys, keys.KeyChecks = test_keys()

test "a day's list has a row with just one minute in it, and none that only touches it" {
  with_server(() => {
    ann = new_family("Okafor", "UTC").ann
    rosa = ann.new_helper("Rosa")
    for (start, end) in [
      ("03-02T20:00", "03-03T00:00"),
      ("03-03T23:59", "03-04T00:01"),
      ("03-04T00:00", "03-04T01:00"),
    ] {
      for added in [
        ann.visit(start, end),
        ann.decline([(start, end)]),
        ann.book(rosa, start, end),
      ] {
        expect added.status() == 201
      }
    }

    for (caller, path) in [
      (ann, "/visits"),
      (ann, "/declines"),
      (ann, "/shifts"),
      (rosa, "/my/shifts"),
    ] {
      expect stretches(caller.client.get("{path}?from=2027-03-03&to=2027-03-03"))
        == ["03-03T23:59 to 03-04T00:01"]
    }
  })
}

test "visits and declines that start together are paged in the order that they were added" {
  with_server(() => {
    Trio { ann, ben, cat } = new_family("Okafor", "UTC")
    for sibling in [cat, ann, ben] {
      _ = sibling.visit("03-02T08:00", "03-02T09:00")
      _ = sibling.decline([("03-02T08:00", "03-02T09:00")])
    }

    for path in ["/visits?limit=2", "/declines?limit=2"] {
      expect ann.pages(path).map(page => each_items(page, "sibling_id"))
        == [[cat.id, ann.id], [ben.id]]
    }
  })
}
