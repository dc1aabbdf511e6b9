import keys
import tasks
import server/scenarios { Reply }
import ./scenes { Person, Trio, new_family, schedule_body, test_keys, with_server }

with scenarios
with Keys, keys.KeyChecks = test_keys()

const anns_entry: Str = `{"kind":"sibling","name":"Ann Okafor"}`
const bens_entry: Str = `{"kind":"sibling","name":"Ben Okafor"}`
const cats_entry: Str = `{"kind":"sibling","name":"Cat Okafor"}`
const rosas_entry: Str = `{"kind":"helper","name":"Rosa"}`
const miras_entry: Str = `{"kind":"helper","name":"Mira"}`
const centers_entry: Str = `{"kind":"day_center","name":null}`

// A shift's two lists, as they're sent.
data Handovers { from: Text, to: Text }

fn between(from: [Str], to: [Str]) -> Handovers {
  Handovers { from: "[{from.join(",")}]", to: "[{to.join(",")}]" }
}

fn shown(reply: Reply, prefix: Str = "") -> Handovers {
  Handovers {
    from: reply.json_at("{prefix}takes_over_from"),
    to: reply.json_at("{prefix}hands_over_to"),
  }
}

fn Person.sees(self, path: Str, at: Int = 0) -> Handovers {
  shown(@client.get(path), "items.{at}.")
}

fn Person.book_afternoon(self, helper: Person) -> Reply {
  @book(helper, "03-02T12:00", "03-02T17:00")
}

test "a shift has the same handovers when it's booked, listed and confirmed" {
  with_server(() => {
    Trio { ann, ben, .. } = new_family("Okafor", "UTC")
    rosa = ann.new_helper("Rosa")
    _ = ann.visit("03-02T08:00", "03-02T12:00")
    _ = ben.visit("03-02T17:00", "03-02T20:00")

    expected = between([anns_entry], [bens_entry])
    booked = ann.book_afternoon(rosa)
    expect shown(booked) == expected
    expect ann.sees("/shifts") == expected and rosa.sees("/my/shifts") == expected
    expect shown(rosa.confirm(booked)) == expected
  })
}

test "a handover leaves out who misses it by a minute, and the shift's own helper" {
  with_server(() => {
    Trio { ann, ben, cat } = new_family("Okafor", "UTC")
    rosa = ann.new_helper("Rosa")
    _ = ann.book_afternoon(rosa)
    _ = ann.visit("03-02T08:00", "03-02T11:59")
    _ = cat.visit("03-02T12:00", "03-02T17:00")
    _ = ben.visit("03-02T17:01", "03-02T20:00")
    _ = rosa.confirm(ann.book(rosa, "03-02T17:00", "03-02T19:00"))
    expect ann.sees("/shifts") == between([], []) and rosa.sees("/my/shifts") == between([], [])
  })
}

test "the day center comes first, and then each sibling once, in the family's order" {
  with_server(() => {
    Trio { ann, cat, .. } = new_family("Okafor", "UTC")
    rosa = ann.new_helper("Rosa")
    _ = ann.book_afternoon(rosa)
    _ = cat.visit("03-02T09:00", "03-02T19:00")
    _ = ann.visit("03-02T11:00", "03-02T12:00")
    _ = ann.visit("03-02T11:30", "03-02T13:00")
    id = ann.schedule("day_center", "09:00", "12:00", first_day: "03-02").int_at("id")
    expected = between([centers_entry, anns_entry, cats_entry], [cats_entry])
    expect ann.sees("/shifts") == expected and rosa.sees("/my/shifts") == expected

    skipping = schedule_body(
      "day_center",
      "09:00",
      "12:00",
      `"skipped_days": ["2027-03-02"]`,
      first_day: "03-02",
    )
    expect ann.client.put("/schedules/{id}", skipping).status() == 200
    expect ann.sees("/shifts") == between([anns_entry, cats_entry], [cats_entry])
  })
}

test "an offer is in a handover only once it's accepted, and until it's given back" {
  with_server(() => {
    Trio { ann, ben, .. } = new_family("Okafor", "UTC")
    _ = ann.book_afternoon(ann.new_helper("Rosa"))
    _ = ann.schedule("need", "08:00", "20:00", first_day: "03-02")
    _ = ben.schedule("availability", "17:00", "20:00", first_day: "03-02")
    expect ann.gaps_on("03-02").int_at("items.1.proposed_sibling_id") == ben.id
    expect ann.sees("/shifts") == between([], [])

    visit_id = ben.accept([("03-02T17:00", "03-02T20:00")]).int_at("items.0.id")
    expect ann.sees("/shifts") == between([], [bens_entry])

    expect ben.give_back(visit_id).status() == 201
    expect ann.sees("/shifts") == between([], [])
  })
}

test "a handover can be outside the days that are asked for" {
  with_server(() => {
    Trio { ann, ben, .. } = new_family("Okafor", "UTC")
    rosa = ann.new_helper("Rosa")
    _ = ann.book(rosa, "03-03T00:00", "03-04T00:00")
    _ = ann.visit("03-02T20:00", "03-03T00:00")
    _ = ben.visit("03-04T00:00", "03-04T08:00")

    expected = between([anns_entry], [bens_entry])
    expect ann.sees("/shifts?from=2027-03-03&to=2027-03-03") == expected
    expect rosa.sees("/my/shifts?from=2027-03-03&to=2027-03-03") == expected
  })
}

test "a sibling is shown another helper once her shift is confirmed, but a helper never is" {
  with_server(() => {
    Trio { ann, cat, .. } = new_family("Okafor", "UTC")
    (rosa, mira) = (ann.new_helper("Rosa"), ann.new_helper("Mira"))
    afternoon = ann.book_afternoon(rosa)
    evening = ann.book(mira, "03-02T17:00", "03-02T21:00")
    _ = cat.visit("03-02T16:00", "03-02T18:00")
    expect ann.sees("/shifts") == between([], [cats_entry])

    _ = mira.confirm(evening)
    expect ann.sees("/shifts") == between([], [cats_entry, miras_entry])
    expect ann.sees("/shifts?limit=1") == between([], [cats_entry, miras_entry])
    expect ann.sees("/shifts", 1) == between([cats_entry], [])

    expect rosa.sees("/my/shifts") == between([], [cats_entry])
    expect shown(rosa.confirm(afternoon)) == between([], [cats_entry])
    expect mira.sees("/my/shifts") == between([cats_entry], [])
    expect ann.sees("/shifts", 1) == between([cats_entry, rosas_entry], [])
  })
}

test "helpers are listed in the order that they were added, even two with the same name" {
  with_server(() => {
    ann = new_family("Okafor", "UTC").ann
    [rosa, mira, other_rosa, zoe] = ["Rosa", "Mira", "Rosa", "Zoe"].map(
      name => ann.new_helper(name)
    ) else panic("four were added")
    for helper in [mira, zoe, other_rosa, mira, rosa] {
      _ = helper.confirm(ann.book(helper, "03-02T11:00", "03-02T12:00"))
    }

    expect shown(ann.book_afternoon(zoe)) == between([rosas_entry, miras_entry, rosas_entry], [])
  })
}

test "a helper who's removed stays in the handovers for the time that she worked, and no more" {
  with_server(() => {
    ann = new_family("Okafor", "UTC").ann
    (rosa, mira) = (ann.new_helper("Rosa"), ann.new_helper("Mira"))
    _ = mira.confirm(ann.book(mira, "03-01T06:00", "03-01T12:00"))
    expect shown(ann.book(rosa, "03-01T07:00", "03-01T09:00"))
      == between([miras_entry], [miras_entry])

    _ = ann.client.delete("/helpers/{mira.id}")
    expect ann.sees("/shifts", 1) == between([miras_entry], [])
  })
}

test "of helpers who confirm at once, each is shown to the siblings and not to the other" {
  with_server(() => {
    Trio { ann, cat, .. } = new_family("Okafor", "UTC")
    (rosa, mira) = (ann.new_helper("Rosa"), ann.new_helper("Mira"))
    (afternoon, evening) = (ann.book_afternoon(rosa), ann.book(mira, "03-02T17:00", "03-02T21:00"))
    replies = tasks.map_index(3, turn => match turn {
      0 => rosa.confirm(afternoon)
      1 => mira.confirm(evening)
      else => cat.visit("03-02T21:00", "03-02T22:00")
    })

    expect shown(replies[0]) == between([], [])
    expect [between([], []), between([], [cats_entry])].has(shown(replies[1]))
    expect ann.sees("/shifts") == between([], [miras_entry])
    expect ann.sees("/shifts", 1) == between([rosas_entry], [cats_entry])
  })
}

test "a repeated booking gets its first reply, until the shift is canceled" {
  with_server(() => {
    Trio { ann, ben, .. } = new_family("Okafor", "UTC")
    rosa = ann.new_helper("Rosa")
    _ = ann.visit("03-02T08:00", "03-02T12:00")
    with_key = Person { id: ann.id, client: ann.client.with_header("idempotency-key", "k") }
    first = with_key.book_afternoon(rosa)
    expect shown(first) == between([anns_entry], [])

    _ = ben.visit("03-02T17:00", "03-02T20:00")
    expect with_key.book_afternoon(rosa).body == first.body
    expect ann.client.get("/shifts").int_at("items.size") == 1

    _ = ann.client.delete("/shifts/{first.int_at("id")}")
    expect with_key.book_afternoon(rosa).status() == 409
  })
}
