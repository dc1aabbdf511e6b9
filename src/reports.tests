import keys
import server/scenarios { Reply, wait }
import ./scenes { Trio, new_family, test_keys, with_server }

with scenarios
with Keys, keys.KeyChecks = test_keys()

fn each_siblings(reply: Reply, field: Str) -> List<Int> {
  [0, 1, 2].map(at => reply.int_at("siblings.{at}.{field}"))
}

test "a day's need is divided among the day center, siblings, a helper and nobody" {
  with_server(() => {
    Trio { ann, ben, cat } = new_family()
    rosa = ann.new_helper("Rosa")
    _ = ann.schedule("need", "08:00", "20:00")
    _ = ann.schedule("day_center", "09:00", "12:00", `"weekdays": ["mon"]`)
    _ = ann.visit("03-01T11:00", "03-01T15:00")
    _ = ann.visit("03-01T14:00", "03-01T15:00")  // Recording it twice earns no more.
    _ = ben.visit("03-01T14:00", "03-01T16:30")
    _ = rosa.confirm(ann.book(rosa, "03-01T16:00", "03-01T18:00"))
    _ = ann.book(rosa, "03-01T18:00", "03-01T20:00")  // She hasn't confirmed this one.

    day = cat.client.get("/balances?through=2027-03-01")
    expect ["needed", "day_center", "sibling", "helper", "uncovered"].map(
      by => day.int_at("{by}_minutes")
    ) == [720, 180, 270, 90, 180]
    expect each_siblings(day, "credited_minutes") == [150, 120, 0]
    expect each_siblings(day, "owed_minutes") == [150, 150, 150]
    expect each_siblings(day, "balance_minutes") == [0, -30, -150]
    expect day.text_at("siblings.0.standing") == "even"
    expect day.text_at("siblings.2.standing") == "behind"
  })
}

test "a visit earns its credit as it passes" {
  with_server(() => {
    ann = new_family().ann
    _ = ann.schedule("need", "10:00", "20:00")
    _ = ann.visit("03-01T10:00", "03-01T12:00")
    expect each_siblings(ann.client.get("/balances"), "credited_minutes") == [0, 0, 0]

    wait(90m)
    so_far = ann.client.get("/balances")
    expect so_far.text_at("until") == "2027-03-01T10:30:00Z"
    expect each_siblings(so_far, "balance_minutes") == [20, -10, -10]
    expect so_far.text_at("siblings.0.standing") == "ahead"
  })
}

test "a change of shares leaves what was owed before it, even earlier that day" {
  with_server(() => {
    family = new_family()
    _ = family.ann.schedule("need", "07:01", "12:01")
    before = family.ann.client.get("/balances").body

    _ = family.set_shares("03-01", [0, 1, 2])  // It starts at 09:01.
    _ = family.set_shares("03-02", [1, 0, 0])
    expect family.ann.client.get("/balances").body == before
    expect each_siblings(family.ann.client.get("/balances?through=2027-03-01"), "owed_minutes")
      == [40, 100, 160]
    expect each_siblings(family.ann.client.get("/balances?through=2027-03-02"), "owed_minutes")
      == [340, 100, 160]
  })
}
