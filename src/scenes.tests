// Helpers for the tests that run the real server beside an empty database. The simulated clock
// starts on Monday 2027-03-01, just after 09:00 UTC. A day such as "03-02", or a time such as
// "03-02T10:00", is in 2027 unless it begins with a year.
import json
import keys { FakeKeys }
import server/db { Schema }
import server/scenarios { Reply, TestClient, as_user }
import server/test_db
import ./database
import ./main

const operator_token: Str = "the operator's token for tests"

// The test database accepts any client, so its password is empty.
pub fn test_keys() -> FakeKeys {
  FakeKeys.with_keys([("DATABASE_URL", "".bytes), ("OPERATOR_TOKEN", operator_token.bytes)])
}

pub fn with_server(scene: fn()) { test_db.run(main.main, database.Migrations.steps, scene) }

pub fn with_token(name: Str, token: Str) -> TestClient {
  as_user(name).with_header("authorization", "Bearer {token}")
}

pub fn operator() -> TestClient { with_token("operator", operator_token) }

// ## Families

pub data Person { id: Int, client: TestClient }

pub data Trio { ann: Person, ben: Person, cat: Person }

// Adds a family of three siblings. London's clocks show UTC until 2027-03-28.
pub fn new_family(
  name: Str = "Okafor",
  time_zone: Str = "Europe/London",
  opening_shares: List<Int> = [],
) -> Trio {
  siblings = [0, 1, 2]
    .map(at => {
      fields = json.object().text("name", "{["Ann", "Ben", "Cat"][at]} {name}")
      if opening_shares.get(at) is some(share) {
        fields.int("share", share).finish()
      } else {
        fields.finish()
      }
    })
    .join(",")

  added = operator().post(
    "/families",
    "\{\"name\": \"{name}\", \"time_zone\": \"{time_zone}\", \"siblings\": [{siblings}]}",
  )

  [ann, ben, cat] = [0, 1, 2].map(at => {
    id = added.int_at("siblings.{at}.id")
    token = operator().post("/siblings/{id}/token", "").text_at("token")
    Person { id, client: with_token("{name} {at}", token) }
  }) else panic("three were added")

  Trio { ann, ben, cat }
}

// Adds a family in UTC whose three siblings can all come in these hours. Dad needs no company yet.
pub fn family_available(start_time: Str, end_time: Str, first_day: Str = "03-01") -> Trio {
  family = new_family("Okafor", "UTC")
  for sibling in [family.ann, family.ben, family.cat] {
    _ = sibling.schedule("availability", start_time, end_time, first_day: first_day)
  }

  family
}

// From tomorrow, Dad needs company from 08:00 to 20:00, and all three can come.
pub fn family_taking_turns() -> Trio {
  family = family_available("08:00", "20:00", "03-02")
  _ = family.ann.schedule("need", "08:00", "20:00", first_day: "03-02")
  family
}

// ## Calls

pub const day_1: (Str, Str) = ("03-02T08:00", "03-02T20:00")

fn with_year(day: Str) -> Text {
  if day.starts_with("20") { day } else { "2027-{day}" }
}

// Follows the pages of a list, whose `path` already has a query.
pub fn Person.pages(self, path: Str) -> List<Reply> {
  var pages = List<Reply>(), after = ""
  loop {
    page = @client.get("{path}&after={after}")
    next = json.parse(page.body).at("next").opt_text()
    pages.push(page)
    after = next else return pages
  }
}

pub fn Person.gaps_on(self, day: Str) -> Reply {
  @client.get("/gaps?from={with_year(day)}&to={with_year(day)}")
}

// `more` has any other fields, as they're written in JSON.
pub fn schedule_body(
  kind: Str,
  start_time: Str,
  end_time: Str,
  more: Str = "",
  first_day: Str = "03-01",
  last_day: Str? = none,
) -> Text {
  var fields: List<Text> = [
    "\"kind\": \"{kind}\"",
    "\"first_day\": \"{with_year(first_day)}\"",
    "\"start_time\": \"{start_time}\"",
    "\"end_time\": \"{end_time}\"",
  ]

  if last_day is some(day) { fields.push("\"last_day\": \"{with_year(day)}\"") }
  if more != "" { fields.push(more) }
  "\{{fields.join(", ")}}"
}

pub fn Person.schedule(
  self,
  kind: Str,
  start_time: Str,
  end_time: Str,
  more: Str = "",
  first_day: Str = "03-01",
  last_day: Str? = none,
) -> Reply {
  @client.post("/schedules", schedule_body(kind, start_time, end_time, more, first_day, last_day))
}

// Takes times in UTC.
pub fn times(start: Str, end: Str) -> json.Writer {
  json.object().text("starts_at", "{with_year(start)}:00Z").text("ends_at", "{with_year(end)}:00Z")
}

pub fn Person.visit(self, start: Str, end: Str) -> Reply {
  @client.post("/visits", times(start, end).finish())
}

pub fn Person.give_back(self, visit_id: Int) -> Reply {
  @client.post("/visits/{visit_id}/give-back", "")
}

fn stretches_body(ends: [(Str, Str)]) -> Text {
  "\{\"times\": [{ends.map(((start, end)) => times(start, end).finish()).join(",")}]}"
}

pub fn Person.accept(self, ends: [(Str, Str)]) -> Reply {
  @client.post("/offers/accept", stretches_body(ends))
}

pub fn Person.decline(self, ends: [(Str, Str)]) -> Reply {
  @client.post("/declines", stretches_body(ends))
}

pub fn Person.new_helper(self, name: Str) -> Person {
  id = @client.post("/helpers", json.object().text("name", name).finish()).int_at("id")
  Person { id, client: with_token(name, @client.post("/helpers/{id}/token", "").text_at("token")) }
}

pub fn Person.book(self, helper: Person, start: Str, end: Str) -> Reply {
  @client.post("/shifts", times(start, end).int("helper_id", helper.id).finish())
}

pub fn Person.confirm(self, shift: Reply) -> Reply {
  @client.post("/my/shifts/{shift.int_at("id")}/confirm", "")
}

// Has Ann set the shares from `day` on.
pub fn Trio.set_shares(self, day: Str, shares: [Int]) -> Reply {
  ids = [@ann.id, @ben.id, @cat.id]
  var items = List<Text>()
  for at, share in shares {
    items.push(json.object().int("sibling_id", ids[at % 3]).int("share", share).finish())
  }

  @ann.client.put("/shares/{with_year(day)}", "\{\"shares\": [{items.join(",")}]}")
}

// ## Reading replies

// Returns a number from each of a list's items, such as their "id".
pub fn each_items(reply: Reply, field: Str) -> List<Int> {
  List.filled_by(reply.int_at("items.size"), at => reply.int_at("items.{at}.{field}"))
}

// Returns a number from each sibling's balance, such as their "owed_minutes".
pub fn each_siblings(reply: Reply, field: Str) -> List<Int> {
  [0, 1, 2].map(at => reply.int_at("siblings.{at}.{field}"))
}

// Returns each of a reply's items as "03-02T10:00 to 03-02T12:00".
pub fn stretches(reply: Reply) -> List<Text> {
  List.filled_by(reply.int_at("items.size"), at => {
    (start, end) = (reply.text_at("items.{at}.starts_at"), reply.text_at("items.{at}.ends_at"))
    "{start[5..16]} to {end[5..16]}"
  })
}

// Returns each gap's stretch, followed by "for Ann Okafor" or "for nobody".
pub fn proposals(reply: Reply) -> List<Text> {
  var gaps = stretches(reply)
  for at, edit gap in gaps {
    is_offered = reply.json_at("items.{at}.proposed_sibling_id") != "null"
    name: Text = if is_offered { reply.text_at("items.{at}.offers.0.name") } else { "nobody" }
    gap.add(" for {name}")
  }

  gaps
}

// Returns each gap's offers as "Cat -1344, Ann 672, Ben 672".
pub fn offered(reply: Reply) -> List<Text> {
  List.filled_by(reply.int_at("items.size"), gap => {
    List
      .filled_by(reply.int_at("items.{gap}.offers.size"), at => {
        offer = "items.{gap}.offers.{at}"
        "{reply.text_at("{offer}.name")[..3]} {reply.int_at("{offer}.balance_minutes")}"
      })
      .join(", ")
  })
}

// Returns who is asked first for each gap, as "Ann Ben Cat".
pub fn order_of_turns(reply: Reply) -> Text {
  offered(reply).map(offers => copy offers[..3]).join(" ")
}
