// Helpers for the tests that run the real server beside an empty database. The simulated clock
// starts on Monday 2027-03-01, just after 09:00 UTC.
import json
import keys { FakeKeys }
import server/db { Schema }
import server/scenarios { Reply, TestClient, as_user }
import server/test_db
import ./database
import ./main

const operator_token: Str = "the operator's token for tests"

// The test database accepts any client, so its password is empty.
pub fn test_keys() -> FakeKeys {
  FakeKeys.with_keys([("DATABASE_URL", "".bytes), ("OPERATOR_TOKEN", operator_token.bytes)])
}

pub fn with_server(scene: fn()) { test_db.run(main.main, database.Migrations.steps, scene) }

pub fn with_token(name: Str, token: Str) -> TestClient {
  as_user(name).with_header("authorization", "Bearer {token}")
}

pub fn operator() -> TestClient { with_token("operator", operator_token) }

pub data Person { id: Int, client: TestClient }

pub data Trio { ann: Person, ben: Person, cat: Person }

// Adds a family of three siblings. London's clocks show UTC until 2027-03-28.
pub fn new_family(
  name: Str = "Okafor",
  time_zone: Str = "Europe/London",
  opening_shares: List<Int> = [],
) -> Trio {
  siblings = [0, 1, 2]
    .map(at => {
      fields = json.object().text("name", "{["Ann", "Ben", "Cat"][at]} {name}")
      if opening_shares.get(at) is some(share) {
        fields.int("share", share).finish()
      } else {
        fields.finish()
      }
    })
    .join(",")

  added = operator().post(
    "/families",
    "\{\"name\": \"{name}\", \"time_zone\": \"{time_zone}\", \"siblings\": [{siblings}]}",
  )

  [ann, ben, cat] = [0, 1, 2].map(at => {
    id = added.int_at("siblings.{at}.id")
    token = operator().post("/siblings/{id}/token", "").text_at("token")
    Person { id, client: with_token("{name} {at}", token) }
  }) else panic("three were added")

  Trio { ann, ben, cat }
}

// Adds a family in UTC. From tomorrow, Dad needs company from 08:00 to 20:00, and all three can
// come.
pub fn family_taking_turns() -> Trio {
  family = new_family("Okafor", "UTC")
  _ = family.ann.schedule_from("03-02", "need", "08:00", "20:00")
  for sibling in [family.ann, family.ben, family.cat] {
    _ = sibling.schedule_from("03-02", "availability", "08:00", "20:00")
  }

  family
}

// Adds a family in UTC whose three siblings can always come. Dad needs no company yet.
pub fn family_always_free() -> Trio {
  family = new_family("Okafor", "UTC")
  for sibling in [family.ann, family.ben, family.cat] {
    _ = sibling.schedule("availability", "00:00", "00:00")
  }

  family
}

pub const day_1: (Str, Str) = ("03-02T08:00", "03-02T20:00")

// Lists the gaps of one day in 2027, such as "03-02".
pub fn Person.gaps_on(self, day: Str) -> Reply {
  @client.get("/gaps?from=2027-{day}&to=2027-{day}")
}

// Adds a schedule that starts on 2027-03-01, and has no last day unless `more` gives it one.
pub fn Person.schedule(self, kind: Str, start_time: Str, end_time: Str, more: Str = "") -> Reply {
  @client.post("/schedules", schedule_body(kind, start_time, end_time, more))
}

// Adds a daily schedule from a day in 2027, such as "03-02".
pub fn Person.schedule_from(self, day: Str, kind: Str, start_time: Str, end_time: Str) -> Reply {
  @client.post("/schedules", schedule_body(kind, start_time, end_time).replace("03-01", day))
}

pub fn schedule_body(kind: Str, start_time: Str, end_time: Str, more: Str = "") -> Text {
  times = "\"start_time\": \"{start_time}\", \"end_time\": \"{end_time}\""
  "\{\"kind\": \"{kind}\", \"first_day\": \"2027-03-01\", {times}{if more == "" { "" } else { ", " }}{more}}"
}

// Takes times in UTC, such as "03-01T10:00", which are in 2027.
pub fn times(start: Str, end: Str) -> json.Writer {
  json.object().text("starts_at", "2027-{start}:00Z").text("ends_at", "2027-{end}:00Z")
}

pub fn Person.visit(self, start: Str, end: Str) -> Reply {
  @client.post("/visits", times(start, end).finish())
}

pub fn Person.give_back(self, visit_id: Int) -> Reply {
  @client.post("/visits/{visit_id}/give-back", "")
}

pub fn answer_body(ends: [(Str, Str)]) -> Text {
  "\{\"times\": [{ends.map(((start, end)) => times(start, end).finish()).join(",")}]}"
}

pub fn Person.accept(self, ends: [(Str, Str)]) -> Reply {
  @client.post("/offers/accept", answer_body(ends))
}

pub fn Person.decline(self, ends: [(Str, Str)]) -> Reply {
  @client.post("/declines", answer_body(ends))
}

// Returns each of a reply's items as "03-02T10:00 to 03-02T12:00".
pub fn stretches(reply: Reply) -> List<Text> {
  List.filled_by(reply.int_at("items.size"), at => {
    (start, end) = (reply.text_at("items.{at}.starts_at"), reply.text_at("items.{at}.ends_at"))
    "{start[5..16]} to {end[5..16]}"
  })
}

pub fn Person.new_helper(self, name: Str) -> Person {
  id = @client.post("/helpers", json.object().text("name", name).finish()).int_at("id")
  Person { id, client: with_token(name, @client.post("/helpers/{id}/token", "").text_at("token")) }
}

pub fn Person.book(self, helper: Person, start: Str, end: Str) -> Reply {
  @client.post("/shifts", times(start, end).int("helper_id", helper.id).finish())
}

pub fn Person.confirm(self, shift: Reply) -> Reply {
  @client.post("/my/shifts/{shift.int_at("id")}/confirm", "")
}

// Has Ann set the shares from a day in 2027, such as "03-08".
pub fn Trio.set_shares(self, day: Str, shares: [Int]) -> Reply {
  ids = [@ann.id, @ben.id, @cat.id]
  var items = List<Text>()
  for at, share in shares {
    items.push(json.object().int("sibling_id", ids[at % 3]).int("share", share).finish())
  }

  @ann.client.put("/shares/2027-{day}", "\{\"shares\": [{items.join(",")}]}")
}

// Returns each gap's offers as "Cat -1344, Ann 672, Ben 672".
pub fn offered(reply: Reply) -> List<Text> {
  List.filled_by(reply.int_at("items.size"), gap => {
    List
      .filled_by(reply.int_at("items.{gap}.offers.size"), at => {
        offer = "items.{gap}.offers.{at}"
        "{reply.text_at("{offer}.name")[..3]} {reply.int_at("{offer}.balance_minutes")}"
      })
      .join(", ")
  })
}
