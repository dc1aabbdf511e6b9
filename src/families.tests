import json
import keys
import server/scenarios { Reply, anonymous }
import ./scenes { Trio, new_family, operator, test_keys, with_server, with_token }

with scenarios
with Keys, keys.KeyChecks = test_keys()

test "only the operator adds a family, which needs a real time zone and a sibling" {
  with_server(() => {
    body = `{"name": "Lind", "time_zone": "Europe/London", "siblings": [{"name": "Eva"}]}`
    expect anonymous().post("/families", body).status() == 401
    expect new_family().ann.client.post("/families", body).status() == 403
    expect operator().post("/families", body.replace("London", "Narnia")).status() == 400
    expect operator().post("/families", body.replace(`{"name": "Eva"}`, "")).status() == 400
    expect operator().post("/families", body.replace(`"Eva"`, `"Eva", "share": 0`)).status() == 400
    expect operator().post("/families", body).text_at("siblings.0.name") == "Eva"
  })
}

fn add_family_of(names: [Text]) -> Reply {
  siblings = names.map(name => json.object().text("name", name).finish())
  family =
    json.object().text("name", "Lind").text("time_zone", "UTC").raw_list("siblings", siblings)
  operator().post("/families", family.finish())
}

test "a family may have 12 siblings, and a name 100 characters" {
  with_server(() => {
    names = List.filled_by(13, at => "Sibling {at}")
    expect add_family_of(names[..12]).int_at("siblings.size") == 12
    expect add_family_of(["é".repeat(100)]).status() == 201

    for (field, refused) in [
      ("siblings", add_family_of(names)),
      ("siblings[0].name", add_family_of(["é".repeat(101)])),
    ] {
      expect refused.status() == 400 and refused.text_at("field") == field
    }
  })
}

test "a sibling sees their own family, and the operator sees none" {
  with_server(() => {
    (_, lind) = (new_family(), new_family("Lind"))
    family = lind.ben.client.get("/family")
    expect family.text_at("name") == "Lind" and family.int_at("siblings.size") == 3
    expect operator().get("/family").status() == 403
  })
}

test "only the operator hands out siblings' tokens, and a new one ends the last" {
  with_server(() => {
    Trio { ann, ben, .. } = new_family()
    expect ben.client.post("/siblings/{ann.id}/token", "").status() == 403
    expect ann.client.get("/family").status() == 200
    expect operator().post("/siblings/{ann.id}/token", "").status() == 201
    expect ann.client.get("/family").status() == 401
  })
}

test "a token that's issued again with the same key is a new one, for a sibling or a helper" {
  with_server(() => {
    Trio { ann, ben, .. } = new_family()
    for (issuer, path, own_list) in [
      (operator(), "/siblings/{ben.id}/token", "/visits"),
      (ann.client, "/helpers/{ann.new_helper("Rosa").id}/token", "/my/shifts"),
    ] {
      with_key = issuer.with_header("idempotency-key", "k")
      first = with_key.post(path, "").text_at("token")
      second = with_key.post(path, "").text_at("token")
      expect first != second
      expect with_token("first", first).get(own_list).status() == 401
      expect with_token("second", second).get(own_list).status() == 200
    }
  })
}
