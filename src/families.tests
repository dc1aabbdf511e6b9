import keys
import server/scenarios { anonymous }
import ./scenes { Trio, new_family, operator, test_keys, with_server }

with scenarios
with Keys, keys.KeyChecks = test_keys()

test "only the operator adds a family, which needs a real time zone and a sibling" {
  with_server(() => {
    body = `{"name": "Lind", "time_zone": "Europe/London", "siblings": [{"name": "Eva"}]}`
    expect anonymous().post("/families", body).status() == 401
    expect new_family().ann.client.post("/families", body).status() == 403
    expect operator().post("/families", body.replace("London", "Narnia")).status() == 400
    expect operator().post("/families", body.replace(`{"name": "Eva"}`, "")).status() == 400
    expect operator().post("/families", body.replace(`"Eva"`, `"Eva", "share": 0`)).status() == 400
    expect operator().post("/families", body).text_at("siblings.0.name") == "Eva"
  })
}

test "a sibling sees their own family, and the operator sees none" {
  with_server(() => {
    (_, lind) = (new_family(), new_family("Lind"))
    family = lind.ben.client.get("/family")
    expect family.text_at("name") == "Lind" and family.int_at("siblings.size") == 3
    expect operator().get("/family").status() == 403
  })
}

test "only the operator hands out siblings' tokens, and a new one ends the last" {
  with_server(() => {
    Trio { ann, ben, .. } = new_family()
    expect ben.client.post("/siblings/{ann.id}/token", "").status() == 403
    expect ann.client.get("/family").status() == 200
    expect operator().post("/siblings/{ann.id}/token", "").status() == 201
    expect ann.client.get("/family").status() == 401
  })
}
