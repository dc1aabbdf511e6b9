import keys
import server/scenarios { anonymous }
import ./scenes { operator, test_keys, with_server }

with scenarios
with Keys, keys.KeyChecks = test_keys()

test "the operator adds a family, in a real time zone" {
  with_server(() => {
    body = `{"name": "Okafor", "time_zone": "Europe/London"}`
    expect anonymous().post("/families", body).status() == 401
    expect operator().post("/families", body.replace("London", "Narnia")).status() == 400
    expect operator().post("/families", body).text_at("time_zone") == "Europe/London"
  })
}
