import keys
import server/scenarios
import ./scenes { Trio, new_family, operator, test_keys, with_server }

with scenarios
with Keys, keys.KeyChecks = test_keys()

test "a helper's token isn't a sibling's, and ends for good when she's removed" {
  with_server(() => {
    Trio { ann, ben, .. } = new_family()
    rosa = ann.new_helper("Rosa")
    expect rosa.client.get("/family").status() == 403
    expect ann.client.get("/family").int_at("siblings.size") == 3

    expect ben.client.delete("/helpers/{rosa.id}").status() == 204
    expect rosa.client.get("/family").status() == 401
    expect ann.client.post("/helpers/{rosa.id}/token", "").status() == 404
    expect ann.client.get("/helpers").json_at("items.0.is_removed") == "true"
  })
}

test "the routes for helpers don't reach siblings, or the other way round" {
  with_server(() => {
    Trio { ann, ben, .. } = new_family()
    expect ann.client.post("/helpers/{ben.id}/token", "").status() == 404
    expect ann.client.delete("/helpers/{ben.id}").status() == 404
    expect operator().post("/siblings/{ann.new_helper("Rosa").id}/token", "").status() == 404
  })
}
