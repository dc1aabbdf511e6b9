import keys
import tasks
import server/scenarios { move_clock, wait }
import server/test_db
import ./scenes { new_family, test_keys, with_server }

with scenarios
with Keys, keys.KeyChecks = test_keys()

test "a change starts at the family's midnight, and until then can be replaced or withdrawn" {
  with_server(() => {
    family = new_family()
    expect family.set_shares("04-05", [2, 1, 0]).text_at("starts_at") == "2027-04-05T00:00:00+01:00"
    expect family.set_shares("04-05", [3, 1, 0]).status() == 200

    history = family.ben.client.get("/shares")
    expect history.int_at("opening.2.share") == 1 and history.int_at("changes.size") == 1
    expect history.int_at("changes.0.shares.0.share") == 3
    expect history.int_at("changes.0.set_by") == family.ann.id

    expect family.ben.client.delete("/shares/2027-04-05").status() == 204
    expect family.ben.client.get("/shares").int_at("changes.size") == 0
  })
}

test "a change can't be backdated, and one that has started stays" {
  with_server(() => {
    family = new_family()
    expect family.set_shares("02-28", [2, 1, 0]).text_at("code") == "backdated"
    expect family.set_shares("03-01", [2, 1, 0]).text_at("starts_at") == "2027-03-01T09:01:00Z"

    wait(5m)
    expect family.ann.client.delete("/shares/2027-03-01").status() == 404
    expect family.set_shares("03-01", [1, 1, 1]).text_at("starts_at") == "2027-03-01T09:06:00Z"
    expect family.ann.client.get("/shares").int_at("changes.size") == 2
  })
}

test "in a day's last minute it's too late for that day, and the next day's change starts as soon" {
  with_server(() => {
    family = new_family()
    move_clock(14h + 58m)
    expect family.set_shares("03-01", [2, 1, 0]).text_at("starts_at") == "2027-03-01T23:59:00Z"

    move_clock(1m)
    expect family.set_shares("03-01", [1, 1, 0]).text_at("code") == "backdated"
    expect family.set_shares("03-02", [1, 1, 0]).text_at("starts_at") == "2027-03-02T00:00:00Z"
  })
}

test "a change gives each sibling one share, and somebody has to have one" {
  with_server(() => {
    family = new_family()
    refused: List<List<Int>> = [[1, 1], [1, 1, 1, 1], [0, 0, 0], [-1, 1, 1], [1_001, 1, 1]]
    for shares in refused { expect family.set_shares("04-05", shares).status() == 400 }
  })
}

test "of several changes for one day that are sent at once, one is kept whole" {
  with_server(() => {
    family = new_family()
    statuses = tasks.map_index(3, turn => {
      family.set_shares("04-05", [turn + 1, turn + 1, turn + 1]).status()
    })

    expect statuses.all(status => status == 200)
    expect test_db.rows("select count(*), count(distinct share.share) from share") == [["3", "1"]]
  })
}

test "the database itself refuses to rewrite the shares of the past" {
  with_server(() => {
    _ = new_family().set_shares("03-01", [2, 1, 0])
    wait(5m)

    with db.Pool = db.new_pool(), db.Db = test_db.of_scene() {
      expect db.execute("update share set share = 1") fails error.Error { .. }
      expect db.execute("delete from share") fails error.Error { .. }
      expect db.execute("update member set opening_share = 2") fails error.Error { .. }
      expect db.execute("""
        insert into share
        select family_id, starts_at - interval '1 day', sibling_id, share, set_by from share
        """) fails error.Error { .. }

      // The same rows are accepted for the future.
      expect db.execute("""
        insert into share
        select family_id, starts_at + interval '1 day', sibling_id, share, set_by from share
        """)
        == 3
    }
  })
}
