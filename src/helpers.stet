// The routes by which siblings take on a paid helper, hand her a token, and let her go.
import json { Json }
import sql { Row }
import server/auth
import server/db { Page, Tx }
import server/http { Created }
import server/owned
import server/row
import server/row_ids { Id }
import server/verbs { Verbs }
import ./access { Members, Sibling }
import ./checks { check_quota }
import ./families { Name }
import ./horizon { Horizon }

pub fn add_routes(edit router: http.Router<Text>) {
  router.query("GET /helpers", list_helpers)
  router.change("POST /helpers", add_helper)
  router.change("POST /helpers/:id/token", replace_token, key: :ignored)
  router.change("DELETE /helpers/:id", remove_helper)
}

data HelperView is Json, Row { id: Id<Members>, name: Text, is_removed: Bool }

fn list_helpers(me: Sibling, edit tx: Tx, paging: owned.Wanted<200>) -> Page<HelperView> {
  tx.page<HelperView>(me.helpers(), "id", paging.page())
}

data NewHelper is Json { name: Name }

fn add_helper(me: Sibling, edit tx: Tx, new: NewHelper) -> Created<HelperView> {
  added = row.required(
    tx.execute_one<HelperView>(
      "insert into {me.helpers()} (name, role) values ({new.name}, 'helper') returning *"
    )
  )

  check_quota(row.required(tx.one<Int>("select count(*) from {me.helpers()}")), 1_000, "helpers")
  Created(added)
}

// Her last token stops working.
fn replace_token(me: Sibling, edit tx: Tx, id: Id<Members>) -> http.Response {
  token = auth.new_token()
  tx.must_change(
    "update {me.helpers()} set token_hash = {token.hash} where id = {id} and not is_removed"
  )
  http.json_with_token(201, "token", token)
}

// Her row stays, since the shifts that she worked are part of the family's history. What she
// hasn't worked yet is dropped, so that it shows as a gap again.
fn remove_helper(me: Sibling, edit tx: Tx, id: Id<Members>) {
  tx.must_change("update {me.helpers()} set is_removed = true, token_hash = null where id = {id}")

  now = Horizon.load(edit tx, me.own_family()).now.round_down(1m)
  tx.execute("delete from {me.shifts()} where helper_id = {id} and starts_at >= {now}")
  tx.execute("update {me.shifts()} set ends_at = {now} where helper_id = {id} and ends_at > {now}")
}
