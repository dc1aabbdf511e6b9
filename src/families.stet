// The operator adds a family with its siblings, and hands each of them a token.
import json { Json }
import sql { Row }
import tzdata
import server/auth
import server/db { Tx }
import server/http { Created }
import server/row
import server/row_ids { Id }
import server/verbs { Verbs }
import ./access { Families, Members, Operator, Sibling }
import ./checks { check_that }
import ./tally { Weight }

pub fn add_routes(edit router: http.Router<Text>) {
  router.change("POST /families", add_family)
  router.query("GET /family", show_family)

  // A token is never stored, so a retry can't be sent the same one. It gets a new one.
  router.change("POST /siblings/:id/token", replace_token, key: :ignored)
}

pub type Name = Text where 1 <= it.char_count() <= 100

type ZoneName = Text where tzdata.load(it) is not none, "must be a time zone, such as Europe/Berlin"

data NewSibling is Json { name: Name, share: Weight = 1 }
type NewSiblings = List<NewSibling> where 1 <= it.size <= 12, "must list 1 to 12 siblings"
data NewFamily is Json { name: Name, time_zone: ZoneName, siblings: NewSiblings }

data Member is Json, Row { id: Id<Members>, name: Text }

data FamilyRow is Row { id: Id<Families>, name: Text, time_zone: Text }
data FamilyView is Json { id: Id<Families>, name: Text, time_zone: Text, siblings: List<Member> }

fn add_family(operator: Operator, edit tx: Tx, new: NewFamily) -> Created<FamilyView> {
  check_that(new.siblings.any(each => each.share > 0), "siblings", "can't all have a share of 0")

  (family, members) = access.add_family(operator, edit tx, new.name, new.time_zone)
  for sibling in new.siblings {
    tx.execute("""
      insert into {members} (name, role, opening_share)
      values ({sibling.name}, 'sibling', {sibling.share})
      """)
  }

  Created(view(edit tx, family, members.read_only()))
}

fn show_family(me: Sibling, edit tx: Tx) -> FamilyView {
  view(edit tx, me.own_family(), me.siblings())
}

fn view(edit tx: Tx, family: sql.Rows<Families>, siblings: sql.Rows<Members>) -> FamilyView {
  FamilyRow { id, name, time_zone } = row.required(tx.one<FamilyRow>("select * from {family}"))
  FamilyView {
    id,
    name,
    time_zone,
    siblings: tx.all<Member>("select * from {siblings} order by id"),
  }
}

// The sibling's last token stops working.
fn replace_token(operator: Operator, edit tx: Tx, id: Int) -> http.Response {
  token = auth.new_token()
  tx.must_change(
    "update {access.all_siblings(operator)} set token_hash = {token.hash} where id = {id}"
  )
  http.json_with_token(201, "token", token)
}
