// The operator adds families.
import json { Json }
import sql { Row }
import tzdata
import server/db { Tx }
import server/http { Created }
import server/row
import server/row_ids { Id }
import server/verbs { Verbs }
import ./access { Families, Operator }

pub fn add_routes(edit router: http.Router<Text>) { router.change("POST /families", add_family) }

pub type Name = Text where 1 <= it.char_count() <= 100

type ZoneName = Text where tzdata.load(it) is not none, "must be a time zone, such as Europe/Berlin"

data NewFamily is Json { name: Name, time_zone: ZoneName }
data Family is Json, Row { id: Id<Families>, name: Text, time_zone: Text }

fn add_family(operator: Operator, edit tx: Tx, new: NewFamily) -> Created<Family> {
  family = access.add_family(operator, edit tx, new.name, new.time_zone)
  Created(row.required(tx.one<Family>("select * from {family}")))
}
