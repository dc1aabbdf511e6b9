// Who is calling, and which rows they may reach. A statement takes each table from one of these
// functions, and the library adds the family's condition, so a handler can't forget it.

import keys
import sql
import server/auth
import server/db { Tx }
import server/http { Staff }
import server/row_ids
import server/tables

// ## Callers

// The operator runs the service, and is the library's only staff.
pub type Operator = Staff<Text>
pub const operator_rank = 1

// The operator's token is a setting.
pub fn sign_in(request: http.SignInRequest, operator_token: keys.Key) -> auth.SignIn<Text> {
  proof = auth.verify_key("OPERATOR_TOKEN", request.bearer(), operator_token) catch e {
    return auth.key_unavailable(e)
  }

  auth.by_proof_lookup(proof, _ => :found("operator", operator_rank))
}

// ## Families

pub type FamilyKind {}
pub FamilyKind is auth.TenantKind { name = "family" }

pub type Families {}

Families is tables.OfTenant {
  Tenant = FamilyKind
  name = "family"
  tenant_column = "id"
}

pub Families is row_ids.Table {
  Key = Int
  fn column() -> row_ids.Column { Families.whole().ids_in("id") }
}

// Adds a family, and returns its row.
pub fn add_family(_: Operator, edit tx: Tx, name: Str, time_zone: Str) -> sql.Rows<Families> {
  Families.readable(Families.add_tenant(edit tx, "name = {name}, time_zone = {time_zone}"))
}
