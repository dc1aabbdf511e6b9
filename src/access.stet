// Who is calling, and which rows they may reach. A statement takes each table from one of these
// functions, and the library adds the family's condition, so a handler can't forget it.

import error
import keys
import sql { Row }
import server/auth
import server/db { Tx }
import server/http { SignedIn, Staff }
import server/owned
import server/row_ids
import server/tables
import server/verbs

// ## Callers
// A handler's first parameter is the Operator, a Sibling or a Helper. A member belongs to one
// family, so their token says which, and their paths don't.

// The operator runs the service, and is the library's only staff.
pub type Operator = Staff<Text>
pub const operator_rank = 1
const member_rank = 0

data TokenOwner is Row { id: Int }

// The operator's token is a setting. A member's is stored, as its hash.
pub fn sign_in(request: http.SignInRequest, operator_token: keys.Key) -> auth.SignIn<Text> {
  proof = auth.verify_key("OPERATOR_TOKEN", request.bearer(), operator_token) catch e {
    return auth.key_unavailable(e)
  }

  if proof is not none {
    return auth.by_proof_lookup(proof, _ => :found("operator", operator_rank))
  }

  auth.by_hash(request.bearer(), hash => {
    owner = Members.whole().find_by_token<TokenOwner>("token_hash", hash) else return :unknown
    :found("{owner.id}", member_rank)
  })
}

type Role = sibling | helper
Role is Row

data Membership is Row { id: Int, role: Role }

// Returns the caller's family and their id, or fails with 403 if they don't have this role.
fn admit_as(role: Role, by: SignedIn<Text>, edit tx: Tx) -> (FamilyKey, Int) {
  if by.role != member_rank { fail error.forbidden("only a family's members may do this") }

  family_id = error.found(tx.one<Text>("select family_id from {Members.rows_naming(by.owner())}"))
  (family, member) = Members.admit_in(edit tx, by.owner(), family_id)
  if member.role != role { fail error.forbidden("only a {role} may do this") }
  (family, member.id)
}

pub check Sibling { family: FamilyKey, pub readonly id: Int }

pub Sibling is verbs.Caller<Text> {
  checks = ["sibling"]

  fn admit(take by: SignedIn<Text>, _given: (), edit tx: Tx) -> Sibling {
    (family, id) = admit_as(:sibling, by, edit tx)
    Sibling { family, id }
  }
}

pub check Helper { family: FamilyKey, id: Int }

pub Helper is verbs.Caller<Text> {
  checks = ["helper"]

  fn admit(take by: SignedIn<Text>, _given: (), edit tx: Tx) -> Helper {
    (family, id) = admit_as(:helper, by, edit tx)
    Helper { family, id }
  }
}

// ## Families

pub type FamilyKind {}
pub FamilyKind is auth.TenantKind { name = "family" }
type FamilyKey = owned.TenantOf<FamilyKind>

pub type Families {}

Families is tables.OfTenant {
  Tenant = FamilyKind
  name = "family"
  tenant_column = "id"
}

pub Families is row_ids.Table {
  Key = Int
  fn column() -> row_ids.Column { Families.whole().ids_in("id") }
}

// Adds a family, and returns its row and its members, of whom there are none yet.
pub fn add_family(
  _: Operator,
  edit tx: Tx,
  name: Str,
  time_zone: Str,
) -> (sql.Rows<Families>, sql.Writable<Members>) {
  family = Families.add_tenant(edit tx, "name = {name}, time_zone = {time_zone}")
  (Families.readable(family), Members.writable(family))
}

pub fn Sibling.own_family(self) -> sql.Rows<Families> { Families.readable(@family) }
pub fn Helper.own_family(self) -> sql.Rows<Families> { Families.readable(@family) }

// ## Members

pub type Members {}

Members is tables.OfTenant {
  Tenant = FamilyKind
  name = "member"
  tenant_column = "family_id"
  fixed = ["role"]
}

Members is tables.Admits {
  Row = Membership
  member_column = "id"
  admits_if = "not is_removed"
}

pub Members is row_ids.Table {
  Key = Int
  fn column() -> row_ids.Column { Members.whole().ids_in("id") }
}

pub fn all_siblings(operator: Operator) -> sql.Writable<Members, sql.Everyone> {
  Members.whole().for_staff(operator).where("role = 'sibling'")
}

pub fn Sibling.siblings(self) -> sql.Rows<Members> {
  Members.readable(@family).where("role = 'sibling'")
}

pub fn Sibling.helpers(self) -> sql.Writable<Members> {
  Members.writable(@family).restrict_to("role = 'helper'")
}

// ## Schedules

pub type Schedules {}

Schedules is tables.OfTenant {
  Tenant = FamilyKind
  name = "schedule"
  tenant_column = "family_id"
  mentions = ["sibling_id"]
}

pub Schedules is row_ids.Table {
  Key = Int
  fn column() -> row_ids.Column { Schedules.whole().ids_in("id") }
}

pub fn Sibling.schedules(self) -> sql.Rows<Schedules> { Schedules.readable(@family) }

// Any sibling keeps Dad's schedules, but only their own availability.
pub fn Sibling.editable_schedules(self) -> sql.Writable<Schedules> {
  Schedules.writable(@family).restrict_to("sibling_id is null or sibling_id = {@id}")
}

// ## Visits

pub type Visits {}

Visits is tables.OfTenant {
  Tenant = FamilyKind
  name = "visit"
  tenant_column = "family_id"
  mentions = ["sibling_id"]
}

pub Visits is row_ids.Table {
  Key = Int
  fn column() -> row_ids.Column { Visits.whole().ids_in("id") }
}

pub fn Sibling.visits(self) -> sql.Rows<Visits> { Visits.readable(@family) }

pub fn Sibling.own_visits(self) -> sql.Writable<Visits> {
  Visits.writable(@family).restrict_to("sibling_id = {@id}")
}

// ## Declines

pub type Declines {}

Declines is tables.OfTenant {
  Tenant = FamilyKind
  name = "decline"
  tenant_column = "family_id"
  mentions = ["sibling_id"]
}

pub Declines is row_ids.Table {
  Key = Int
  fn column() -> row_ids.Column { Declines.whole().ids_in("id") }
}

pub fn Sibling.declines(self) -> sql.Rows<Declines> { Declines.readable(@family) }

pub fn Sibling.own_declines(self) -> sql.Writable<Declines> {
  Declines.writable(@family).restrict_to("sibling_id = {@id}")
}

// ## Shifts

pub type Shifts {}

Shifts is tables.OfTenant {
  Tenant = FamilyKind
  name = "shift"
  tenant_column = "family_id"
  mentions = ["helper_id"]
  fixed = ["helper_id", "starts_at"]
}

pub Shifts is row_ids.Table {
  Key = Int
  fn column() -> row_ids.Column { Shifts.whole().ids_in("id") }
}

pub fn Sibling.shifts(self) -> sql.Writable<Shifts> { Shifts.writable(@family) }

fn Helper.editable_shifts(self) -> sql.Writable<Shifts> {
  Shifts.writable(@family).where("helper_id = {@id}")
}

pub fn Helper.own_shifts(self) -> sql.Rows<Shifts> { @editable_shifts().read_only() }

// This is the only write that a helper may make.
pub fn Helper.confirmation(self, shift_id: Int) -> sql.Statement {
  "update {@editable_shifts()} set is_confirmed = true where id = {shift_id}"
}

// ## Shares

pub type Shares {}

Shares is tables.OfTenant {
  Tenant = FamilyKind
  name = "share"
  tenant_column = "family_id"
  mentions = ["sibling_id", "set_by"]
}

pub fn Sibling.shares(self) -> sql.Writable<Shares> { Shares.writable(@family) }

// ## Handovers

// The rows that a caller's handovers are worked out from.
pub data Sources {
  members: sql.Rows<Members>,
  visits: sql.Rows<Visits>,
  shifts: sql.Rows<Shifts>,
  day_center: sql.Rows<Schedules>,
}

fn sources(family: FamilyKey, take shifts: sql.Rows<Shifts>) -> Sources {
  Sources {
    members: Members.readable(family),
    visits: Visits.readable(family),
    shifts,
    day_center: Schedules.readable(family).where("kind = 'day_center'"),
  }
}

pub fn Sibling.handover_sources(self) -> Sources { sources(@family, @shifts().read_only()) }

// Naming another helper would give away that helper's shift, so a helper's have only her own.
pub fn Helper.handover_sources(self) -> Sources { sources(@family, @own_shifts()) }
