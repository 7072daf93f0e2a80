// Who is calling, and which rows they may reach. A statement can only take a table from one of
// these functions.

import json { Json }
import keys
import sql { Row }
import server/auth
import server/http { SignedIn, Staff }
import server/row_ids
import server/tables
import server/verbs

// ## Callers

// In order of rank, since the library knows a role by its number. An assessor works for the funder,
// and the other two for the office.
pub type Role = assessor | caseworker | manager
pub Role is Json
pub Role is Row

pub type User = SignedIn<Text>
pub type Office = verbs.HasRole<Text, 1>  // a caseworker or a manager
pub type Manager = Staff<Text>

fn is_in_office(user: User) -> Bool { user.role >= Int(Role.caseworker) }

// The first migration adds this account, which is a manager's.
const admin_id: Str = "1"

data TokenOwner is Row { id: Int, role: Role }

// The admin's token is a setting. Every other is stored, as its hash.
pub fn sign_in(request: http.SignInRequest, admin_token: keys.Key) -> auth.SignIn<Text> {
  proof = auth.verify_key("ADMIN_TOKEN", request.bearer(), admin_token) catch e {
    return auth.key_unavailable(e)
  }

  if proof is not none {
    return auth.by_proof_lookup(proof, _ => :found(copy admin_id, Int(Role.manager)))
  }

  auth.by_hash(request.bearer(), hash => {
    owner = Accounts.whole().find_by_token<TokenOwner>("token_hash", hash) else return :unknown
    :found("{owner.id}", Int(owner.role))
  })
}

// ## Accounts

pub type Accounts {}

Accounts is tables.OfMember {
  name = "account"
  member_column = "id"
}

pub fn accounts(manager: Manager) -> sql.Writable<Accounts, sql.Everyone> {
  Accounts.whole().for_staff(manager)
}

// ## Fee schemes
// Each `row_ids.Table` line lets a change's reply be stored, to answer a retry.

pub type Schemes {}

Schemes is tables.Shared {
  name = "scheme"
  fixed = ["threshold"]
}

pub Schemes is row_ids.Table {
  Key = Int
  fn column() -> row_ids.Column { Schemes.whole().ids_in("id") }
}

pub type Stages {}

Stages is tables.Shared {
  name = "stage"
  fixed = ["scheme_id", "fixed_fee", "hourly_rate"]
}

pub Stages is row_ids.Table {
  Key = Int
  fn column() -> row_ids.Column { Stages.whole().ids_in("id") }
}

pub fn schemes() -> sql.Rows<Schemes> { Schemes.rows().read_only() }

pub fn stages(scheme_id: Int) -> sql.Rows<Stages> {
  Stages.rows().where("scheme_id = {scheme_id}").read_only()
}

pub fn schemes_to_add(_: Manager) -> sql.Writable<Schemes, sql.Everyone> { Schemes.rows() }
pub fn stages_to_add(_: Manager) -> sql.Writable<Stages, sql.Everyone> { Stages.rows() }

// ## Cases

pub type Cases {}

Cases is tables.Shared {
  name = "legal_case"
  fixed = ["scheme_id"]
}

pub Cases is row_ids.Table {
  Key = Int
  fn column() -> row_ids.Column { Cases.whole().ids_in("id") }
}

pub fn office_cases(_: Office) -> sql.Writable<Cases, sql.Everyone> { Cases.rows() }

// The office shares all of its cases.
pub fn visible_cases(user: User) -> sql.Writable<Cases, sql.Everyone> {
  if is_in_office(user) { Cases.rows() } else { Cases.rows().where("false") }
}
