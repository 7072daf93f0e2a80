// Who is calling, and which rows they may reach. A statement can only take a table from one of
// these functions.

import error
import json { Json }
import keys
import sql { Row }
import server/auth
import server/db { Tx }
import server/http { SignedIn, Staff }
import server/row_ids
import server/tables
import server/verbs

// ## Callers

// In order of rank, since the library knows a role by its number. An assessor works for the funder,
// and the other two for the office.
pub type Role = assessor | caseworker | manager
pub Role is Json
pub Role is Row

// The first migration adds this account, which is a manager's.
pub const admin_id = 1

// Whose token a request came with. The admin's is a setting, so it has no hash.
pub type Identity { account_id: Int, token_hash: [u8; 32]? }

pub type Router = http.Router<Identity>

data TokenOwner is Row { id: Int, role: Role }

pub fn sign_in(request: http.SignInRequest, admin_token: keys.Key) -> auth.SignIn<Identity> {
  proof = auth.verify_key("ADMIN_TOKEN", request.bearer(), admin_token) catch e {
    return auth.key_unavailable(e)
  }

  if proof is not none {
    admin = Identity { account_id: admin_id, token_hash: none }
    return auth.by_proof_lookup_with_id(proof, _ => :found(admin, Int(Role.manager)), id_of)
  }

  auth.by_hash_with_id(request.bearer(), find_token, id_of)
}

fn find_token(hash: [u8; 32]) -> auth.LookupResult<Identity> {
  owner = Accounts.whole().find_by_token<TokenOwner>("token_hash", hash) else return :unknown
  :found(Identity { account_id: owner.id, token_hash: hash }, Int(owner.role))
}

fn id_of(identity: Identity) -> Text { "{identity.account_id}" }

// Anyone who's signed in. In a write, their token stays current until the commit. Each of the other
// callers holds one of these, and only `let_in` makes one.
pub check User { account_id: Int, is_in_office: Bool }

// Each account's token has an advisory lock. Unlike a row's, those are granted in order, so a
// stream of an account's writes can't put off its revocation.
const token_locks: Sql = "current_schema() || ' token'"

// What a caller's `admit` is told about the request.
data Call { request: http.Request }

fn let_in(by: SignedIn<Identity>, call: Call, edit tx: Tx) -> User {
  Identity { account_id, token_hash } = by.id

  // The token may have ended since `sign_in` looked it up, as while the body was being sent.
  if call.request.may_write() and token_hash is some(hash) {
    _ = tx.one<Int>(
      "select 1 from pg_advisory_xact_lock_shared(hashtextextended({token_locks}, {account_id}))"
    )
    if tx.one<Int>("select id from {Accounts.readable(by.owner())} where token_hash = {hash}")
        is none {
      fail error.new(401, code: "token_ended")
    }
  }

  User { account_id, is_in_office: by.role >= Int(Role.caseworker) }
}

pub User is verbs.Caller<Identity> {
  checks = ["token"]

  fn admit(take by: SignedIn<Identity>, call: Call, edit tx: Tx) -> User {
    let_in(by, call, edit tx)
  }
}

// A caseworker or a manager.
pub check Office { pub caller: User }

pub Office is verbs.Caller<Identity> {
  checks = ["token"]
  role = Int(Role.caseworker)

  fn admit(take by: SignedIn<Identity>, call: Call, edit tx: Tx) -> Office {
    Office { caller: let_in(by, call, edit tx) }
  }
}

pub check Manager { pub caller: User, staff: Staff<Identity> }

pub Manager is verbs.Caller<Identity> {
  checks = ["token"]

  fn admit(take by: Staff<Identity>, call: Call, edit tx: Tx) -> Manager {
    Manager { caller: let_in(http.caller_of_staff(by), call, edit tx), staff: by }
  }
}

// A manager outranks an assessor, but mustn't assess the office's own claims.
pub check Assessor { pub caller: User }

pub Assessor is verbs.Caller<Identity> {
  checks = ["token", "assessor"]

  fn admit(take by: SignedIn<Identity>, call: Call, edit tx: Tx) -> Assessor {
    claim succeeds == (by.role == Int(Role.assessor) and let_in returned _)

    if by.role != Int(Role.assessor) { fail error.forbidden("only an assessor may do that") }
    Assessor { caller: let_in(by, call, edit tx) }
  }
}

// ## Accounts

pub type Accounts {}

Accounts is tables.OfMember {
  name = "account"
  member_column = "id"
}

pub fn accounts(manager: Manager) -> sql.Writable<Accounts, sql.Everyone> {
  Accounts.whole().for_staff(manager.staff)
}

// Call this before changing an account's token. It waits for the writes that have been let in with
// that token, and holds back the rest until the commit.
pub fn lock_token(_: Manager, edit tx: Tx, account_id: Int) {
  _ = tx.one<Int>(
    "select 1 from pg_advisory_xact_lock(hashtextextended({token_locks}, {account_id}))"
  )
}

// ## Fee schemes
// Each `row_ids.Table` line lets a change's reply be stored, to answer a retry.

pub type Schemes {}

Schemes is tables.Shared {
  name = "scheme"
  fixed = ["threshold"]
}

pub Schemes is row_ids.Table {
  Key = Int
  fn column() -> row_ids.Column { Schemes.whole().ids_in("id") }
}

pub type Stages {}

Stages is tables.Shared {
  name = "stage"
  fixed = ["scheme_id", "fixed_fee", "hourly_rate"]
}

pub Stages is row_ids.Table {
  Key = Int
  fn column() -> row_ids.Column { Stages.whole().ids_in("id") }
}

pub fn schemes() -> sql.Rows<Schemes> { Schemes.rows().read_only() }

pub fn stages(scheme_id: Int) -> sql.Rows<Stages> {
  Stages.rows().where("scheme_id = {scheme_id}").read_only()
}

pub fn schemes_to_add(_: Manager) -> sql.Writable<Schemes, sql.Everyone> { Schemes.rows() }
pub fn stages_to_add(_: Manager) -> sql.Writable<Stages, sql.Everyone> { Stages.rows() }

// ## Cases

pub type Cases {}

Cases is tables.Shared {
  name = "legal_case"
  fixed = ["scheme_id"]
}

pub Cases is row_ids.Table {
  Key = Int
  fn column() -> row_ids.Column { Cases.whole().ids_in("id") }
}

pub fn office_cases(_: Office) -> sql.Writable<Cases, sql.Everyone> { Cases.rows() }

pub fn managed_cases(_: Manager) -> sql.Writable<Cases, sql.Everyone> { Cases.rows() }

// For the server's start, when there's no caller.
pub fn unhashed_cases() -> sql.Writable<Cases, sql.Everyone> {
  Cases.rows().where("reading_hash is null")
}

// The office shares all of its cases. An assessor sees those that have a claim.
pub fn visible_cases(user: User) -> sql.Writable<Cases, sql.Everyone> {
  if user.is_in_office { return Cases.rows() }
  Cases.rows()
    .where("exists (select 1 from {Claims.rows()} made where made.case_id = legal_case.id)")
}

// A case that the caller may read. The tables under a case can only be reached with one of these.
pub check CaseFile { pub id: Int, pub scheme_id: Int, sees_unbilled: Bool }

// A case that no other transaction can change until this one ends. Transactions are at read
// committed, so every write to a case's rows has to take one of these, before it reads them.
pub check LockedCase { pub file: CaseFile, pub by: Int }

data CaseRow is Row { id: Int, scheme_id: Int }

pub fn read_case(edit tx: Tx, user: User, id: Int) -> CaseFile {
  found = error.found(tx.find<CaseRow>(visible_cases(user), id))
  CaseFile { id, scheme_id: found.scheme_id, sees_unbilled: user.is_in_office }
}

pub fn lock_case(edit tx: Tx, user: User, id: Int) -> LockedCase {
  as_locked(user, error.found(tx.find_for_update<CaseRow>(visible_cases(user), id)))
}

// Locks those of the cases that exist, in order of id so that two callers can't deadlock.
pub fn lock_cases(edit tx: Tx, user: User, ids: [Int]) -> Map<Int, LockedCase> {
  rows = tx.all<CaseRow>("""
    select id, scheme_id from {visible_cases(user)} where id = any({ids})
    order by id for no key update
    """)
  Map.of(rows, found => (found.id, as_locked(user, found)))
}

fn as_locked(user: User, found: CaseRow) -> LockedCase {
  LockedCase {
    file: CaseFile { id: found.id, scheme_id: found.scheme_id, sees_unbilled: user.is_in_office },
    by: user.account_id,
  }
}

// ## Approvals

pub type Approvals {}

Approvals is tables.Shared {
  name = "approval"
  fixed = ["case_id", "stage_id", "kind"]
}

pub fn approvals(file: CaseFile) -> sql.Rows<Approvals> {
  Approvals.rows().where("case_id = {file.id}").read_only()
}

pub fn locked_approvals(locked: LockedCase) -> sql.Writable<Approvals, sql.Everyone> {
  Approvals.rows().restrict_to("case_id = {locked.file.id}")
}

// ## Lines

pub type Lines {}

Lines is tables.Shared {
  name = "line"
  fixed = ["case_id", "stage_id", "kind", "worked_on"]
}

pub Lines is row_ids.Table {
  Key = Int
  fn column() -> row_ids.Column { Lines.whole().ids_in("id") }
}

pub fn lines(file: CaseFile) -> sql.Rows<Lines> {
  rows = Lines.rows().where("case_id = {file.id}").read_only()
  if file.sees_unbilled { rows } else { rows.where("claim_number is not null") }
}

pub fn locked_lines(locked: LockedCase) -> sql.Writable<Lines, sql.Everyone> {
  rows = Lines.rows().restrict_to("case_id = {locked.file.id}")
  if locked.file.sees_unbilled { rows } else { rows.where("claim_number is not null") }
}

// No write to these can change the price of billed work.
pub fn unbilled_lines(_: Office, locked: LockedCase) -> sql.Writable<Lines, sql.Everyone> {
  Lines.rows().restrict_to("case_id = {locked.file.id} and claim_number is null")
}

// ## Interim payments

pub type Payments {}

Payments is tables.Shared {
  name = "interim_payment"
  fixed = ["case_id", "amount", "remittance_id"]
}

pub Payments is row_ids.Table {
  Key = Int
  fn column() -> row_ids.Column { Payments.whole().ids_in("id") }
}

pub fn payments(file: CaseFile) -> sql.Rows<Payments> {
  Payments.rows().where("case_id = {file.id}").read_only()
}

pub fn locked_payments(locked: LockedCase) -> sql.Writable<Payments, sql.Everyone> {
  Payments.rows().restrict_to("case_id = {locked.file.id}")
}

// ## Claims

pub type Claims {}
Claims is tables.Shared { name = "fee_claim" }

pub type ClaimStages {}
ClaimStages is tables.Shared { name = "claim_stage" }

pub fn claims(file: CaseFile) -> sql.Rows<Claims> {
  Claims.rows().where("case_id = {file.id}").read_only()
}

pub fn claim_stages(file: CaseFile) -> sql.Rows<ClaimStages> {
  ClaimStages.rows().where("case_id = {file.id}").read_only()
}

pub fn locked_claims(locked: LockedCase) -> sql.Writable<Claims, sql.Everyone> {
  Claims.rows().restrict_to("case_id = {locked.file.id}")
}

pub fn locked_claim_stages(locked: LockedCase) -> sql.Writable<ClaimStages, sql.Everyone> {
  ClaimStages.rows().restrict_to("case_id = {locked.file.id}")
}

// ## Cuts

pub type Cuts {}

Cuts is tables.Shared {
  name = "cut"
  fixed = ["case_id", "line_id", "amount"]
}

pub Cuts is row_ids.Table {
  Key = Int
  fn column() -> row_ids.Column { Cuts.whole().ids_in("id") }
}

pub fn cuts(file: CaseFile) -> sql.Rows<Cuts> {
  Cuts.rows().where("case_id = {file.id}").read_only()
}

pub fn locked_cuts(locked: LockedCase) -> sql.Writable<Cuts, sql.Everyone> {
  Cuts.rows().restrict_to("case_id = {locked.file.id}")
}

// ## Remittances
// One of these spans many cases. Lock them all before writing it.

pub type Remittances {}

Remittances is tables.Shared {
  name = "remittance"
  fixed = ["reference", "paid_on", "amount"]
}

pub Remittances is row_ids.Table {
  Key = Int
  fn column() -> row_ids.Column { Remittances.whole().ids_in("id") }
}

pub type RemittanceItems {}
RemittanceItems is tables.Shared { name = "remittance_item" }

pub fn remittances(_: Office) -> sql.Rows<Remittances> { Remittances.rows().read_only() }

pub fn remittance_items(_: Office) -> sql.Rows<RemittanceItems> {
  RemittanceItems.rows().read_only()
}

// Those that have an item for the case. None is recorded or reversed while that's locked.
pub fn remittances_naming(locked: LockedCase) -> sql.Rows<Remittances> {
  Remittances.rows().read_only().where("""
    exists (
      select 1 from {RemittanceItems.rows()} item
      where item.remittance_id = remittance.id and item.case_id = {locked.file.id})
    """)
}

pub fn managed_remittances(_: Manager) -> sql.Writable<Remittances, sql.Everyone> {
  Remittances.rows()
}

pub fn managed_items(_: Manager) -> sql.Writable<RemittanceItems, sql.Everyone> {
  RemittanceItems.rows()
}

// ## Reports
// These span all cases.

pub fn office_approvals(_: Office) -> sql.Rows<Approvals> { Approvals.rows().read_only() }
pub fn office_claims(_: Office) -> sql.Rows<Claims> { Claims.rows().read_only() }
pub fn office_lines(_: Office) -> sql.Rows<Lines> { Lines.rows().read_only() }
pub fn office_payments(_: Office) -> sql.Rows<Payments> { Payments.rows().read_only() }

// Only a billed line can be cut, so an assessor may see these too.
pub fn all_cuts(_: User) -> sql.Rows<Cuts> { Cuts.rows().read_only() }
