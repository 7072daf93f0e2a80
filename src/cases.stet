// The office opens each case under a fee scheme. That never changes, so a case that was claimed
// under the wrong one gives up its reference, and the matter is opened again.
import error
import json { Json }
import sql { Row }
import server/db { Page, Tx }
import server/http { Created }
import server/row
import server/row_ids { Id }
import server/verbs { Verbs }
import ./access { Cases, Manager, Office, User }
import ./claims
import ./fields { Name, Paging }
import ./references { reading_hash }

pub fn add_routes(edit router: access.Router) {
  router.change("POST /cases", add_case)
  router.read("GET /cases", list_cases)
  router.read("GET /cases/:case_id", show_case)
  router.change("PATCH /cases/:case_id", rename_case)
  router.change("DELETE /cases/:case_id", delete_case)
}

data NewCase is Json { reference: Name, client: Name, scheme_id: Int }
data Case is Json, Row { id: Id<Cases>, reference: Text, client: Text, scheme_id: Int }

data Unhashed is Row { id: Int, reference: Text }

// Call this before serving. A migration can't do it, since SQL can't tell how a reference reads.
pub fn hash_stored_references() {
  loop {
    hashed = db.transaction(tx => {
      cases = access.unhashed_cases()
      batch =
        tx.all<Unhashed>("select id, reference from {cases} order by id limit 1000 for update")
      ids = batch.map(case => case.id)
      hashes = batch.map(case => reading_hash(case.reference))
      tx.execute_and_count("""
        update {cases} set reading_hash = ({hashes}::bytea[])[array_position({ids}::bigint[], id)]
        where id = any({ids})
        """)
    })

    if hashed == 0 { return }
  }
}

// Returns the reference's hash, unless one of these cases reads the same. No other case can take it
// before the commit. A unique index can't do this job, since cases that an earlier release opened
// may read the same.
fn reserve(edit tx: Tx, others: sql.Rows<Cases>, reference: Str) -> [u8; 32] {
  hash = reading_hash(reference)
  _ = tx.one<Int>("""
    select 1 from pg_advisory_xact_lock(
      hashtextextended(current_schema() || ' case ' || encode({hash}, 'hex'), 0))
    """)
  if not tx.all<Int>("select id from {others} where reading_hash = {hash}").is_empty() {
    fail error.conflict("another case has that reference", code: "reference_taken")
  }

  hash
}

fn add_case(office: Office, edit tx: Tx, new: NewCase) -> Created<Case> {
  if tx.one<Int>("select id from {access.schemes()} where id = {new.scheme_id}") is none {
    fail error.bad_request("there's no such scheme", code: "unknown_scheme")
  }

  cases = access.office_cases(office)
  hash = reserve(edit tx, cases.read_only(), new.reference)
  Created(row.required(tx.execute_one<Case>("""
    insert into {cases} (reference, reading_hash, client, scheme_id)
    values ({new.reference}, {hash}, {new.client}, {new.scheme_id}) returning *
    """)))
}

data Filter is http.Query { reference: Text? = none }

fn list_cases(user: User, filter: Filter, paging: Paging) -> Page<Case> {
  var rows = access.visible_cases(user).read_only()
  if filter.reference is some(reference) {
    rows = rows.where("reading_hash = {reading_hash(reference)}")
  }

  db.page<Case>(rows, "id", paging.page())
}

fn show_case(user: User, case_id: Int) -> Case {
  error.found(db.one<Case>("select * from {access.visible_cases(user)} where id = {case_id}"))
}

data NewReference is Json { reference: Name }

// If the case still earned, opening the matter again would have its work paid for twice.
fn rename_case(manager: Manager, edit tx: Tx, case_id: Int, new: NewReference) -> Case {
  locked = access.lock_case(edit tx, manager.caller, case_id)
  if claims.latest_total(edit tx, locked.file) is some(total) and total > 0 {
    fail error.conflict("the case's latest claim has a total above 0", code: "case_earns")
  }

  cases = access.managed_cases(manager)
  hash = reserve(edit tx, cases.read_only().where("id <> {case_id}"), new.reference)
  row.required(tx.execute_one<Case>("""
    update {cases} set reference = {new.reference}, reading_hash = {hash}
    where id = {case_id} returning *
    """))
}

// This is for a case that was opened by mistake. Once anything is recorded on it, the foreign keys
// refuse with 409.
fn delete_case(office: Office, edit tx: Tx, case_id: Int) {
  tx.must_change("delete from {access.office_cases(office)} where id = {case_id}")
}
