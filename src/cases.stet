// The office opens each case under a fee scheme.
import error
import json { Json }
import sql { Row }
import server/db { Page, Tx }
import server/http { Created }
import server/row
import server/row_ids { Id }
import server/verbs { Verbs }
import ./access { Cases, Office, User }
import ./fields { Name, Paging }
import ./references { reading_hash }

pub fn add_routes(edit router: access.Router) {
  router.change("POST /cases", add_case)
  router.read("GET /cases", list_cases)
  router.read("GET /cases/:case_id", show_case)
  router.change("DELETE /cases/:case_id", delete_case)
}

data NewCase is Json { reference: Name, client: Name, scheme_id: Int }
data Case is Json, Row { id: Id<Cases>, reference: Text, client: Text, scheme_id: Int }

data Unhashed is Row { id: Int, reference: Text }

// Call this before serving. A migration can't do it, since SQL can't tell how a reference reads.
pub fn hash_stored_references() {
  loop {
    hashed = db.transaction(tx => {
      cases = access.unhashed_cases()
      batch =
        tx.all<Unhashed>("select id, reference from {cases} order by id limit 1000 for update")
      ids = batch.map(case => case.id)
      hashes = batch.map(case => reading_hash(case.reference))
      tx.execute_and_count("""
        update {cases} set reading_hash = ({hashes}::bytea[])[array_position({ids}::bigint[], id)]
        where id = any({ids})
        """)
    })

    if hashed == 0 { return }
  }
}

fn add_case(office: Office, edit tx: Tx, new: NewCase) -> Created<Case> {
  if tx.one<Int>("select id from {access.schemes()} where id = {new.scheme_id}") is none {
    fail error.bad_request("there's no such scheme", code: "unknown_scheme")
  }

  // A unique index can't do this job, since cases that an earlier release opened may read the same.
  (cases, hash) = (access.office_cases(office), reading_hash(new.reference))
  _ = tx.one<Int>("""
    select 1 from pg_advisory_xact_lock(
      hashtextextended(current_schema() || ' case ' || encode({hash}, 'hex'), 0))
    """)
  if not tx.all<Int>("select id from {cases} where reading_hash = {hash}").is_empty() {
    fail error.conflict("another case has that reference", code: "reference_taken")
  }

  Created(row.required(tx.execute_one<Case>("""
    insert into {cases} (reference, reading_hash, client, scheme_id)
    values ({new.reference}, {hash}, {new.client}, {new.scheme_id}) returning *
    """)))
}

data Filter is http.Query { reference: Text? = none }

fn list_cases(user: User, filter: Filter, paging: Paging) -> Page<Case> {
  var rows = access.visible_cases(user).read_only()
  if filter.reference is some(reference) {
    rows = rows.where("reading_hash = {reading_hash(reference)}")
  }

  db.page<Case>(rows, "id", paging.page())
}

fn show_case(user: User, case_id: Int) -> Case {
  error.found(db.one<Case>("select * from {access.visible_cases(user)} where id = {case_id}"))
}

// This is for a case that was opened by mistake. Once anything is recorded on it, the foreign keys
// refuse with 409.
fn delete_case(office: Office, edit tx: Tx, case_id: Int) {
  tx.must_change("delete from {access.office_cases(office)} where id = {case_id}")
}
