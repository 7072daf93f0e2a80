// The office opens each case under a fee scheme.
import error
import json { Json }
import sql { Row }
import server/db { Page, Tx }
import server/http { Created }
import server/row_ids { Id }
import server/verbs { Verbs }
import ./access { Cases, Office, User }
import ./fields { Name, Paging }

pub fn add_routes(edit router: access.Router) {
  router.change("POST /cases", add_case)
  router.read("GET /cases", list_cases)
  router.read("GET /cases/:case_id", show_case)
  router.change("DELETE /cases/:case_id", delete_case)
}

data NewCase is Json { reference: Name, client: Name, scheme_id: Int }
data Case is Json, Row { id: Id<Cases>, reference: Text, client: Text, scheme_id: Int }

fn add_case(office: Office, edit tx: Tx, new: NewCase) -> Created<Case> {
  if tx.one<Int>("select id from {access.schemes()} where id = {new.scheme_id}") is none {
    fail error.bad_request("there's no such scheme", code: "unknown_scheme")
  }

  added = tx.execute_one<Case>("""
    insert into {access.office_cases(office)} (reference, client, scheme_id)
    values ({new.reference}, {new.client}, {new.scheme_id})
    on conflict (reference) do nothing returning *
    """)
  Created(
    added else fail error.conflict("another case has that reference", code: "reference_taken")
  )
}

data Filter is http.Query { reference: Text? = none }

fn list_cases(user: User, filter: Filter, paging: Paging) -> Page<Case> {
  var rows = access.visible_cases(user).read_only()
  if filter.reference is some(reference) { rows = rows.where("reference = {reference}") }
  db.page<Case>(rows, "id", paging.page())
}

fn show_case(user: User, case_id: Int) -> Case {
  error.found(db.one<Case>("select * from {access.visible_cases(user)} where id = {case_id}"))
}

// This is for a case that was opened by mistake. Once anything is recorded on it, the foreign keys
// refuse with 409.
fn delete_case(office: Office, edit tx: Tx, case_id: Int) {
  tx.must_change("delete from {access.office_cases(office)} where id = {case_id}")
}
