// An assessor cuts billed lines, and each cut recalculates the case's claim.
import error
import json { Json }
import sql { Row }
import server/db { Page, Tx }
import server/http { Created }
import server/row
import server/row_ids { Id }
import server/verbs { Verbs }
import ./access { Assessor, Cuts, User }
import ./case_file { StoredLine }
import ./claims
import ./fields { Note, Paging }
import ./rules/assessment { Refusal }
import ./rules/money { Payable }

pub fn add_routes(edit router: http.Router<Text>) {
  router.change("POST /cases/:case_id/lines/:line_id/cuts", cut_line)
  router.query("GET /cases/:case_id/cuts", list_cuts)
}

data View is Row {
  id: Id<Cuts>,
  case_id: Int,
  line_id: Int,
  amount: Payable,
  reason: Text,
  cut_by: Int,
  cut_at: Moment,
}

View is Json { writes_null = true }

fn refused(refusal: Refusal) -> error.Error {
  match refusal {
    :more_than_is_left =>
      error.conflict("that's more than is left of the line", code: "cut_too_large")
  }
}

data NewCut is Json { amount: Payable, reason: Note }

// An assessor can't see an unbilled line, so that gets 404.
fn cut_line(
  assessor: Assessor,
  edit tx: Tx,
  case_id: Int,
  line_id: Int,
  new: NewCut,
) -> Created<View> {
  locked = access.lock_case(edit tx, assessor.caller, case_id)
  before = case_file.line(edit tx, locked.file, line_id)
  line = assessment.reduce(before.line, new.amount) catch e { fail refused(e) }

  tx.save(access.locked_lines(locked), before, StoredLine { id: line_id, line })
  added = row.required(tx.execute_one<View>("""
    insert into {access.locked_cuts(locked)} (case_id, line_id, amount, reason, cut_by, cut_at)
    values ({case_id}, {line_id}, {new.amount}, {new.reason}, {locked.by}, now()) returning *
    """))
  claims.recalculate(edit tx, locked, :line_cut)
  Created(added)
}

fn list_cuts(user: User, edit tx: Tx, case_id: Int, paging: Paging) -> Page<View> {
  file = access.read_case(edit tx, user, case_id)
  tx.page<View>(access.cuts(file), "id", paging.page())
}
