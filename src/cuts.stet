// An assessor cuts billed lines, the office appeals, and an assessor decides. Each cut and each
// decision recalculates the case's claim.
import error
import json { Json }
import sql { Row }
import server/db { Page, Tx }
import server/http { Created }
import server/row
import server/row_ids { Id }
import server/verbs { Verbs }
import ./access { Assessor, Cuts, Office, User }
import ./case_file { StoredLine }
import ./claims
import ./fields { Note, Paging }
import ./rules/assessment { Appeal, Cut, Refusal }
import ./rules/money { Amount, Payable }

pub fn add_routes(edit router: access.Router) {
  router.change("POST /cases/:case_id/lines/:line_id/cuts", cut_line)
  router.query("GET /cases/:case_id/cuts", list_cuts)
  router.change("POST /cases/:case_id/cuts/:id/appeal", appeal)
  router.change("POST /cases/:case_id/cuts/:id/decision", decide)
}

data View is Row {
  id: Id<Cuts>,
  case_id: Int,
  line_id: Int,
  amount: Payable,
  reason: Text,
  cut_by: Int,
  cut_at: Moment,
  appeal: Appeal,
  grounds: Text?,
  appealed_at: Moment?,
  restored: Amount,
  decided_by: Int?,
  decided_at: Moment?,
}

View is Json { writes_null = true }

data Stored is Row { id: Int, line_id: Int, cut: Cut }

fn refused(refusal: Refusal) -> error.Error {
  match refusal {
    :more_than_is_left =>
      error.conflict("that's more than is left of the line", code: "cut_too_large")
    :already_appealed => error.conflict("that cut has been appealed", code: "already_appealed")
    :no_open_appeal => error.conflict("that cut has no open appeal", code: "no_open_appeal")
    :more_than_was_cut => error.conflict("that's more than was cut", code: "more_than_was_cut")
  }
}

// Each time that a case's lines were taken to be written, that case was then recalculated.
spec fn has_recalculated() -> Bool {
  after access.locked_lines(case) returned _ { claims.recalculate(locked: case) returned _ }
}

data NewCut is Json { amount: Payable, reason: Note }

// An assessor can't see an unbilled line, so that gets 404.
fn cut_line(
  assessor: Assessor,
  edit tx: Tx,
  case_id: Int,
  line_id: Int,
  new: NewCut,
) -> Created<View> {
  claim if succeeds { has_recalculated() }

  locked = access.lock_case(edit tx, assessor.caller, case_id)
  before = case_file.line(edit tx, locked.file, line_id)
  line = assessment.reduce(before.line, new.amount) catch e { fail refused(e) }

  tx.save(access.locked_lines(locked), before, StoredLine { id: line_id, line })
  added = row.required(tx.execute_one<View>("""
    insert into {access.locked_cuts(locked)} (case_id, line_id, amount, reason, cut_by, cut_at)
    values ({case_id}, {line_id}, {new.amount}, {new.reason}, {locked.by}, now()) returning *
    """))
  claims.recalculate(edit tx, locked, :line_cut)
  Created(added)
}

fn list_cuts(user: User, edit tx: Tx, case_id: Int, paging: Paging) -> Page<View> {
  file = access.read_case(edit tx, user, case_id)
  tx.page<View>(access.cuts(file), "id", paging.page())
}

data NewAppeal is Json { grounds: Note }

// The cut stands until the appeal is decided.
fn appeal(office: Office, edit tx: Tx, case_id: Int, id: Int, new: NewAppeal) -> View {
  locked = access.lock_case(edit tx, office.caller, case_id)
  stored = error.found(tx.find<Stored>(access.cuts(locked.file), id))
  cut = assessment.appeal(stored.cut) catch e { fail refused(e) }

  row.required(tx.execute_one<View>("""
    update {access.locked_cuts(locked)}
    set appeal = {cut.appeal}, grounds = {new.grounds}, appealed_at = now()
    where id = {id} returning *
    """))
}

data Decision is Json { restored: Amount }

fn decide(assessor: Assessor, edit tx: Tx, case_id: Int, id: Int, decision: Decision) -> View {
  claim if succeeds { has_recalculated() }

  locked = access.lock_case(edit tx, assessor.caller, case_id)
  stored = error.found(tx.find<Stored>(access.cuts(locked.file), id))
  before = case_file.line(edit tx, locked.file, stored.line_id)
  (cut, line) = assessment.decide(stored.cut, before.line, decision.restored) catch e {
    fail refused(e)
  }

  tx.save(access.locked_lines(locked), before, StoredLine { id: before.id, line })
  decided = row.required(tx.execute_one<View>("""
    update {access.locked_cuts(locked)}
    set appeal = {cut.appeal}, restored = {cut.restored}, decided_by = {locked.by}, decided_at = now()
    where id = {id} returning *
    """))
  claims.recalculate(edit tx, locked, :appeal_decided)
  decided
}
