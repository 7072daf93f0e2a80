// The office records time and expenses as lines. A line doesn't name its approval. It's matched to
// one by its stage, kind and date, so an approval that's granted later can still cover it. A
// wrong line is deleted until it's billed, and corrected afterward, in corrections.stet.
import error
import json { Json }
import sql { Row }
import time { Date }
import server/db { Page, Tx }
import server/http { Created }
import server/row
import server/row_ids { Id }
import server/verbs { Verbs }
import ./access { Lines, LockedCase, Office, User }
import ./case_file { StoredApproval }
import ./fields { Day, Note, Paging }
import ./rules/money { Amount, Minutes, Payable }
import ./rules/work { Kind, Line }

const max_lines = 10_000  // for each case

pub fn add_routes(edit router: access.Router) {
  router.change("POST /cases/:case_id/time", record_time)
  router.change("POST /cases/:case_id/expenses", record_expense)
  router.query("GET /cases/:case_id/lines", list_lines)
  router.change("DELETE /cases/:case_id/lines/:id", delete_line)
}

// All of a line, as it's stored and shown. The rules take just its `Line`.
pub data View {
  id: Id<Lines>,
  stage_id: Int,
  kind: Kind,
  worked_on: Date,
  minutes: Int?,
  description: Text,
  value: Amount,
  cut: Amount,
  recorded_by: Int,
  approval_id: Int? = none,  // This isn't stored, so call `matched` before showing the line.
  claim_number: Int?,
  corrected_from: Amount?,
  correction_reason: Text?,
  corrected_by: Int?,
  corrected_at: Moment?,
}

pub View is Row { skip approval_id }
pub View is Json { writes_null = true }
pub View is row_ids.Searchable  // So a retry doesn't show a line that has been deleted.

// Names the approval that covers the line now, if one does.
pub fn View.matched(self, approvals: [StoredApproval]) -> View {
  line = Line { stage_id: @stage_id, kind: @kind, worked_on: @worked_on, value: @value, cut: @cut }
  View { ..self, approval_id: approvals.first_where(each => each.approval.covers(line))?.id }
}

data NewTime is Json { stage_id: Int, worked_on: Day, minutes: Minutes, description: Note }

fn record_time(office: Office, edit tx: Tx, case_id: Int, new: NewTime) -> Created<View> {
  locked = access.lock_case(edit tx, office.caller, case_id)
  rate = case_file.stage_rate(edit tx, locked.file, new.stage_id)
  value = money.value_of_time(new.minutes, rate)
  line = Line { stage_id: new.stage_id, kind: :time, worked_on: new.worked_on, value }
  record(office, edit tx, locked, line, new.minutes, new.description)
}

data NewExpense is Json { stage_id: Int, worked_on: Day, amount: Payable, description: Note }

fn record_expense(office: Office, edit tx: Tx, case_id: Int, new: NewExpense) -> Created<View> {
  locked = access.lock_case(edit tx, office.caller, case_id)
  case_file.check_stage(edit tx, locked.file, new.stage_id)
  line = Line {
    stage_id: new.stage_id,
    kind: :expense,
    worked_on: new.worked_on,
    value: new.amount,
  }

  record(office, edit tx, locked, line, none, new.description)
}

fn record(
  office: Office,
  edit tx: Tx,
  locked: LockedCase,
  line: Line,
  minutes: Int?,
  description: Str,
) -> Created<View> {
  fields.check_has_come(line.worked_on, code: "future_work")
  count = row.required(tx.one<Int>("select count(*) from {access.lines(locked.file)}"))
  if count >= max_lines {
    fail error.conflict("the case has too many lines", code: "over_quota")
  }

  added = row.required(tx.execute_one<View>("""
    insert into {access.unbilled_lines(office, locked)}
      (case_id, stage_id, kind, worked_on, value, minutes, description, recorded_by)
    values ({locked.file.id}, {line.stage_id}, {line.kind}, {line.worked_on}, {line.value},
      {minutes}, {description}, {locked.by})
    returning *
    """))
  Created(added.matched(case_file.approvals(edit tx, locked.file)))
}

fn list_lines(user: User, edit tx: Tx, case_id: Int, paging: Paging) -> Page<View> {
  file = access.read_case(edit tx, user, case_id)
  approvals = case_file.approvals(edit tx, file)
  page = tx.page<View>(access.lines(file), "id", paging.page())
  Page { items: page.items.map(each => each.matched(approvals)), next: page.next }
}

fn delete_line(office: Office, edit tx: Tx, case_id: Int, id: Int) {
  locked = access.lock_case(edit tx, office.caller, case_id)
  stored = error.found(tx.find<View>(access.lines(locked.file), id))
  if stored.claim_number is not none {
    fail error.conflict("a claim has billed that line", code: "already_billed")
  }

  tx.must_change("delete from {access.unbilled_lines(office, locked)} where id = {id}")
}
