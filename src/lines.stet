// The office records time and expenses as lines. A line doesn't name its approval. It's matched to
// one by its stage, kind and date, so an approval that's granted later can still cover it. A
// wrong line is deleted until it's billed, and a manager corrects it afterward.
import error
import json { Json }
import sql { Row }
import time { Date }
import server/db { Page, Tx }
import server/http { Created }
import server/row
import server/row_ids { Id }
import server/verbs { Verbs }
import ./access { Lines, LockedCase, Manager, Office, User }
import ./case_file { StoredApproval }
import ./claims
import ./fields { Day, Note, Paging }
import ./rules/correction { Figure, Recorded, Refusal }
import ./rules/money { Amount, Minutes, MinutesOrZero, Payable }
import ./rules/work { Kind, Line }

const max_lines = 10_000  // for each case

pub fn add_routes(edit router: access.Router) {
  router.change("POST /cases/:case_id/time", record_time)
  router.change("POST /cases/:case_id/expenses", record_expense)
  router.query("GET /cases/:case_id/lines", list_lines)
  router.change("DELETE /cases/:case_id/lines/:id", delete_line)
  router.change("POST /cases/:case_id/lines/:id/correction", correct_line)
}

data Stored is Row {
  id: Id<Lines>,
  recorded: Recorded,
  description: Text,
  recorded_by: Int,
  correction_reason: Text?,
  corrected_by: Int?,
  corrected_at: Moment?,
}

data View {
  id: Id<Lines>,
  stage_id: Int,
  kind: Kind,
  worked_on: Date,
  minutes: Int?,
  description: Text,
  value: Amount,
  cut: Amount,
  recorded_by: Int,
  approval_id: Int?,
  claim_number: Int?,
  corrected_from: Amount?,
  correction_reason: Text?,
  corrected_by: Int?,
  corrected_at: Moment?,
}

View is Json { writes_null = true }

fn Stored.view(self, approvals: [StoredApproval]) -> View {
  Recorded { line, minutes, claim_number, corrected_from } = @recorded
  Line { stage_id, kind, worked_on, value, cut } = line
  View {
    id: @id,
    stage_id,
    kind,
    worked_on,
    minutes,
    description: @description,
    value,
    cut,
    recorded_by: @recorded_by,
    approval_id: approvals.first_where(each => each.approval.covers(line))?.id,
    claim_number,
    corrected_from,
    correction_reason: @correction_reason,
    corrected_by: @corrected_by,
    corrected_at: @corrected_at,
  }
}

data NewTime is Json { stage_id: Int, worked_on: Day, minutes: Minutes, description: Note }

fn record_time(office: Office, edit tx: Tx, case_id: Int, new: NewTime) -> Created<View> {
  locked = access.lock_case(edit tx, office.caller, case_id)
  rate = case_file.stage_rate(edit tx, locked.file, new.stage_id)
  value = money.value_of_time(new.minutes, rate)
  line = Line { stage_id: new.stage_id, kind: :time, worked_on: new.worked_on, value }
  record(office, edit tx, locked, line, new.minutes, new.description)
}

data NewExpense is Json { stage_id: Int, worked_on: Day, amount: Payable, description: Note }

fn record_expense(office: Office, edit tx: Tx, case_id: Int, new: NewExpense) -> Created<View> {
  locked = access.lock_case(edit tx, office.caller, case_id)
  case_file.check_stage(edit tx, locked.file, new.stage_id)
  line = Line {
    stage_id: new.stage_id,
    kind: :expense,
    worked_on: new.worked_on,
    value: new.amount,
  }

  record(office, edit tx, locked, line, none, new.description)
}

fn record(
  office: Office,
  edit tx: Tx,
  locked: LockedCase,
  line: Line,
  minutes: Int?,
  description: Str,
) -> Created<View> {
  fields.check_has_come(line.worked_on, code: "future_work")
  count = row.required(tx.one<Int>("select count(*) from {access.lines(locked.file)}"))
  if count >= max_lines {
    fail error.conflict("the case has too many lines", code: "over_quota")
  }

  added = row.required(tx.execute_one<Stored>("""
    insert into {access.unbilled_lines(office, locked)}
      (case_id, stage_id, kind, worked_on, value, minutes, description, recorded_by)
    values ({locked.file.id}, {line.stage_id}, {line.kind}, {line.worked_on}, {line.value},
      {minutes}, {description}, {locked.by})
    returning *
    """))
  Created(added.view(case_file.approvals(edit tx, locked.file)))
}

fn list_lines(user: User, edit tx: Tx, case_id: Int, paging: Paging) -> Page<View> {
  file = access.read_case(edit tx, user, case_id)
  approvals = case_file.approvals(edit tx, file)
  page = tx.page<Stored>(access.lines(file), "id", paging.page())
  Page { items: page.items.map(each => each.view(approvals)), next: page.next }
}

fn delete_line(office: Office, edit tx: Tx, case_id: Int, id: Int) {
  locked = access.lock_case(edit tx, office.caller, case_id)
  stored = error.found(tx.find<Stored>(access.lines(locked.file), id))
  if stored.recorded.claim_number is not none {
    fail error.conflict("a claim has billed that line", code: "already_billed")
  }

  tx.must_change("delete from {access.unbilled_lines(office, locked)} where id = {id}")
}

data Correction is Json {
  reason: Note,
  minutes: MinutesOrZero? = none,
  amount: Amount? = none,
  cut: Amount? = none,
}

fn Correction.figure(self) -> Figure {
  match (@minutes, @amount) {
    (some(minutes), none) => :minutes(minutes)
    (none, some(amount)) => :amount(amount)
    else => fail refused(:wrong_figure)
  }
}

fn refused(refusal: Refusal) -> error.Error {
  match refusal {
    :wrong_figure => error.bad_request(
      "give just minutes for time, or amount for an expense",
      code: "wrong_figure",
    )
    :not_billed => error.conflict("no claim has billed that line", code: "not_billed")
    :not_lower => error.conflict("that isn't below the line's present figure", code: "not_lower")
    :below_cut => error.conflict("that's less than has been cut from the line", code: "below_cut")
    :cut_not_confirmed => error.conflict(
      "a cut comes off the new figure too, so confirm it by giving the line's present cut",
      code: "cut_not_confirmed",
    )
  }
}

fn correct_line(manager: Manager, edit tx: Tx, case_id: Int, id: Int, given: Correction) -> View {
  claim if succeeds {
    after access.locked_lines(case) returned _ { claims.recalculate(locked: case) returned _ }
  }

  figure = given.figure()
  locked = access.lock_case(edit tx, manager.caller, case_id)
  before = error.found(tx.find<Stored>(access.lines(locked.file), id)).recorded
  rate = case_file.stage_rate(edit tx, locked.file, before.line.stage_id)
  right = correction.correct(before, figure, rate, given.cut else 0) catch e { fail refused(e) }

  saved = row.required(tx.execute_one<Stored>("""
    update {access.locked_lines(locked)}
    set minutes = {right.minutes}, value = {right.line.value},
      corrected_from = {right.corrected_from}, correction_reason = {given.reason},
      corrected_by = {locked.by}, corrected_at = {Clock.now()}
    where id = {id} returning *
    """))
  claims.recalculate(edit tx, locked, :line_corrected)
  saved.view(case_file.approvals(edit tx, locked.file))
}
