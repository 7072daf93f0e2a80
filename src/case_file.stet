// Reads a case's rows as the values that the rules work on.
import error
import sql { Row }
import server/db { Tx }
import server/row
import ./access { CaseFile }
import ./rules/money { Amount, HourlyRate }
import ./rules/pricing { Price, Stage, Terms }
import ./rules/settlement { Payment }
import ./rules/work { Approval, Line }

// Fails with 400 unless the stage is in the case's scheme.
pub fn stage_rate(edit tx: Tx, file: CaseFile, stage_id: Int) -> HourlyRate {
  stages = access.stages(file.scheme_id)
  tx.one<HourlyRate>("select hourly_rate from {stages} where id = {stage_id}")
    else fail error.bad_request("the case's scheme has no such stage", code: "unknown_stage")
}

pub fn check_stage(edit tx: Tx, file: CaseFile, stage_id: Int) {
  _ = stage_rate(edit tx, file, stage_id)
}

pub data StoredApproval { id: Int, approval: Approval }
pub StoredApproval is Row

pub fn approvals(edit tx: Tx, file: CaseFile) -> List<StoredApproval> {
  tx.all<StoredApproval>("select * from {access.approvals(file)} order by id")
}

// What the rules see of a line, with the id to save it by.
pub data StoredLine { id: Int, line: Line }
pub StoredLine is Row

pub fn line(edit tx: Tx, file: CaseFile, id: Int) -> StoredLine {
  error.found(tx.find<StoredLine>(access.lines(file), id))
}

pub fn lines(edit tx: Tx, file: CaseFile) -> List<Line> {
  tx.all<Line>("select stage_id, kind, worked_on, value, cut from {access.lines(file)}")
}

pub fn billed_lines(edit tx: Tx, file: CaseFile) -> List<Line> {
  tx.all<Line>("""
    select stage_id, kind, worked_on, value, cut from {access.lines(file)}
    where claim_number is not null
    """)
}

pub fn payments(edit tx: Tx, file: CaseFile) -> List<Payment> {
  tx.all<Payment>("select id, amount, deducted_in, reversed_in from {access.payments(file)}")
}

// Prices some of the case's lines under its scheme and its approvals as they are now.
pub fn price(edit tx: Tx, file: CaseFile, priced: [Line]) -> Price {
  threshold = row.required(
    tx.one<Amount>("select threshold from {access.schemes()} where id = {file.scheme_id}")
  )
  stages = tx.all<Stage>("select id, fixed_fee from {access.stages(file.scheme_id)} order by id")
  granted = approvals(edit tx, file).map(each => each.approval)
  pricing.price(Terms { threshold, stages }, granted, priced)
}
