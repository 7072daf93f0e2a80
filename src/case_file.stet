// Reads a case's rows as the values that the rules work on.
import error
import sql { Row }
import server/db { Tx }
import ./access { CaseFile }
import ./rules/money { HourlyRate }
import ./rules/work { Approval, Line }

// Fails with 400 unless the stage is in the case's scheme.
pub fn stage_rate(edit tx: Tx, file: CaseFile, stage_id: Int) -> HourlyRate {
  stages = access.stages(file.scheme_id)
  tx.one<HourlyRate>("select hourly_rate from {stages} where id = {stage_id}")
    else fail error.bad_request("the case's scheme has no such stage", code: "unknown_stage")
}

pub fn check_stage(edit tx: Tx, file: CaseFile, stage_id: Int) {
  _ = stage_rate(edit tx, file, stage_id)
}

pub data StoredApproval { id: Int, approval: Approval }
pub StoredApproval is Row

pub fn approvals(edit tx: Tx, file: CaseFile) -> List<StoredApproval> {
  tx.all<StoredApproval>("select * from {access.approvals(file)} order by id")
}

pub fn lines(edit tx: Tx, file: CaseFile) -> List<Line> {
  tx.all<Line>("select stage_id, kind, worked_on, value, cut from {access.lines(file)}")
}
