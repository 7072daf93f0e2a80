// Reads a case's rows as the values that the rules work on.
import error
import server/db { Tx }
import ./access { CaseFile }
import ./rules/money { HourlyRate }

// Fails with 400 unless the stage is in the case's scheme.
pub fn stage_rate(edit tx: Tx, file: CaseFile, stage_id: Int) -> HourlyRate {
  stages = access.stages(file.scheme_id)
  tx.one<HourlyRate>("select hourly_rate from {stages} where id = {stage_id}")
    else fail error.bad_request("the case's scheme has no such stage", code: "unknown_stage")
}
