// The funder's rules in exact pence, for claims to compare the code with. Nothing here is built,
// and it calls none of the code that it judges.
import ./pricing { Stage, Terms }
import ./work { Approval, Kind, Line }

pub spec fn is_within(line: Line, approval: Approval) -> Bool {
  line.stage_id == approval.stage_id
    and line.kind == approval.kind
    and approval.starts_on <= line.worked_on
    and line.worked_on <= approval.ends_on
}

pub spec fn pence_under(approval: Approval, lines: [Line]) -> Int {
  lines.sum(line => if is_within(line, approval) { line.value.units - line.cut.units } else { 0 })
}

pub spec fn allowed_pence(stage_id: Int, kind: Kind, approvals: [Approval], lines: [Line]) -> Int {
  approvals.sum(approval => {
    if approval.stage_id == stage_id and approval.kind == kind {
      min(pence_under(approval, lines), approval.amount.units)
    } else {
      0
    }
  })
}

pub spec fn case_pence(kind: Kind, stages: [Stage], approvals: [Approval], lines: [Line]) -> Int {
  stages.sum(stage => allowed_pence(stage.id, kind, approvals, lines))
}

pub spec fn fixed_pence(stages: [Stage], approvals: [Approval], lines: [Line]) -> Int {
  stages.sum(stage => {
    if allowed_pence(stage.id, :time, approvals, lines) > 0 { stage.fixed_fee.units } else { 0 }
  })
}

pub spec fn earned_pence(terms: Terms, approvals: [Approval], lines: [Line]) -> Int {
  time = case_pence(:time, terms.stages, approvals, lines)
  fees = if time > terms.threshold.units {
    time
  } else {
    fixed_pence(terms.stages, approvals, lines)
  }

  fees + case_pence(:expense, terms.stages, approvals, lines)
}
