// Decides whether a case earns fixed fees or is paid by the hour, and what that comes to.
import json { Json }
import sql { Row }
import ./money { Amount, Money }
import ./promises { allowed_pence, case_pence, earned_pence }
import ./work { Approval, Line }

pub data Stage { id: Int, fixed_fee: Amount }
pub Stage is Row

// What a case's fee scheme says.
pub data Terms { threshold: Amount, stages: List<Stage> }

// With a lower threshold, passing it could pay less than the fixed fees, and a cut could pay more.
pub fn is_fair_threshold(threshold: Amount, fixed_fees: [Amount]) -> Bool {
  claim result == (threshold.units >= fixed_fees.sum(fee => fee.units))

  threshold >= fixed_fees.sum(fee => Money(fee))
}

pub type Basis = fixed_fee | hourly
pub Basis is Json
pub Basis is Row

pub data StagePrice is Json, Row {
  stage_id: Int,
  allowed_time: Money,
  fixed_fee: Money,
  hourly_fee: Money,
  expenses: Money,
}

pub data Price is Json { basis: Basis, allowed_time: Money, stages: List<StagePrice>, total: Money }

pub fn price(terms: Terms, approvals: [Approval], lines: [Line]) -> Price {
  claim result.allowed_time.units == case_pence(:time, terms.stages, approvals, lines)
  claim (result.basis == :hourly) == (result.allowed_time > terms.threshold)
  claim result.total.units == earned_pence(terms, approvals, lines)

  // Each stage is listed once, and is paid one way. Nothing else is in the total.
  claim result.stages.map(stage => stage.stage_id) == terms.stages.map(stage => stage.id)
  claim every stage in result.stages {
    if result.basis == :hourly { stage.fixed_fee == 0 } else { stage.hourly_fee == 0 }
  }

  claim result.total.units == result.stages.sum(stage => {
    stage.fixed_fee.units + stage.hourly_fee.units + stage.expenses.units
  })

  // Each stage's figures come from that stage's own work.
  claim every stage in result.stages {
    stage.allowed_time.units == allowed_pence(stage.stage_id, :time, approvals, lines)
      and stage.expenses.units == allowed_pence(stage.stage_id, :expense, approvals, lines)
      and if result.basis == :hourly { stage.hourly_fee == stage.allowed_time }
  }

  // On fixed fees, a stage that has allowed time gets its own fee, and any other gets none.
  claim every i, stage in terms.stages {
    has_time = allowed_pence(stage.id, :time, approvals, lines) > 0
    if result.basis == :fixed_fee {
      result.stages[i].fixed_fee == if has_time { stage.fixed_fee } else { 0 }
    }
  }

  allowed_time = terms.stages.sum(stage => work.allowed(stage.id, :time, approvals, lines))
  basis: Basis = if allowed_time > terms.threshold { :hourly } else { :fixed_fee }
  stages = terms.stages.map(stage => price_stage(stage, basis, approvals, lines))
  total = stages.sum(stage => stage.fixed_fee + stage.hourly_fee + stage.expenses)
  Price { basis, allowed_time, stages, total }
}

// A stage with no allowed time earns no fee.
fn price_stage(stage: Stage, basis: Basis, approvals: [Approval], lines: [Line]) -> StagePrice {
  allowed_time = work.allowed(stage.id, :time, approvals, lines)
  StagePrice {
    stage_id: stage.id,
    allowed_time,
    fixed_fee: if basis == :fixed_fee and allowed_time > 0 { stage.fixed_fee } else { 0 },
    hourly_fee: if basis == :hourly { allowed_time } else { 0 },
    expenses: work.allowed(stage.id, :expense, approvals, lines),
  }
}
