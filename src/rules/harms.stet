// What must never happen to the office or the funder, however a case is priced.
import ./correction { Correctable, Figure }
import ./money { Amount, HourlyRate }
import ./pricing { Stage, Terms, price }
import ./promises { allowed_pence, case_pence, fixed_pence, is_within, pence_under }
import ./work { Approval, Kind, Line }

// ## Work that isn't approved

// A line that no approval covers changes neither the way a case is paid nor the amount.
pub proof fn unapproved_work_earns_nothing(
  terms: Terms,
  approvals: [Approval],
  lines: [Line],
  at: Int,
) {
  require 0 <= at < lines.size
  require every approval in approvals { not is_within(lines[at], approval) }

  claim price(terms, approvals, lines).basis == price(terms, approvals, lines.without(at)).basis
  claim price(terms, approvals, lines).total == price(terms, approvals, lines.without(at)).total

  less_work_earns_less(terms.stages, approvals, lines, lines.without(at))
  less_work_earns_less(terms.stages, approvals, lines.without(at), lines)
}

// ## Stages

// A stage that has no approved work gets nothing, whatever the case's other stages have earned.
pub proof fn idle_stage_earns_nothing(terms: Terms, approvals: [Approval], lines: [Line], id: Int) {
  require every line in lines {
    if line.stage_id == id {
      every approval in approvals { not is_within(line, approval) }
    }
  }

  claim every stage in price(terms, approvals, lines).stages {
    if stage.stage_id == id {
      stage.fixed_fee == 0 and stage.hourly_fee == 0 and stage.expenses == 0
    }
  }
}

// ## Cuts

// The same lines, each cut by as much or more.
spec fn is_cut_deeper(deeper: [Line], lines: [Line]) -> Bool {
  deeper.size == lines.size and every i in 0..lines.size {
    deeper[i].stage_id == lines[i].stage_id
      and deeper[i].kind == lines[i].kind
      and deeper[i].worked_on == lines[i].worked_on
      and deeper[i].value == lines[i].value
      and deeper[i].cut >= lines[i].cut
  }
}

// Read the other way, winning an appeal never lowers what a case earns, and never raises it above
// what the case would earn without that cut.
pub proof fn cuts_never_pay(terms: Terms, approvals: [Approval], lines: [Line], deeper: [Line]) {
  require terms.threshold.units >= terms.stages.sum(stage => stage.fixed_fee.units)
  require is_cut_deeper(deeper, lines)

  claim price(terms, approvals, deeper).total <= price(terms, approvals, lines).total

  less_work_earns_less(terms.stages, approvals, deeper, lines)

  // If the cuts drop the case to fixed fees, those are within the threshold that it had passed.
  prove fixed_pence(terms.stages, approvals, deeper) <= terms.threshold.units
}

proof fn less_work_earns_less(stages: [Stage], approvals: [Approval], less: [Line], more: [Line]) {
  require every approval in approvals { pence_under(approval, less) <= pence_under(approval, more) }

  claim case_pence(:time, stages, approvals, less) <= case_pence(:time, stages, approvals, more)
  claim case_pence(:expense, stages, approvals, less)
    <= case_pence(:expense, stages, approvals, more)
  claim fixed_pence(stages, approvals, less) <= fixed_pence(stages, approvals, more)

  prove every stage in stages {
    allowed_pence(stage.id, :time, approvals, less)
      <= allowed_pence(stage.id, :time, approvals, more)
  }
}

// ## Corrections

// Owning up to a slip never pays, even if it drops the case to fixed fees.
pub proof fn corrections_never_pay(
  terms: Terms,
  approvals: [Approval],
  lines: [Line],
  at: Int,
  recorded: Correctable,
  figure: Figure,
  rate: HourlyRate,
  confirmed_cut: Amount,
) {
  require terms.threshold.units >= terms.stages.sum(stage => stage.fixed_fee.units)
  require 0 <= at < lines.size, lines[at] == recorded.line, correction.is_valued_at(recorded, rate)

  spec line = correction.correct(recorded, figure, rate, confirmed_cut).line catch _ { lines[at] }
  spec corrected = lines[..at] + [line] + lines[at + 1..]
  claim price(terms, approvals, corrected).total <= price(terms, approvals, lines).total

  less_work_earns_less(terms.stages, approvals, corrected, lines)
  prove fixed_pence(terms.stages, approvals, corrected) <= terms.threshold.units
}

// ## Work that's counted twice

spec fn are_apart(approvals: [Approval]) -> Bool {
  every i in 0..approvals.size {
    every j in 0..i { not approvals[i].overlaps(approvals[j]) }
  }
}

spec fn are_distinct(stages: [Stage]) -> Bool {
  every i in 0..stages.size {
    every j in 0..i { stages[i].id != stages[j].id }
  }
}

spec fn line_pence(kind: Kind, line: Line) -> Int {
  if line.kind == kind { line.value.units - line.cut.units } else { 0 }
}

spec fn approval_pence(kind: Kind, approval: Approval, lines: [Line]) -> Int {
  if approval.kind == kind { pence_under(approval, lines) } else { 0 }
}

// However many approvals there are, no more time or expenses are allowed than were recorded and
// left uncut.
pub proof fn no_work_counts_twice(
  kind: Kind,
  stages: [Stage],
  approvals: [Approval],
  lines: [Line],
) {
  require are_apart(approvals), are_distinct(stages)

  claim case_pence(kind, stages, approvals, lines) <= lines.sum(line => line_pence(kind, line))

  each_approval_counts_once(kind, stages, approvals, lines)
  each_line_counts_once(kind, approvals, lines)
}

spec fn stage_share(stage: Stage, kind: Kind, approval: Approval, lines: [Line]) -> Int {
  is_its_stage = approval.stage_id == stage.id
  if is_its_stage {
    min(approval_pence(kind, approval, lines), approval.amount.units)
  } else {
    0
  }
}

proof fn each_approval_counts_once(
  kind: Kind,
  stages: [Stage],
  approvals: [Approval],
  lines: [Line],
) {
  require are_distinct(stages)

  claim case_pence(kind, stages, approvals, lines)
    <= approvals.sum(approval => approval_pence(kind, approval, lines))

  sum_by_rows_or_columns(
    stages,
    approvals,
    (stage, approval) => stage_share(stage, kind, approval, lines),
    stage => allowed_pence(stage.id, kind, approvals, lines),
    approval => stages.sum(stage => stage_share(stage, kind, approval, lines)),
  )
  prove every approval in approvals {
    stages.sum(stage => stage_share(stage, kind, approval, lines))
      <= approval_pence(kind, approval, lines)
  } by {
    most = approval_pence(kind, approval, lines)
    at_most_one(stages, stage => stage_share(stage, kind, approval, lines), most)
  }
}

spec fn line_share(approval: Approval, kind: Kind, line: Line) -> Int {
  if is_within(line, approval) { line_pence(kind, line) } else { 0 }
}

proof fn each_line_counts_once(kind: Kind, approvals: [Approval], lines: [Line]) {
  require are_apart(approvals)

  claim approvals.sum(approval => approval_pence(kind, approval, lines))
    <= lines.sum(line => line_pence(kind, line))

  sum_by_rows_or_columns(
    approvals,
    lines,
    (approval, line) => line_share(approval, kind, line),
    approval => approval_pence(kind, approval, lines),
    line => approvals.sum(approval => line_share(approval, kind, line)),
  )
  prove every line in lines {
    approvals.sum(approval => line_share(approval, kind, line)) <= line_pence(kind, line)
  } by {
    at_most_one(approvals, approval => line_share(approval, kind, line), line_pence(kind, line))
  }
}

// A sum in which at most one term isn't zero is no more than that term's limit.
proof fn at_most_one<T: Exact>(items: [T], term: fn(T) -> Int, most: Int) {
  require most >= 0, every item in items { term(item) <= most }
  require every i in 0..items.size {
    every j in 0..i { term(items[i]) == 0 or term(items[j]) == 0 }
  }

  claim items.sum(term) <= most

  if items.last() is some(last) {
    at_most_one(items[..items.size - 1], term, if term(last) == 0 { most } else { 0 })
  }
}
