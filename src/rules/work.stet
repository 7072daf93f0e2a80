// Recorded work, and how much of it the funder's approvals allow.
import json { Json }
import sql { Row }
import time { Date }
import ./money { Amount, Money }
import ./promises { allowed_pence, is_within, pence_under }

pub type Kind = time | expense
pub Kind is Json
pub Kind is Row

// `cut` is what assessors have taken off the line's value, less what appeals have restored.
pub data Line { stage_id: Int, kind: Kind, worked_on: Date, value: Amount, cut: Amount = 0 }
  where @cut <= @value

pub Line is Row

pub fn Line.assessed(self) -> Amount { @value - @cut }

// An approval's scope is one kind of work in one stage. Both of its dates are included.
pub data Approval { stage_id: Int, kind: Kind, starts_on: Date, ends_on: Date, amount: Amount }
pub Approval is Row

pub fn Approval.covers(self, line: Line) -> Bool {
  claim result == is_within(line, self)

  line.stage_id == @stage_id and line.kind == @kind and @starts_on <= line.worked_on <= @ends_on
}

// A case may not have two approvals that overlap, since a line would then count under both.
pub fn Approval.overlaps(self, other: Approval) -> Bool {
  claim every line: Line {
    if @covers(line) and other.covers(line) { result }
  }

  // Nor is an approval refused for nothing: work on the later of the first days is under both.
  claim if result and @starts_on <= @ends_on and other.starts_on <= other.ends_on {
    day = if @starts_on <= other.starts_on { other.starts_on } else { @starts_on }
    line = Line { stage_id: @stage_id, kind: @kind, worked_on: day, value: 0 }
    is_within(line, self) and is_within(line, other)
  }

  is_same_scope = @stage_id == other.stage_id and @kind == other.kind
  is_same_scope and @starts_on <= other.ends_on and other.starts_on <= @ends_on
}

// The assessed value of the work that the approval covers, which may be more than its amount.
pub fn Approval.used(self, lines: [Line]) -> Money {
  claim result.units == pence_under(self, lines)

  lines.sum(line => if @covers(line) { line.assessed() } else { Money(0) })
}

pub fn Approval.allowed(self, lines: [Line]) -> Money {
  claim 0 <= result <= @amount

  min(@used(lines), @amount)
}

// The work of one kind that's allowed in a stage, under all of that stage's approvals.
pub fn allowed(stage_id: Int, kind: Kind, approvals: [Approval], lines: [Line]) -> Money {
  claim result.units == allowed_pence(stage_id, kind, approvals, lines)

  approvals.sum(approval => {
    is_in_scope = approval.stage_id == stage_id and approval.kind == kind
    if is_in_scope { approval.allowed(lines) } else { Money(0) }
  })
}
