// An assessor cuts lines.
import ./money { Payable }
import ./work { Line }

pub type Refusal = more_than_is_left

// A line can be cut several times, until nothing is left of it.
pub fn reduce(line: Line, amount: Payable) -> Line {
  claim fails == (line.cut.units + amount.units > line.value.units)
  claim if succeeds { result == Line { ..line, cut: line.cut + amount } }

  if amount > line.assessed() { fail Refusal.more_than_is_left }
  Line { ..line, cut: line.cut + amount }
}
