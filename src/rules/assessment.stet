// An assessor cuts lines, and the office may appeal each cut once.
import json { Json }
import sql { Row }
import ./money { Amount, Payable }
import ./work { Line }

pub type Refusal = more_than_is_left | already_appealed | no_open_appeal | more_than_was_cut

// A line can be cut several times, until nothing is left of it.
pub fn reduce(line: Line, amount: Payable) -> Line {
  claim fails == (line.cut.units + amount.units > line.value.units)
  claim if succeeds { result == Line { ..line, cut: line.cut + amount } }

  if amount > line.assessed() { fail Refusal.more_than_is_left }
  Line { ..line, cut: line.cut + amount }
}

pub type Appeal = not_made | open | decided
pub Appeal is Json
pub Appeal is Row

pub data Cut { amount: Payable, appeal: Appeal, restored: Amount }
pub Cut is Row

pub fn appeal(cut: Cut) -> Cut {
  claim fails == (cut.appeal != :not_made)
  claim if succeeds { result == Cut { ..cut, appeal: :open } }

  if cut.appeal != :not_made { fail Refusal.already_appealed }
  Cut { ..cut, appeal: :open }
}

// Returns the cut and its line after the decision. An appeal that restores nothing has failed.
pub fn decide(cut: Cut, line: Line, restored: Amount) -> (Cut, Line) {
  claim fails == (cut.appeal != :open or restored > cut.amount)
  claim if succeeds { result.0 == Cut { ..cut, appeal: :decided, restored } }
  claim if succeeds { result.1 == Line { ..line, cut: line.cut - restored } }

  // The line gains no more than this cut took, and is never worth more than was recorded.
  claim if succeeds {
    result.1.assessed() <= min(line.assessed() + cut.amount, line.value)
  }

  if cut.appeal != :open { fail Refusal.no_open_appeal }
  if restored > cut.amount { fail Refusal.more_than_was_cut }
  (Cut { ..cut, appeal: :decided, restored }, Line { ..line, cut: line.cut - restored })
}
