// The office lowers a billed line that it entered too high.
import sql { Row }
import ./money { Amount, HourlyRate, MinutesOrZero }
import ./work { Line }

// What this rule needs to know of a line, and no more. An expense has no `minutes`.
pub data Correctable { line: Line, minutes: Int?, claim_number: Int?, corrected_from: Amount? }
pub Correctable is Row

// What should have been entered.
pub type Figure = minutes(MinutesOrZero) | amount(Amount)

pub type Refusal = wrong_figure | not_billed | not_lower | below_cut | cut_not_confirmed

// The line's figure is of the same kind as this one, and higher.
spec fn is_above(recorded: Correctable, figure: Figure) -> Bool {
  match figure {
    :minutes(minutes) => recorded.minutes is some(present) and present > minutes
    :amount(amount) => recorded.minutes is none and recorded.line.value > amount
  }
}

spec fn pence_for(figure: Figure, rate: HourlyRate) -> Int {
  match figure {
    :minutes(minutes) => (rate.units * minutes + 30) / 60
    :amount(amount) => amount.units
  }
}

// A line of time is worth its minutes at this rate, as it is when it's recorded.
pub spec fn is_valued_at(recorded: Correctable, rate: HourlyRate) -> Bool {
  if recorded.minutes is some(minutes) {
    recorded.line.value.units == (rate.units * minutes + 30) / 60
  }
}

// The line's cuts stand, since only an assessor may undo one. So it can't go below them. Only the
// office can tell whether a cut was for the same slip, so it has to confirm how much they come to.
pub fn correct(
  recorded: Correctable,
  figure: Figure,
  rate: HourlyRate,
  confirmed_cut: Amount,
) -> Correctable {
  // No more and no less comes off the new figure than the manager has agreed to.
  claim if succeeds {
    result.line.assessed().units == pence_for(figure, rate) - confirmed_cut.units
  }

  claim succeeds
    == (recorded.claim_number is not none
      and is_above(recorded, figure)
      and pence_for(figure, rate) >= recorded.line.cut.units
      and confirmed_cut == recorded.line.cut)

  claim if succeeds {
    result.line.value.units == pence_for(figure, rate)
      and result.line == Line { ..recorded.line, value: result.line.value }
      and result.minutes == if figure is :minutes(minutes) { some(minutes) } else { none }
      and result.claim_number == recorded.claim_number
      and result.corrected_from == some(recorded.corrected_from else recorded.line.value)
  }

  // The value never goes up, however often the line is corrected.
  claim if succeeds and is_valued_at(recorded, rate) {
    result.line.value <= recorded.line.value and is_valued_at(result, rate)
  }

  Correctable { line, claim_number, .. } = recorded
  (minutes, value, is_lower): (Int?, Amount, Bool) = match (figure, recorded.minutes) {
    (:minutes(right), some(present)) => (right, money.value_of_time(right, rate), right < present)
    (:amount(right), none) => (none, right, right < line.value)
    else => fail Refusal.wrong_figure
  }

  if claim_number is none { fail Refusal.not_billed }
  if not is_lower { fail Refusal.not_lower }
  if value < line.cut { fail Refusal.below_cut }
  if confirmed_cut != line.cut { fail Refusal.cut_not_confirmed }

  corrected_from = recorded.corrected_from else line.value
  Correctable { line: Line { ..line, value }, minutes, claim_number, corrected_from }
}
