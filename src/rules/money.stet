// Amounts of money, in the funder's currency.

// A total or a balance, which may be below zero.
pub type Money = Decimal(2)

// One figure that somebody enters, such as a fee or an expense.
pub type Amount = Money where 0 <= it <= 100_000_000

// An amount that it makes no sense to enter as nothing, such as a payment.
pub type Payable = Amount where it > 0

// A figure that's below zero when the funder takes money back.
pub type SignedAmount = Money where -100_000_000 <= it <= 100_000_000

pub type HourlyRate = Money where 0 < it <= 1_000_000

// One line of time is work on one day. Only a correction can leave it with none.
pub type MinutesOrZero = Int where 0 <= it <= 1440
pub type Minutes = MinutesOrZero where it >= 1

// Rounds to the nearest penny, and half a penny goes up.
pub fn value_of_time(minutes: MinutesOrZero, rate: HourlyRate) -> Amount {
  claim -30 < result.units * 60 - rate.units * minutes <= 30

  (rate * minutes).div(60, :half_up)
}

expect value_of_time(90, 52.65) == 78.98
expect value_of_time(1, 0.29) == 0
expect value_of_time(0, 1_000_000) == 0
expect value_of_time(1440, 1_000_000) == 24_000_000
