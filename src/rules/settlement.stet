// Turns a case's price into what the funder still owes. Each claim prices the whole case again, and
// replaces the one before it. So when a case changes to hourly pay, its fixed fees are taken back.
import json { Json }
import sql { Row }
import ./money { Money, Payable }

// `deducted_in` and `reversed_in` are the numbers of the claims that deducted the payment and gave
// it back.
pub data Payment { id: Int, amount: Payable, deducted_in: Int?, reversed_in: Int? = none }
  where @reversed_in is none or @deducted_in is not none

pub Payment is Row

pub type Refusal = not_deducted | already_reversed

// Marks the payment to be given back by the claim that has this `number`.
pub fn reverse_in(payment: Payment, number: Int) -> Payment {
  claim fails == (payment.deducted_in is none or payment.reversed_in is not none)
  claim if succeeds { result == Payment { ..payment, reversed_in: number } }

  if payment.deducted_in is none { fail Refusal.not_deducted }
  if payment.reversed_in is not none { fail Refusal.already_reversed }
  Payment { ..payment, reversed_in: number }
}

// `due` is below zero if the office has to pay money back.
pub data Settlement {
  previous_total: Money,
  interim_deducted: Money,
  interim_reversed: Money,
  due: Money,
}

pub Settlement is Json
pub Settlement is Row

spec fn deducted_pence(payments: [Payment]) -> Int {
  payments.sum(payment => if payment.deducted_in is none { 0 } else { payment.amount.units })
}

// What's been deducted, and not given back by the claim that has this `number` or an earlier one.
spec fn kept_pence(payments: [Payment], number: Int) -> Int {
  payments.sum(payment => {
    is_given_back = payment.reversed_in is some(given_in) and given_in <= number
    if payment.deducted_in is none or is_given_back { 0 } else { payment.amount.units }
  })
}

// Settles the claim that has this `number`. It deducts each waiting payment, and gives back any
// that's marked as reversed in it.
pub fn settle(
  edit payments: List<Payment>,
  number: Int,
  total: Money,
  previous_total: Money,
) -> Settlement {
  // No payment is left waiting, and none that was deducted is moved to this claim.
  claim payments == (old payments).map(payment => {
    Payment { ..payment, deducted_in: payment.deducted_in else number }
  })

  claim result.interim_deducted.units == deducted_pence(payments) - deducted_pence(old payments)
  claim result.interim_reversed.units == payments.sum(payment => {
    if payment.reversed_in == number { payment.amount.units } else { 0 }
  })

  claim result.previous_total == previous_total

  // If the earlier claims' dues and the payments that they kept came to the previous total, then
  // all of the dues and the unreversed payments come to this one, and not a penny more or less.
  claim every earlier_dues: Int {
    if earlier_dues + kept_pence(old payments, number - 1) == previous_total.units {
      earlier_dues + result.due.units + kept_pence(payments, number) == total.units
    }
  }

  interim_deducted = payments.sum(payment => {
    if payment.deducted_in is none { Money(payment.amount) } else { Money(0) }
  })

  interim_reversed = payments.sum(payment => {
    if payment.reversed_in == number { Money(payment.amount) } else { Money(0) }
  })

  payments = payments.map(payment => {
    Payment { ..payment, deducted_in: payment.deducted_in else number }
  })

  due = total - previous_total - interim_deducted + interim_reversed
  Settlement { previous_total, interim_deducted, interim_reversed, due }
}

test "a payment is deducted by the next claim, and by no later one" {
  var payments: List<Payment> = [Payment { id: 1, amount: 150, deducted_in: none }]
  expect settle(edit payments, 1, 200, 0).due == 50
  expect settle(edit payments, 2, 1600, 200).due == 1400
  expect payments[0].deducted_in == 1
}

test "a reversed payment is given back by its own claim, and by no later one" {
  var payments: List<Payment> = [reverse_in(Payment { id: 1, amount: 150, deducted_in: 1 }, 2)]
  expect settle(edit payments, 2, 200, 200).due == 150
  expect settle(edit payments, 3, 200, 200).due == 0
  expect reverse_in(payments[0], 4) fails :already_reversed
}

test "payments that are more than the case earns are owed back" {
  var payments: List<Payment> = [
    Payment { id: 1, amount: 400, deducted_in: none },
    Payment { id: 2, amount: 400, deducted_in: none },
  ]

  expect settle(edit payments, 1, 200, 0).due == -600
}
