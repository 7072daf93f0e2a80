// Turns a case's price into what the funder still owes. Each claim prices the whole case again, and
// replaces the one before it. So when a case changes to hourly pay, its fixed fees are taken back.
import json { Json }
import sql { Row }
import ./money { Money, Payable }

// `deducted_in` is the number of the claim that deducted the payment.
pub data Payment { id: Int, amount: Payable, deducted_in: Int? }
pub Payment is Row

// `due` is below zero if the office has to pay money back.
pub data Settlement { previous_total: Money, interim_deducted: Money, due: Money }
pub Settlement is Json
pub Settlement is Row

spec fn deducted_pence(payments: [Payment]) -> Int {
  payments.sum(payment => if payment.deducted_in is none { 0 } else { payment.amount.units })
}

// Deducts each waiting payment in the claim that has this `number`.
pub fn settle(
  edit payments: List<Payment>,
  number: Int,
  total: Money,
  previous_total: Money,
) -> Settlement {
  // No payment is left waiting, and none that was deducted is moved to this claim.
  claim payments == (old payments).map(payment => {
    Payment { ..payment, deducted_in: payment.deducted_in else number }
  })

  claim result.interim_deducted.units == deducted_pence(payments) - deducted_pence(old payments)
  claim result.previous_total == previous_total

  // If the earlier claims' dues and the payments that they deducted came to the previous total,
  // then all of the dues and all of the payments come to this one, and not a penny more or less.
  claim every earlier_dues: Int {
    if earlier_dues + deducted_pence(old payments) == previous_total.units {
      earlier_dues + result.due.units + payments.sum(payment => payment.amount.units) == total.units
    }
  }

  interim_deducted = payments.sum(payment => {
    if payment.deducted_in is none { Money(payment.amount) } else { Money(0) }
  })

  payments = payments.map(payment => {
    Payment { ..payment, deducted_in: payment.deducted_in else number }
  })

  Settlement { previous_total, interim_deducted, due: total - previous_total - interim_deducted }
}

test "a payment is deducted by the next claim, and by no later one" {
  var payments: List<Payment> = [Payment { id: 1, amount: 150, deducted_in: none }]
  expect settle(edit payments, 1, 200, 0).due == 50
  expect settle(edit payments, 2, 1600, 200).due == 1400
  expect payments[0].deducted_in == 1
}

test "payments that are more than the case earns are owed back" {
  var payments: List<Payment> = [
    Payment { id: 1, amount: 400, deducted_in: none },
    Payment { id: 2, amount: 400, deducted_in: none },
  ]

  expect settle(edit payments, 1, 200, 0).due == -600
}
