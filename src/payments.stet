// A manager records the funder's interim payments. Each waits for the case's next claim to deduct
// it. A wrong one is deleted until then, and reversed afterward. One that came in a remittance is
// only undone with the rest of that.
import error
import json { Json }
import sql { Row }
import time { Date }
import server/db { Tx }
import server/http { Created }
import server/row
import server/row_ids { Id }
import server/verbs { Verbs }
import ./access { LockedCase, Manager, Payments, User }
import ./claims { Claim }
import ./fields { Day, Name, Note }
import ./references { reading_of }
import ./rules/money { Payable }
import ./rules/settlement { Payment }

const max_payments = 1000  // for each case

pub fn add_routes(edit router: access.Router) {
  router.change("POST /cases/:case_id/interim-payments", record_payment)
  router.query("GET /cases/:case_id/interim-payments", list_payments)
  router.change("DELETE /cases/:case_id/interim-payments/:id", delete_payment)
  router.change("POST /cases/:case_id/interim-payments/:id/reversal", reverse_payment)
}

pub data NewPayment is Json { reference: Name, paid_on: Day, amount: Payable }

pub data View is Row {
  id: Id<Payments>,
  reference: Text,
  paid_on: Date,
  amount: Payable,
  deducted_in: Int?,
  reversed_in: Int?,
  reversal_reason: Text?,
  remittance_id: Int?,
}

pub View is Json { writes_null = true }

data Recorded is Row { reference: Text, reversed_in: Int? }

pub fn check_paid_on(day: Day) {
  if day > fields.today() {
    fail error.bad_request("that day hasn't come yet", code: "future_payment")
  }
}

pub type Refusal = over_quota | reference_taken

// The funder's reference keeps one payment from being entered, and so counted, twice.
pub fn add(edit tx: Tx, locked: LockedCase, new: NewPayment, remittance_id: Int?) -> View {
  recorded = tx.all<Recorded>("select reference, reversed_in from {access.payments(locked.file)}")
  if recorded.size >= max_payments { fail Refusal.over_quota }

  reference = references.tidied(new.reference)
  key = reading_of(reference)
  if recorded.any(other => other.reversed_in is none and reading_of(other.reference) == key) {
    fail Refusal.reference_taken
  }

  if remittance_id is none and is_remitted(edit tx, locked, reference) {
    fail Refusal.reference_taken
  }

  row.required(tx.execute_one<View>("""
    insert into {access.locked_payments(locked)} (case_id, reference, paid_on, amount, remittance_id)
    values ({locked.file.id}, {reference}, {new.paid_on}, {new.amount}, {remittance_id}) returning *
    """))
}

fn is_remitted(edit tx: Tx, locked: LockedCase, reference: Str) -> Bool {
  tx.one<Int>("""
    select id from {access.remittances_naming(locked)}
    where reading_hash = {references.reading_hash(reference)} and reversal_reason is null
    """)
    is not none
}

// Whether the case counts a payment that was entered by hand, under a reference that reads the
// same.
pub fn is_entered_by_hand(edit tx: Tx, locked: LockedCase, reference: Str) -> Bool {
  key = reading_of(reference)
  entered = tx.all<Text>("""
    select reference from {access.payments(locked.file)}
    where remittance_id is null and reversed_in is null
    """)
  entered.any(other => reading_of(other) == key)
}

fn record_payment(manager: Manager, edit tx: Tx, case_id: Int, new: NewPayment) -> Created<View> {
  locked = access.lock_case(edit tx, manager.caller, case_id)
  check_paid_on(new.paid_on)
  added = add(edit tx, locked, new, remittance_id: none) catch Refusal(refusal) {
    fail match refusal {
      :over_quota => error.conflict("the case has too many interim payments", code: "over_quota")
      :reference_taken => error.conflict("that payment is recorded", code: "reference_taken")
    }
  }

  Created(added)
}

data Listed is Json { items: List<View> }

fn list_payments(user: User, edit tx: Tx, case_id: Int) -> Listed {
  file = access.read_case(edit tx, user, case_id)
  Listed { items: tx.all<View>("select * from {access.payments(file)} order by id") }
}

data Stored is Row { payment: Payment, remittance_id: Int? }

fn entered_by_hand(edit tx: Tx, locked: LockedCase, id: Int) -> Payment {
  stored = error.found(tx.find<Stored>(access.payments(locked.file), id))
  if stored.remittance_id is not none {
    fail error.conflict("that payment is part of a remittance", code: "in_remittance")
  }

  stored.payment
}

fn delete_payment(manager: Manager, edit tx: Tx, case_id: Int, id: Int) {
  locked = access.lock_case(edit tx, manager.caller, case_id)
  payment = entered_by_hand(edit tx, locked, id)
  if payment.deducted_in is not none {
    fail error.conflict("a claim has deducted that payment", code: "already_deducted")
  }

  tx.must_change("delete from {access.locked_payments(locked)} where id = {id}")
}

pub data Reversal is Json { reason: Note }

fn reverse_payment(
  manager: Manager,
  edit tx: Tx,
  case_id: Int,
  id: Int,
  reversal: Reversal,
) -> Created<Claim> {
  locked = access.lock_case(edit tx, manager.caller, case_id)
  payment = entered_by_hand(edit tx, locked, id)
  Created(claims.give_back(edit tx, locked, payment, reversal.reason))
}

// Deletes the payment that a remittance made on this case, or reverses it if it's been deducted.
pub fn undo_remitted(edit tx: Tx, locked: LockedCase, remittance_id: Int, reason: Str) {
  payment = row.required(tx.one<Payment>("""
    select * from {access.payments(locked.file)} where remittance_id = {remittance_id}
    """))

  if payment.deducted_in is none {
    tx.must_change("delete from {access.locked_payments(locked)} where id = {payment.id}")
  } else {
    _ = claims.give_back(edit tx, locked, payment, reason)
  }
}
