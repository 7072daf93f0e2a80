// A manager records the funder's interim payments. Each waits for the case's next claim to deduct
// it. A wrong one is deleted until then, and reversed afterward. One that came in a remittance is
// only undone with the rest of that.
import error
import json { Json }
import sql { Row }
import time { Date }
import server/db { Tx }
import server/http { Created }
import server/row
import server/row_ids { Id }
import server/verbs { Verbs }
import ./access { LockedCase, Manager, Payments, User }
import ./claims { Claim }
import ./fields { Day, Name, Note }
import ./references { reading_of }
import ./rules/money { Payable }
import ./rules/remittance { Kind }
import ./rules/settlement { Payment }

const max_payments = 1000  // for each case

pub fn add_routes(edit router: access.Router) {
  router.change("POST /cases/:case_id/interim-payments", record_payment)
  router.query("GET /cases/:case_id/interim-payments", list_payments)
  router.change("DELETE /cases/:case_id/interim-payments/:id", delete_payment)
  router.change("POST /cases/:case_id/interim-payments/:id/reversal", reverse_payment)
}

pub data View is Row {
  id: Id<Payments>,
  reference: Text,
  paid_on: Date,
  amount: Payable,
  deducted_in: Int?,
  reversed_in: Int?,
  reversal_reason: Text?,
  remittance_id: Int?,
}

pub View is Json { writes_null = true }

// ## Whether a case can take more money

pub type Source = by_hand | remittance_item(Kind)
pub type Refusal = over_quota | reference_taken

const counts_by_hand: Sql = "remittance_id is null and reversed_in is null"

// Ask this before counting any money on a case, with the reference as it will be stored. So that no
// money counts twice, a case counts each of the funder's references once: on a payment that was
// entered by hand, or on a remittance that names the case. Reversing either frees the reference.
pub fn check_can_take(edit tx: Tx, locked: LockedCase, source: Source, reference: Str) {
  // A `claim` item isn't kept as a payment, so it needs no room, and needn't read all of them.
  needs_room = source is :by_hand | :remittance_item(:interim)
  var rows = access.payments(locked.file)
  if not needs_room { rows = rows.where("{counts_by_hand}") }

  // Each payment's reference, or none if it's reversed or came in a remittance.
  held = tx.all<Text?>("select case when {counts_by_hand} then reference end from {rows}")
  if needs_room and held.size >= max_payments { fail Refusal.over_quota }

  reading = reading_of(reference)
  is_on_payment = held.any(each => each is some(other) and reading_of(other) == reading)
  is_on_remittance = match source {
    // Saving the item's remittance has shown that no other has the reference, on any case.
    :remittance_item(_) => false
    :by_hand => tx.one<Int>("""
      select id from {access.remittances_naming(locked)}
      where reading_hash = {references.reading_hash(reference)} and reversal_reason is null
      """)
      is not none
  }

  if is_on_payment or is_on_remittance { fail Refusal.reference_taken }
}

// ## Recording

// Saves a payment that `check_can_take` has passed.
pub fn add(
  edit tx: Tx,
  locked: LockedCase,
  reference: Str,
  paid_on: Day,
  amount: Payable,
  remittance_id: Int?,
) -> View {
  row.required(tx.execute_one<View>("""
    insert into {access.locked_payments(locked)} (case_id, reference, paid_on, amount, remittance_id)
    values ({locked.file.id}, {reference}, {paid_on}, {amount}, {remittance_id}) returning *
    """))
}

data NewPayment is Json { reference: Name, paid_on: Day, amount: Payable }

fn record_payment(manager: Manager, edit tx: Tx, case_id: Int, new: NewPayment) -> Created<View> {
  locked = access.lock_case(edit tx, manager.caller, case_id)
  fields.check_has_come(new.paid_on, code: "future_payment")
  reference = references.tidied(new.reference)
  check_can_take(edit tx, locked, :by_hand, reference) catch Refusal(refusal) {
    fail match refusal {
      :over_quota => error.conflict("the case has too many interim payments", code: "over_quota")
      :reference_taken => error.conflict("that payment is recorded", code: "reference_taken")
    }
  }

  Created(add(edit tx, locked, reference, new.paid_on, new.amount, remittance_id: none))
}

data Listed is Json { items: List<View> }

fn list_payments(user: User, edit tx: Tx, case_id: Int) -> Listed {
  file = access.read_case(edit tx, user, case_id)
  Listed { items: tx.all<View>("select * from {access.payments(file)} order by id") }
}

// ## Undoing

data Stored is Row { payment: Payment, remittance_id: Int? }

// Fails if the payment came in a remittance, since that's only undone whole.
fn load_to_undo(edit tx: Tx, locked: LockedCase, id: Int) -> Payment {
  stored = error.found(tx.find<Stored>(access.payments(locked.file), id))
  if stored.remittance_id is not none {
    fail error.conflict("that payment is part of a remittance", code: "in_remittance")
  }

  stored.payment
}

fn delete_payment(manager: Manager, edit tx: Tx, case_id: Int, id: Int) {
  locked = access.lock_case(edit tx, manager.caller, case_id)
  payment = load_to_undo(edit tx, locked, id)
  if payment.deducted_in is not none {
    fail error.conflict("a claim has deducted that payment", code: "already_deducted")
  }

  tx.must_change("delete from {access.locked_payments(locked)} where id = {id}")
}

pub data Reversal is Json { reason: Note }

fn reverse_payment(
  manager: Manager,
  edit tx: Tx,
  case_id: Int,
  id: Int,
  reversal: Reversal,
) -> Created<Claim> {
  locked = access.lock_case(edit tx, manager.caller, case_id)
  payment = load_to_undo(edit tx, locked, id)
  Created(claims.give_back(edit tx, locked, payment, reversal.reason))
}

// Deletes the payment that a remittance made on this case, or reverses it if it's been deducted.
pub fn undo_remitted(edit tx: Tx, locked: LockedCase, remittance_id: Int, reason: Str) {
  payment = row.required(tx.one<Payment>("""
    select * from {access.payments(locked.file)} where remittance_id = {remittance_id}
    """))

  if payment.deducted_in is none {
    tx.must_change("delete from {access.locked_payments(locked)} where id = {payment.id}")
  } else {
    _ = claims.give_back(edit tx, locked, payment, reason)
  }
}
