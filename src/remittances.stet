// A manager records each of the funder's remittances. Its `claim` items are only kept, to count
// toward their cases' balances, and each `interim` item also becomes an interim payment.
import error
import format { Flat }
import json { Json }
import sql { Row }
import time { Date }
import server/db { Page, Tx }
import server/http { Created }
import server/row_ids { Id }
import server/verbs { Verbs }
import ./access { LockedCase, Manager, Office, Remittances }
import ./claims
import ./fields { Day, Name, Paging }
import ./payments { Reversal }
import ./references
import ./rules/money { Payable, SignedAmount }
import ./rules/remittance { Fault, Item, Kind }

pub fn add_routes(edit router: access.Router) {
  // 500 items can take 75 KB once they're indented, and about a minute if their cases are all full.
  router.with(http.Options { max_body: 256 << 10, time_limit: 5m }, large => {
    large.change("POST /remittances", record_remittance)
    large.change("POST /remittances/:id/reversal", reverse_remittance)
  })

  router.read("GET /remittances", list_remittances)
  router.query("GET /remittances/:id", show_remittance)
}

// ## Reading

data Summary is Row {
  id: Id<Remittances>,
  reference: Text,
  paid_on: Date,
  amount: SignedAmount,
  reversal_reason: Text?,
}

Summary is Json { writes_null = true }

data View is Json { summary: Flat<Summary>, items: List<Item> }

data Filter is http.Query { case_id: Int? = none }

fn list_remittances(office: Office, filter: Filter, paging: Paging) -> Page<Summary> {
  var rows = access.remittances(office)
  if filter.case_id is some(case_id) {
    rows = rows.where("""
      id in (
        select item.remittance_id from {access.remittance_items(office)} item
        where item.case_id = {case_id})
      """)
  }

  db.page<Summary>(rows, "id desc", paging.page())
}

fn show_remittance(office: Office, edit tx: Tx, id: Int) -> View {
  summary = error.found(tx.find<Summary>(access.remittances(office), id))
  View { summary: Flat(summary), items: items_of(edit tx, access.remittance_items(office), id) }
}

fn items_of(edit tx: Tx, rows: sql.Rows<access.RemittanceItems>, id: Int) -> List<Item> {
  tx.all<Item>("select * from {rows} where remittance_id = {id} order by position")
}

// ## Recording

type NewItems = List<Item> where 1 <= it.size <= 500
data NewRemittance is Json { reference: Name, paid_on: Day, amount: SignedAmount, items: NewItems }
data StoredItem is Row { remittance_id: Int, position: Int, item: Item }

fn record_remittance(manager: Manager, edit tx: Tx, new: NewRemittance) -> Created<View> {
  // It makes no claim, so it can't change what a case earns.
  claim access.locked_claims never called

  fields.check_has_come(new.paid_on, code: "future_payment")
  if remittance.fault(new.amount, new.items) is some(fault) { fail refused(fault) }
  cases = access.lock_cases(edit tx, manager.caller, new.items.map(item => item.case_id))
  if new.items.first_where(item => not cases.has(item.case_id)) is some(item) {
    fail error.bad_request("there's no case {item.case_id}", code: "unknown_case")
  }

  // If another request is taking or freeing this reference, the insert waits to see how that ends.
  reference = references.tidied(new.reference)
  summary = tx.execute_one<Summary>("""
    insert into {access.managed_remittances(manager)} (reference, reading_hash, paid_on, amount)
    values ({reference}, {references.reading_hash(reference)}, {new.paid_on}, {new.amount})
    on conflict do nothing returning *
    """)
    else fail error.conflict("another remittance has that reference", code: "reference_taken")

  remittance_id = summary.id.value
  for item in new.items {
    locked = cases[item.case_id]
    check_item(edit tx, locked, item.kind, reference)
    if item.kind == :interim {
      _ = payments.add(edit tx, locked, reference, new.paid_on, Payable(item.amount), remittance_id)
    }
  }

  stored = List.filled_by(new.items.size, position => {
    StoredItem { remittance_id, position, item: new.items[position] }
  })

  _ = tx.insert_all(access.managed_items(manager), stored)
  Created(View { summary: Flat(summary), items: new.items })
}

fn refused(fault: Fault) -> error.Error {
  match fault {
    :zero_item(id) => error.bad_request("an item for case {id} is zero")
    :interim_below_zero(id) => error.bad_request("the interim item for case {id} is below zero")
    :repeated_item(id) =>
      error.bad_request("case {id} is named twice with one kind", code: "repeated_item")
    :does_not_add_up =>
      error.bad_request("the items don't add up to the amount", code: "does_not_add_up")
  }
}

// Fails if the case refuses an item of this kind.
fn check_item(edit tx: Tx, locked: LockedCase, kind: Kind, reference: Str) {
  id = locked.file.id
  if kind == :toward_claims and claims.latest_total(edit tx, locked.file) is none {
    fail error.conflict("case {id} has no claim", code: "no_claim")
  }

  source: payments.Source = :remittance_item(kind)
  payments.check_can_take(edit tx, locked, source, reference) catch payments.Refusal(refusal) {
    fail match refusal {
      :over_quota => error.conflict("case {id} has too many interim payments", code: "over_quota")
      :reference_taken =>
        error.conflict("case {id} has a payment with that reference", code: "reference_taken")
    }
  }
}

// ## Reversing

// Its `claim` items need no write, since a balance only counts those of unreversed remittances.
fn reverse_remittance(manager: Manager, edit tx: Tx, id: Int, reversal: Reversal) -> View {
  // Items never change, so they can be read before the locks. Every remittance has some.
  items = items_of(edit tx, access.managed_items(manager).read_only(), id)
  if items.is_empty() { fail error.not_found() }
  cases = access.lock_cases(edit tx, manager.caller, items.map(item => item.case_id))

  summary = tx.execute_one<Summary>("""
    update {access.managed_remittances(manager)} set reversal_reason = {reversal.reason}
    where id = {id} and reversal_reason is null returning *
    """)
    else fail error.conflict("that remittance has been reversed", code: "already_reversed")

  for item in items {
    if item.kind == :interim {
      payments.undo_remitted(edit tx, cases[item.case_id], id, reversal.reason)
    }
  }

  View { summary: Flat(summary), items }
}
