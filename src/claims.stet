// A claim prices all of a case's billed work, and says what's due beyond the claim before it. It's
// never changed afterward.
import error
import format { Flat }
import json { Json }
import sql { Row }
import server/db { Page, Tx }
import server/http { Created }
import server/verbs { Verbs }
import ./access { CaseFile, LockedCase, Office, User }
import ./case_file { StoredLine }
import ./fields { Paging }
import ./rules/money { Money }
import ./rules/pricing { Basis, Price, StagePrice }
import ./rules/settlement { Payment, Refusal, Settlement }

pub fn add_routes(edit router: access.Router) {
  router.change("POST /cases/:case_id/claims", submit)
  router.query("GET /cases/:case_id/claims", list_claims)
  router.query("GET /cases/:case_id/estimate", estimate)
}

// Why a claim was made. The office submits one, and the service makes the others by itself.
pub type Reason =
  | submitted
  | approval_changed
  | line_cut
  | appeal_decided
  | payment_reversed
  | line_corrected

pub Reason is Json
pub Reason is Row

// ## Reading

data Stored is Row {
  case_id: Int,
  number: Int,
  reason: Reason,
  made_by: Int,
  made_at: Moment,
  basis: Basis,
  allowed_time: Money,
  total: Money,
  settlement: Settlement,
}

data StoredStage is Row { case_id: Int, claim_number: Int, price: StagePrice }

pub data Claim is Json {
  number: Int,
  reason: Reason,
  made_by: Int,
  made_at: Moment,
  price: Flat<Price>,
  settlement: Flat<Settlement>,
}

fn with_stages(edit tx: Tx, file: CaseFile, stored: [Stored]) -> List<Claim> {
  numbers = stored.map(each => each.number)
  all_stages = tx.all<StoredStage>("""
    select * from {access.claim_stages(file)} where claim_number = any({numbers}) order by stage_id
    """)

  stored.map(each => {
    Stored { number, reason, made_by, made_at, basis, allowed_time, total, settlement, .. } = each
    stages = all_stages.filter(stage => stage.claim_number == number).map(stage => stage.price)
    price = Price { basis, allowed_time, stages, total }
    Claim { number, reason, made_by, made_at, price: Flat(price), settlement: Flat(settlement) }
  })
}

// The newest is first, since that's where the case stands.
fn list_claims(user: User, edit tx: Tx, case_id: Int, paging: Paging) -> Page<Claim> {
  file = access.read_case(edit tx, user, case_id)
  page = tx.page<Stored>(access.claims(file), "number desc", paging.page())
  Page { items: with_stages(edit tx, file, page.items), next: page.next }
}

fn latest(edit tx: Tx, file: CaseFile) -> Claim? {
  stored = tx.all<Stored>("select * from {access.claims(file)} order by number desc limit 1")
  var found = with_stages(edit tx, file, stored)
  found.pop()
}

// What the case earns, or none if it has no claim. It reads less than `latest`, since a remittance
// asks it of up to 500 cases.
pub fn latest_total(edit tx: Tx, file: CaseFile) -> Money? {
  tx.one<Money>("select total from {access.claims(file)} order by number desc limit 1")
}

fn next_number(previous: Claim?) -> Int { (previous?.number else 0) + 1 }
fn total_of(previous: Claim?) -> Money { previous.map(each => each.price.value.total) else 0 }

data Estimate is Json { price: Flat<Price>, settlement: Flat<Settlement> }

// What a claim would say if it were submitted now.
fn estimate(office: Office, edit tx: Tx, case_id: Int) -> Estimate {
  file = access.read_case(edit tx, office.caller, case_id)
  lines = case_file.lines(edit tx, file)
  price = case_file.price(edit tx, file, lines)
  previous = latest(edit tx, file)
  var payments = case_file.payments(edit tx, file)
  settled = settlement.settle(edit payments, next_number(previous), price.total, total_of(previous))
  Estimate { price: Flat(price), settlement: Flat(settled) }
}

// ## Writing

// Bills each line that an approval covers. The others stay unbilled, in case one is granted later.
fn submit(office: Office, edit tx: Tx, case_id: Int) -> Created<Claim> {
  claim before access.locked_lines(case) { issue(locked: case) returned _ }

  locked = access.lock_case(edit tx, office.caller, case_id)
  file = locked.file
  approvals = case_file.approvals(edit tx, file)
  to_bill = tx.all<StoredLine>("select * from {access.lines(file)} where claim_number is null")
    .filter(unbilled => approvals.any(each => each.approval.covers(unbilled.line)))

  has_waiting_payment = case_file.payments(edit tx, file).any(each => each.deducted_in is none)
  if to_bill.is_empty() and not has_waiting_payment {
    fail error.conflict("there's no approved work to bill", code: "nothing_to_claim")
  }

  lines = case_file.billed_lines(edit tx, file) + to_bill.map(unbilled => unbilled.line)
  price = case_file.price(edit tx, file, lines)
  previous = latest(edit tx, file)
  issued = issue(edit tx, locked, :submitted, price, previous)
  tx.execute("""
    update {access.locked_lines(locked)} set claim_number = {issued.number}
    where id = any({to_bill.map(unbilled => unbilled.id)})
    """)
  Created(issued)
}

// Call this after any change that can alter the price of billed work. It makes a new claim if the
// latest one is now wrong, and bills no more lines.
pub fn recalculate(edit tx: Tx, locked: LockedCase, reason: Reason) {
  // If the case has a claim, its billed lines are priced, and the latest claim then has that price.
  claim if succeeds {
    latest returned none or any case_file.price(_, _, priced) returned now {
      is_billed_work = any case_file.billed_lines returned billed { billed == priced }
      was_current = any latest returned some(saved) { saved.price.value == now }
      is_billed_work and (was_current or any issue returned made { made.price.value == now })
    }
  }

  previous = latest(edit tx, locked.file) else return
  price = price_billed_work(edit tx, locked.file)
  if price != previous.price.value { _ = issue(edit tx, locked, reason, price, previous) }
}

// Marks a deducted payment as reversed, and makes the claim that gives it back. That bills no more
// lines.
pub fn give_back(edit tx: Tx, locked: LockedCase, payment: Payment, reason: Str) -> Claim {
  previous = latest(edit tx, locked.file)
  reversed = settlement.reverse_in(payment, next_number(previous)) catch e { fail refused(e) }
  tx.must_change("""
    update {access.locked_payments(locked)}
    set reversed_in = {reversed.reversed_in}, reversal_reason = {reason} where id = {payment.id}
    """)

  price = price_billed_work(edit tx, locked.file)
  issue(edit tx, locked, :payment_reversed, price, previous)
}

fn price_billed_work(edit tx: Tx, file: CaseFile) -> Price {
  lines = case_file.billed_lines(edit tx, file)
  case_file.price(edit tx, file, lines)
}

fn refused(refusal: Refusal) -> error.Error {
  match refusal {
    :not_deducted => error.conflict("no claim has deducted that payment", code: "not_deducted")
    :already_reversed => error.conflict("that payment has been reversed", code: "already_reversed")
  }
}

// Saves the case's next claim, and marks the interim payments that it deducts.
fn issue(edit tx: Tx, locked: LockedCase, reason: Reason, price: Price, previous: Claim?) -> Claim {
  (case_id, made_by, made_at) = (locked.file.id, locked.by, Clock.now())
  number = next_number(previous)
  before = case_file.payments(edit tx, locked.file)
  var after = copy before
  settled = settlement.settle(edit after, number, price.total, total_of(previous))

  Price { basis, allowed_time, total, .. } = price
  tx.insert(access.locked_claims(locked), Stored {
    case_id,
    number,
    reason,
    made_by,
    made_at,
    basis,
    allowed_time,
    total,
    settlement: settled,
  })

  stages = price.stages.map(stage => StoredStage { case_id, claim_number: number, price: stage })
  _ = tx.insert_all(access.locked_claim_stages(locked), stages)
  for i, payment in before { tx.save(access.locked_payments(locked), payment, after[i]) }

  Claim { number, reason, made_by, made_at, price: Flat(price), settlement: Flat(settled) }
}
