// A plain model of one case, written from SPEC.md and NOTES.md. It calls none of the server's code.
// Its records have the API's names, so that a reply can be read into one and compared.
import json { Json }
import ./rules/money { Money }

pub data Stage is Json { id: Int, fixed_fee: Money, hourly_rate: Money }
pub data Scheme is Json { id: Int, threshold: Money, stages: List<Stage> }

// Days are written as 2027-02-01, so they compare as text.
pub data Grant { id: Int, stage_id: Int, kind: Text, from: Text, to: Text, amount: Money }

pub data Entry is Json {
  id: Int,
  stage_id: Int,
  kind: Text,
  worked_on: Text,
  minutes: Int?,
  value: Money,
  claim_number: Int? = none,
  corrected_from: Money? = none,
  correction_reason: Text? = none,
}

pub data Reduction is Json {
  id: Int,
  line_id: Int,
  amount: Money,
  appeal: Text = "not_made",
  restored: Money = 0,
}

pub data Payment is Json {
  id: Int,
  reference: Text,
  amount: Money,
  deducted_in: Int? = none,
  reversed_in: Int? = none,
  reversal_reason: Text? = none,
  remittance_id: Int? = none,
}

// A `claim` item of a remittance that hasn't been reversed.
pub data Receipt { remittance_id: Int, reference: Text, amount: Money }

pub data StageFees is Json {
  stage_id: Int,
  allowed_time: Money,
  fixed_fee: Money,
  hourly_fee: Money,
  expenses: Money,
}

// An estimate has no number or reason.
pub data Claim is Json {
  number: Int? = none,
  reason: Text? = none,
  basis: Text,
  allowed_time: Money,
  stages: List<StageFees>,
  total: Money,
  previous_total: Money,
  interim_deducted: Money,
  interim_reversed: Money,
  due: Money,
}

pub data Model {
  scheme: Scheme,
  grants: List<Grant> = [],
  entries: List<Entry> = [],
  reductions: List<Reduction> = [],
  payments: List<Payment> = [],
  claims: List<Claim> = [],
  receipts: List<Receipt> = [],
}

pub fn Stage.value_of(self, minutes: Int) -> Money {
  Money.units((@hourly_rate.units * minutes + 30) / 60)
}

pub fn Grant.has(self, entry: Entry) -> Bool {
  @stage_id == entry.stage_id and @kind == entry.kind and @from <= entry.worked_on <= @to
}

pub fn Model.is_approved(self, entry: Entry) -> Bool { @grants.any(grant => grant.has(entry)) }

// If two approvals share a day, then one of them has the other's first day.
pub fn Model.clashes(self, grant: Grant) -> Bool {
  @grants.any(other => {
    is_rival =
      other.id != grant.id and other.stage_id == grant.stage_id and other.kind == grant.kind
    is_rival and (other.from <= grant.from <= other.to or grant.from <= other.from <= grant.to)
  })
}

pub fn Model.billed(self) -> List<Entry> {
  @entries.filter(entry => entry.claim_number is not none)
}

pub fn Model.unbilled(self) -> List<Entry> { @entries.filter(entry => entry.claim_number is none) }

pub fn Model.unreversed(self) -> List<Payment> {
  @payments.filter(payment => payment.reversed_in is none)
}

// Whether the case counts any money under this reference, however that was entered.
pub fn Model.counts(self, reference: Str) -> Bool {
  @unreversed().any(payment => payment.reference == reference)
    or @receipts.any(receipt => receipt.reference == reference)
}

pub fn Model.waiting(self) -> Money {
  @payments.filter(payment => payment.deducted_in is none).sum(payment => payment.amount)
}

pub fn Model.worth(self, entry: Entry) -> Money {
  cuts = @reductions.filter(cut => cut.line_id == entry.id)
  entry.value - cuts.sum(cut => cut.amount) + cuts.sum(cut => cut.restored)
}

pub fn Model.used(self, grant: Grant, entries: [Entry]) -> Money {
  entries.filter(entry => grant.has(entry)).sum(entry => @worth(entry))
}

fn Model.allowed(self, stage: Stage, kind: Str, entries: [Entry]) -> Money {
  @grants
    .filter(grant => grant.stage_id == stage.id and grant.kind == kind)
    .sum(grant => min(@used(grant, entries), grant.amount))
}

// What the next claim would say, if it priced these entries.
pub fn Model.estimate(self, entries: [Entry]) -> Claim {
  allowed_time = @scheme.stages.sum(stage => @allowed(stage, "time", entries))
  is_hourly = allowed_time > @scheme.threshold
  stages = @scheme.stages.map(stage => {
    time = @allowed(stage, "time", entries)
    StageFees {
      stage_id: stage.id,
      allowed_time: time,
      fixed_fee: if is_hourly or time == 0 { 0 } else { stage.fixed_fee },
      hourly_fee: if is_hourly { time } else { 0 },
      expenses: @allowed(stage, "expense", entries),
    }
  })

  total = stages.sum(stage => stage.fixed_fee + stage.hourly_fee + stage.expenses)
  Claim {
    basis: if is_hourly { "hourly" } else { "fixed_fee" },
    allowed_time,
    stages,
    total,
    previous_total: @claims.last()?.total else 0,
    interim_deducted: @waiting(),
    interim_reversed: 0,
    // However the case got here, the office ends up with just what its work earns.
    due: total - @claims.sum(made => made.due) - @unreversed().sum(payment => payment.amount),
  }
}

fn Model.add_claim(edit self, reason: Str, interim_reversed: Money = 0) {
  number = @claims.size + 1
  @claims.push(Claim { ..@estimate(@billed()), number, reason, interim_reversed })
  for edit payment in @payments {
    if payment.deducted_in is none { payment.deducted_in = number }
  }
}

// Returns false if there's nothing to claim.
pub fn Model.submit(edit self) -> Bool {
  ids = @unbilled().filter(entry => @is_approved(entry)).map(entry => entry.id)
  if ids.is_empty() and @waiting() == 0 { return false }
  number = @claims.size + 1
  for edit entry in @entries {
    if ids.has(entry.id) { entry.claim_number = number }
  }

  @add_claim("submitted")
  true
}

pub fn Model.recalculate(edit self, reason: Str) {
  if @claims.last() is some(last) and last.stages != @estimate(@billed()).stages {
    @add_claim(reason)
  }
}

// Returns the code of the refusal, if there is one.
pub fn Model.correct(
  edit self,
  at: Int,
  minutes: Int?,
  value: Money,
  reason: Str,
  cut: Money?,
) -> Text? {
  entry = copy @entries[at]
  if entry.claim_number is none { return "not_billed" }
  is_lower = if minutes is some(right) {
    right < (entry.minutes else 0)
  } else {
    value < entry.value
  }

  if not is_lower { return "not_lower" }
  if @worth(Entry { ..entry, value }) < 0 { return "below_cut" }
  if @worth(Entry { ..entry, value }) != value - (cut else 0) { return "cut_not_confirmed" }

  corrected_from = entry.corrected_from else entry.value
  @entries[at] = Entry { ..entry, minutes, value, corrected_from, correction_reason: reason }
  @recalculate("line_corrected")
  none
}

pub fn Model.reverse(edit self, at: Int, reason: Str) {
  @payments[at].reversed_in = @claims.size + 1
  @payments[at].reversal_reason = reason
  @add_claim("payment_reversed", @payments[at].amount)
}

pub fn Model.undo_remittance(edit self, id: Int, reason: Str) {
  @receipts.retain(receipt => receipt.remittance_id != id)
  @payments.retain(payment => payment.remittance_id != id or payment.deducted_in is not none)
  if @payments.find_where(payment => payment.remittance_id == id) is some(at) {
    @reverse(at, reason)
  }
}

pub data Balance is Json {
  earned: Money,
  interim: Money,
  received: Money,
  outstanding: Money,
  unpaid_since: Text?,
}

// `times` has each claim's `made_at`, oldest first.
pub fn Model.balance(self, times: [Text]) -> Balance {
  earned = @claims.last()?.total else 0
  interim = @unreversed().sum(payment => payment.amount)
  received = @receipts.sum(receipt => receipt.amount)
  var unpaid_since: Text? = none
  for i in reverse 0..@claims.size {
    if @claims[i..].all(made => made.total > interim + received) { unpaid_since = times[i] }
  }

  Balance { earned, interim, received, outstanding: earned - interim - received, unpaid_since }
}
