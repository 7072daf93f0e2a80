// Runs random histories of three cases at once, on the real server and on the model in model.tests,
// and compares them after each step.
import json { Json }
import keys
import random
import server/scenarios { Reply, TestClient, wait }
import ./model { Balance, Claim, Entry, Grant, Model, Payment, Receipt, Reduction, Scheme, Stage }
import ./rules/money { Money }
import ./scenes {
  TestCase, TestItem, admin, case_json, change_reference, new_user, remit, undo_remittance,
  with_server,
}

with scenarios
with Keys, keys.KeyChecks = scenes.test_keys()

// At 60 an hour a minute is worth 1, so figures often land on a limit. The other rates need
// rounding, and half of the values at 52.50 end in half a penny.
const housing = Scheme {
  id: 1,
  threshold: 1500,
  stages: [
    Stage { id: 1, fixed_fee: 200, hourly_rate: 60 },
    Stage { id: 2, fixed_fee: 300.25, hourly_rate: 52.50 },
  ],
}

// Its threshold is as low as it may be, and one of its stages has no fixed fee.
const family = Scheme {
  id: 2,
  threshold: 650.75,
  stages: [
    Stage { id: 3, fixed_fee: 450.75, hourly_rate: 71.33 },
    Stage { id: 4, fixed_fee: 0, hourly_rate: 48.24 },
    Stage { id: 5, fixed_fee: 200, hourly_rate: 30 },
  ],
}

data NewStage is Json { name: Text = "Stage", fixed_fee: Money, hourly_rate: Money }

fn add_scheme(scheme: Scheme) {
  stages = scheme.stages.map(stage => NewStage {
    fixed_fee: stage.fixed_fee,
    hourly_rate: stage.hourly_rate,
  })

  body = json.object().text("name", "Scheme {scheme.id}").put("threshold", scheme.threshold)
  expect json.decode<Scheme>(admin().post("/schemes", body.put("stages", stages).finish()).body)
    == scheme
}

// One case's history.
type Run { case: TestCase, model: Model, assessor: TestClient, rng: random.Rng }

fn Run.new(scheme: Scheme, worker: TestClient, assessor: TestClient, seed: Int) -> Run {
  id = worker.post("/cases", case_json("Case {seed}", scheme.id)).int_at("id")
  case = TestCase(id, worker, scheme.stages.map(stage => stage.id))
  Run { case, model: Model { scheme }, assessor, rng: random.new(u64(seed)) }
}

// ## Drawing values

// Some hundreds, which may be out by a penny or by more.
fn Run.amount(edit self, most_hundreds: Int) -> Money {
  pence = [0, 0, 0, 1, -1, @rng.below(10_000)][@rng.below(6)]
  Money.units(10_000 * (1 + @rng.below(most_hundreds)) + pence)
}

// An amount that's often at a limit, or a penny to either side.
fn Run.amount_near(edit self, limit: Money, most_hundreds: Int) -> Money {
  if limit <= 0.01 or @rng.below(2) == 0 { return @amount(most_hundreds) }
  limit + Money.units(@rng.below(3) - 1)
}

fn Run.stage(edit self) -> Stage { @model.scheme.stages[@rng.below(@model.scheme.stages.size)] }

fn Run.stage_with(self, id: Int) -> Stage {
  @model.scheme.stages.first_where(each => each.id == id) else panic("its scheme has it")
}

fn Run.kind(edit self) -> Text {
  if @rng.below(3) > 0 { "time" } else { "expense" }
}

fn date(day: Int) -> Text { "2027-02-{day.zero_pad(2)}" }

fn Run.new_grant(edit self) -> Grant {
  first = 1 + @rng.below(3)
  (from, to) = (date(first), date(first + @rng.below(4)))
  Grant { id: 0, stage_id: @stage().id, kind: @kind(), from, to, amount: @amount(40) }
}

// ## Steps

fn expect_status(reply: Reply, status: Int) { expect reply.status() == status }

fn Run.approve(edit self) {
  grant = @new_grant()
  reply = @case.approve(grant.stage_id, grant.kind, grant.amount, grant.from, grant.to)
  if @model.clashes(grant) { return expect_status(reply, 409) }
  @model.grants.push(Grant { ..grant, id: reply.int_at("id") })
  @model.recalculate("approval_changed")
}

fn Run.amend(edit self) {
  if @model.grants.is_empty() { return }
  at = @rng.below(@model.grants.size)
  path = "{@case.path}/approvals/{@model.grants[at].id}"
  if @rng.below(4) == 0 {
    expect_status(admin().delete(path), 204)
    _ = @model.grants.remove(at)
  } else {
    Grant { from, to, .. } = @new_grant()
    amount = @amount_near(@model.used(@model.grants[at], @model.billed()), 40)
    grant = Grant { ..@model.grants[at], from, to, amount }
    body = json.object().text("starts_on", from).text("ends_on", to).put("amount", amount)
    reply = admin().patch(path, body.finish())
    if @model.clashes(grant) { return expect_status(reply, 409) }
    expect_status(reply, 200)
    @model.grants[at] = grant
  }

  @model.recalculate("approval_changed")
}

// Most work is on the first or last day of an approval.
fn Run.new_scope(edit self) -> (Stage, Text, Text) {
  if @model.grants.is_empty() or @rng.below(3) == 0 {
    return (@stage(), @kind(), date(1 + @rng.below(6)))
  }

  grant = @model.grants[@rng.below(@model.grants.size)]
  (@stage_with(grant.stage_id), grant.kind, if @rng.below(2) == 0 { grant.from } else { grant.to })
}

fn Run.record(edit self) {
  (stage, kind, worked_on) = @new_scope()
  minutes = 100 * (1 + @rng.below(12)) + @rng.below(2) * @rng.below(60)
  value = if kind == "time" { stage.value_of(minutes) } else { @amount(12) }
  reply = if kind == "time" {
    @case.work(stage.id, minutes, worked_on)
  } else {
    @case.spend(stage.id, value, worked_on)
  }

  @model.entries.push(Entry {
    id: reply.int_at("id"),
    stage_id: stage.id,
    kind,
    worked_on,
    minutes: if kind == "time" { minutes } else { none },
    value,
  })
}

// Mostly what's cut from the line now. It may be left out, a penny off, or from before the appeals.
fn Run.cut_to_confirm(edit self, entry: Entry) -> Money? {
  present = entry.value - @model.worth(entry)
  match @rng.below(8) {
    0 => none
    1 => max(present + Money.units(2 * @rng.below(2) - 1), 0)
    2 => @model.reductions.filter(cut => cut.line_id == entry.id).sum(cut => cut.amount)
    else => present
  }
}

// A correction often leaves nothing, just the line's cuts or its present figure, or takes off what
// the case is over its threshold by. It may miss that by a minute or a penny.
fn Run.correct(edit self) {
  if @model.entries.is_empty() { return }
  at = @rng.below(@model.entries.size)
  (entry, earned) = (copy @model.entries[at], @model.claims.last()?.total else 0)
  excess = @model.estimate(@model.billed()).allowed_time - @model.scheme.threshold
  targets = [0, entry.value - @model.worth(entry), entry.value, entry.value - max(excess, 50)]
  (pence, miss) = (targets[@rng.below(4)].units, @rng.below(3) - 1)

  (stage, reason) = (@stage_with(entry.stage_id), "Slip {@rng.below(100)}")
  cut = @cut_to_confirm(entry)
  (reply, refusal) = if entry.kind == "time" {
    minutes = max(pence * 60 / stage.hourly_rate.units + miss, 0)
    (
      @case.correct_time(entry.id, minutes, reason, cut),
      @model.correct(at, minutes, stage.value_of(minutes), reason, cut),
    )
  } else {
    amount = Money.units(max(pence + miss, 0))
    (
      @case.correct_expense(entry.id, amount, reason, cut),
      @model.correct(at, none, amount, reason, cut),
    )
  }

  if refusal is some(code) {
    expect reply.status() == 409 and reply.text_at("code") == code
  } else {
    expect json.decode<Entry>(reply.body) == @model.entries[at]
    expect json.decode<Money>(@case.latest("total")) <= earned
  }
}

fn Run.delete_line(edit self) {
  if @model.entries.is_empty() { return }
  at = @rng.below(@model.entries.size)
  reply = @case.worker.delete("{@case.path}/lines/{@model.entries[at].id}")
  if @model.entries[at].claim_number is not none { return expect_status(reply, 409) }
  expect_status(reply, 204)
  _ = @model.entries.remove(at)
}

// Some are entered under an earlier payment's reference, which is free if that was reversed, and
// some under a remittance's.
fn Run.pay(edit self) {
  (amount, count) = (@amount(5), @model.payments.size)
  reference: Text = match @rng.below(6) {
    0..=1 => "R{@rng.below(count + 1)}"
    2 => @rng.choice(@model.receipts)?.reference else "R{count}"
    else => "R{count}"
  }

  reply = @case.pay(reference, amount)
  if @model.counts(reference) { return expect_status(reply, 409) }

  @model.payments.push(Payment { id: reply.int_at("id"), reference, amount })
}

fn Run.reverse_payment(edit self) {
  if @model.payments.is_empty() { return }
  at = @rng.below(@model.payments.size)
  (payment, reason) = (@model.payments[at], "Mistake {@rng.below(100)}")
  reply = @case.reverse(admin(), payment.id, reason)
  if payment.remittance_id is not none {
    expect reply.text_at("code") == "in_remittance"
  } else if payment.deducted_in is none {
    expect reply.text_at("code") == "not_deducted"
  } else if payment.reversed_in is not none {
    expect reply.text_at("code") == "already_reversed"
  } else {
    @model.reverse(at, reason)
    expect @model.claims.last() == json.decode<Claim>(reply.body)
  }
}

// The last payment is the likeliest to be still waiting. Deleting it frees its reference.
fn Run.delete_payment(edit self) {
  payment = @model.payments.last() else return
  reply = admin().delete("{@case.path}/interim-payments/{payment.id}")
  is_kept = payment.deducted_in is not none or payment.remittance_id is not none
  if is_kept { return expect_status(reply, 409) }
  expect_status(reply, 204)
  _ = @model.payments.pop()
}

fn Run.submit(edit self) {
  expect_status(@case.submit(), if @model.submit() { 201 } else { 409 })
}

// A cut often takes the whole line, or just what the case is over its threshold by.
fn Run.cut(edit self) {
  entries = if @rng.below(4) == 0 { copy @model.entries } else { @model.billed() }
  if entries.is_empty() { return }
  entry = entries[@rng.below(entries.size)]
  excess = @model.estimate(@model.billed()).allowed_time - @model.scheme.threshold
  amount =
    @amount_near(if 0 < excess < @model.worth(entry) { excess } else { @model.worth(entry) }, 6)
  reply = @case.cut(@assessor, entry.id, amount)
  if entry.claim_number is none { return expect_status(reply, 404) }
  if amount > @model.worth(entry) { return expect_status(reply, 409) }
  @model.reductions.push(Reduction { id: reply.int_at("id"), line_id: entry.id, amount })
  @model.recalculate("line_cut")
}

fn Run.appeal_or_decide(edit self) {
  if @model.reductions.is_empty() { return }
  any_cut = @rng.below(@model.reductions.size)
  undecided = @model.reductions.find_where(each => each.appeal != "decided") else any_cut
  at = if @rng.below(2) == 0 { undecided } else { any_cut }
  cut = @model.reductions[at]
  if cut.appeal == "not_made" {
    @model.reductions[at].appeal = "open"
    return expect_status(@case.appeal(cut.id), 200)
  }

  restored = if @rng.below(5) == 0 { 0 } else { @amount_near(cut.amount, 4) }
  reply = @case.decide(@assessor, cut.id, restored)
  if cut.appeal == "decided" or restored > cut.amount { return expect_status(reply, 409) }
  expect_status(reply, 200)
  @model.reductions[at] = Reduction { ..cut, appeal: "decided", restored }
  @model.recalculate("appeal_decided")
}

// Whatever its past, a case can give up its reference exactly when it earns nothing. The model has
// no reference, so comparing with it shows that nothing else changes.
fn Run.change_reference(self, reference: Str) {
  reply = change_reference(@case.id, reference)
  if (@model.claims.last()?.total else 0) > 0 {
    expect reply.status() == 409 and reply.text_at("code") == "case_earns"
  } else {
    expect_status(reply, 200)
  }

  expect (admin().get(@case.path).text_at("reference") == reference) == (reply.status() == 200)
}

fn Run.step(edit self) {
  match @rng.below(34) {
    0 => @approve()
    1..=2 => @amend()
    3..=5 => @pay()
    6 => @delete_payment()
    7..=8 => @reverse_payment()
    9..=14 => @record()
    15 => @delete_line()
    16..=18 => @submit()
    19..=22 => @cut()
    23..=26 => @correct()
    else => @appeal_or_decide()
  }
}

// Nothing of another case's can be changed through this one's path.
fn Run.reach_for(self, other: Model) {
  path = @case.path
  for grant in other.grants {
    expect_status(admin().patch("{path}/approvals/{grant.id}", `{"amount":1}`), 404)
    expect_status(admin().delete("{path}/approvals/{grant.id}"), 404)
  }

  for entry in other.entries {
    expect_status(@case.cut(@assessor, entry.id, 0.01), 404)
    expect_status(admin().delete("{path}/lines/{entry.id}"), 404)
    expect_status(@case.correct_time(entry.id, 0), 404)
  }

  for payment in other.payments {
    expect_status(admin().delete("{path}/interim-payments/{payment.id}"), 404)
    expect_status(@case.reverse(admin(), payment.id), 404)
  }

  for cut in other.reductions {
    expect_status(@case.appeal(cut.id), 404)
    expect_status(@case.decide(@assessor, cut.id, 0), 404)
  }
}

// ## Remittances

data Remittance is Json { id: Int, reference: Text, amount: Money, reversal_reason: Text? = none }

// The funder's history, which spans all of the cases.
type Funder { rng: random.Rng, sent: List<Remittance> = [] }

// A `claim` item often brings what the case holds to one of its claims' totals, or a penny off.
fn Run.new_items(edit self) -> List<TestItem> {
  var items = List<TestItem>()
  if @rng.below(4) == 0 { items.push(@case.advanced(@amount(3))) }
  if @rng.below(2) == 0 {
    held = @model.unreversed().sum(each => each.amount) + @model.receipts.sum(each => each.amount)
    target = @rng.choice(@model.claims)?.total else 0
    gap = target - held - items.sum(item => item.amount) + Money.units(@rng.below(3) - 1)
    items.push(@case.paid(if gap == 0 { @amount(3) } else { gap }))
  }

  items
}

fn Run.refuses(self, reference: Str, item: TestItem) -> Bool {
  if item.case_id != @case.id { return false }
  (item.kind == "claim" and @model.claims.is_empty()) or @model.counts(reference)
}

// Its reference may be another remittance's, or that of a payment that was entered by hand.
fn Funder.record(edit self, edit runs: List<Run>) {
  var items = List<TestItem>()
  for edit run in runs { items.append(run.new_items()) }
  @rng.shuffle(edit items)
  reference = "R{@rng.below(40)}"
  reply = remit(reference, items)
  if items.is_empty() { return expect_status(reply, 400) }
  is_taken = @sent.any(other => other.reference == reference and other.reversal_reason is none)
  if is_taken or runs.any(run => items.any(item => run.refuses(reference, item))) {
    return expect_status(reply, 409)
  }

  id = reply.int_at("id")
  @sent.push(Remittance { id, reference, amount: items.sum(item => item.amount) })
  for edit run in runs {
    for item in items {
      if item.case_id == run.case.id { run.receive(id, reference, item) }
    }
  }
}

fn Run.receive(edit self, remittance_id: Int, reference: Str, item: TestItem) {
  amount = item.amount
  if item.kind == "claim" {
    return @model.receipts.push(Receipt { remittance_id, reference, amount })
  }

  id = admin().get("{@case.path}/interim-payments").int_at("items.{@model.payments.size}.id")
  @model.payments.push(Payment { id, reference, amount, remittance_id })
}

// The last one is the likeliest to have payments that are still waiting.
fn Funder.reverse(edit self, edit runs: List<Run>) {
  if @sent.is_empty() { return }
  at = if @rng.below(2) == 0 { @sent.size - 1 } else { @rng.below(@sent.size) }
  (id, reason) = (@sent[at].id, "Mistake {@rng.below(100)}")
  reply = undo_remittance(id, reason)
  if @sent[at].reversal_reason is not none { return expect_status(reply, 409) }
  expect_status(reply, 200)
  @sent[at].reversal_reason = reason
  for edit run in runs { run.model.undo_remittance(id, reason) }
}

fn Funder.step(edit self, edit runs: List<Run>) {
  match @rng.below(8) {
    0..=1 => @record(edit runs)
    2 => @reverse(edit runs)
    else => return
  }

  for run in runs { run.compare() }
}

// ## Comparing

fn list<T: Json + Owned>(path: Str) -> List<T> {
  json.decode<List<T>>(admin().get(path).json_at("items"))
}

data Usage is Json { id: Int, used: Money, remaining: Money }

fn usages(model: Model) -> List<Usage> {
  model.grants.map(grant => {
    used = model.used(grant, model.entries)
    Usage { id: grant.id, used, remaining: grant.amount - used }
  })
}

fn Run.compare(self) {
  (model, path) = (@model, @case.path)
  (claims, payments) = (list<Claim>("{path}/claims"), list<Payment>("{path}/interim-payments"))
  expect claims == model.claims.reversed() and payments == model.payments
  expect json.decode<Claim>(admin().get("{path}/estimate").body) == model.estimate(model.entries)
  expect list<Entry>("{path}/lines") == model.entries
  expect list<Reduction>("{path}/cuts") == model.reductions
  expect list<Usage>("{path}/approvals") == usages(model)

  // Whatever the model says, the office has been paid or is due just what the case has earned.
  kept = payments.filter(each => each.deducted_in is not none and each.reversed_in is none)
  expect claims.sum(each => each.due) + kept.sum(each => each.amount)
    == (claims.first()?.total else 0)
}

data Unbilled is Json {
  case_id: Int,
  lines: Int,
  oldest: Text?,
  time: Money,
  expenses: Money,
  unapproved: Money,
  interim_waiting: Money,
}

fn Run.unbilled(self) -> Unbilled {
  entries = @model.unbilled()
  Unbilled {
    case_id: @case.id,
    lines: entries.size,
    oldest: entries.map(entry => entry.worked_on).min(),
    time: entries.filter(entry => entry.kind == "time").sum(entry => entry.value),
    expenses: entries.filter(entry => entry.kind == "expense").sum(entry => entry.value),
    unapproved: entries.filter(entry => not @model.is_approved(entry)).sum(entry => entry.value),
    interim_waiting: @model.waiting(),
  }
}

data NearlyUsed is Json { approval_id: Int, case_id: Int, used: Money, remaining: Money }

// At least four fifths used.
fn Run.nearly_used(self) -> List<NearlyUsed> {
  usages(@model)
    .filter(usage => usage.used >= usage.remaining * 4)
    .map((Usage { id, used, remaining }) => NearlyUsed {
      approval_id: id,
      case_id: @case.id,
      used,
      remaining,
    })
}

data OpenAppeal is Json { cut_id: Int, case_id: Int, amount: Money }

fn Run.open_appeals(self) -> List<OpenAppeal> {
  @model.reductions
    .filter(cut => cut.appeal == "open")
    .map(cut => OpenAppeal { cut_id: cut.id, case_id: @case.id, amount: cut.amount })
}

data Unfunded is Json { case_id: Int, no_approval: Money, over_amount: Money }

fn Run.unfunded(self) -> Unfunded {
  billed = @model.billed()
  uncovered = billed.filter(entry => not @model.is_approved(entry))
  Unfunded {
    case_id: @case.id,
    no_approval: uncovered.sum(entry => @model.worth(entry)),
    over_amount: @model.grants.sum(grant => max(@model.used(grant, billed) - grant.amount, 0)),
  }
}

// Each penny that's billed and left uncut is either allowed by the latest claim or in the report.
fn Run.account_for_billed_work(self, report: [Unfunded]) {
  latest = @model.claims.last() else return
  allowed = latest.allowed_time + latest.stages.sum(stage => stage.expenses)
  rows = report.filter(row => row.case_id == @case.id)
  expect @model.billed().sum(entry => @model.worth(entry))
    == allowed + rows.sum(row => row.no_approval + row.over_amount)
}

fn compare_reports(runs: [Run]) {
  unfunded = list<Unfunded>("/reports/unfunded-work")
  for run in runs { run.account_for_billed_work(unfunded) }
  expect unfunded
    == runs.map(run => run.unfunded()).filter(row => row.no_approval > 0 or row.over_amount > 0)
  expect list<Unbilled>("/reports/unbilled-work")
    == runs.map(run => run.unbilled()).filter(row => row.lines > 0 or row.interim_waiting > 0)
  expect list<NearlyUsed>("/reports/approvals-nearly-used?ends_from=2027-01-01")
    == runs.flat_map(run => run.nearly_used()).sorted_by(row => row.approval_id)
  expect list<OpenAppeal>("/reports/open-appeals").sorted_by(row => row.cut_id)
    == runs.flat_map(run => run.open_appeals()).sorted_by(row => row.cut_id)
}

data Made is Json { made_at: Text }
data Totals is Json { owed_to_office: Money, owed_to_funder: Money }

fn compare_balances(runs: [Run], remittances: [Remittance]) {
  balances = runs.map(run => {
    times = list<Made>("{run.case.path}/claims").reversed().map(made => made.made_at)
    balance = run.model.balance(times)
    expect json.decode<Balance>(admin().get("{run.case.path}/balance").body) == balance
    balance
  })

  expect list<Balance>("/reports/outstanding") == balances.filter(each => each.outstanding != 0)
  expect list<Remittance>("/remittances") == remittances.reversed()
  totals = json.decode<Totals>(admin().get("/reports/outstanding-totals").body)
  expect totals.owed_to_office == balances.sum(each => max(each.outstanding, 0))

  // Each penny counts once.
  remitted = remittances.filter(each => each.reversal_reason is none).sum(each => each.amount)
  by_hand = runs.flat_map(run => run.model.unreversed()).filter(each => each.remittance_id is none)
  expect totals.owed_to_office - totals.owed_to_funder
    == balances.sum(each => each.earned) - remitted - by_hand.sum(each => each.amount)
}

test "the server agrees with a plain model" {
  set_time_limit(10m)
  seed = each(0..8)
  with_server(() => {
    for scheme in [housing, family] { add_scheme(scheme) }
    (worker, assessor) = (new_user("ann", "caseworker"), new_user("asa", "assessor"))
    schemes = [housing, family, housing]
    var runs = List.filled_by(3, i => Run(schemes[i], worker, assessor, 3 * seed + i))
    var funder = Funder { rng: random.new(u64(100 + seed)) }

    for turn in 0..138 {
      runs[turn % runs.size].change_reference("Turn {turn}")
      for i in 0..runs.size {
        if turn < 6 { runs[i].approve() } else { runs[i].step() }
        runs[i].compare()
      }

      // The waits give each of a case's claims a time of its own.
      wait(1s)
      funder.step(edit runs)
      wait(1s)
      compare_reports(runs)
      compare_balances(runs, funder.sent)
    }

    for i, run in runs { run.reach_for(runs[(i + 1) % runs.size].model) }
    for run in runs { run.compare() }

    // The history went far enough to be worth comparing.
    made = runs.flat_map(run => run.model.claims)
    expect Set.of(made.map(each => each.basis)).size == 2
    expect Set.of(made.map(each => each.reason)).size == 6
    payments = runs.flat_map(run => run.model.payments)
    expect payments.any(each => each.remittance_id is not none and each.reversed_in is not none)
  })
}
