// Runs random histories of one case on the real server and on the model in model.tests, and
// compares them after each step.
import json { Json }
import keys
import random
import server/scenarios { Reply, TestClient }
import ./model { Claim, Entry, Grant, Model, Payment, Reduction, Scheme, Stage }
import ./rules/money { Money }
import ./scenes { TestCase, admin, case_json, new_user, with_server }

with scenarios
with Keys, keys.KeyChecks = scenes.test_keys()

// At 60 an hour a minute is worth 1, so figures often land on a limit. The other rates need
// rounding, and half of the values at 52.50 end in half a penny.
const housing = Scheme {
  id: 1,
  threshold: 1500,
  stages: [
    Stage { id: 1, fixed_fee: 200, hourly_rate: 60 },
    Stage { id: 2, fixed_fee: 300.25, hourly_rate: 52.50 },
  ],
}

data NewStage is Json { name: Text = "Stage", fixed_fee: Money, hourly_rate: Money }

fn add_scheme(scheme: Scheme) {
  stages = scheme.stages.map(stage => NewStage {
    fixed_fee: stage.fixed_fee,
    hourly_rate: stage.hourly_rate,
  })

  body = json.object().text("name", "Scheme {scheme.id}").put("threshold", scheme.threshold)
  expect json.decode<Scheme>(admin().post("/schemes", body.put("stages", stages).finish()).body)
    == scheme
}

type Run { case: TestCase, model: Model, assessor: TestClient, rng: random.Rng }

// ## Drawing values

// Some hundreds, which may be out by a penny or by more.
fn Run.amount(edit self, most_hundreds: Int) -> Money {
  pence = [0, 0, 0, 1, -1, @rng.below(10_000)][@rng.below(6)]
  Money.units(10_000 * (1 + @rng.below(most_hundreds)) + pence)
}

// An amount that's often at a limit, or a penny to either side.
fn Run.amount_near(edit self, limit: Money, most_hundreds: Int) -> Money {
  if limit <= 0.01 or @rng.below(2) == 0 { return @amount(most_hundreds) }
  limit + Money.units(@rng.below(3) - 1)
}

fn Run.stage(edit self) -> Stage { @model.scheme.stages[@rng.below(@model.scheme.stages.size)] }

fn Run.kind(edit self) -> Text {
  if @rng.below(3) > 0 { "time" } else { "expense" }
}

fn date(day: Int) -> Text { "2027-02-{day.zero_pad(2)}" }

fn Run.new_grant(edit self) -> Grant {
  first = 1 + @rng.below(3)
  (from, to) = (date(first), date(first + @rng.below(4)))
  Grant { id: 0, stage_id: @stage().id, kind: @kind(), from, to, amount: @amount(25) }
}

// ## Steps

fn expect_status(reply: Reply, status: Int) { expect reply.status() == status }

fn Run.approve(edit self) {
  grant = @new_grant()
  reply = @case.approve(grant.stage_id, grant.kind, grant.amount, grant.from, grant.to)
  if @model.clashes(grant) { return expect_status(reply, 409) }
  @model.grants.push(Grant { ..grant, id: reply.int_at("id") })
  @model.recalculate("approval_changed")
}

fn Run.amend(edit self) {
  if @model.grants.is_empty() { return }
  at = @rng.below(@model.grants.size)
  path = "{@case.path}/approvals/{@model.grants[at].id}"
  if @rng.below(4) == 0 {
    expect_status(admin().delete(path), 204)
    _ = @model.grants.remove(at)
  } else {
    Grant { from, to, amount, .. } = @new_grant()
    grant = Grant { ..@model.grants[at], from, to, amount }
    body = json.object().text("starts_on", from).text("ends_on", to).put("amount", amount)
    reply = admin().patch(path, body.finish())
    if @model.clashes(grant) { return expect_status(reply, 409) }
    expect_status(reply, 200)
    @model.grants[at] = grant
  }

  @model.recalculate("approval_changed")
}

fn Run.record(edit self) {
  (stage, kind, worked_on) = (@stage(), @kind(), date(2 + @rng.below(4)))
  minutes = 100 * (1 + @rng.below(12)) + @rng.below(2) * @rng.below(60)
  value = if kind == "time" { stage.value_of(minutes) } else { @amount(12) }
  reply = if kind == "time" {
    @case.work(stage.id, minutes, worked_on)
  } else {
    @case.spend(stage.id, value, worked_on)
  }

  @model.entries.push(Entry { id: reply.int_at("id"), stage_id: stage.id, kind, worked_on, value })
}

fn Run.pay(edit self) {
  amount = @amount(5)
  reply = @case.pay("R{@model.payments.last()?.id else 0}", amount)
  @model.payments.push(Payment { id: reply.int_at("id"), amount })
}

fn Run.submit(edit self) {
  expect_status(@case.submit(), if @model.submit() { 201 } else { 409 })
}

// A cut often takes the whole line, or just what the case is over its threshold by.
fn Run.cut(edit self) {
  if @model.entries.is_empty() { return }
  entry = @model.entries[@rng.below(@model.entries.size)]
  excess = @model.estimate(@model.billed()).allowed_time - @model.scheme.threshold
  amount = @amount_near(if excess > 0 { excess } else { @model.worth(entry) }, 6)
  reply = @case.cut(@assessor, entry.id, amount)
  if entry.claim_number is none { return expect_status(reply, 404) }
  if amount > @model.worth(entry) { return expect_status(reply, 409) }
  @model.reductions.push(Reduction { id: reply.int_at("id"), line_id: entry.id, amount })
  @model.recalculate("line_cut")
}

fn Run.appeal_or_decide(edit self) {
  if @model.reductions.is_empty() { return }
  at = @rng.below(@model.reductions.size)
  cut = @model.reductions[at]
  if cut.appeal == "not_made" {
    @model.reductions[at].appeal = "open"
    return expect_status(@case.appeal(cut.id), 200)
  }

  restored = if @rng.below(5) == 0 { 0 } else { @amount_near(cut.amount, 4) }
  reply = @case.decide(@assessor, cut.id, restored)
  if cut.appeal == "decided" or restored > cut.amount { return expect_status(reply, 409) }
  expect_status(reply, 200)
  @model.reductions[at] = Reduction { ..cut, appeal: "decided", restored }
  @model.recalculate("appeal_decided")
}

// ## Comparing

fn Run.list<T: Json + Owned>(self, path: Str) -> List<T> {
  json.decode<List<T>>(@case.worker.get(path).json_at("items"))
}

data Usage is Json { used: Money, remaining: Money }
data Unbilled is Json { unapproved: Money, interim_waiting: Money }
data OpenAppeal is Json { cut_id: Int, amount: Money }

fn Run.compare(self) {
  (model, path) = (@model, @case.path)
  expect @list<Claim>("{path}/claims") == model.claims.reversed()
  expect json.decode<Claim>(@case.worker.get("{path}/estimate").body)
    == model.estimate(model.entries)
  expect @list<Entry>("{path}/lines") == model.entries
  expect @list<Payment>("{path}/interim-payments") == model.payments
  expect @list<Reduction>("{path}/cuts") == model.reductions

  usages = model.grants.map(grant => {
    used = model.used(grant, model.entries)
    Usage { used, remaining: grant.amount - used }
  })

  expect @list<Usage>("{path}/approvals") == usages
  expect @list<Usage>("/reports/approvals-nearly-used?ends_from=2027-01-01")
    == usages.filter(usage => usage.used >= usage.remaining * 4)

  unbilled = @list<Unbilled>("/reports/unbilled-work")
  expect unbilled.sum(row => row.interim_waiting) == model.waiting()
  expect unbilled.sum(row => row.unapproved)
    == model.unbilled().filter(entry => not model.is_approved(entry)).sum(entry => entry.value)

  open = model.reductions.filter(cut => cut.appeal == "open")
  expect @list<OpenAppeal>("/reports/open-appeals").sorted_by(row => row.cut_id)
    == open.map(cut => OpenAppeal { cut_id: cut.id, amount: cut.amount })
}

test "the server agrees with a plain model" {
  set_time_limit(5m)
  seed = each(0..8)
  with_server(() => {
    scheme = housing
    add_scheme(scheme)
    worker = new_user("ann", "caseworker")
    id = worker.post("/cases", case_json("H/1", scheme.id)).int_at("id")
    (advice, court) = (scheme.stages[0].id, scheme.stages[1].id)
    var run = Run {
      case: TestCase { id, path: "/cases/{id}", worker, advice, court },
      model: Model { scheme },
      assessor: new_user("asa", "assessor"),
      rng: random.new(u64(seed)),
    }

    for _ in 0..5 { run.approve() }
    for _ in 0..60 {
      match run.rng.below(16) {
        0 => run.approve()
        1 => run.amend()
        2 => run.pay()
        3..=6 => run.record()
        7..=8 => run.submit()
        9..=11 => run.cut()
        else => run.appeal_or_decide()
      }

      run.compare()
    }
  })
}
