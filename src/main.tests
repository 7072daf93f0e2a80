// Runs random histories of one case on the real server and on a plain model, and compares them
// after each step. The model is in whole pounds, and calls none of the server's code.
import json
import keys
import random
import server/scenarios { Reply, TestClient }
import ./rules/money { Money }
import ./scenes { TestCase, admin, new_case, new_user, with_server }

with scenarios
with Keys, keys.KeyChecks = scenes.test_keys()

// These are the figures in `scenes.scheme_json`. Stages are 0 and 1, and days are in February.
const threshold = 1500
const fixed_fees = [200, 300]

data Grant { id: Int, stage: Int, is_time: Bool, from: Int, to: Int, amount: Int }
data Entry { id: Int, stage: Int, is_time: Bool, day: Int, value: Int, is_billed: Bool = false }

data Reduction {
  id: Int,
  entry_id: Int,
  amount: Int,
  is_appealed: Bool = false,
  restored: Int? = none,
}

type Model {
  grants: List<Grant> = [],
  entries: List<Entry> = [],
  reductions: List<Reduction> = [],
  paid: Int = 0,
}

fn Grant.has(self, entry: Entry) -> Bool {
  (@stage, @is_time) == (entry.stage, entry.is_time) and @from <= entry.day <= @to
}

fn Model.worth(self, entry: Entry) -> Int {
  cuts = @reductions.filter(cut => cut.entry_id == entry.id)
  entry.value - cuts.sum(cut => cut.amount) + cuts.sum(cut => cut.restored else 0)
}

fn Model.used(self, grant: Grant, entries: [Entry]) -> Int {
  entries.filter(entry => grant.has(entry)).sum(entry => @worth(entry))
}

fn Model.earned(self, entries: [Entry]) -> Int {
  var time = [0, 0], expenses = 0
  for grant in @grants {
    allowed = min(@used(grant, entries), grant.amount)
    if grant.is_time { time[grant.stage] += allowed } else { expenses += allowed }
  }

  if time.sum() > threshold { return time.sum() + expenses }
  expenses + [0, 1].sum(stage => if time[stage] > 0 { fixed_fees[stage] } else { 0 })
}

fn Model.clashes(self, grant: Grant) -> Bool {
  for day in grant.from..=grant.to {
    entry = Entry { id: 0, stage: grant.stage, is_time: grant.is_time, day, value: 0 }
    if @grants.any(other => other.id != grant.id and other.has(entry)) { return true }
  }

  false
}

// ## Steps

type Run { case: TestCase, assessor: TestClient, rng: random.Rng, model: Model = Model {} }

fn date(day: Int) -> Text { "2027-02-{day.zero_pad(2)}" }

fn Run.stage_id(self, stage: Int) -> Int {
  if stage == 0 { @case.advice } else { @case.court }
}

// Round figures often land exactly on a limit.
fn Run.hundreds(edit self, most: Int) -> Int { 100 * (1 + @rng.below(most)) }

fn Run.new_grant(edit self) -> Grant {
  (stage, is_time, from) = (@rng.below(2), @rng.below(3) > 0, 1 + @rng.below(3))
  Grant { id: 0, stage, is_time, from, to: from + @rng.below(4), amount: @hundreds(25) }
}

fn Run.approve(edit self) {
  grant = @new_grant()
  kind = if grant.is_time { "time" } else { "expense" }
  reply = @case.approve(
    @stage_id(grant.stage),
    kind,
    Money(grant.amount),
    date(grant.from),
    date(grant.to),
  )
  if @model.clashes(grant) { return expect_status(reply, 409) }
  @model.grants.push(Grant { ..grant, id: reply.int_at("id") })
}

fn Run.amend(edit self) {
  if @model.grants.is_empty() { return }
  at = @rng.below(@model.grants.size)
  path = "{@case.path}/approvals/{@model.grants[at].id}"
  if @rng.below(4) == 0 {
    _ = @model.grants.remove(at)
    return expect_status(admin().delete(path), 204)
  }

  Grant { from, to, amount, .. } = @new_grant()
  grant = Grant { ..@model.grants[at], from, to, amount }
  body = json.object().text("starts_on", date(from)).text("ends_on", date(to)).int("amount", amount)
  reply = admin().patch(path, body.finish())
  if @model.clashes(grant) { return expect_status(reply, 409) }
  @model.grants[at] = grant
}

fn Run.record(edit self) {
  (stage, is_time, day) = (@rng.below(2), @rng.below(3) > 0, 2 + @rng.below(4))
  value = @hundreds(12)
  reply = if is_time {
    @case.work(@stage_id(stage), value, date(day))
  } else {
    @case.spend(@stage_id(stage), Money(value), date(day))
  }

  @model.entries.push(Entry { id: reply.int_at("id"), stage, is_time, day, value })
}

fn Run.pay(edit self) {
  amount = @hundreds(5)
  expect_status(@case.pay("R{@model.paid}", Money(amount)), 201)
  @model.paid += amount
}

fn Run.submit(edit self) {
  _ = @case.submit()
  for edit entry in @model.entries {
    if @model.grants.any(grant => grant.has(entry)) { entry.is_billed = true }
  }
}

fn Run.cut(edit self) {
  if @model.entries.is_empty() { return }
  entry = @model.entries[@rng.below(@model.entries.size)]
  amount = @hundreds(6)
  reply = @case.cut(@assessor, entry.id, Money(amount))
  if not entry.is_billed { return expect_status(reply, 404) }
  if amount > @model.worth(entry) { return expect_status(reply, 409) }
  @model.reductions.push(Reduction { id: reply.int_at("id"), entry_id: entry.id, amount })
}

fn Run.appeal_or_decide(edit self) {
  if @model.reductions.is_empty() { return }
  (at, restored) = (@rng.below(@model.reductions.size), 100 * @rng.below(5))
  edit cut = @model.reductions[at]
  if not cut.is_appealed {
    cut.is_appealed = true
    return expect_status(@case.appeal(cut.id), 200)
  }

  reply = @case.decide(@assessor, cut.id, Money(restored))
  if cut.restored is not none or restored > cut.amount { return expect_status(reply, 409) }
  cut.restored = restored
}

// ## Comparing

fn expect_status(reply: Reply, status: Int) { expect reply.status() == status }

fn Run.column(self, path: Str, field: Str) -> List<Money> {
  reply = @case.worker.get(path)
  List.filled_by(reply.int_at("items.size"), i => {
    Money.read(reply.json_at("items.{i}.{field}")) else panic("{field} is a number")
  })
}

fn Run.compare(self) {
  model = @model
  (billed, unbilled) = (
    model.entries.filter(entry => entry.is_billed),
    model.entries.filter(entry => not entry.is_billed),
  )
  estimate = @case.worker.get("{@case.path}/estimate")
  expect estimate.json_at("total") == "{model.earned(model.entries)}.00"

  // However the case got here, the office ends up with just what its billed work earns.
  dues = @column("{@case.path}/claims", "due").sum()
  waiting = @column("/reports/unbilled-work", "interim_waiting").sum()
  expect dues + Money(model.paid) - waiting == Money(model.earned(billed))

  unapproved = unbilled.filter(entry => not model.grants.any(grant => grant.has(entry)))
  expect @column("/reports/unbilled-work", "unapproved").sum()
    == Money(unapproved.sum(entry => entry.value))

  used = model.grants.map(grant => (model.used(grant, model.entries), grant.amount))
  nearly = used.filter(((spent, amount)) => 5 * spent >= 4 * amount).map(each => Money(each.0))
  expect @column("/reports/approvals-nearly-used?ends_from=2027-01-01", "used") == nearly

  open = model.reductions.filter(cut => cut.is_appealed and cut.restored is none)
  expect @column("/reports/open-appeals", "amount").sum() == Money(open.sum(cut => cut.amount))
}

test "the server agrees with a plain model" {
  set_time_limit(5m)
  seed = each(0..8)
  with_server(() => {
    var run = Run {
      case: new_case("ann"),
      assessor: new_user("asa", "assessor"),
      rng: random.new(u64(seed)),
    }

    for _ in 0..5 { run.approve() }
    for _ in 0..60 {
      match run.rng.below(16) {
        0 => run.approve()
        1 => run.amend()
        2 => run.pay()
        3..=6 => run.record()
        7..=8 => run.submit()
        9..=11 => run.cut()
        else => run.appeal_or_decide()
      }

      run.compare()
    }
  })
}
