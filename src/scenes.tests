// What the scenes share. Each runs the real server beside an empty database, on a simulated network
// and a clock that starts on 2027-03-01.
//
// Unless a test gives a day, an approval covers all of 2026, work is dated 2026-05-04, and a
// payment or a remittance 2026-06-01.
import json { Json }
import keys { FakeKeys }
import server/db { Schema }
import server/scenarios { Reply, TestClient, as_user }
import server/test_db
import ./database
import ./main
import ./rules/money { Money }

const admin_token: Str = "the admin's token for tests"
const work_day: Str = "2026-05-04"
const payment_day: Str = "2026-06-01"

// ## The server and its callers

// The test database accepts any client, so its password is empty.
pub fn test_keys() -> FakeKeys {
  FakeKeys.with_keys([("DATABASE_URL", "".bytes), ("ADMIN_TOKEN", admin_token.bytes)])
}

pub fn with_server(scene: fn()) { test_db.run(main.main, database.Migrations.steps, scene) }

pub fn with_token(name: Str, token: Str) -> TestClient {
  as_user(name).with_header("authorization", "Bearer {token}")
}

pub fn admin() -> TestClient { with_token("admin", admin_token) }

pub fn new_user(name: Str, role: Str) -> TestClient {
  body = json.object().text("name", name).text("role", role).finish()
  id = admin().post("/accounts", body).int_at("id")
  with_token(name, admin().post("/accounts/{id}/token", "").text_at("token"))
}

// A refusal's status and code, as in "409 no_claim".
pub fn refusal(reply: Reply) -> Text { "{reply.status()} {reply.text_at("code")}" }

// ## Schemes and cases

// Its threshold is 600, and its stage, Advice, has a fixed fee of 200. At 60 an hour, a minute is
// worth 1.
pub fn one_stage_scheme_json(hourly_rate: Int = 60) -> Text {
  stage = "\{\"name\":\"Advice\",\"fixed_fee\":200,\"hourly_rate\":{hourly_rate}}"
  "\{\"name\":\"Housing\",\"threshold\":600,\"stages\":[{stage}]}"
}

// Its threshold is 1,500. Advice has a fixed fee of 200 and Court one of 300, and both pay 60 an
// hour.
pub fn two_stage_scheme_json(name: Str) -> Text {
  stages = [
    `{"name":"Advice","fixed_fee":200,"hourly_rate":60}`,
    `{"name":"Court","fixed_fee":300,"hourly_rate":60}`,
  ]

  "\{\"name\":{json.quote(name)},\"threshold\":1500,\"stages\":[{stages.join(",")}]}"
}

pub fn case_json(reference: Str, scheme_id: Int) -> Text {
  json.object()
    .text("reference", reference)
    .text("client", "Jo")
    .int("scheme_id", scheme_id)
    .finish()
}

// A case and its caseworker, with the ids of its scheme's first stage and any second.
pub data TestCase { id: Int, path: Text, worker: TestClient, advice: Int, second_stage: Int? }

// Stands for the case that has this id, and sends no request.
pub fn TestCase.new(id: Int, worker: TestClient, stage_ids: [Int]) -> TestCase {
  TestCase { id, path: "/cases/{id}", worker, advice: stage_ids[0], second_stage: stage_ids.get(1) }
}

pub fn TestCase.court(self) -> Int { @second_stage else panic("this case's scheme has one stage") }

// Opens a case under the scheme in that reply, and approves these amounts in each of its stages.
fn open_under(
  scheme: Reply,
  reference: Str,
  worker: TestClient,
  time: Money?,
  expenses: Money?,
) -> TestCase {
  id = worker.post("/cases", case_json(reference, scheme.int_at("id"))).int_at("id")
  stage_ids = List.filled_by(scheme.int_at("stages.size"), i => scheme.int_at("stages.{i}.id"))
  case = TestCase(id, worker, stage_ids)
  for stage_id in stage_ids {
    if time is some(amount) {
      expect case.approve(stage_id, "time", amount).status() == 201
    }

    if expenses is some(amount) {
      expect case.approve(stage_id, "expense", amount).status() == 201
    }
  }

  case
}

// H/1, with an approval for each amount that's given.
pub fn one_stage_case(
  time: Money? = none,
  expenses: Money? = none,
  hourly_rate: Int = 60,
) -> TestCase {
  scheme = admin().post("/schemes", one_stage_scheme_json(hourly_rate))
  open_under(scheme, "H/1", new_user("ann", "caseworker"), time, expenses)
}

// H/1, H/2 and H/3, each with 800 approved for its time.
pub fn three_one_stage_cases() -> (TestCase, TestCase, TestCase) {
  scheme = admin().post("/schemes", one_stage_scheme_json())
  worker = new_user("ann", "caseworker")
  cases = List.filled_by(3, i => open_under(scheme, "H/{i + 1}", worker, time: 800, expenses: none))
  (cases[0], cases[1], cases[2])
}

// It has a scheme and a caseworker of its own, and all three have this name. An amount that's given
// is approved for each stage's time, and again for its expenses.
pub fn two_stage_case(name: Str, approved: Money? = none) -> TestCase {
  scheme = admin().post("/schemes", two_stage_scheme_json(name))
  open_under(scheme, name, new_user(name, "caseworker"), time: approved, expenses: approved)
}

pub fn change_reference(case_id: Int, reference: Str, client: TestClient = admin()) -> Reply {
  client.patch("/cases/{case_id}", json.object().text("reference", reference).finish())
}

// ## Approvals and work

pub fn TestCase.approve(
  self,
  stage_id: Int,
  kind: Str,
  amount: Money,
  from: Str = "2026-01-01",
  to: Str = "2026-12-31",
) -> Reply {
  scope = json.object().int("stage_id", stage_id).text("kind", kind)
  body = scope.text("starts_on", from).text("ends_on", to).put("amount", amount)
  admin().post("{@path}/approvals", body.finish())
}

fn line_json(stage_id: Int, day: Str) -> json.Writer {
  json.object().int("stage_id", stage_id).text("worked_on", day).text("description", "Letters")
}

pub fn TestCase.work(self, stage_id: Int, minutes: Int, day: Str = work_day) -> Reply {
  @worker.post("{@path}/time", line_json(stage_id, day).int("minutes", minutes).finish())
}

pub fn TestCase.spend(self, stage_id: Int, amount: Money, day: Str = work_day) -> Reply {
  @worker.post("{@path}/expenses", line_json(stage_id, day).put("amount", amount).finish())
}

// ## Claims and balances

pub fn TestCase.submit(self) -> Reply { @worker.post("{@path}/claims", "") }

// A field of the newest claim, as JSON.
pub fn TestCase.latest(self, field: Str) -> Text {
  @worker.get("{@path}/claims?limit=1").json_at("items.0.{field}")
}

// Records that much time on the first stage, and submits a claim.
pub fn TestCase.bill(self, minutes: Int) -> Reply {
  expect @work(@advice, minutes).status() == 201
  @submit()
}

pub fn TestCase.outstanding(self) -> Text { @worker.get("{@path}/balance").json_at("outstanding") }

// ## Corrections

pub fn TestCase.correct(self, client: TestClient, line_id: Int, body: Str) -> Reply {
  client.post("{@path}/lines/{line_id}/correction", body)
}

fn correction_json(reason: Str, cut: Money?) -> json.Writer {
  body = json.object().text("reason", reason)
  if cut is some(amount) { body.put("cut", amount) } else { body }
}

pub fn TestCase.correct_time(
  self,
  line_id: Int,
  minutes: Int,
  reason: Str = "Typo",
  cut: Money? = none,
) -> Reply {
  @correct(admin(), line_id, correction_json(reason, cut).int("minutes", minutes).finish())
}

pub fn TestCase.correct_expense(
  self,
  line_id: Int,
  amount: Money,
  reason: Str = "Typo",
  cut: Money? = none,
) -> Reply {
  @correct(admin(), line_id, correction_json(reason, cut).put("amount", amount).finish())
}

// ## Cuts and appeals

pub fn TestCase.cut(self, client: TestClient, line_id: Int, amount: Money) -> Reply {
  body = json.object().put("amount", amount).text("reason", "Too long")
  client.post("{@path}/lines/{line_id}/cuts", body.finish())
}

pub fn TestCase.appeal(self, cut_id: Int) -> Reply {
  @worker.post("{@path}/cuts/{cut_id}/appeal", `{"grounds":"It took that long"}`)
}

pub fn TestCase.decide(self, client: TestClient, cut_id: Int, restored: Money) -> Reply {
  client.post("{@path}/cuts/{cut_id}/decision", json.object().put("restored", restored).finish())
}

// ## Interim payments

pub fn TestCase.pay(self, reference: Str, amount: Money, day: Str = payment_day) -> Reply {
  body = json.object().text("reference", reference).text("paid_on", day)
  admin().post("{@path}/interim-payments", body.put("amount", amount).finish())
}

pub fn TestCase.reverse(self, client: TestClient, payment_id: Int, reason: Str = "Typo") -> Reply {
  body = json.object().text("reason", reason).finish()
  client.post("{@path}/interim-payments/{payment_id}/reversal", body)
}

// ## Remittances

pub data TestItem is Json { case_id: Int, kind: Text, amount: Money }

// A `claim` item.
pub fn TestCase.paid(self, amount: Money) -> TestItem {
  TestItem { case_id: @id, kind: "claim", amount }
}

// An `interim` item.
pub fn TestCase.advanced(self, amount: Money) -> TestItem {
  TestItem { case_id: @id, kind: "interim", amount }
}

// The amount is the items' sum, unless it's given.
pub fn remit(
  reference: Str,
  items: [TestItem],
  client: TestClient = admin(),
  amount: Money? = none,
  day: Str = payment_day,
) -> Reply {
  body = json.object().text("reference", reference).text("paid_on", day)
  total = amount else items.sum(item => item.amount)
  client.post("/remittances", body.put("amount", total).put("items", copy items).finish())
}

pub fn undo_remittance(id: Int, reason: Str = "Typo", client: TestClient = admin()) -> Reply {
  client.post("/remittances/{id}/reversal", json.object().text("reason", reason).finish())
}
