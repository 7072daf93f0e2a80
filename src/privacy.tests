// Each test plays a scene with and without some unbilled work. An assessor then calls every route,
// and has to get the same replies in both, down to each count, total and refusal.
import keys
import server/scenarios { Reply, TestClient }
import server/two_worlds
import ./rules/money { Money }
import ./scenes { TestCase, admin, new_user, remit, two_stage_case, undo_remittance, with_server }

with scenarios
with Keys, keys.KeyChecks = scenes.test_keys()

// Two billed lines that leave the case under its threshold, with one cut that's being appealed and
// one that isn't. They're lines 1 and 2, and cuts 1 and 2.
fn assessed_case(assessor: TestClient) -> TestCase {
  case = two_stage_case("ann", approved: 2000)
  _ = (case.work(case.advice, 1400), case.spend(case.advice, 100), case.pay("R1", 150))
  _ = (case.submit(), case.cut(assessor, 1, 50), case.cut(assessor, 2, 10))
  expect case.appeal(1).status() == 200
  case
}

// A full page would have a `next` if it counted hidden rows.
fn last_pages(case: TestCase) -> List<Text> {
  ["{case.path}/lines?limit=2", "/cases?limit=1", "/cases?reference=bo"]
}

// If it were billed, this would pass the threshold, use up approvals and open another stage.
fn record_a_lot(case: TestCase) -> Reply {
  _ = (
    case.work(case.court(), 30),
    case.spend(case.advice, 5000),
    case.work(case.advice, 9, "2025-12-31"),
  )
  case.work(case.advice, 1440)
}

test "an assessor can't tell that a claimed case has unbilled work" {
  set_time_limit(5m)
  two_worlds.run(with_server, worlds => {
    assessor = new_user("asa", "assessor")
    case = assessed_case(assessor)
    hidden = worlds.secretly(owner: case.worker, outsiders: [assessor], () => record_a_lot(case))

    // A refusal doesn't depend on whether the amount would fit the line.
    for amount in [1, 2000] { _ = case.cut(assessor, hidden.int_at("id"), Money(amount)) }
    _ = case.correct(assessor, hidden.int_at("id"), `{"minutes":1,"reason":"Typo"}`)

    expect remit("RA1", [case.paid(20), case.advanced(10)]).status() == 201

    // Each of these makes a claim, which the assessor can read.
    expect case.cut(assessor, 1, 1350).status() == 201
    expect case.decide(assessor, 1, 50).status() == 200
    expect admin().patch("{case.path}/approvals/2", `{"amount":50}`).status() == 200
    expect case.correct_expense(2, 40, cut: 10).status() == 200
    expect case.reverse(admin(), 1).status() == 201
    expect undo_remittance(1).status() == 200
    worlds.also_get(last_pages(case))
  })
}

test "an assessor can't tell that a claim left out work that no approval covers" {
  set_time_limit(5m)
  two_worlds.run(with_server, worlds => {
    assessor = new_user("asa", "assessor")
    case = assessed_case(assessor)
    _ = case.work(case.court(), 30)
    _ = worlds.secretly(owner: case.worker, outsiders: [assessor], () => {
      case.work(case.advice, 1440, "2025-12-31")
    })

    expect case.submit().status() == 201

    // Covering it doesn't bill it.
    expect case.approve(case.advice, "time", 2000, "2025-12-01", "2025-12-31").status() == 201
    expect case.decide(assessor, 1, 50).status() == 200
    worlds.also_get(["{case.path}/lines?limit=3"])
  })
}

test "an assessor can't tell that there's a case with no claim" {
  set_time_limit(5m)
  two_worlds.run(with_server, worlds => {
    assessor = new_user("asa", "assessor")
    case = assessed_case(assessor)
    hidden = worlds.secretly(owner: case.worker, outsiders: [assessor], () => {
      opened = case.worker.post("/cases", scenes.case_json("bo", 1))
      other = TestCase(opened.int_at("id"), case.worker, [case.advice, case.court()])
      _ = (other.approve(other.advice, "time", 900), other.pay("R1", 40), record_a_lot(other))
      opened
    })

    path = "/cases/{hidden.int_at("id")}"
    for part in ["", "/lines", "/approvals", "/interim-payments", "/claims", "/cuts", "/estimate"] {
      _ = assessor.get("{path}{part}")
    }

    unclaimed = TestCase { ..case, path }
    _ = (unclaimed.cut(assessor, 3, 1), unclaimed.decide(assessor, 1, 50), assessor.delete(path))
    _ = scenes.change_reference(hidden.int_at("id"), "cy", assessor)
    worlds.also_get(last_pages(case))
  })
}
