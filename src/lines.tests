import keys
import server/scenarios
import ./rules/money { Money }
import ./scenes { two_stage_case, with_server }

with scenarios
with Keys, keys.KeyChecks = scenes.test_keys()

test "a line is valued, and matched to the approval for its stage, kind and day" {
  with_server(() => {
    case = two_stage_case("ann")
    id = case.approve(case.advice, "time", 900).int_at("id")
    matched = case.work(case.advice, 90, "2026-12-31")
    expect matched.json_at("value") == "90.00" and matched.int_at("approval_id") == id
    expect matched.int_at("recorded_by") == 2
    expect case.work(case.advice, 90, "2027-01-01").json_at("approval_id") == "null"
    expect case.work(case.court(), 90).json_at("approval_id") == "null"
    expect case.spend(case.advice, 12.50).json_at("approval_id") == "null"

    late = case.approve(case.advice, "expense", 100).int_at("id")
    expect case.worker.get("{case.path}/lines").int_at("items.3.approval_id") == late
  })
}

test "an approval shows how much of it is used" {
  with_server(() => {
    case = two_stage_case("ann")
    _ = case.approve(case.advice, "time", 100)
    _ = case.work(case.advice, 70)
    expect case.worker.get("{case.path}/approvals").json_at("items.0.remaining") == "30.00"
    _ = case.work(case.advice, 70)
    listed = case.worker.get("{case.path}/approvals")
    expect listed.json_at("items.0.used") == "140.00"
    expect listed.json_at("items.0.remaining") == "-40.00"
  })
}

test "impossible work is refused" {
  with_server(() => {
    (case, other) = (two_stage_case("ann"), two_stage_case("bo"))
    for minutes in [-1, 0, 1441] { expect case.work(case.advice, minutes).status() == 400 }
    for amount in [-1, 0, 100_000_001] {
      expect case.spend(case.advice, Money(amount)).status() == 400
    }

    expect case.work(case.advice, 60, "2027-03-02").text_at("code") == "future_work"
    expect case.work(other.advice, 60).text_at("code") == "unknown_stage"
    expect case.spend(other.advice, 60).text_at("code") == "unknown_stage"
    expect case.worker.get("{case.path}/lines").int_at("items.size") == 0
  })
}

test "a line is only deleted through its own case" {
  with_server(() => {
    (case, other) = (two_stage_case("ann"), two_stage_case("bo"))
    id = case.work(case.advice, 60).int_at("id")
    expect case.worker.delete("{other.path}/lines/{id}").status() == 404
    expect case.worker.delete("{case.path}/lines/{id}").status() == 204
    expect case.worker.get("{case.path}/lines").int_at("items.size") == 0
  })
}

test "a retry doesn't record time twice, even if a reply is lost" {
  with_server(() => {
    var case = two_stage_case("ann")
    case.worker = case.worker.with_header("idempotency-key", "k")
    _ = simulate(only: [:lost_reply], () => case.work(case.advice, 60))
    expect case.work(case.advice, 60).status() == 201
    expect case.worker.get("{case.path}/lines").int_at("items.size") == 1
  })
}

test "a retry doesn't show or record again a line that has been deleted" {
  with_server(() => {
    var case = two_stage_case("ann")
    case.worker = case.worker.with_header("idempotency-key", "k")
    id = case.work(case.advice, 60).int_at("id")
    expect scenes.admin().delete("{case.path}/lines/{id}").status() == 204
    expect case.work(case.advice, 60).status() == 409
    expect case.worker.get("{case.path}/lines").int_at("items.size") == 0
  })
}
