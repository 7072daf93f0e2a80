import keys
import tasks
import server/scenarios
import ./scenes { admin, two_stage_case, with_server }

with scenarios
with Keys, keys.KeyChecks = scenes.test_keys()

test "a fixed fee is taken back when later work passes the threshold" {
  with_server(() => {
    case = two_stage_case("ann", approved: 2000)
    _ = case.work(case.advice, 1400)
    _ = case.spend(case.advice, 25.50)
    first = case.submit()
    expect first.text_at("basis") == "fixed_fee" and first.json_at("due") == "225.50"

    _ = case.work(case.court(), 101)
    second = case.submit()
    expect second.text_at("basis") == "hourly" and second.json_at("total") == "1526.50"
    expect second.json_at("stages.0.fixed_fee") == "0.00"
    expect second.json_at("stages.0.hourly_fee") == "1400.00"
    expect second.json_at("due") == "1301.00"
    expect case.worker.get("{case.path}/claims").json_at("items") == "[{second.body},{first.body}]"
  })
}

test "work outside an approval stays unbilled, and a billed line can't be deleted" {
  with_server(() => {
    case = two_stage_case("ann", approved: 2000)
    outside = case.work(case.advice, 1440, "2025-12-31").int_at("id")
    expect case.submit().text_at("code") == "nothing_to_claim"

    billed = case.work(case.advice, 100).int_at("id")
    expect case.submit().json_at("allowed_time") == "100.00"
    expect case.submit().text_at("code") == "nothing_to_claim"
    expect case.worker.delete("{case.path}/lines/{billed}").text_at("code") == "already_billed"
    expect case.worker.delete("{case.path}/lines/{outside}").status() == 204
  })
}

test "an interim payment is deducted by the next claim alone" {
  with_server(() => {
    case = two_stage_case("ann", approved: 2000)
    id = case.pay("R1", 150).int_at("id")
    _ = case.work(case.advice, 60)
    expect case.submit().json_at("due") == "50.00"
    _ = case.work(case.court(), 60)
    expect case.submit().json_at("due") == "300.00"
    expect admin().delete("{case.path}/interim-payments/{id}").text_at("code") == "already_deducted"

    // A payment that comes after the last of the work is still deducted.
    _ = case.pay("R2", 40)
    expect case.submit().json_at("due") == "-40.00"
    expect case.worker.get("{case.path}/interim-payments").int_at("items.1.deducted_in") == 3
  })
}

test "when a claim is submitted three times at once, the work is billed once" {
  with_server(() => {
    case = two_stage_case("ann", approved: 2000)
    _ = case.pay("R1", 150)
    _ = case.work(case.advice, 60)
    expect tasks.map_index(3, _ => case.submit().status()).sorted() == [201, 409, 409]
    expect case.latest("due") == "50.00"
  })
}

test "an estimate is the claim that would be made, and saves nothing" {
  with_server(() => {
    case = two_stage_case("ann", approved: 2000)
    _ = case.work(case.advice, 1400)
    _ = case.submit()
    _ = case.work(case.court(), 200)
    _ = case.pay("R1", 150)
    estimated = case.worker.get("{case.path}/estimate")
    expect estimated.json_at("due") == "1250.00" and case.latest("number") == "1"

    submitted = case.submit()
    for field in ["basis", "stages", "total", "previous_total", "interim_deducted", "due"] {
      expect estimated.json_at(field) == submitted.json_at(field)
    }
  })
}

test "a claim is recalculated when an approval changes" {
  with_server(() => {
    case = two_stage_case("ann")
    path = "{case.path}/approvals/{case.approve(case.advice, "time", 1000).int_at("id")}"
    _ = case.work(case.advice, 800, "2026-01-01")
    _ = case.work(case.advice, 800, "2026-01-02")
    expect case.submit().json_at("total") == "200.00"
    _ = case.work(case.advice, 5)  // No recalculation bills this.

    _ = admin().patch(path, `{"amount":2000}`)
    expect case.latest("reason") == `"approval_changed"` and case.latest("due") == "1400.00"
    _ = admin().patch(path, `{"amount":3000}`)
    expect case.latest("number") == "2"

    _ = admin().patch(path, `{"starts_on":"2026-01-02"}`)
    expect case.latest("due") == "-1400.00"
    _ = case.approve(case.advice, "time", 900, "2026-01-01", "2026-01-01")
    expect case.latest("due") == "1400.00"
    _ = admin().delete(path)
    expect case.latest("total") == "200.00"
  })
}
