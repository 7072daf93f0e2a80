// A manager reverses a payment that was deducted by mistake, and a new claim gives it back.
import keys
import tasks
import server/scenarios { Reply, becomes_true }
import server/test_db
import ./releases { case_row, claim_rows, payment_row, with_stored_rows }
import ./scenes { admin, new_user, one_stage_case, with_server }

with scenarios
with Keys, keys.KeyChecks = scenes.test_keys()

fn figures(made: Reply) -> List<Text> {
  names = ["number", "total", "previous_total", "interim_deducted", "interim_reversed", "due"]
  names.map(name => made.json_at(name))
}

test "a payment that was entered wrongly is reversed, and entered again" {
  with_server(() => {
    case = one_stage_case(time: 800)
    _ = case.work(case.advice, 60)
    payments = "{case.path}/interim-payments"
    id = case.pay("R1", 1000).int_at("id")
    first = case.submit()
    expect first.json_at("total") == "200.00" and first.json_at("due") == "-800.00"

    second = case.reverse(admin(), id, "It was 100")
    expect second.status() == 201 and second.text_at("reason") == "payment_reversed"
    expect figures(second) == ["2", "200.00", "200.00", "0.00", "1000.00", "1000.00"]
    listed = case.worker.get(payments)
    expect listed.int_at("items.0.deducted_in") == 1 and listed.int_at("items.0.reversed_in") == 2
    expect listed.text_at("items.0.reversal_reason") == "It was 100"

    again = case.reverse(admin(), id)
    expect again.status() == 409 and again.text_at("code") == "already_reversed"
    expect admin().delete("{payments}/{id}").status() == 409

    entered = case.pay("R1", 100)
    expect entered.status() == 201 and case.pay("r1", 100).status() == 409
    expect entered.json_at("reversed_in") == "null" and entered.json_at("reversal_reason") == "null"
    third = case.submit()
    expect figures(third) == ["3", "200.00", "200.00", "100.00", "0.00", "-100.00"]
    expect case.worker.get("{case.path}/claims").json_at("items")
      == "[{third.body},{second.body},{first.body}]"
  })
}

test "a manager's reversal deducts the waiting payments, and bills no new lines" {
  with_server(() => {
    case = one_stage_case(time: 800)
    _ = case.work(case.advice, 60)
    deducted = case.pay("R1", 150).int_at("id")
    expect case.submit().json_at("due") == "50.00"
    waiting = case.pay("R2", 30).int_at("id")
    _ = case.work(case.advice, 600)

    early = case.reverse(admin(), waiting)
    expect early.status() == 409 and early.text_at("code") == "not_deducted"
    for client in [case.worker, new_user("asa", "assessor")] {
      expect case.reverse(client, deducted).status() == 403
    }

    manager = new_user("max", "manager")
    for reason in ["", " ", "x".repeat(4001)] {
      expect case.reverse(manager, deducted, reason).status() == 400
    }

    second = case.reverse(manager, deducted)
    expect second.text_at("basis") == "fixed_fee"
    expect figures(second) == ["2", "200.00", "200.00", "30.00", "150.00", "120.00"]
    expect case.worker.get("/reports/unbilled-work").json_at("items.0.time") == "600.00"

    third = case.submit()
    expect third.text_at("basis") == "hourly"
    expect figures(third) == ["3", "660.00", "200.00", "0.00", "0.00", "460.00"]
  })
}

test "a payment that an earlier release deducted can be reversed, and its claim stays as it was" {
  rows = [
    case_row("H/1"),
    claim_rows("fixed_fee", allowed_time: 0, total: 0, interim_deducted: 1000),
    payment_row("R1", amount: 1000, deducted_in: 1),
  ]

  with_stored_rows(:before_reading_hashes, rows, () => {
    first = admin().get("/cases/1/claims")
    expect first.json_at("items.0.interim_reversed") == "0.00"
    second = admin().post("/cases/1/interim-payments/1/reversal", `{"reason":"Typo"}`)
    expect figures(second) == ["2", "0.00", "0.00", "0.00", "1000.00", "1000.00"]
    expect admin().get("/cases/1/claims").json_at("items.1") == first.json_at("items.0")
  })
}

test "a payment is given back once, whatever else happens to its case at the same time" {
  with_server(() => {
    case = one_stage_case(time: 800)
    _ = case.work(case.advice, 60)
    ids = [case.pay("R1", 1000).int_at("id"), case.pay("R2", 70).int_at("id")]
    _ = (case.submit(), case.work(case.advice, 600), case.pay("R3", 5))

    statuses = tasks.map_index(5, i => {
      if i < 4 { case.reverse(admin(), ids[i % 2]).status() } else { case.submit().status() }
    })

    expect statuses.sorted() == [201, 201, 201, 409, 409]
    expect test_db.rows("select sum(interim_reversed), sum(due) from fee_claim")
      == [[some("1070.00"), some("655.00")]]
  })
}

test "a reversal and its claim are saved together and once, whatever fails" {
  set_time_limit(5m)
  with_server(() => {
    case = one_stage_case(time: 800)
    _ = case.work(case.advice, 60)
    manager = admin().with_header("idempotency-key", "k")
    id = case.pay("R1", 1000).int_at("id")
    _ = (case.submit(), case.pay("R2", 30))

    _ = simulate(() => case.reverse(manager, id))
    expect becomes_true(5m, () => case.reverse(manager, id).end is :status(201))
    expect case.latest("number") == "2" and case.latest("due") == "970.00"
  })
}
