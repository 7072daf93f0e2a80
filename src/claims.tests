import keys
import tasks
import server/scenarios
import ./scenes { admin, approved_case, with_server }

with scenarios
with Keys, keys.KeyChecks = scenes.test_keys()

test "a fixed fee is taken back when later work passes the threshold" {
  with_server(() => {
    case = approved_case("ann")
    _ = case.work(case.advice, 1400)
    _ = case.spend(case.advice, 25.50)
    first = case.submit()
    expect first.text_at("basis") == "fixed_fee" and first.json_at("due") == "225.50"

    _ = case.work(case.court, 101)
    second = case.submit()
    expect second.text_at("basis") == "hourly" and second.json_at("total") == "1526.50"
    expect second.json_at("stages.0.fixed_fee") == "0.00"
    expect second.json_at("stages.0.hourly_fee") == "1400.00"
    expect second.json_at("due") == "1301.00"
    expect case.worker.get("{case.path}/claims").json_at("items") == "[{second.body},{first.body}]"
  })
}

test "work outside an approval stays unbilled, and a billed line can't be deleted" {
  with_server(() => {
    case = approved_case("ann")
    outside = case.work(case.advice, 1440, "2027-01-31").int_at("id")
    expect case.submit().text_at("code") == "nothing_to_claim"

    billed = case.work(case.advice, 100).int_at("id")
    expect case.submit().json_at("allowed_time") == "100.00"
    expect case.submit().text_at("code") == "nothing_to_claim"
    expect case.worker.delete("{case.path}/lines/{billed}").text_at("code") == "already_billed"
    expect case.worker.delete("{case.path}/lines/{outside}").status() == 204
  })
}

test "an interim payment is deducted by the next claim alone" {
  with_server(() => {
    case = approved_case("ann")
    id = case.pay("R1", 150).int_at("id")
    _ = case.work(case.advice, 60)
    expect case.submit().json_at("due") == "50.00"
    _ = case.work(case.court, 60)
    expect case.submit().json_at("due") == "300.00"
    expect admin().delete("{case.path}/interim-payments/{id}").text_at("code") == "already_deducted"

    // A payment that comes after the last of the work is still deducted.
    _ = case.pay("R2", 40)
    expect case.submit().json_at("due") == "-40.00"
    expect case.worker.get("{case.path}/interim-payments").int_at("items.1.deducted_in") == 3
  })
}

test "when a claim is submitted three times at once, the work is billed once" {
  with_server(() => {
    case = approved_case("ann")
    _ = case.pay("R1", 150)
    _ = case.work(case.advice, 60)
    expect tasks.map_index(3, _ => case.submit().status()).sorted() == [201, 409, 409]
    expect case.latest("due") == "50.00"
  })
}
