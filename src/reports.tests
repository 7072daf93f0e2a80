import keys
import server/scenarios { wait }
import ./scenes { approved_case, new_case, new_user, with_server }

with scenarios
with Keys, keys.KeyChecks = scenes.test_keys()

test "a case is listed while it has unbilled work or a payment to deduct" {
  with_server(() => {
    (case, other) = (approved_case("ann"), approved_case("bo"))
    path = "/reports/unbilled-work"
    expect case.worker.get(path).int_at("items.size") == 0
    _ = case.work(case.advice, 100)
    _ = case.spend(case.court, 20.50)
    outside = case.work(case.advice, 7, "2027-01-31").int_at("id")
    _ = other.pay("R1", 40)

    first = case.worker.get("{path}?limit=1")
    expect first.json_at("items.0")
      == `{"case_id":1,"reference":"ann","lines":3,`
        + `"oldest":"2027-01-31","time":107.00,"expenses":20.50,"unapproved":7.00,"interim_waiting":0.00}`
    second = case.worker.get("{path}?after={first.text_at("next")}")
    expect second.json_at("items.0.interim_waiting") == "40.00"

    for each in [case, other] { _ = each.submit() }
    expect case.worker.get(path).json_at("items.0.time") == "7.00"
    _ = case.worker.delete("{case.path}/lines/{outside}")
    expect case.worker.get(path).int_at("items.size") == 0
    expect new_user("asa", "assessor").get(path).status() == 403
  })
}

test "appeals are listed from when they're made until they're decided, oldest first" {
  with_server(() => {
    (case, assessor) = (approved_case("ann"), new_user("asa", "assessor"))
    path = "/reports/open-appeals"
    line_id = case.work(case.advice, 100).int_at("id")
    _ = case.submit()
    first = case.cut(assessor, line_id, 10).int_at("id")
    second = case.cut(assessor, line_id, 20).int_at("id")
    expect case.worker.get(path).int_at("items.size") == 0

    _ = case.appeal(second)
    wait(1s)
    _ = case.appeal(first)
    expect assessor.get(path).int_at("items.0.cut_id") == second
    _ = case.decide(assessor, second, 0)
    listed = case.worker.get(path)
    expect listed.int_at("items.size") == 1 and listed.int_at("items.0.cut_id") == first
  })
}

test "an approval is nearly used at 80 percent, until it ends" {
  with_server(() => {
    case = new_case("ann")
    path = "/reports/approvals-nearly-used"
    _ = case.approve(case.advice, "expense", 100, "2027-02-01", "2027-03-01")
    _ = case.approve(case.court, "expense", 100, "2027-02-01", "2027-02-28")
    _ = case.spend(case.advice, 79.99)
    _ = case.spend(case.court, 130)
    expect case.worker.get(path).int_at("items.size") == 0
    expect case.worker.get("{path}?percent=79").int_at("items.size") == 1
    expect case.worker.get("{path}?ends_from=2027-02-28").json_at("items.0.remaining") == "-30.00"

    _ = case.spend(case.advice, 0.01)
    expect case.worker.get(path).json_at("items.0.remaining") == "20.00"
    expect case.worker.get("{path}?percent=101").status() == 400
  })
}
