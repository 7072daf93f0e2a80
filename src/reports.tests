import keys
import server/scenarios { wait }
import ./scenes { TestCase, admin, new_user, one_stage_case, two_stage_case, with_server }

with scenarios
with Keys, keys.KeyChecks = scenes.test_keys()

test "a case is listed while it has unbilled work or a payment to deduct" {
  with_server(() => {
    (case, other) = (two_stage_case("ann", approved: 2000), two_stage_case("bo", approved: 2000))
    path = "/reports/unbilled-work"
    expect case.worker.get(path).int_at("items.size") == 0
    _ = case.work(case.advice, 100)
    _ = case.spend(case.court(), 20.50)
    outside = case.work(case.advice, 7, "2025-12-31").int_at("id")
    _ = other.pay("R1", 40)

    first = case.worker.get("{path}?limit=1")
    expect first.json_at("items.0")
      == `{"case_id":1,"reference":"ann","lines":3,`
        + `"oldest":"2025-12-31","time":107.00,"expenses":20.50,"unapproved":7.00,"interim_waiting":0.00}`
    second = case.worker.get("{path}?after={first.text_at("next")}")
    expect second.json_at("items.0.interim_waiting") == "40.00"

    for each in [case, other] { _ = each.submit() }
    expect case.worker.get(path).json_at("items.0.time") == "7.00"
    _ = case.worker.delete("{case.path}/lines/{outside}")
    expect case.worker.get(path).int_at("items.size") == 0
    expect new_user("asa", "assessor").get(path).status() == 403
  })
}

test "appeals are listed from when they're made until they're decided, oldest first" {
  with_server(() => {
    (case, assessor) = (two_stage_case("ann", approved: 2000), new_user("asa", "assessor"))
    path = "/reports/open-appeals"
    line_id = case.work(case.advice, 100).int_at("id")
    _ = case.submit()
    first = case.cut(assessor, line_id, 10).int_at("id")
    second = case.cut(assessor, line_id, 20).int_at("id")
    expect case.worker.get(path).int_at("items.size") == 0

    _ = case.appeal(second)
    wait(1s)
    _ = case.appeal(first)
    expect assessor.get(path).int_at("items.0.cut_id") == second
    _ = case.decide(assessor, second, 0)
    listed = case.worker.get(path)
    expect listed.int_at("items.size") == 1 and listed.int_at("items.0.cut_id") == first
  })
}

test "an approval is nearly used at 80 percent, until it ends" {
  with_server(() => {
    case = two_stage_case("ann")
    path = "/reports/approvals-nearly-used"
    _ = case.approve(case.advice, "expense", 100, to: "2027-03-01")
    _ = case.approve(case.court(), "expense", 100, to: "2027-02-28")
    _ = case.spend(case.advice, 79.99)
    _ = case.spend(case.court(), 130)
    expect case.worker.get(path).int_at("items.size") == 0
    expect case.worker.get("{path}?percent=79").int_at("items.size") == 1
    expect case.worker.get("{path}?ends_from=2027-02-28").json_at("items.0.remaining") == "-30.00"

    _ = case.spend(case.advice, 0.01)
    expect case.worker.get(path).json_at("items.0.remaining") == "20.00"
    expect case.worker.get("{path}?percent=101").status() == 400
  })
}

// ## Billed work that no approval allows

const unfunded_path: Str = "/reports/unfunded-work"

// The case's `no_approval` and `over_amount`, or nothing if it isn't listed.
fn unfunded(case: TestCase) -> List<Text> {
  report = case.worker.get(unfunded_path)
  if report.int_at("items.size") == 0 { return [] }
  [report.json_at("items.0.no_approval"), report.json_at("items.0.over_amount")]
}

test "billed work over an ended approval's amount is listed until it's cut or approved" {
  with_server(() => {
    case = one_stage_case()
    approval_id = case.approve(case.advice, "time", 300).int_at("id")
    line_id = case.work(case.advice, 700).int_at("id")
    expect unfunded(case) == []
    _ = case.submit()
    expect case.worker.get(unfunded_path).json_at("items")
      == `[{"case_id":1,"reference":"H/1","no_approval":0.00,"over_amount":400.00}]`

    _ = case.cut(new_user("asa", "assessor"), line_id, 150)
    expect unfunded(case) == ["0.00", "250.00"]
    _ = admin().patch("{case.path}/approvals/{approval_id}", `{"amount":550}`)
    expect unfunded(case) == []
  })
}

test "billed work whose approval is withdrawn is listed less its cuts, for the office alone" {
  with_server(() => {
    (case, assessor) = (one_stage_case(), new_user("asa", "assessor"))
    approval_id = case.approve(case.advice, "time", 800).int_at("id")
    _ = case.approve(case.advice, "expense", 100)
    line_id = case.work(case.advice, 120).int_at("id")
    _ = case.spend(case.advice, 130)
    expect case.submit().json_at("total") == "300.00"

    _ = case.cut(assessor, line_id, 20)
    _ = admin().delete("{case.path}/approvals/{approval_id}")
    expect unfunded(case) == ["100.00", "30.00"]
    expect assessor.get(unfunded_path).status() == 403
  })
}

test "room under one approval doesn't offset the work that's over another" {
  with_server(() => {
    case = one_stage_case()
    _ = case.approve(case.advice, "time", 100, "2026-01-01", "2026-06-30")
    _ = case.approve(case.advice, "time", 500, "2026-07-01", "2026-12-31")
    _ = (case.work(case.advice, 160), case.work(case.advice, 60, "2026-08-04"))
    _ = case.submit()
    expect unfunded(case) == ["0.00", "60.00"]
  })
}

test "unfunded work is paged in order of case, and leaves out work that's been cut to nothing" {
  with_server(() => {
    assessor = new_user("asa", "assessor")
    cases = ["ann", "bo", "cy"].map(name => two_stage_case(name, approved: 2000))
    for case in cases.reversed() { _ = (case.spend(case.advice, 2001), case.submit()) }
    _ = cases[1].cut(assessor, 2, 2001)
    expect admin().delete("{cases[1].path}/approvals/6").status() == 204

    first = admin().get("{unfunded_path}?limit=1")
    expect first.text_at("items.0.reference") == "ann"
    rest = admin().get("{unfunded_path}?after={first.text_at("next")}")
    expect rest.int_at("items.size") == 1 and rest.text_at("items.0.reference") == "cy"
  })
}
