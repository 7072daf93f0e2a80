import keys
import tasks
import server/scenarios { becomes_true }
import ./scenes { admin, new_user, two_stage_case, with_server }

with scenarios
with Keys, keys.KeyChecks = scenes.test_keys()

test "a cut that drops a case to the threshold puts it back on its fixed fee" {
  with_server(() => {
    (case, assessor) = (two_stage_case("ann", approved: 2000), new_user("asa", "assessor"))
    _ = case.work(case.advice, 1000)
    line_id = case.work(case.advice, 600).int_at("id")
    _ = case.submit()

    expect case.cut(assessor, line_id, 99.99).status() == 201
    expect case.latest("basis") == `"hourly"` and case.latest("due") == "-99.99"
    _ = case.cut(assessor, line_id, 0.01)
    expect case.latest("basis") == `"fixed_fee"` and case.latest("due") == "-1300.01"
    expect case.latest("reason") == `"line_cut"`
    expect case.worker.get("{case.path}/lines").json_at("items.1.cut") == "100.00"
    expect case.worker.get("{case.path}/cuts").int_at("items.size") == 2
  })
}

test "cuts that are made at once can't take more than a line is worth" {
  with_server(() => {
    (case, assessor) = (two_stage_case("ann", approved: 2000), new_user("asa", "assessor"))
    line_id = case.work(case.advice, 100).int_at("id")
    _ = case.submit()
    statuses = tasks.map_index(3, _ => case.cut(assessor, line_id, 50).status())
    expect statuses.sorted() == [201, 201, 409]
    expect case.latest("total") == "0.00"
  })
}

test "only an assessor cuts, and sees nothing that's unbilled" {
  with_server(() => {
    (case, assessor) = (two_stage_case("ann", approved: 2000), new_user("asa", "assessor"))
    billed = case.work(case.advice, 100).int_at("id")
    expect assessor.get("{case.path}/lines").status() == 404
    _ = case.submit()
    unbilled = case.work(case.advice, 30).int_at("id")

    for client in [case.worker, admin()] { expect case.cut(client, billed, 1).status() == 403 }
    expect case.cut(assessor, unbilled, 1).status() == 404
    expect assessor.get("{case.path}/lines").int_at("items.size") == 1
    expect assessor.get("{case.path}/approvals").json_at("items.0.used") == "100.00"
    expect assessor.get("{case.path}/estimate").status() == 403
  })
}

test "an appeal that's partly won can lift a case over the threshold again" {
  with_server(() => {
    (case, assessor) = (two_stage_case("ann", approved: 2000), new_user("asa", "assessor"))
    _ = case.work(case.advice, 1000)
    line_id = case.work(case.advice, 600).int_at("id")
    _ = case.submit()
    cut_id = case.cut(assessor, line_id, 200).int_at("id")
    expect case.decide(assessor, cut_id, 150).text_at("code") == "no_open_appeal"

    expect case.appeal(cut_id).text_at("appeal") == "open"
    expect case.latest("total") == "200.00"
    for client in [case.worker, admin()] { expect case.decide(client, cut_id, 150).status() == 403 }
    expect case.decide(assessor, cut_id, 150).text_at("appeal") == "decided"
    expect case.latest("reason") == `"appeal_decided"` and case.latest("due") == "1350.00"
  })
}

test "an appeal restores no more than its own cut, and is only heard once" {
  with_server(() => {
    (case, assessor) = (two_stage_case("ann", approved: 2000), new_user("asa", "assessor"))
    line_id = case.spend(case.advice, 100).int_at("id")
    _ = case.submit()
    first = case.cut(assessor, line_id, 30).int_at("id")
    second = case.cut(assessor, line_id, 50).int_at("id")
    for cut_id in [first, second] { _ = case.appeal(cut_id) }

    expect case.decide(assessor, first, 30.01).text_at("code") == "more_than_was_cut"
    statuses = tasks.map_index(2, _ => case.decide(assessor, first, 30).status())
    expect statuses.sorted() == [200, 409] and case.latest("total") == "50.00"

    // An appeal that fails changes nothing, so it makes no new claim.
    expect case.decide(assessor, second, 0).status() == 200 and case.latest("number") == "4"
    expect case.appeal(second).text_at("code") == "already_appealed"
  })
}

test "a cut and its recalculation are saved together and once, whatever fails" {
  set_time_limit(5m)
  with_server(() => {
    case = two_stage_case("ann", approved: 2000)
    assessor = new_user("asa", "assessor").with_header("idempotency-key", "k")
    line_id = case.work(case.advice, 1000).int_at("id")
    _ = case.work(case.advice, 600)
    _ = case.submit()
    _ = case.pay("R1", 150)

    _ = simulate(() => case.cut(assessor, line_id, 100))
    expect becomes_true(5m, () => case.cut(assessor, line_id, 100).end is :status(201))
    expect case.worker.get("{case.path}/cuts").int_at("items.size") == 1
    expect case.latest("number") == "2" and case.latest("due") == "-1550.00"
  })
}
