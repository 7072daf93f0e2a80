import keys
import tasks
import server/scenarios
import ./scenes { admin, two_stage_case, with_server }

with scenarios
with Keys, keys.KeyChecks = scenes.test_keys()

test "a manager records, amends and withdraws an approval" {
  with_server(() => {
    case = two_stage_case("ann")
    id = case.approve(case.advice, "time", 900).int_at("id")
    path = "{case.path}/approvals/{id}"
    expect case.worker.patch(path, `{"amount":5000}`).status() == 403
    expect admin().patch(path, `{"amount":1200.50}`).text_at("ends_on") == "2026-12-31"
    expect case.worker.get("{case.path}/approvals").json_at("items.0.amount") == "1200.50"
    expect admin().delete(case.path).status() == 409

    other = two_stage_case("bo")
    expect admin().patch("{other.path}/approvals/{id}", `{"amount":1}`).status() == 404
    expect admin().delete("{other.path}/approvals/{id}").status() == 404
    expect case.approve(other.advice, "time", 900).text_at("code") == "unknown_stage"

    expect admin().delete(path).status() == 204
    expect case.worker.get("{case.path}/approvals").int_at("items.size") == 0
  })
}

test "approvals for the same work can't share a day" {
  with_server(() => {
    case = two_stage_case("ann")
    id = case.approve(case.advice, "time", 900).int_at("id")
    expect case.approve(case.advice, "expense", 900).status() == 201
    expect case.approve(case.court(), "time", 900).status() == 201
    expect case.approve(case.advice, "time", 9, "2026-12-31", "2027-01-31").status() == 409
    expect case.approve(case.advice, "time", 9, "2027-01-01", "2027-01-31").status() == 201

    extended = admin().patch("{case.path}/approvals/{id}", `{"ends_on":"2027-01-01"}`)
    expect extended.text_at("code") == "overlapping_approval"
  })
}

test "an approval's dates have to make sense" {
  with_server(() => {
    case = two_stage_case("ann")
    expect case.approve(case.advice, "time", 9, "2027-02-02", "2027-02-01").status() == 400
    expect case.approve(case.advice, "time", 9, "0000-01-01", "2027-02-01").status() == 400
    expect case.approve(case.advice, "time", 9, "0001-01-01", "9999-12-31").status() == 201
    expect case.worker.get("{case.path}/approvals").text_at("items.0.starts_on") == "0001-01-01"
  })
}

test "of two overlapping approvals that are sent at once, only one is recorded" {
  with_server(() => {
    case = two_stage_case("ann")
    statuses = tasks.map_index(2, _ => case.approve(case.advice, "time", 900).status())
    expect statuses.sorted() == [201, 409]
  })
}
