import keys
import tasks
import server/scenarios
import ./scenes { admin, new_case, with_server }

with scenarios
with Keys, keys.KeyChecks = scenes.test_keys()

test "a manager records a payment, and deletes one that was a mistake" {
  with_server(() => {
    case = new_case("ann")
    path = "{case.path}/interim-payments"
    id = case.pay("R1", 150).int_at("id")
    expect case.worker.get(path).json_at("items.0.deducted_in") == "null"
    expect case.pay("R2", 0).status() == 400
    expect case.worker.delete("{path}/{id}").status() == 403
    expect admin().delete("{path}/{id}").status() == 204
    expect case.worker.get(path).int_at("items.size") == 0
  })
}

test "a payment is only recorded once, though one remittance may pay several cases" {
  with_server(() => {
    case = new_case("ann")
    expect tasks.map_index(2, _ => case.pay("R1", 150).status()).sorted() == [201, 409]
    expect case.pay(" r1 ", 150).text_at("code") == "reference_taken"
    expect new_case("bo").pay("R1", 150).status() == 201
  })
}
