import keys
import tasks
import server/db
import server/scenarios
import server/test_db
import ./scenes { admin, new_case, with_server }

with scenarios
with Keys, keys.KeyChecks = scenes.test_keys()

test "a manager records a payment, and deletes one that was a mistake" {
  with_server(() => {
    case = new_case("ann")
    path = "{case.path}/interim-payments"
    id = case.pay("R1", 150).int_at("id")
    expect case.worker.get(path).json_at("items.0.deducted_in") == "null"
    expect case.pay("R2", 0).status() == 400
    expect case.worker.delete("{path}/{id}").status() == 403
    expect admin().delete("{path}/{id}").status() == 204
    expect case.worker.get(path).int_at("items.size") == 0
  })
}

test "a payment is only recorded once, though one remittance may pay several cases" {
  with_server(() => {
    case = new_case("ann")
    expect tasks.map_index(2, _ => case.pay("R1", 150).status()).sorted() == [201, 409]
    expect case.pay(" r1 ", 150).text_at("code") == "reference_taken"
    expect new_case("bo").pay("R1", 150).status() == 201
  })
}

// A reference that's pasted from a remittance may end in a no-break space.
test "a payment isn't recorded again with other spaces or capitals in any alphabet" {
  with_server(() => {
    case = new_case("ann")
    expect case.pay("réf 1\u{a0}", 150).text_at("reference") == "RÉF 1"
    for again in ["RÉF 1", "réf 1", "\u{a0}RÉF 1", "re\u{301}f 1"] {
      expect case.pay(again, 150).text_at("code") == "reference_taken"
    }

    expect case.pay("réf 2", 150).status() == 201
    expect case.pay("\u{a0}", 150).status() == 400
  })
}

test "a payment that an earlier release recorded isn't recorded again" {
  with_server(() => {
    case = new_case("ann")
    with db.Pool = db.new_pool(), db.Db = test_db.of_scene() {
      _ = db.execute(
        db.unchecked("insert into interim_payment values (9, 1, 'RéF 1', '2027-02-20', 150)")
      )
    }

    expect case.pay("réf 1", 150).text_at("code") == "reference_taken"
    expect case.pay("RÉF 1", 150).status() == 409
  })
}

test "a payment isn't recorded again under a reference that looks the same" {
  with_server(() => {
    case = new_case("ann")
    expect case.pay("LAA 12-3", 150).status() == 201
    again = each("LAA\u{a0}12-3", "LAA  12-3", "LAA 12-3\u{200b}", "LAA 12\u{2011}3")
    expect case.pay(again, 150).status() == 409
  })
}
