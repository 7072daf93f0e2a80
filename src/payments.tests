import keys
import random
import tasks
import server/db
import server/scenarios
import server/test_db
import ./releases { corrected_case_rows, payment_row, with_stored_rows }
import ./scenes { TestCase, admin, refusal, two_stage_case, with_server }
import ./spellings { letters, written }

with scenarios
with Keys, keys.KeyChecks = scenes.test_keys()

test "a manager records a payment, and deletes one that was a mistake" {
  with_server(() => {
    case = two_stage_case("ann")
    path = "{case.path}/interim-payments"
    id = case.pay("R1", 150).int_at("id")
    expect case.worker.get(path).json_at("items.0.deducted_in") == "null"
    expect case.pay("R2", 0).status() == 400
    expect case.worker.delete("{path}/{id}").status() == 403
    expect admin().delete("{path}/{id}").status() == 204
    expect case.worker.get(path).int_at("items.size") == 0
  })
}

test "a payment is only recorded once, though one remittance may pay several cases" {
  with_server(() => {
    case = two_stage_case("ann")
    expect tasks.map_index(2, _ => case.pay("R1", 150).status()).sorted() == [201, 409]
    expect case.pay(" r1 ", 150).text_at("code") == "reference_taken"
    expect two_stage_case("bo").pay("R1", 150).status() == 201
  })
}

// A reference that's pasted from a remittance may end in a no-break space.
test "a payment isn't recorded again with other spaces or capitals in any alphabet" {
  with_server(() => {
    case = two_stage_case("ann")
    expect case.pay("réf 1\u{a0}", 150).text_at("reference") == "RÉF 1"
    for again in ["RÉF 1", "réf 1", "\u{a0}RÉF 1", "re\u{301}f 1"] {
      expect case.pay(again, 150).text_at("code") == "reference_taken"
    }

    expect case.pay("réf 2", 150).status() == 201
    expect case.pay("\u{a0}", 150).status() == 400
  })
}

// Adds a payment to the first case, without going through the server.
fn store_payment(reference: Str, amount: Int) {
  with db.Pool = db.new_pool(), db.Db = test_db.of_scene() {
    _ = db.execute(db.unchecked("""
      insert into interim_payment (case_id, reference, paid_on, amount)
      values (1, {reference}, '2026-06-01', {amount})
      """))
  }
}

test "a payment that an earlier release recorded isn't recorded again" {
  with_server(() => {
    case = two_stage_case("ann")
    store_payment("RéF 1", 150)
    expect case.pay("réf 1", 150).text_at("code") == "reference_taken"
    expect case.pay("RÉF 1", 150).status() == 409
  })
}

test "stored payments that would now be refused are still counted, deducted and reversed" {
  // RA9 was entered both by hand and as a remittance's claim item, and F1 is in the future.
  payments: List<Text> = [
    payment_row("RA9", amount: 200),
    """
      insert into remittance (reference, reading_hash, paid_on, amount)
      values ('RA9', sha256('ra9'), '2026-06-01', 200);
      insert into remittance_item (remittance_id, position, case_id, kind, amount)
      values (1, 0, 1, 'claim', 200)
      """,
    payment_row("F1", amount: 10, paid_on: "2062-06-01"),
  ]

  with_stored_rows(:before_signed_corrections, corrected_case_rows(), later: payments, () => {
    case = TestCase(id: 1, worker: admin(), stage_ids: [1])
    expect case.outstanding() == "-210.00"
    expect case.submit().json_at("interim_deducted") == "210.00" and case.latest("number") == "3"
    for id in [2, 1] { expect case.reverse(admin(), id).status() == 201 }
    expect case.outstanding() == "0.00"
    expect refusal(case.pay("RA9", 200)) == "409 reference_taken"
  })
}

test "a payment isn't recorded again under a reference that looks the same" {
  with_server(() => {
    case = two_stage_case("ann")
    expect case.pay("LAA 12-3", 150).status() == 201
    again = each("LAA\u{a0}12-3", "LAA  12-3", "LAA 12-3\u{200b}", "LAA 12\u{2011}3")
    expect case.pay(again, 150).status() == 409
  })
}

// ## References that read the same

test "a payment is deducted once however it's written, and no other is mistaken for it" {
  set_time_limit(2m)
  with_server(() => {
    case = two_stage_case("ann")
    var rng = random.new(1)
    for number in 0..100 {
      (first, second) = (rng.below(letters.size), rng.below(letters.size))
      reference = written(edit rng, number, first, second)

      // A stored reference may have been written by any release, so in any way.
      if number % 2 == 0 {
        expect case.pay(reference, 1).status() == 201
      } else {
        store_payment(reference, 1)
      }

      expect case.pay(written(edit rng, number, first, second), 1).status() == 409
      other = (second + 1 + rng.below(letters.size - 1)) % letters.size
      expect case.pay(written(edit rng, number, first, other), 1).status() == 201
    }

    expect case.submit().json_at("interim_deducted") == "200.00"
  })
}
