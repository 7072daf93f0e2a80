import json
import keys
import random
import tasks
import server/scenarios { Reply, TestClient, becomes_true }
import server/test_db
import ./rules/money { Money }
import ./scenes {
  TestCase, TestItem, admin, one_stage_case, refusal, remit, three_one_stage_cases, undo_remittance,
  with_server,
}
import ./spellings { letters, written }

with scenarios
with Keys, keys.KeyChecks = scenes.test_keys()

fn names_case(reply: Reply, id: Int) -> Bool { reply.text_at("error").words().has("{id}") }

fn saved_rows() -> List<List<Text?>> {
  test_db.rows("""
    select t::text from remittance t union select t::text from remittance_item t
    union select t::text from interim_payment t union select t::text from fee_claim t order by 1
    """)
}

data Listed is json.Json { id: Int }

fn listed(query: Str) -> List<Int> {
  reply = admin().get("/remittances{query}")
  json.decode<List<Listed>>(reply.json_at("items")).map(each => each.id)
}

test "a remittance pays several cases, and a claim only deducts its interim items" {
  with_server(() => {
    (a, b, c) = three_one_stage_cases()
    _ = (a.bill(60), b.bill(660))
    recorded = remit(" ra1 ", [b.paid(400), c.advanced(150), a.paid(200)])
    expect recorded.status() == 201
    expect recorded.body
      == `{"id":1,"reference":"RA1","paid_on":"2026-06-01","amount":750.00,"reversal_reason":null,`
        + `"items":[{"case_id":2,"kind":"claim","amount":400.00},`
        + `{"case_id":3,"kind":"interim","amount":150.00},{"case_id":1,"kind":"claim","amount":200.00}]}`
    expect a.worker.get("/remittances/1").body == recorded.body
    expect a.worker.get("/remittances/2").status() == 404
    expect test_db.rows("select count(*) from fee_claim") == [[some("2")]]
    expect c.worker.get("{c.path}/interim-payments").json_at("items")
      == `[{"id":1,"reference":"RA1","paid_on":"2026-06-01","amount":150.00,"deducted_in":null,`
        + `"reversed_in":null,"reversal_reason":null,"remittance_id":1}]`

    expect c.bill(60).json_at("due") == "50.00"
    expect a.submit().text_at("code") == "nothing_to_claim"
    expect a.bill(600).json_at("due") == "460.00"
  })
}

test "a remittance that's refused saves nothing, and any 400 comes before any 409" {
  with_server(() => {
    (a, b, c) = three_one_stage_cases()
    _ = a.bill(60)
    expect c.pay("RA1", 50).json_at("remittance_id") == "null"
    (first, before) = (a.paid(200), saved_rows())
    missing = TestItem { case_id: 99, kind: "claim", amount: 10 }

    expect refusal(remit("ra1", [first], amount: 199.99)) == "400 does_not_add_up"
    unclaimed = remit("ra1", [first, c.paid(10)])
    expect refusal(unclaimed) == "409 no_claim" and names_case(unclaimed, c.id)
    entered = remit("ra1", [first, c.advanced(50)])
    expect refusal(entered) == "409 reference_taken" and names_case(entered, c.id)
    repeated = remit("ra1", [first, a.paid(10)])
    expect refusal(repeated) == "400 repeated_item" and names_case(repeated, a.id)
    expect remit("ra1", [first, b.advanced(-10)]).status() == 400
    expect refusal(remit("ra1", [first, b.advanced(5), c.paid(10)])) == "409 no_claim"
    unknown = remit("ra1", [first, c.paid(10), missing])
    expect refusal(unknown) == "400 unknown_case" and names_case(unknown, 99)
    expect remit("ra\u{0}1", [first, c.paid(10)]).status() == 400
    expect saved_rows() == before

    expect remit("RA1", [a.paid(150), a.advanced(50)]).status() == 201
    for again in ["ra1", "R\u{200b}A1"] {
      expect refusal(remit(again, [b.advanced(10)])) == "409 reference_taken"
    }

    expect refusal(remit("ra1", [missing])) == "400 unknown_case"
    expect refusal(a.pay("ra1", 50)) == "409 reference_taken"
  })
}

test "a remittance's figures are limited on either side of zero" {
  with_server(() => {
    (a, b, _) = three_one_stage_cases()
    _ = (a.bill(60), b.bill(60))
    for sign in [1, -1] {
      (most, penny) = (Money(100_000_000) * sign, Money.units(sign))
      expect remit("Over", [a.paid(most + penny), b.paid(-penny)]).status() == 400
      expect remit("Over", [a.paid(most), b.paid(penny)]).status() == 400
      expect remit("Most {sign}", [a.paid(most)]).status() == 201
    }

    expect remit("Even", [a.paid(-5), b.paid(5)]).json_at("amount") == "0.00"
    for item in [b.paid(0), b.advanced(0)] {
      expect remit("Nil", [a.paid(5), item]).status() == 400
    }

    expect remit("Empty", []).status() == 400
    for reference in [" ", "x".repeat(201)] { expect remit(reference, [a.paid(5)]).status() == 400 }
    expect remit("\u{fdfa}".repeat(200), [a.advanced(5)]).status() == 201
  })
}

test "a remittance's payment isn't deleted or reversed by itself" {
  with_server(() => {
    (a, b, _) = three_one_stage_cases()
    _ = (remit("RA1", [a.advanced(150), b.advanced(50)]), a.bill(60))
    for i, case in [a, b] {
      expect refusal(admin().delete("{case.path}/interim-payments/{i + 1}")) == "409 in_remittance"
      expect refusal(case.reverse(admin(), i + 1)) == "409 in_remittance"
    }
  })
}

test "remittances are listed last entered first, and by case" {
  with_server(() => {
    (a, b, c) = three_one_stage_cases()
    _ = (a.bill(60), remit("RA1", [a.paid(5), a.advanced(5)]))
    _ = (remit("RA2", [b.advanced(5)]), remit("RA3", [b.advanced(5), a.paid(-5)]))
    expect listed("") == [3, 2, 1] and listed("?case_id={a.id}") == [3, 1]
    expect listed("?case_id={c.id}") == [] and listed("?case_id=99") == []

    page = a.worker.get("/remittances?case_id={a.id}&limit=1")
    expect page.json_at("items")
      == `[{"id":3,"reference":"RA3","paid_on":"2026-06-01","amount":0.00,"reversal_reason":null}]`
    expect listed("?case_id={a.id}&after={page.text_at("next")}") == [1]
  })
}

test "one reference is recorded once, when it's sent at once for different cases and by hand" {
  with_server(() => {
    (a, b, c) = three_one_stage_cases()
    items = [a.advanced(5), b.advanced(5), c.advanced(5)]
    expect tasks.map_index(3, i => remit("RA1", [items[i]]).status()).sorted() == [201, 409, 409]

    (remitted, entered) = tasks.all(() => remit("RA2", items), () => c.pay("RA2", 5))
    expect [remitted.status(), entered.status()].sorted() == [201, 409]
  })
}

// ## Payments that are also entered by hand

test "a payment isn't counted both by hand and as a claim item, whichever is entered first" {
  with_server(() => {
    (a, b, c) = three_one_stage_cases()
    _ = (a.bill(60), b.bill(60), a.pay("RA9", 200))
    items = [b.paid(200), a.paid(200)]
    again = remit(" ra9 ", items)
    expect again.status() == 409 and again.text_at("code") == "reference_taken"
    expect names_case(again, a.id) and b.outstanding() == "200.00"

    expect admin().delete("{a.path}/interim-payments/1").status() == 204
    id = remit(" ra9 ", items).int_at("id")
    expect a.outstanding() == "0.00" and b.outstanding() == "0.00"
    expect refusal(a.pay("ra9", 200)) == "409 reference_taken"
    expect c.pay("ra9", 200).status() == 201
    expect refusal(remit("RA8", [c.paid(5)])) == "409 no_claim" and c.pay("RA8", 5).status() == 201
    expect refusal(remit("RA8", [c.paid(5)])) == "409 no_claim"

    expect undo_remittance(id).status() == 200 and a.pay("ra9", 200).status() == 201
  })
}

test "a deducted payment keeps its reference from a claim item until it's reversed" {
  with_server(() => {
    (a, _, _) = three_one_stage_cases()
    _ = (a.bill(60), a.pay("RA9", 200))
    expect a.submit().json_at("due") == "-200.00"
    again = remit("RA9", [a.paid(200)])
    expect again.status() == 409 and again.text_at("code") == "reference_taken"

    expect a.reverse(admin(), 1).status() == 201
    expect remit("RA9", [a.advanced(50), a.paid(150)]).status() == 201
    expect a.outstanding() == "0.00"
  })
}

fn expect_taken(reply: Reply, message: Str) {
  expect refusal(reply) == "409 reference_taken" and reply.text_at("error") == message
}

test "a refusal says where the reference is taken, and goes by the first item that's refused" {
  with_server(() => {
    (a, b, c) = three_one_stage_cases()
    _ = (a.bill(60), b.bill(60), a.pay("R1", 10))
    for item in [a.paid(5), a.advanced(5)] {
      expect_taken(remit("R1", [item, c.paid(5)]), "case 1 has a payment with that reference")
    }

    expect refusal(remit("R1", [c.paid(5), a.paid(5)])) == "409 no_claim"
    expect remit("R1", [b.paid(5)]).status() == 201
    for case in [a, c] {
      expect_taken(remit("R1", [case.paid(5)]), "another remittance has that reference")
    }

    for case in [a, b] { expect_taken(case.pay("R1", 10), "that payment is recorded") }

    expect [a, b, c].map(case => case.outstanding()) == ["190.00", "195.00", "0.00"]
  })
}

test "a case that's full of payments says so before it looks at a reference, and takes claim items" {
  set_time_limit(5m)
  with_server(() => {
    a = one_stage_case(time: 800)
    _ = a.bill(60)
    for number in 1..=1000 { expect a.pay("R{number}", 0.01).status() == 201 }

    expect refusal(a.pay("R1", 0.01)) == "409 over_quota"
    expect refusal(remit("R1", [a.advanced(5)])) == "409 over_quota"
    expect refusal(remit("R1", [a.paid(5)])) == "409 reference_taken"
    expect refusal(a.pay("R1", 0.01, "2062-06-01")) == "400 future_payment"
    expect remit("RA1", [a.paid(5)]).status() == 201 and a.outstanding() == "185.00"
    expect refusal(a.pay("RA1", 0.01)) == "409 over_quota"
  })
}

test "a case counts a reference once, however it's written and entered, and even at once" {
  set_time_limit(2m)
  with_server(() => {
    (a, b, _) = three_one_stage_cases()
    _ = (a.bill(60), b.bill(60))
    var rng = random.new(1)
    ways: List<List<TestItem>> = [
      [a.paid(5)],
      [b.paid(10), a.paid(-5)],
      [a.advanced(5), b.paid(5)],
      [a.advanced(2), a.paid(3)],
      [a.paid(3), a.advanced(2)],
    ]

    for number in 0..60 {
      (first, second) = (rng.below(letters.size), rng.below(letters.size))
      typed = List.filled_by(2, _ => written(edit rng, number, first, second))
      (items, by_hand) = (ways[number % ways.size], rng.below(2))

      // None of these is the same money.
      other = written(edit rng, number, first, (second + 1) % letters.size)
      expect a.pay(other, 1).status() == 201
      if items.all(item => item.case_id == a.id) { expect b.pay(typed[0], 1).status() == 201 }

      replies = if rng.below(2) == 0 {
        tasks.map_index(2, i => enter(a, typed[i], items, is_by_hand: i == by_hand))
      } else {
        List.filled_by(2, i => enter(a, typed[i], items, is_by_hand: i == by_hand))
      }

      expect replies.map(reply => reply.status()).sorted() == [201, 409]
      (won, lost) = if replies[0].status() == 201 { (0, 1) } else { (1, 0) }
      is_submitted = rng.below(2) == 0
      if is_submitted { expect a.submit().status() == 201 }
      expect refusal(enter(a, typed[lost], items, lost == by_hand)) == "409 reference_taken"

      // Undoing the one makes room for the other.
      id = replies[won].int_at("id")
      undone = match (won == by_hand, is_submitted) {
        (true, true) => a.reverse(admin(), id)
        (true, false) => admin().delete("{a.path}/interim-payments/{id}")
        else => undo_remittance(id)
      }

      expect undone.status() < 300 and enter(a, typed[lost], items, lost == by_hand).status() == 201
    }
  })
}

fn enter(case: TestCase, reference: Str, items: [TestItem], is_by_hand: Bool) -> Reply {
  if is_by_hand { case.pay(reference, 5) } else { remit(reference, items) }
}

// ## Reversing

test "a reversal deletes the waiting payments, gives back the deducted ones and frees the reference" {
  with_server(() => {
    (a, b, c) = three_one_stage_cases()
    _ = a.bill(60)
    items = [a.paid(200), b.advanced(150), c.advanced(50)]
    recorded = remit("RA1", items)
    expect b.bill(60).json_at("due") == "50.00"
    _ = (b.pay("R2", 30), b.work(b.advice, 600))

    for reason in ["", " ", "x".repeat(4001)] { expect undo_remittance(1, reason).status() == 400 }
    expect undo_remittance(2).status() == 404
    reversed = undo_remittance(1, "Not ours")
    expect reversed.status() == 200 and reversed.body == recorded.body.replace("null", `"Not ours"`)
    expect a.worker.get("/remittances/1").body == reversed.body

    expect a.latest("number") == "1"
    fields = ["number", "reason", "total", "interim_deducted", "interim_reversed", "due"]
    expect fields.map(field => b.latest(field))
      == ["2", `"payment_reversed"`, "200.00", "30.00", "150.00", "120.00"]
    expect b.worker.get("{b.path}/interim-payments").text_at("items.0.reversal_reason")
      == "Not ours"
    expect refusal(b.reverse(admin(), 1)) == "409 in_remittance"
    expect b.worker.get("/reports/unbilled-work").json_at("items.0.time") == "600.00"
    for part in ["interim-payments", "claims"] {
      expect c.worker.get("{c.path}/{part}").int_at("items.size") == 0
    }

    expect admin().delete("{c.path}/approvals/3").status() == 204
    expect admin().delete(c.path).status() == 409

    expect remit("RA1", items).status() == 201
    before = saved_rows()
    expect refusal(undo_remittance(1)) == "409 already_reversed" and saved_rows() == before
    expect listed("?case_id={c.id}") == [2, 1]
  })
}

test "a remittance's payments are undone once, whatever else happens to its cases at the same time" {
  with_server(() => {
    (a, b, c) = three_one_stage_cases()
    _ = (remit("RA1", [a.advanced(10), b.advanced(20), c.advanced(40)]), a.bill(60))
    _ = (b.work(b.advice, 60), c.work(c.advice, 60))

    statuses = tasks.map_index(5, i => {
      reply = match i {
        0 => b.submit()
        1..=2 => undo_remittance(1)
        3 => remit("RA2", [c.advanced(1), b.advanced(1), a.paid(1)])
        else => c.submit()
      }

      reply.status()
    })

    expect statuses.sorted() == [200, 201, 201, 201, 409]
    _ = (b.submit(), c.submit())
    expect test_db.rows("select sum(due) from fee_claim group by case_id order by case_id")
      == [[some("200.00")], [some("199.00")], [some("199.00")]]
  })
}

test "a remittance is recorded and reversed whole and once, whatever fails" {
  set_time_limit(5m)
  with_server(() => {
    (a, b, c) = three_one_stage_cases()
    _ = a.bill(60)
    items = [a.paid(200), b.advanced(150), c.advanced(50)]

    // Its unreversed rows, its items, its unreversed payments and all claims.
    counts: Sql = """
      select (select count(*) from remittance where reversal_reason is null)
        || ' ' || (select count(*) from remittance_item)
        || ' ' || (select count(*) from interim_payment where reversed_in is null)
        || ' ' || (select count(*) from fee_claim)
      """

    is_reversing = each(false, true)
    if is_reversing { _ = (remit("RA1", items), b.bill(60)) }
    (before, after) = if is_reversing { ("1 3 2 2", "0 3 0 3") } else { ("0 0 0 1", "1 3 2 1") }
    manager = admin().with_header("idempotency-key", "k")
    _ = simulate(() => record_or_reverse(manager, items, is_reversing))
    expect [some(before), some(after)].has(test_db.rows(counts)[0][0])
    expect becomes_true(5m, () => record_or_reverse(manager, items, is_reversing))
    expect test_db.rows(counts) == [[some(after)]]
  })
}

fn record_or_reverse(manager: TestClient, items: [TestItem], is_reversing: Bool) -> Bool {
  if is_reversing {
    return undo_remittance(1, client: manager).end is :status(200)
  }

  remit("RA1", items, manager).end is :status(201)
}
