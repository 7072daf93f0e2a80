import json
import keys
import tasks
import server/scenarios { Reply }
import server/test_db
import ./rules/money { Money }
import ./scenes { TestItem, admin, remit, three_cases, with_server }

with scenarios
with Keys, keys.KeyChecks = scenes.test_keys()

fn refusal(reply: Reply) -> Text { "{reply.status()} {reply.text_at("code")}" }

fn names_case(reply: Reply, id: Int) -> Bool { reply.text_at("error").words().has("{id}") }

fn saved_rows() -> List<List<Text?>> {
  test_db.rows("""
    select t::text from remittance t union select t::text from remittance_item t
    union select t::text from interim_payment t union select t::text from fee_claim t order by 1
    """)
}

data Listed is json.Json { id: Int }

fn listed(query: Str) -> List<Int> {
  reply = admin().get("/remittances{query}")
  json.decode<List<Listed>>(reply.json_at("items")).map(each => each.id)
}

test "a remittance pays several cases, and a claim only deducts its interim items" {
  with_server(() => {
    (a, b, c) = three_cases()
    _ = (a.bill(60), b.bill(660))
    recorded = remit(" ra1 ", [b.paid(400), c.advanced(150), a.paid(200)])
    expect recorded.status() == 201
    expect recorded.body
      == `{"id":1,"reference":"RA1","paid_on":"2026-06-01","amount":750.00,"reversal_reason":null,`
        + `"items":[{"case_id":2,"kind":"claim","amount":400.00},`
        + `{"case_id":3,"kind":"interim","amount":150.00},{"case_id":1,"kind":"claim","amount":200.00}]}`
    expect a.worker.get("/remittances/1").body == recorded.body
    expect a.worker.get("/remittances/2").status() == 404
    expect test_db.rows("select count(*) from fee_claim") == [[some("2")]]
    expect c.worker.get("{c.path}/interim-payments").json_at("items")
      == `[{"id":1,"reference":"RA1","paid_on":"2026-06-01","amount":150.00,"deducted_in":null,`
        + `"reversed_in":null,"reversal_reason":null,"remittance_id":1}]`

    expect c.bill(60).json_at("due") == "50.00"
    expect a.submit().text_at("code") == "nothing_to_claim"
    expect a.bill(600).json_at("due") == "460.00"
  })
}

test "a remittance that's refused saves nothing, and any 400 comes before any 409" {
  with_server(() => {
    (a, b, c) = three_cases()
    _ = a.bill(60)
    expect c.pay("RA1", 50).json_at("remittance_id") == "null"
    (first, before) = (a.paid(200), saved_rows())
    missing = TestItem { case_id: 99, kind: "claim", amount: 10 }

    expect refusal(remit("ra1", [first], amount: 199.99)) == "400 does_not_add_up"
    unclaimed = remit("ra1", [first, c.paid(10)])
    expect refusal(unclaimed) == "409 no_claim" and names_case(unclaimed, c.id)
    entered = remit("ra1", [first, c.advanced(50)])
    expect refusal(entered) == "409 reference_taken" and names_case(entered, c.id)
    repeated = remit("ra1", [first, a.paid(10)])
    expect refusal(repeated) == "400 repeated_item" and names_case(repeated, a.id)
    expect remit("ra1", [first, b.advanced(-10)]).status() == 400
    expect refusal(remit("ra1", [first, b.advanced(5), c.paid(10)])) == "409 no_claim"
    unknown = remit("ra1", [first, c.paid(10), missing])
    expect refusal(unknown) == "400 unknown_case" and names_case(unknown, 99)
    expect remit("ra\u{0}1", [first, c.paid(10)]).status() == 400
    expect saved_rows() == before

    expect remit("RA1", [a.paid(150), a.advanced(50)]).status() == 201
    for again in ["ra1", "R\u{200b}A1"] {
      expect refusal(remit(again, [b.advanced(10)])) == "409 reference_taken"
    }

    expect refusal(remit("ra1", [missing])) == "400 unknown_case"
    expect refusal(a.pay("ra1", 50)) == "409 reference_taken"
  })
}

test "a remittance's figures are limited on either side of zero" {
  with_server(() => {
    (a, b, _) = three_cases()
    _ = (a.bill(60), b.bill(60))
    for sign in [1, -1] {
      (most, penny) = (Money(100_000_000) * sign, Money.units(sign))
      expect remit("Over", [a.paid(most + penny), b.paid(-penny)]).status() == 400
      expect remit("Over", [a.paid(most), b.paid(penny)]).status() == 400
      expect remit("Most {sign}", [a.paid(most)]).status() == 201
    }

    expect remit("Even", [a.paid(-5), b.paid(5)]).json_at("amount") == "0.00"
    for item in [b.paid(0), b.advanced(0)] {
      expect remit("Nil", [a.paid(5), item]).status() == 400
    }

    expect remit("Empty", []).status() == 400
    for reference in [" ", "x".repeat(201)] { expect remit(reference, [a.paid(5)]).status() == 400 }
    expect remit("\u{fdfa}".repeat(200), [a.advanced(5)]).status() == 201
  })
}

test "a remittance's payment isn't deleted or reversed by itself" {
  with_server(() => {
    (a, b, _) = three_cases()
    _ = (remit("RA1", [a.advanced(150), b.advanced(50)]), a.bill(60))
    for i, case in [a, b] {
      expect refusal(admin().delete("{case.path}/interim-payments/{i + 1}")) == "409 in_remittance"
      expect refusal(case.reverse(admin(), i + 1)) == "409 in_remittance"
    }
  })
}

test "remittances are listed last entered first, and by case" {
  with_server(() => {
    (a, b, c) = three_cases()
    _ = (a.bill(60), remit("RA1", [a.paid(5), a.advanced(5)]))
    _ = (remit("RA2", [b.advanced(5)]), remit("RA3", [b.advanced(5), a.paid(-5)]))
    expect listed("") == [3, 2, 1] and listed("?case_id={a.id}") == [3, 1]
    expect listed("?case_id={c.id}") == [] and listed("?case_id=99") == []

    page = a.worker.get("/remittances?case_id={a.id}&limit=1")
    expect page.json_at("items")
      == `[{"id":3,"reference":"RA3","paid_on":"2026-06-01","amount":0.00,"reversal_reason":null}]`
    expect listed("?case_id={a.id}&after={page.text_at("next")}") == [1]
  })
}

test "one reference is recorded once, when it's sent at once for different cases and by hand" {
  with_server(() => {
    (a, b, c) = three_cases()
    items = [a.advanced(5), b.advanced(5), c.advanced(5)]
    expect tasks.map_index(3, i => remit("RA1", [items[i]]).status()).sorted() == [201, 409, 409]

    (remitted, entered) = tasks.all(() => remit("RA2", items), () => c.pay("RA2", 5))
    expect [remitted.status(), entered.status()].sorted() == [201, 409]
  })
}
