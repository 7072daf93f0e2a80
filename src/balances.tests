import json { Json }
import keys
import server/scenarios { wait }
import ./releases {
  approval_row, billed_line_row, case_row, claim_rows, payment_row, with_stored_rows,
}
import ./scenes {
  TestCase, admin, new_user, remit, three_one_stage_cases, undo_remittance, with_server,
}

with scenarios
with Keys, keys.KeyChecks = scenes.test_keys()

data Made is Json { number: Int, made_at: Text }

// The case's figures, with the claim that it's been unpaid since.
fn balance(case: TestCase) -> Text {
  reply = case.worker.get("{case.path}/balance")
  figures = ["earned", "interim", "received", "outstanding"].map(name => reply.json_at(name))
  text = "{figures[0]} - {figures[1]} - {figures[2]} = {figures[3]}".replace(".00", "")
  if reply.json_at("unpaid_since") == "null" { return text }

  claims = json.decode<List<Made>>(case.worker.get("{case.path}/claims").json_at("items"))
  since = claims.filter(made => made.made_at == reply.text_at("unpaid_since"))
  "{text} since {since.map(made => made.number)}"
}

data Listed is Json { case_id: Int }

fn report(query: Str = "") -> List<Int> {
  reply = admin().get("/reports/outstanding{query}")
  json.decode<List<Listed>>(reply.json_at("items")).map(each => each.case_id)
}

fn totals() -> (Text, Text) {
  reply = admin().get("/reports/outstanding-totals")
  (reply.json_at("owed_to_office"), reply.json_at("owed_to_funder"))
}

test "a remittance settles one case, leaves another owed and advances money on a third" {
  with_server(() => {
    expect totals() == ("0.00", "0.00")
    (a, b, c) = three_one_stage_cases()
    _ = (a.bill(60), b.bill(660), remit(" ra1 ", [a.paid(200), b.paid(400), c.advanced(150)]))
    expect a.worker.get("{a.path}/balance").body
      == `{"earned":200.00,"interim":0.00,"received":200.00,"outstanding":0.00,"unpaid_since":null}`
    expect balance(b) == "660 - 0 - 400 = 260 since [1]"
    expect balance(c) == "0 - 150 - 0 = -150"
    expect a.worker.get("/cases/99/balance").status() == 404

    expect report() == [b.id, c.id] and totals() == ("260.00", "150.00")
    expect report("?unpaid_before=2027-03-02") == [b.id]
    expect report("?unpaid_before=2027-03-01") == []
    after = a.worker.get("/reports/outstanding?limit=1").text_at("next")
    expect a.worker.get("/reports/outstanding?after={after}").json_at("items")
      == `[{"case_id":3,"reference":"H/3","earned":0.00,"interim":150.00,"received":0.00,`
        + `"outstanding":-150.00,"unpaid_since":null}]`

    expect c.bill(60).json_at("interim_deducted") == "150.00"
    expect balance(c) == "200 - 150 - 0 = 50 since [1]"
  })
}

test "a balance follows a cut, money that's taken back, an appeal and a reversal" {
  with_server(() => {
    ((a, b, _), assessor) = (three_one_stage_cases(), new_user("asa", "assessor"))
    _ = (a.bill(660), b.bill(60), remit("RA1", [a.paid(660)]))
    wait(1m)
    cut_id = a.cut(assessor, 1, 90).int_at("id")
    expect balance(a) == "200 - 0 - 660 = -460"

    expect remit("RA2", [a.paid(-460), b.paid(200)]).json_at("amount") == "-260.00"
    expect report() == [] and totals() == ("0.00", "0.00")

    wait(1m)
    _ = (a.appeal(cut_id), a.decide(assessor, cut_id, 60))
    expect balance(a) == "630 - 0 - 200 = 430 since [3]"

    expect undo_remittance(1).status() == 200 and a.latest("number") == "3"
    expect balance(a) == "630 - 0 - -460 = 1090 since [1]"
  })
}

test "a reversed remittance's payments stop counting, and count again in the one that replaces it" {
  with_server(() => {
    (a, b, c) = three_one_stage_cases()
    items = [a.paid(200), b.advanced(150), c.advanced(50)]
    _ = (a.bill(60), remit("RA1", items), b.bill(60))
    _ = (b.pay("R2", 30), b.work(b.advice, 600))
    wait(1m)

    _ = undo_remittance(1)
    expect [a, b, c].map(case => balance(case))
      == ["200 - 0 - 0 = 200 since [1]", "200 - 30 - 0 = 170 since [1]", "0 - 0 - 0 = 0"]
    _ = remit("RA1", items)
    expect balance(b) == "200 - 180 - 0 = 20 since [1]"
  })
}

test "one remittance can pay a case with both kinds of item" {
  with_server(() => {
    (a, _, _) = three_one_stage_cases()
    _ = (a.bill(60), remit("RA1", [a.paid(150), a.advanced(50)]))
    expect balance(a) == "200 - 50 - 150 = 0"
  })
}

test "a claim is unpaid until its last penny is paid, and a deduction changes no balance" {
  with_server(() => {
    (a, _, _) = three_one_stage_cases()
    _ = a.bill(60)
    wait(1m)
    _ = (a.bill(600), a.pay("R1", 199.99))
    expect balance(a) == "660 - 199.99 - 0 = 460.01 since [1]"
    _ = remit("RA1", [a.paid(0.01)])
    expect balance(a) == "660 - 199.99 - 0.01 = 460 since [2]"

    wait(1m)
    expect a.submit().json_at("interim_deducted") == "199.99"
    expect balance(a) == "660 - 199.99 - 0.01 = 460 since [2]"
  })
}

test "the office reads remittances and balances, and only a manager changes them" {
  with_server(() => {
    ((a, _, _), assessor) = (three_one_stage_cases(), new_user("asa", "assessor"))
    _ = (a.bill(60), remit("RA1", [a.paid(200)]))
    reports: List<Text> = ["/reports/outstanding", "/reports/outstanding-totals"]
    for path in reports + ["/remittances", "/remittances/1", "{a.path}/balance"] {
      expect a.worker.get(path).status() == 200 and assessor.get(path).status() == 403
    }

    for client in [a.worker, assessor] {
      expect remit("RA2", [a.paid(5)], client).status() == 403
      expect undo_remittance(1, client: client).status() == 403
    }

    expect undo_remittance(1, " ", new_user("max", "manager")).status() == 400
    expect balance(a) == "200 - 0 - 200 = 0"
  })
}

test "stored cases have balances, and are unpaid since a day in UTC" {
  (last_moment, next_day) = ("2026-06-01 23:59:59.999Z", "2026-06-02 00:00:00Z")
  rows = [
    case_row("H/1"),
    approval_row(amount: 800),
    claim_rows(
      "fixed_fee",
      allowed_time: 60,
      total: 200,
      interim_deducted: 150,
      made_at: last_moment,
    ),
    billed_line_row(minutes: 60),
    payment_row("R1", amount: 150, deducted_in: 1),

    case_row("H/2"),
    approval_row(amount: 800, case_id: 2),
    claim_rows("fixed_fee", allowed_time: 60, total: 200, case_id: 2, made_at: next_day),
    billed_line_row(minutes: 60, case_id: 2),
  ]

  with_stored_rows(:before_reading_hashes, rows, () => {
    expect admin().get("/cases/1/balance").json_at("outstanding") == "50.00"
    expect admin().get("/cases/1/interim-payments").json_at("items.0.remittance_id") == "null"
    expect totals() == ("250.00", "0.00")
    expect report("?unpaid_before=2026-06-01") == []
    expect report("?unpaid_before=2026-06-02") == [1]
    expect report("?unpaid_before=2026-06-03") == [1, 2]
    expect admin().get("/reports/outstanding?unpaid_before=0000-01-01").status() == 400
  })
}
