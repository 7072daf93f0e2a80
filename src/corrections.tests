import json
import keys
import tasks
import server/scenarios { Reply, becomes_true, wait }
import server/test_db
import ./releases {
  approval_row, billed_line_row, case_row, claim_rows, corrected_case_rows, with_stored_rows,
}
import ./rules/money { Money }
import ./scenes {
  TestCase, admin, new_user, one_stage_case, refusal, remit, three_one_stage_cases, two_stage_case,
  with_server,
}

with scenarios
with Keys, keys.KeyChecks = scenes.test_keys()

fn TestCase.get(self, part: Str) -> Reply { @worker.get("{@path}/{part}") }

// The latest claim's number, basis, total and due.
fn TestCase.standing(self) -> Text {
  ["number", "basis", "total", "due"]
    .map(field => @get("claims").text_at("items.0.{field}"))
    .join(" ")
}

test "a correction takes a case back to its fixed fee, and the line can be corrected again" {
  with_server(() => {
    case = one_stage_case(time: 800, expenses: 100)
    first = case.bill(700)

    line = case.correct_time(1, 70, "It was 70")
    expect line.status() == 200 and line.int_at("id") == 1 and line.int_at("claim_number") == 1
    expect line.int_at("minutes") == 70 and line.json_at("value") == "70.00"
    expect line.json_at("corrected_from") == "700.00"
    expect line.text_at("correction_reason") == "It was 70"
    expect line.text_at("worked_on") == "2026-05-04" and line.text_at("description") == "Letters"
    expect line.int_at("stage_id") == case.advice and line.int_at("recorded_by") == 2
    expect case.get("lines").json_at("items.0") == line.body
    expect case.standing() == "2 fixed_fee 200.00 -500.00"
    expect case.latest("reason") == `"line_corrected"`
    expect case.get("claims").json_at("items.1") == first.body

    again = case.correct_time(1, 60, "No, 60")
    expect again.text_at("correction_reason") == "No, 60"
    expect again.json_at("corrected_from") == "700.00"
    expect case.standing() == "3 fixed_fee 200.00 0.00" and case.latest("allowed_time") == "60.00"
  })
}

test "a correction only makes a claim if it changes what's allowed" {
  with_server(() => {
    case = one_stage_case(time: 800, expenses: 100)
    expect case.bill(1000).json_at("total") == "800.00"

    expect case.correct_time(1, 900).status() == 200 and case.latest("number") == "1"
    expect case.get("approvals").json_at("items.0.used") == "900.00"
    expect admin().get("/reports/unfunded-work").json_at("items.0.over_amount") == "100.00"

    _ = case.correct_time(1, 601)
    expect case.standing() == "2 hourly 601.00 -199.00"
    expect admin().get("/reports/unfunded-work").int_at("items.size") == 0
    _ = case.correct_time(1, 600)
    expect case.standing() == "3 fixed_fee 200.00 -401.00"
  })
}

test "a line that's corrected to nothing earns nothing, and stays on the case" {
  with_server(() => {
    case = one_stage_case(time: 800, expenses: 100)
    _ = (case.spend(case.advice, 40), case.spend(case.advice, 40), case.bill(60))
    expect remit("RA1", [case.paid(280)]).status() == 201

    expect case.correct_expense(2, 0).json_at("minutes") == "null"
    expect case.standing() == "2 fixed_fee 240.00 -40.00"
    expect case.get("balance").json_at("outstanding") == "-40.00"
    expect case.get("lines").json_at("items.1.value") == "0.00"
    expect refusal(admin().delete("{case.path}/lines/2")) == "409 already_billed"

    expect case.correct_time(3, 0).int_at("minutes") == 0
    expect case.standing() == "3 fixed_fee 40.00 -200.00"
    expect case.latest("stages.0.fixed_fee") == "0.00"
  })
}

test "a correction's claim deducts the waiting payments, and bills no new lines" {
  with_server(() => {
    case = one_stage_case(time: 800, expenses: 100)
    _ = (case.bill(660), case.work(case.advice, 30))
    _ = case.pay("R1", 100)

    _ = case.correct_time(1, 630)
    expect case.standing() == "2 hourly 630.00 -130.00"
    expect case.latest("interim_deducted") == "100.00"
    expect case.get("lines").json_at("items.1.claim_number") == "null"
    expect refusal(case.correct_time(2, each(20, 30))) == "409 not_billed"
    expect case.correct_expense(2, 20).status() == 400
    estimate = case.get("estimate")
    expect estimate.json_at("total") == "660.00" and estimate.json_at("due") == "30.00"
  })
}

test "a payment goes on waiting until a correction makes a claim" {
  with_server(() => {
    case = one_stage_case(time: 800)
    _ = (case.bill(1000), case.pay("R1", 100))

    expect case.correct_time(1, 900).status() == 200 and case.latest("number") == "1"
    expect case.get("interim-payments").json_at("items.0.deducted_in") == "null"
    expect case.outstanding() == "700.00"

    _ = case.correct_time(1, 750)
    expect case.standing() == "2 hourly 750.00 -150.00"
    expect case.latest("interim_deducted") == "100.00" and case.outstanding() == "650.00"
  })
}

test "a correction with two figures is refused before its case is looked for" {
  with_server(() => {
    path = "/cases/99/lines/1/correction"
    both = admin().post(path, `{"minutes":5,"amount":5,"reason":"Typo"}`)
    expect refusal(both) == "400 wrong_figure"
    expect admin().post(path, `{"minutes":5,"reason":"Typo"}`).status() == 404
  })
}

test "corrected time is valued at its stage's rate" {
  with_server(() => {
    case = one_stage_case(time: 800, expenses: 100, hourly_rate: 50)
    _ = case.bill(70)
    line = case.correct_time(1, 7)
    expect line.json_at("value") == "5.83" and line.json_at("corrected_from") == "58.33"
  })
}

test "only a manager corrects a line, to a lower figure of its own kind, and an assessor sees it" {
  with_server(() => {
    (case, other) = (one_stage_case(time: 800, expenses: 100), two_stage_case("bo"))
    assessor = new_user("asa", "assessor")
    _ = case.bill(60)
    before = case.get("lines")

    for minutes in [60, 61] {
      expect refusal(case.correct_time(1, minutes)) == "409 not_lower"
    }

    for minutes in [-1, 1441] { expect case.correct_time(1, minutes).status() == 400 }
    for reason in ["", " ", "x".repeat(4001)] {
      for minutes in [45, 60] { expect case.correct_time(1, minutes, reason).status() == 400 }
    }

    for figures in [`"amount":45,`, `"amount":45,"minutes":45,`, `"minutes":null,`, ""] {
      body = "\{{figures}\"reason\":\"Typo\"}"
      expect refusal(case.correct(admin(), 1, body)) == "400 wrong_figure"
    }

    good = `{"minutes":45,"reason":"Typo"}`
    for client in [case.worker, assessor] { expect case.correct(client, 1, good).status() == 403 }
    expect other.correct(admin(), 1, good).status() == 404
    expect case.get("lines").body == before.body and case.latest("number") == "1"
    for field in ["corrected_from", "correction_reason"] {
      expect before.json_at("items.0.{field}") == "null"
    }

    expect case.correct(new_user("max", "manager"), 1, good).status() == 200
    seen = assessor.get("{case.path}/lines")
    expect seen.json_at("items.0.value") == "45.00"
    expect seen.json_at("items.0.corrected_from") == "60.00"
    expect seen.text_at("items.0.correction_reason") == "Typo"
  })
}

test "a line says who last corrected it and when, even if that made no claim" {
  with_server(() => {
    case = one_stage_case(time: 800, expenses: 100)
    (max, mia) = (new_user("max", "manager"), new_user("mia", "manager"))
    _ = case.bill(1000)
    for field in ["corrected_by", "corrected_at"] {
      expect case.get("lines").json_at("items.0.{field}") == "null"
    }

    for (manager, id, minutes) in [(copy max, 3, 900), (mia, 4, 850)] {
      wait(1m)
      sent_at = Clock.now()
      line = case.correct(manager, 1, "\{\"minutes\":{minutes},\"reason\":\"Typo\"}")
      expect line.int_at("corrected_by") == id and line.int_at("recorded_by") == 2
      expect sent_at <= json.decode<Moment>(line.json_at("corrected_at")) <= Clock.now()
      expect case.get("lines").json_at("items.0") == line.body and case.latest("number") == "1"
    }

    before = case.get("lines").body
    expect refusal(case.correct(max, 1, `{"minutes":860,"reason":"Typo"}`)) == "409 not_lower"
    expect new_user("asa", "assessor").get("{case.path}/lines").body == before
  })
}

test "an expense is only corrected to a lower amount in whole pence" {
  with_server(() => {
    case = one_stage_case(time: 800, expenses: 100)
    _ = (case.spend(case.advice, 40), case.submit())
    expect refusal(case.correct_time(1, 0)) == "400 wrong_figure"
    expect refusal(case.correct_expense(1, 40)) == "409 not_lower"
    for amount in ["-0.01", "39.999", "100000000.01"] {
      expect case.correct(admin(), 1, "\{\"amount\":{amount},\"reason\":\"Typo\"}").status() == 400
    }

    expect case.correct_expense(1, 39.99).json_at("corrected_from") == "40.00"
    expect case.standing() == "2 fixed_fee 39.99 -0.01"
  })
}

test "a line's cut stands when it's corrected, so the line can't go below that" {
  with_server(() => {
    (case, assessor) = (one_stage_case(time: 800, expenses: 100), new_user("asa", "assessor"))
    _ = (case.work(case.advice, 50), case.bill(700), case.cut(assessor, 2, 100), case.appeal(1))
    cuts = case.get("cuts").body

    expect refusal(case.correct_time(2, each(99, 70, 0))) == "409 below_cut"
    expect case.standing() == "2 hourly 650.00 -100.00"
    line = case.correct_time(2, 100, cut: 100)
    expect line.json_at("cut") == "100.00" and line.json_at("corrected_from") == "700.00"
    expect case.latest("allowed_time") == "50.00" and case.get("cuts").body == cuts
    expect refusal(case.cut(assessor, 2, 0.01)) == "409 cut_too_large"

    // What an appeal restores makes room for another correction.
    expect case.decide(assessor, 1, 100).status() == 200 and case.latest("allowed_time") == "150.00"
    expect case.correct_time(2, 70).status() == 200 and case.latest("allowed_time") == "120.00"
  })
}

test "a slip that's been cut doesn't come off again unless the cut is confirmed" {
  with_server(() => {
    (case, assessor) = (one_stage_case(time: 800, expenses: 100), new_user("asa", "assessor"))
    _ = (case.bill(140), case.cut(assessor, 1, 70))

    unconfirmed = case.correct_time(1, 70)
    expect unconfirmed.status() == 409 and unconfirmed.text_at("code") == "cut_not_confirmed"
    expect unconfirmed.text_at("error").contains("a cut comes off the new figure too")
    for cut in ["null", "0", "69.99", "70.01"] {
      body = "\{\"minutes\":70,\"cut\":{cut},\"reason\":\"Typo\"}"
      expect refusal(case.correct(admin(), 1, body)) == "409 cut_not_confirmed"
    }

    expect case.correct_time(1, 70, cut: -1).status() == 400
    expect refusal(case.correct_time(1, 69)) == "409 below_cut"
    expect refusal(case.correct_time(1, 140)) == "409 not_lower"
    expect case.get("lines").json_at("items.0.value") == "140.00"
    expect case.standing() == "2 fixed_fee 200.00 0.00"
  })
}

test "the cut to confirm is what's left after appeals, and 0 for a line that has none" {
  with_server(() => {
    (a, b, _) = three_one_stage_cases()
    assessor = new_user("asa", "assessor")
    _ = a.approve(a.advice, "expense", 1000)
    _ = (a.spend(a.advice, 500), a.submit(), a.cut(assessor, 1, 100), a.appeal(1))
    expect a.decide(assessor, 1, 40).status() == 200 and a.latest("total") == "440.00"
    expect refusal(a.correct_expense(1, 450, cut: 100)) == "409 cut_not_confirmed"
    expect a.correct_expense(1, 450, cut: 60).status() == 200
    expect a.standing() == "4 fixed_fee 390.00 -50.00"

    _ = b.bill(60)
    expect refusal(b.correct_time(2, 50, cut: 5)) == "409 cut_not_confirmed"
    expect b.correct_time(2, 50).status() == 200
    expect b.correct(admin(), 2, `{"minutes":40,"cut":null,"reason":"Typo"}`).status() == 200
  })
}

test "a line that an earlier release billed can be corrected, and its claim stays as it was" {
  rows = [
    case_row("H/1"),
    approval_row(amount: 800),
    claim_rows("hourly", allowed_time: 700, total: 700),
    billed_line_row(minutes: 700),
  ]

  with_stored_rows(:before_reading_hashes, rows, () => {
    (stored, first) = (admin().get("/cases/1/lines"), admin().get("/cases/1/claims"))
    for field in ["corrected_from", "correction_reason"] {
      expect stored.json_at("items.0.{field}") == "null"
    }

    line = admin().post("/cases/1/lines/1/correction", `{"minutes":70,"reason":"Typo"}`)
    expect line.json_at("corrected_from") == "700.00"
    claims = admin().get("/cases/1/claims")
    expect claims.json_at("items.0.due") == "-500.00"
    expect claims.json_at("items.1") == first.json_at("items.0")
  })
}

test "a stored correction names nobody, and its line can be cut and corrected again" {
  with_stored_rows(:before_signed_corrections, corrected_case_rows(), () => {
    case = TestCase(id: 1, worker: admin(), stage_ids: [1])
    expect case.get("lines").json_at("items.0.corrected_from") == "700.00"
    for field in ["corrected_by", "corrected_at"] {
      expect case.get("lines").json_at("items.0.{field}") == "null"
    }

    expect case.cut(new_user("asa", "assessor"), 1, 5).status() == 201
    expect case.correct_time(1, 60, cut: 5).int_at("corrected_by") == 1
  })
}

test "corrections that are sent at once leave the lowest figure, and make its claim once" {
  with_server(() => {
    case = one_stage_case(time: 800, expenses: 100)
    _ = case.bill(700)
    figures = [650, 70, 70, 300]
    statuses = tasks.map_index(4, i => case.correct_time(1, figures[i]).status())
    expect statuses[1..3].sorted() == [200, 409] and statuses.all(status => status is 200 | 409)

    expect case.get("lines").int_at("items.0.minutes") == 70
    expect case.get("lines").json_at("items.0.corrected_from") == "700.00"
    expect case.get("claims").int_at("items.size") == 1 + statuses.count(status => status == 200)
    expect test_db.rows("select sum(due) from fee_claim") == [[some("200.00")]]
  })
}

test "a cut and a correction that are sent at once can't take more than the line together" {
  with_server(() => {
    (case, assessor) = (one_stage_case(time: 800, expenses: 100), new_user("asa", "assessor"))
    _ = case.bill(700)
    corrects = each(0, 1)
    replies = tasks.map_index(2, i => {
      if i == corrects { case.correct_time(1, 70) } else { case.cut(assessor, 1, 630) }
    })

    expect replies.count(reply => reply.status() == 409) == 1
    expect case.standing() == "2 fixed_fee 200.00 -500.00"
      and case.latest("allowed_time") == "70.00"
  })
}

test "a correction is only saved with the line's cut at that moment, while an assessor changes it" {
  with_server(() => {
    (case, assessor) = (one_stage_case(time: 800, expenses: 100), new_user("asa", "assessor"))
    _ = (case.bill(700), case.cut(assessor, 1, 30), case.appeal(1))
    (corrects, is_cut_again) = (each(0, 1), each(false, true))
    (now, confirmed): (Money, Money) = (if is_cut_again { 40 } else { 20 }, each(20, 30, 40))
    replies = tasks.map_index(2, i => {
      if i == corrects { return case.correct_time(1, 650, cut: confirmed) }
      if is_cut_again { case.cut(assessor, 1, 10) } else { case.decide(assessor, 1, 10) }
    })

    // The claims say which came first.
    reasons = test_db.rows("select reason from fee_claim where number > 2 order by number")
    if replies[corrects].status() == 200 {
      expect confirmed == if reasons[0] == [some("line_corrected")] { 30 } else { now }
      expect case.latest("total") == "{650 - now}"
    } else {
      expect refusal(replies[corrects]) == "409 cut_not_confirmed"
      expect case.latest("total") == "{700 - now}"
    }
  })
}

test "a correction and its claim are saved together and once, whatever fails" {
  set_time_limit(5m)
  with_server(() => {
    case = one_stage_case(time: 800, expenses: 100)
    manager = admin().with_header("idempotency-key", "k")
    body = `{"minutes":70,"reason":"Typo"}`
    _ = (case.bill(700), case.pay("R1", 30))

    _ = simulate(() => case.correct(manager, 1, body))
    expect becomes_true(5m, () => case.correct(manager, 1, body).end is :status(200))
    expect case.standing() == "2 fixed_fee 200.00 -530.00"
    expect case.get("lines").json_at("items.0.corrected_from") == "700.00"
  })
}
