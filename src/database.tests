// No route should be able to break these rules, so these tests write to the database directly.
import keys
import sql
import tasks
import server/scenarios
import server/test_db
import ./scenes { admin, new_user, remit, three_one_stage_cases, two_stage_case, with_server }

with scenarios
with Keys, keys.KeyChecks = scenes.test_keys()

// Runs the statements in one transaction, at the server's isolation level. This returns "it was
// saved", or else the status and the reason.
fn outcome_of(statements: [Sql]) -> Text {
  with db.Pool = db.new_pool(), db.Db = test_db.of_scene() {
    db.read_committed(tx => {
      for statement in statements { _ = tx.execute_and_count(db.unchecked(statement)) }
    }) catch e {
      return "{e.status} {e.detail()}"
    }
  }

  "it was saved"
}

// Runs SQL that was put together as text, which may be several statements, as one.
fn as_one_statement(script: Str) -> List<Sql> {
  [
    "select set_config('test.script', {script}, true)",
    "do $$ begin execute current_setting('test.script'); end $$",
  ]
}

// One claim of 200 that deducts a payment of 150, and a payment of 40 that's waiting.
fn set_up_claim() {
  case = two_stage_case("ann", approved: 2000)
  _ = case.pay("R1", 150)
  _ = case.work(case.advice, 60)
  _ = case.submit()
  _ = case.pay("R2", 40)
}

test "the database keeps claims, billed lines and deducted payments as they are" {
  with_server(() => {
    set_up_claim()
    expect outcome_of(["update fee_claim set made_by = 1"]).contains("claim_is_final")
    expect outcome_of(["update claim_stage set allowed_time = 1"]).contains("claim_stage_is_final")
    expect outcome_of(["update line set claim_number = null"]).contains("line_is_billed_once")
    expect outcome_of(["delete from line"]).contains("billed_line_stays")
    expect outcome_of(["update interim_payment set paid_on = '2027-01-01'"])
      .contains("payment_is_final")
    expect outcome_of(["delete from interim_payment"]).contains("deducted_payment_stays")
    expect outcome_of(["delete from claim_stage where stage_id = 2"]).contains("claim_stage_stays")
  })
}

test "the database refuses a claim that pays or deducts twice, or skips a payment" {
  with_server(() => {
    set_up_claim()
    good: Sql = "insert into fee_claim values (1, 2, 1, now(), 'fixed_fee', 60, 200, 200, 40, -40)"
    skips: Sql = "insert into fee_claim values (1, 2, 1, now(), 'fixed_fee', 60, 200, 200, 0, 0)"
    deducts_twice: Sql =
      "insert into fee_claim values (1, 2, 1, now(), 'fixed_fee', 60, 200, 200, 190, -190)"
    pays_twice: Sql =
      "insert into fee_claim values (1, 2, 1, now(), 'fixed_fee', 60, 200, 0, 40, 160)"
    stage: Sql = "insert into claim_stage values (1, 2, 1, 60, 200, 0, 0), (1, 2, 2, 0, 0, 0, 0)"
    both_ways: Sql = "insert into claim_stage values (1, 2, 1, 60, 140, 60, 0)"
    deduct: Sql = "update interim_payment set deducted_in = 2 where deducted_in is null"

    expect outcome_of([skips, stage]).contains("claim_deducts_all_payments")
    expect outcome_of([deducts_twice, stage, deduct]).contains("claim_adds_up")
    expect outcome_of([pays_twice, stage, deduct]).contains("claim_follows_the_last")
    expect outcome_of([good, both_ways, deduct]).contains("paid_one_way")
    expect outcome_of([good, stage, deduct]) == "it was saved"
  })
}

// A second claim after `set_up_claim`, which deducts the waiting 40 and gives back this much.
fn reversal_by_hand(amount: Int, marks: Sql, reason: Str = "payment_reversed") -> Text {
  outcome_of([
    """
      insert into fee_claim
      values (1, 2, 1, now(), 'fixed_fee', 60, 200, 200, 40, {amount - 40}, {reason}, {amount})
      """,
    "insert into claim_stage values (1, 2, 1, 60, 200, 0, 0), (1, 2, 2, 0, 0, 0, 0)",
    "update interim_payment set deducted_in = 2 where deducted_in is null",
    marks,
  ])
}

test "the database gives back just the whole of a deducted payment, in a claim of its own" {
  with_server(() => {
    set_up_claim()
    good: Sql = "update interim_payment set reversed_in = 2, reversal_reason = 'Typo' where id = 1"
    early: Sql = "update interim_payment set reversed_in = 2, reversal_reason = 'Typo' where id = 2"
    unexplained: Sql = "update interim_payment set reversed_in = 2 where id = 1"
    redated: Sql = """
      update interim_payment set reversed_in = 2, reversal_reason = 'Typo', paid_on = '2027-01-01'
      where id = 1
      """

    unmatched = "claim_gives_back_its_reversal"
    expect outcome_of([good]).contains("reversed_in_a_claim")
    expect reversal_by_hand(150, "select 1").contains(unmatched)
    for amount in [0, 149, 151] { expect reversal_by_hand(amount, good).contains(unmatched) }
    expect reversal_by_hand(150, good, "submitted").contains(unmatched)
    expect reversal_by_hand(40, early).contains("reversed_once_deducted")
    expect reversal_by_hand(150, unexplained).contains("reversal_has_a_reason")
    expect reversal_by_hand(150, redated).contains("payment_is_final")
    expect reversal_by_hand(150, good) == "it was saved"
  })
}

test "the database keeps a reversal as it is, and lets one payment take over its reference" {
  with_server(() => {
    set_up_claim()
    _ = admin().post("/cases/1/interim-payments/1/reversal", `{"reason":"Typo"}`)
    reworded: Sql = "update interim_payment set reversal_reason = 'Other' where id = 1"
    expect outcome_of([reworded]).contains("payment_is_final")
    expect outcome_of(["delete from interim_payment where id = 1"])
      .contains("deducted_payment_stays")

    again: Sql = """
      insert into interim_payment (case_id, reference, paid_on, amount) values (1, 'R1', now(), 15)
      """
    expect outcome_of([again]) == "it was saved"
    expect outcome_of([again]).contains("unreversed_references")
  })
}

test "the database refuses overlapping approvals, and a threshold below the fixed fees" {
  with_server(() => {
    set_up_claim()
    overlap: Sql = "update approval set kind = 'time' where stage_id = 2"
    expect outcome_of([overlap]).contains("approvals_never_overlap")
    expect outcome_of(["update scheme set threshold = 499"]).contains("threshold_covers_fixed_fees")
  })
}

test "the database refuses to restore more than was cut" {
  with_server(() => {
    (case, assessor) = (two_stage_case("ann"), new_user("asa", "assessor"))
    _ = case.approve(case.advice, "time", 30)  // So the price is the same with or without the cut.
    line_id = case.work(case.advice, 60).int_at("id")
    _ = case.submit()
    cut_id = case.cut(assessor, line_id, 20).int_at("id")
    expect outcome_of(["update line set cut = 0"]).contains("line_agrees_with_its_cuts")
    too_much: Sql = "update cut set appeal = 'decided', restored = 21"
    expect outcome_of([too_much]).contains("restores_no_more_than_cut")

    _ = case.appeal(cut_id)
    _ = case.decide(assessor, cut_id, 5)
    expect outcome_of(["update cut set grounds = 'Again'"]).contains("decision_is_final")
  })
}

// Bills every line, in a first claim that's written by hand. Each stage has its id, its allowed
// time, its fixed fee and its hourly fee.
fn claim_by_hand(basis: Str, allowed_time: Int, stages: [(Int, Int, Int, Int)]) -> Text {
  total = stages.sum(((_, _, fixed_fee, hourly_fee)) => fixed_fee + hourly_fee)
  var statements: List<Sql> = [
    "insert into fee_claim values (1, 1, 1, now(), {basis}, {allowed_time}, {total}, 0, 0, {total})",
    "update line set claim_number = 1",
  ]

  for (id, time, fixed_fee, hourly_fee) in stages {
    statements.push(
      "insert into claim_stage values (1, 1, {id}, {time}, {fixed_fee}, {hourly_fee}, 0)"
    )
  }

  outcome_of(statements)
}

// It's a 500, like any broken rule, so that the request search would report it.
const off_scheme: Str = "500 it broke the rule claim_follows_its_scheme"

test "the database gives a case at the threshold each stage's own fixed fee, and nothing else" {
  with_server(() => {
    case = two_stage_case("ann", approved: 2000)
    _ = case.work(case.advice, 1400)
    _ = case.work(case.court(), 100)
    good = [(1, 1400, 200, 0), (2, 100, 300, 0)]
    by_the_hour = [(1, 1400, 0, 1400), (2, 100, 0, 100)]
    swapped = [(1, 1400, 300, 0), (2, 100, 200, 0)]
    mixed = [(1, 1400, 0, 1400), (2, 100, 300, 0)]

    expect claim_by_hand("hourly", 1500, by_the_hour) == off_scheme
    expect claim_by_hand("hourly", 1501, by_the_hour) == off_scheme
    expect claim_by_hand("hourly", 1500, good) == off_scheme
    for stages in [by_the_hour, swapped, mixed] {
      expect claim_by_hand("fixed_fee", 1500, stages) == off_scheme
    }

    expect claim_by_hand("fixed_fee", 1500, good) == "it was saved"
  })
}

test "the database pays a case over the threshold for just its allowed time" {
  with_server(() => {
    case = two_stage_case("ann", approved: 2000)
    _ = case.work(case.advice, 1400)
    _ = case.work(case.court(), 101)
    good = [(1, 1400, 0, 1400), (2, 101, 0, 101)]
    fixed_fees = [(1, 1400, 200, 0), (2, 101, 300, 0)]
    mixed = [(1, 1400, 0, 1400), (2, 101, 300, 0)]
    too_much = [(1, 1400, 0, 1401), (2, 101, 0, 101)]

    expect claim_by_hand("fixed_fee", 1501, fixed_fees) == off_scheme
    for stages in [fixed_fees, mixed, too_much] {
      expect claim_by_hand("hourly", 1501, stages) == off_scheme
    }

    expect claim_by_hand("hourly", 1501, good) == "it was saved"
  })
}

test "the database has a claim list just its scheme's stages, and pays no idle one" {
  with_server(() => {
    (case, other) = (two_stage_case("ann", approved: 2000), two_stage_case("bo"))
    _ = case.work(case.advice, 60)
    advice = (1, 60, 200, 0)
    idle = (2, 0, 0, 0)
    foreign = (other.advice, 0, 0, 0)

    expect claim_by_hand("fixed_fee", 0, []) == off_scheme
    expect claim_by_hand("fixed_fee", 60, [advice]) == off_scheme
    expect claim_by_hand("fixed_fee", 60, [advice, idle, foreign]) == off_scheme
    expect claim_by_hand("fixed_fee", 60, [advice, (2, 0, 300, 0)]) == off_scheme
    expect claim_by_hand("fixed_fee", 60, [advice, idle]) == "it was saved"
  })
}

test "the database keeps a case on the terms that it was opened under" {
  with_server(() => {
    _ = (two_stage_case("ann"), two_stage_case("bo"))
    expect outcome_of(["update scheme set threshold = 1600"]).contains("scheme_is_final")
    expect outcome_of(["update stage set fixed_fee = 1"]).contains("stage_is_final")
    expect outcome_of(["update legal_case set scheme_id = 1"]).contains("case_keeps_its_scheme")
    expect outcome_of(["update legal_case set client = 'Joe'"]) == "it was saved"
  })
}

test "the database refuses a new case that has another's reading, or none" {
  with_server(() => {
    _ = two_stage_case("ann")
    copied: Sql = "insert into legal_case select 9, 'Ann', client, 1, reading_hash from legal_case"
    unhashed: Sql = "insert into legal_case (reference, client, scheme_id) values ('bo', 'Jo', 1)"
    for statement in [copied, unhashed] {
      expect outcome_of([statement]) == "500 it broke the rule new_case_reads_like_no_other"
    }
  })
}

test "the database refuses to change a case's reference to another's reading" {
  with_server(() => {
    _ = (two_stage_case("ann"), two_stage_case("bo"))
    copied: Sql = """
      update legal_case
      set reference = 'Ann', reading_hash = (select reading_hash from legal_case where id = 1)
      where id = 2
      """
    expect outcome_of([copied]) == "500 it broke the rule changed_case_reads_like_no_other"
    fresh: Sql = "update legal_case set reference = 'Cy', reading_hash = 'cy' where id = 2"
    expect outcome_of([fresh]) == "it was saved"
  })
}

const out_of_date: Str = "500 it broke the rule latest_claim_is_current"

test "the database refuses to change what billed work earns without a new claim" {
  with_server(() => {
    (case, other) = (two_stage_case("ann"), two_stage_case("bo"))
    _ = case.approve(case.advice, "time", 100)
    _ = case.approve(case.advice, "expense", 100)
    _ = (case.work(case.advice, 60), case.spend(case.advice, 130), case.submit())
    _ = case.work(case.advice, 5)

    changes: List<Text> = [
      "update approval set amount = 59.99 where kind = 'time'",
      "update approval set amount = 100.01 where kind = 'expense'",
      "update approval set starts_on = '2026-05-05'",
      "update approval set ends_on = '2026-05-03'",
      "update approval set stage_id = {case.court()}",
      "update approval set case_id = {other.id}",
      "delete from approval",
      "update line set claim_number = 1 where claim_number is null",
      """
        insert into line (case_id, stage_id, kind, worked_on, minutes, description, value, recorded_by, claim_number)
        values (1, 1, 'time', '2026-05-04', 1, 'Call', 1, 1, 1)
        """,
    ]

    // It makes no difference when the checks run, or whether one has passed already.
    (harmless, check_now) = ("update approval set amount = amount", "set constraints all immediate")
    for change in changes {
      scripts: List<Text> = [
        change,
        "{check_now}; {change}",
        "{check_now}; {harmless}; {change}",
        "{harmless}; {check_now}; set constraints all deferred; {change}; {check_now}",
      ]

      for script in scripts { expect outcome_of(as_one_statement(script)) == out_of_date }
    }

    // These leave the price as it is.
    expect outcome_of(["update approval set amount = 60 where kind = 'time'"]) == "it was saved"
    one_day: Sql = "update approval set starts_on = '2026-05-04', ends_on = '2026-05-04'"
    expect outcome_of([one_day]) == "it was saved"
  })
}

test "a check that passed earlier in a statement doesn't let a later change through" {
  with_server(() => {
    set_up_claim()
    twice: Sql = """
      do $$ begin
        set constraints all immediate;
        update approval set amount = 1000;
        update approval set amount = 1;
      end $$
      """
    expect outcome_of([twice]) == out_of_date
  })
}

test "the database refuses a cut or a new approval that isn't followed by a claim" {
  with_server(() => {
    (case, _) = (two_stage_case("ann"), new_user("asa", "assessor"))
    approval_id = case.approve(case.advice, "time", 100).int_at("id")
    _ = (case.work(case.advice, 60), case.submit())
    cut: Sql = "insert into cut values (1, 1, 1, 10, 'Too long', 3, now())"
    expect outcome_of([cut, "update line set cut = 10"]) == out_of_date

    _ = admin().delete("{case.path}/approvals/{approval_id}")
    again: Sql = "insert into approval values (2, 1, 1, 'time', '2026-01-01', '2026-12-31', 100)"
    expect outcome_of([again]) == out_of_date

    // Nor can the first claim be brought back, by deleting the one that replaced it.
    expect outcome_of([
      "delete from claim_stage where claim_number = 2",
      "delete from fee_claim where number = 2",
    ]).contains("claim_stays")
  })
}

test "the database refuses a claim for work that no approval allows, or that leaves some out" {
  with_server(() => {
    case = two_stage_case("ann")
    _ = case.approve(case.advice, "time", 1550)
    _ = (case.work(case.advice, 1000), case.work(case.advice, 600, "2025-12-31"))
    idle = (2, 0, 0, 0)

    expect claim_by_hand("hourly", 1550, [(1, 1550, 0, 1550), idle]) == out_of_date
    expect claim_by_hand("fixed_fee", 999, [(1, 999, 200, 0), idle]) == out_of_date
    _ = case.work(case.advice, 600)
    expect claim_by_hand("hourly", 1600, [(1, 1600, 0, 1600), idle]) == out_of_date
    expect claim_by_hand("hourly", 1550, [(1, 1550, 0, 1550), idle]) == "it was saved"
  })
}

test "two writers that don't lock the case can't leave its claim out of date together" {
  with_server(() => {
    case = two_stage_case("ann")
    _ = case.approve(case.advice, "expense", 100)
    _ = (case.spend(case.advice, 100), case.submit(), case.spend(case.advice, 50))

    // Either of these alone leaves 100 allowed.
    changes: List<Sql> = [
      "update approval set amount = 150",
      "update line set claim_number = 1 where claim_number is null",
    ]

    // A test runs one statement at a time, so the checks only overlap if they precede the commits.
    check_now: Sql = "set constraints all immediate"
    outcomes = tasks.map_index(2, i => outcome_of([changes[i], check_now]))
    expect outcomes.count(outcome => outcome == out_of_date) == 1
    expect outcomes.has("it was saved")
  })
}

// A billed line with a cut of 20, and an unbilled line. Account 1 is a manager, 2 is a caseworker
// and 3 is an assessor. The approval is so small that no cut here changes the price.
fn set_up_cut() {
  (case, assessor) = (two_stage_case("ann"), new_user("asa", "assessor"))
  _ = case.approve(case.advice, "time", 10)
  _ = (case.work(case.advice, 60), case.submit(), case.work(case.advice, 60))
  expect case.cut(assessor, 1, 20).status() == 201
}

fn cut_by_hand(line_id: Int, by: Int) -> Text {
  outcome_of([
    "insert into cut values (2, 1, {line_id}, 5, 'Too long', {by}, now())",
    "update line set cut = cut + 5 where id = {line_id}",
  ])
}

fn decide_by_hand(by: Int?) -> Text {
  outcome_of([
    "update cut set appeal = 'decided', restored = 5, decided_by = {by}",
    "update line set cut = 15 where id = 1",
  ])
}

test "the database lets only an assessor cut, and only a billed line" {
  with_server(() => {
    set_up_cut()
    for by in [1, 2] { expect cut_by_hand(1, by).contains("only_an_assessor_cuts") }
    expect cut_by_hand(2, by: 3).contains("only_billed_lines_are_cut")
    expect cut_by_hand(1, by: 3) == "it was saved"
  })
}

test "the database undoes a cut only by an assessor's decision on an open appeal" {
  with_server(() => {
    set_up_cut()
    out_of_turn = "cut_is_appealed_then_decided"
    expect outcome_of(["delete from cut", "update line set cut = 0"]).contains("cut_stays")
    expect outcome_of([
      "update cut set appeal = 'open', amount = 1",
      "update line set cut = 1 where id = 1",
    ]).contains(out_of_turn)
    expect decide_by_hand(3).contains(out_of_turn)

    expect outcome_of(["update cut set appeal = 'open'"]) == "it was saved"
    expect outcome_of(["update cut set appeal = 'not_made'"]).contains(out_of_turn)
    expect decide_by_hand(none).contains("only_an_assessor_decides")
    for by in [1, 2] {
      expect decide_by_hand(by).contains("only_an_assessor_decides")
    }

    expect decide_by_hand(3) == "it was saved"
  })
}

test "the database refuses to add to a claim or a scheme afterward, or to rename who made a cut" {
  with_server(() => {
    set_up_cut()
    _ = two_stage_case("bo")
    changes: List<(Sql, Text)> = [
      ("insert into claim_stage values (1, 1, 3, 5000, 100, 0, -100)", "stage_is_in_scheme"),
      ("insert into stage values (9, 1, 'Appeal', 100, 60)", "stage_precedes_cases"),
      ("delete from stage where id = 4", "stage_stays"),
      ("update cut set appeal = 'open', cut_by = 1", "cut_keeps_its_facts"),
      // No claim would allow the work that this covers.
      (
        "insert into approval values (9, 1, 3, 'time', '2026-01-01', '2026-12-31', 100)",
        "stage_is_in_scheme",
      ),
      ("update line set stage_id = 3 where claim_number is null", "stage_is_in_scheme"),
    ]

    (change, rule) = changes[each(0..changes.size)]
    expect outcome_of([change]) == "500 it broke the rule {rule}"
  })
}

// ## Corrections

fn correct_by_hand(line_id: Int, minutes: Int?, value: Int, from: Int?, reason: Str?) -> Text {
  outcome_of([
    """
      update line
      set minutes = {minutes}, value = {value}, corrected_from = {from}, correction_reason = {reason},
        corrected_by = 1, corrected_at = now()
      where id = {line_id}
      """,
  ])
}

const not_a_correction: Str = "500 it broke the rule figure_only_falls_by_correction"

test "the database only lets a billed line's figure fall, with a reason and its first value" {
  with_server(() => {
    set_up_cut()
    expect correct_by_hand(1, 59, 61, from: 60, reason: "Typo") == not_a_correction
    expect correct_by_hand(1, 60, 50, from: 60, reason: "Typo") == not_a_correction
    expect correct_by_hand(1, 50, 50, from: none, reason: "Typo") == not_a_correction
    expect correct_by_hand(1, 50, 50, from: 59, reason: "Typo") == not_a_correction
    expect correct_by_hand(1, 50, 50, from: 60, reason: none) == not_a_correction
    expect correct_by_hand(2, 50, 50, from: 60, reason: "Unbilled") == not_a_correction
    expect correct_by_hand(1, 19, 19, from: 60, reason: "Below its cut").contains("line_check")
    expect correct_by_hand(1, 29, 29, from: 60, reason: "With no new claim") == out_of_date
    expect correct_by_hand(1, 50, 50, from: 60, reason: "Typo") == "it was saved"

    expect correct_by_hand(1, 60, 60, from: none, reason: none) == not_a_correction
    expect correct_by_hand(1, 50, 50, from: 60, reason: "Reworded") == not_a_correction
    expect correct_by_hand(1, 40, 40, from: 50, reason: "Again") == not_a_correction
    expect correct_by_hand(1, 40, 40, from: 60, reason: "Again") == "it was saved"
  })
}

test "the database only lets a billed expense fall" {
  with_server(() => {
    case = two_stage_case("ann")
    _ = case.approve(case.advice, "expense", 10)  // So no change here alters the price.
    _ = (case.spend(case.advice, 60), case.submit())
    expect correct_by_hand(1, none, each(60, 61), from: 60, reason: "Typo") == not_a_correction
    expect correct_by_hand(1, none, 59, from: 60, reason: "Typo") == "it was saved"
  })
}

test "the database has each correction name a manager and a time, which only another changes" {
  with_server(() => {
    set_up_cut()
    lower =
      "update line set minutes = 50, value = 50, corrected_from = 60, correction_reason = 'Typo'"
    unsigned = "500 it broke the rule manager_signs_each_correction"
    for (by, at) in [("null", "now()"), ("2", "now()"), ("3", "now()"), ("1", "null")] {
      signed = "{lower}, corrected_by = {by}, corrected_at = {at} where id = 1"
      expect outcome_of(as_one_statement(signed)) == unsigned
    }

    expect correct_by_hand(1, 50, 50, from: 60, reason: "Typo") == "it was saved"
    _ = new_user("max", "manager")
    for change in ["corrected_by = 4", "corrected_by = null", "corrected_at = '2027-01-01'"] {
      expect outcome_of(as_one_statement("update line set {change} where id = 1")) == unsigned
    }
  })
}

// ## Remittances

// Remittance 1 pays 200 toward case 1's claim. Its payment 1 of 150 on case 2 has been deducted,
// and its payment 2 of 50 on case 3 is waiting. Payment 3, on case 1, was entered by hand.
fn set_up_remittance() {
  (a, b, c) = three_one_stage_cases()
  _ = (a.bill(60), remit("RA1", [a.paid(200), b.advanced(150), c.advanced(50)]), b.bill(60))
  expect a.pay("R1", 10).status() == 201
}

test "the database counts each penny of a remittance once, on the case that it was paid for" {
  with_server(() => {
    set_up_remittance()
    unpaid = "interim_item_is_paid_until_reversed"
    changes: List<(Text, Text)> = [
      ("insert into remittance values (2, 'RA2', '2', now(), 0)", "remittance_adds_up"),
      ("insert into remittance_item values (1, 3, 2, 'claim', 5)", "remittance_adds_up"),
      ("insert into remittance_item values (1, 3, 1, 'claim', 5)", "one_item_of_a_kind"),
      ("insert into remittance_item values (1, 3, 2, 'claim', 0)", "item_is_sound"),
      ("insert into remittance_item values (1, 3, 1, 'interim', -5)", "item_is_sound"),
      ("update remittance_item set case_id = 2 where kind = 'claim'", "item_is_final"),
      (
        """
          delete from remittance_item where kind = 'claim';
          insert into remittance_item values (1, 0, 2, 'claim', 200)
          """,
        "item_stays",
      ),
      ("update remittance set paid_on = '2026-06-02'", "remittance_is_final"),
      ("delete from interim_payment where id = 2", unpaid),
      ("update interim_payment set amount = 50.01 where id = 2", unpaid),
      ("update interim_payment set remittance_id = null where id = 2", unpaid),
      (
        "update interim_payment set remittance_id = 1 where id = 3",
        "remitted_payment_has_its_item",
      ),
    ]

    for (change, rule) in changes { expect outcome_of(as_one_statement(change)).contains(rule) }
  })
}

test "the database reverses all of a remittance or none of it, and only once" {
  with_server(() => {
    set_up_remittance()
    steps: List<Text> = [
      "update remittance set reversal_reason = 'Typo'",
      "delete from interim_payment where id = 2",
      """
        update interim_payment set reversed_in = 2, reversal_reason = 'Typo' where id = 1;
        insert into fee_claim
        values (2, 2, 1, now(), 'fixed_fee', 60, 200, 200, 0, 150, 'payment_reversed', 150);
        insert into claim_stage values (2, 2, 1, 60, 200, 0, 0)
        """,
    ]

    for left_out in steps {
      expect outcome_of(as_one_statement(steps.filter(step => step != left_out).join(";")))
        == "500 it broke the rule interim_item_is_paid_until_reversed"
    }

    expect outcome_of(as_one_statement(steps.join(";"))) == "it was saved"
    expect outcome_of(["update remittance set reversal_reason = 'Other'"])
      .contains("remittance_is_final")
  })
}

// ## What never changes

const final_records: Sql = """
  select t::text from scheme t where id <= 2 union select t::text from stage t where scheme_id <= 2
  union select t::text from fee_claim t union select t::text from claim_stage t
  union select (id, case_id, line_id, amount, reason, cut_by, cut_at)::text from cut order by 1
  """

// Returns the final records as the statement would leave them, or none if it's refused. It saves
// nothing.
fn final_records_after(statement: Str) -> List<Text>? {
  steps = as_one_statement("{statement}; set constraints all immediate")
  with db.Pool = db.new_pool(), db.Db = test_db.of_scene() {
    db.read_committed(tx => {
      for step in steps { _ = tx.execute_and_count(db.unchecked(step)) }
      records = tx.all<Text>(db.unchecked(final_records))
      tx.rollback()
      some(records)
    }) catch e {
      // A rule or a constraint refused it, and not a mistake in its SQL.
      expect e.status < 500 or "{e.detail()}".starts_with("it broke the rule")
      none
    }
  }
}

// Ways to change each of a table's first two rows: to delete it, and for each column, to nudge that
// in the row or in a copy.
fn tamperings(table: Str) -> List<Text> {
  columns = test_db.rows("""
    select column_name::text, data_type::text from information_schema.columns
    where table_schema = current_schema() and table_name = {table} order by ordinal_position
    """)

  var found = List<Text>()
  for skipped in 0..2 {
    is_row = "t::text = (select o::text from {table} o order by 1 offset {skipped} limit 1)"
    found.push("delete from {table} t where {is_row}")
    for column in columns {
      [some(name), some(kind)] = column else panic("each has a name and a type")
      nudges: List<Text> = match kind {
        "text" => ["{name} || 'x'"]
        "timestamp with time zone" => ["{name} + interval '1 day'"]
        else => ["{name} + 1", "{name} - 1"]
      }

      // A cut can only be updated by moving its appeal on.
      also = if table == "cut" and name != "appeal" { ", appeal = 'open'" } else { "" }
      for nudged in nudges {
        changed = "jsonb_populate_record(t, jsonb_build_object('id', 99, '{name}', {nudged}))"
        found.push("update {table} t set {name} = {nudged}{also} where {is_row}")
        found.push("insert into {table} select ({changed}).* from {table} t where {is_row}")
      }
    }
  }

  found
}

test "no change to one row alters a scheme that's in use, a claim or the facts of a cut" {
  set_time_limit(2m)
  table = each("scheme", "stage", "fee_claim", "claim_stage", "cut")
  with_server(() => {
    set_up_cut()
    _ = two_stage_case("bo")
    before = final_records_after("select 1") else panic("that breaks no rule")
    harmful = tamperings(table).filter(statement => {
      final_records_after(statement) is some(after) and after != before
    })

    expect harmful == []
  })
}
