// No route should be able to break these rules, so these tests write to the database directly.
import keys
import sql
import server/scenarios
import server/test_db
import ./scenes { approved_case, new_user, with_server }

with scenarios
with Keys, keys.KeyChecks = scenes.test_keys()

// Runs the statements in one transaction, and returns why it was refused.
fn refusal(statements: [Sql]) -> Text {
  with db.Pool = db.new_pool(), db.Db = test_db.of_scene() {
    db.transaction(tx => {
      for statement in statements { tx.execute(db.unchecked(statement)) }
    }) catch e {
      return "{e.detail()}"
    }
  }

  "it was saved"
}

// One claim of 200 that deducts a payment of 150, and a payment of 40 that's waiting.
fn set_up_claim() {
  case = approved_case("ann")
  _ = case.pay("R1", 150)
  _ = case.work(case.advice, 60)
  _ = case.submit()
  _ = case.pay("R2", 40)
}

test "the database keeps claims, billed lines and deducted payments as they are" {
  with_server(() => {
    set_up_claim()
    expect refusal(["update fee_claim set made_by = 1"]).contains("claim_is_final")
    expect refusal(["update claim_stage set allowed_time = 1"]).contains("claim_stage_is_final")
    expect refusal(["update line set claim_number = null"]).contains("line_is_billed_once")
    expect refusal(["delete from line"]).contains("billed_line_stays")
    expect refusal(["update interim_payment set paid_on = '2027-01-01'"])
      .contains("payment_is_final")
    expect refusal(["delete from interim_payment"]).contains("deducted_payment_stays")
  })
}

test "the database refuses a claim that pays or deducts twice, or skips a payment" {
  with_server(() => {
    set_up_claim()
    good: Sql = "insert into fee_claim values (1, 2, 1, now(), 'fixed_fee', 60, 200, 200, 40, -40)"
    skips: Sql = "insert into fee_claim values (1, 2, 1, now(), 'fixed_fee', 60, 200, 200, 0, 0)"
    deducts_twice: Sql =
      "insert into fee_claim values (1, 2, 1, now(), 'fixed_fee', 60, 200, 200, 190, -190)"
    pays_twice: Sql =
      "insert into fee_claim values (1, 2, 1, now(), 'fixed_fee', 60, 200, 0, 40, 160)"
    stage: Sql = "insert into claim_stage values (1, 2, 1, 60, 200, 0, 0)"
    both_ways: Sql = "insert into claim_stage values (1, 2, 1, 60, 140, 60, 0)"
    deduct: Sql = "update interim_payment set deducted_in = 2 where deducted_in is null"

    expect refusal([skips, stage]).contains("claim_deducts_all_payments")
    expect refusal([deducts_twice, stage, deduct]).contains("claim_adds_up")
    expect refusal([pays_twice, stage, deduct]).contains("claim_follows_the_last")
    expect refusal([good, both_ways, deduct]).contains("paid_one_way")
    expect refusal([good, stage, deduct]) == "it was saved"
  })
}

test "the database refuses overlapping approvals, and a threshold below the fixed fees" {
  with_server(() => {
    set_up_claim()
    expect refusal(["update approval set kind = 'time'"]).contains("approvals_never_overlap")
    expect refusal(["update scheme set threshold = 499"]).contains("threshold_covers_fixed_fees")
  })
}

test "the database refuses to restore more than was cut" {
  with_server(() => {
    (case, assessor) = (approved_case("ann"), new_user("asa", "assessor"))
    line_id = case.work(case.advice, 60).int_at("id")
    _ = case.submit()
    cut_id = case.cut(assessor, line_id, 20).int_at("id")
    expect refusal(["update line set cut = 0"]).contains("line_agrees_with_its_cuts")
    too_much: Sql = "update cut set appeal = 'decided', restored = 21"
    expect refusal([too_much]).contains("restores_no_more_than_cut")

    _ = case.appeal(cut_id)
    _ = case.decide(assessor, cut_id, 5)
    expect refusal(["update cut set grounds = 'Again'"]).contains("decision_is_final")
  })
}
