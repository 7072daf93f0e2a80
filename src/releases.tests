// Starts the server on a database that an earlier release left. The tests that use this are beside
// the others on their subject.
import sql
import server/db { Schema }
import server/test_db
import ./database
import ./main
import ./rules/money { Money }

// How many migrations each release had. New ones go at the end, so these numbers never change.
pub table Release           | migrations: Int {
  // It could store a token for the admin. The next migration is admin_has_no_stored_token.
  before_admin_token_ban    | 40
  // It compared cases' references exactly, and had no reversals, remittances or corrections. The
  // next migration is add_reading_hash.
  before_reading_hashes     | 53
  // It took a payment in the future or both by hand and in a remittance, and didn't record who made
  // a correction. The next migration is changed_case_reads_like_no_other.
  before_signed_corrections | 76
}

// The database has the one-stage scheme of scenes.tests as scheme 1, and then these rows. They're
// saved together, since the database checks a claim against its lines and payments. No claim may
// leave a payment waiting, so put a waiting one in `later`, which is saved afterward.
pub fn with_stored_rows(release: Release, rows: [Text], later: [Text] = [], scene: fn()) {
  scheme = """
    insert into scheme (name, threshold) values ('Housing', 600);
    insert into stage (scheme_id, name, fixed_fee, hourly_rate) values (1, 'Advice', 200, 60)
    """

  inserts: List<Sql> = [
    "create function run(script text) returns void language plpgsql as 'begin execute script; end'",
    "select run({scheme})",
    "select run({rows.join(";")})",
    "select run({later.join(";")})",
  ]

  test_db.run(main.main, database.Migrations.steps[..release.migrations], inserts: inserts, scene)
}

// ## Rows
// Each of these returns SQL. Ids are given out in order, from 1.

// It has no hash of its reference, so it's for a release that had none.
pub fn case_row(reference: Str) -> Text {
  quoted = reference.replace("'", "''")
  "insert into legal_case (reference, client, scheme_id) values ('{quoted}', 'Jo', 1)"
}

// It's for time in 2026.
pub fn approval_row(amount: Money, case_id: Int = 1) -> Text {
  """
    insert into approval (case_id, stage_id, kind, starts_on, ends_on, amount)
    values ({case_id}, 1, 'time', '2026-01-01', '2026-12-31', {amount})
    """
}

// A claim and its one stage, whose fee is the whole total.
pub fn claim_rows(
  basis: Str,
  allowed_time: Money,
  total: Money,
  interim_deducted: Money = 0,
  previous_total: Money = 0,
  case_id: Int = 1,
  number: Int = 1,
  reason: Str = "submitted",
  made_at: Str = "2026-07-01 09:00Z",
) -> Text {
  due = total - previous_total - interim_deducted
  (fixed_fee, hourly_fee): (Money, Money) = if basis == "hourly" { (0, total) } else { (total, 0) }
  """
    insert into fee_claim (case_id, number, reason, made_by, made_at, basis, allowed_time, total,
      previous_total, interim_deducted, due)
    values ({case_id}, {number}, '{reason}', 1, '{made_at}', '{basis}', {allowed_time}, {total},
      {previous_total}, {interim_deducted}, {due});
    insert into claim_stage (case_id, claim_number, stage_id, allowed_time, fixed_fee, hourly_fee, expenses)
    values ({case_id}, {number}, 1, {allowed_time}, {fixed_fee}, {hourly_fee}, 0)
    """
}

// Time that the case's first claim billed.
pub fn billed_line_row(minutes: Int, case_id: Int = 1) -> Text {
  """
    insert into line (case_id, stage_id, kind, worked_on, minutes, value, description, recorded_by, claim_number)
    values ({case_id}, 1, 'time', '2026-05-04', {minutes}, {minutes}, 'Call', 1, 1)
    """
}

// It was entered by hand on case 1.
pub fn payment_row(
  reference: Str,
  amount: Money,
  paid_on: Str = "2026-06-01",
  deducted_in: Int? = none,
) -> Text {
  claim_number = if deducted_in is some(number) { "{number}" } else { "null" }
  """
    insert into interim_payment (case_id, reference, paid_on, amount, deducted_in)
    values (1, '{reference}', '{paid_on}', {amount}, {claim_number})
    """
}

// Case 1 as `before_signed_corrections` left it. Its line of 700 minutes was billed and then
// corrected to 70, so it earns the fixed fee of 200.
pub fn corrected_case_rows() -> List<Text> {
  [
    """
      insert into legal_case (reference, reading_hash, client, scheme_id)
      values ('H/1', sha256('h/1'), 'Jo', 1)
      """,
    approval_row(amount: 800),
    claim_rows("hourly", allowed_time: 700, total: 700),
    billed_line_row(minutes: 700),
    "update line set minutes = 70, value = 70, corrected_from = 700, correction_reason = 'Typo'",
    claim_rows(
      "fixed_fee",
      allowed_time: 70,
      total: 200,
      previous_total: 700,
      number: 2,
      reason: "line_corrected",
    ),
  ]
}
