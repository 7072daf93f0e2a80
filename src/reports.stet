// What needs attention, across all cases.
import json { Json }
import sql { Row }
import time { Date }
import server/db { Page }
import server/http
import server/verbs { Verbs }
import ./access { Office, User }
import ./fields { Day, Paging }
import ./rules/money { Money }
import ./rules/work { Kind }

pub fn add_routes(edit router: access.Router) {
  router.read("GET /reports/unbilled-work", unbilled_work)
  router.read("GET /reports/unfunded-work", unfunded_work)
  router.read("GET /reports/open-appeals", open_appeals)
  router.read("GET /reports/approvals-nearly-used", approvals_nearly_used)
}

// The same test as `Approval.covers`, for rows named `approval` and `line`.
const covers: Sql = """
  approval.case_id = line.case_id and approval.stage_id = line.stage_id
    and approval.kind = line.kind and line.worked_on between approval.starts_on and approval.ends_on
  """

data Unbilled is Row {
  case_id: Int,
  reference: Text,
  lines: Int,
  oldest: Date?,
  time: Money,
  expenses: Money,
  unapproved: Money,  // the part of `time` and `expenses` that no approval covers
  interim_waiting: Money,
}

Unbilled is Json { writes_null = true }

// A case is also listed if it only has an interim payment to deduct, so that none is forgotten.
fn unbilled_work(office: Office, paging: Paging) -> Page<Unbilled> {
  (lines, payments) = (access.office_lines(office), access.office_payments(office))
  rows: sql.Rows<Unbilled> = """
    select legal_case.id as case_id, legal_case.reference, unbilled.*, waiting.*
    from {access.office_cases(office)},
      lateral (
        select count(*) as lines, min(line.worked_on) as oldest,
          coalesce(sum(line.value) filter (where line.kind = 'time'), 0) as time,
          coalesce(sum(line.value) filter (where line.kind = 'expense'), 0) as expenses,
          coalesce(sum(line.value) filter (where approval.id is null), 0) as unapproved
        from {lines} left join {access.office_approvals(office)} on {covers}
        where line.case_id = legal_case.id and line.claim_number is null) unbilled,
      lateral (
        select coalesce(sum(payment.amount), 0) as interim_waiting from {payments} payment
        where payment.case_id = legal_case.id and payment.deducted_in is null) waiting
    where legal_case.id in (
      select line.case_id from {lines} where line.claim_number is null
      union select payment.case_id from {payments} payment where payment.deducted_in is null)
    """
  db.page<Unbilled>(rows, "case_id", paging.page())
}

data Unfunded is Json, Row { case_id: Int, reference: Text, no_approval: Money, over_amount: Money }

// The billed work that a case's latest claim doesn't allow. Its lines are added up for each
// approval, and those that have none make one more group.
fn unfunded_work(office: Office, paging: Paging) -> Page<Unfunded> {
  rows: sql.Rows<Unfunded> = """
    select legal_case.id as case_id, legal_case.reference, unfunded.*
    from {access.office_cases(office)},
      lateral (
        select coalesce(sum(used) filter (where amount is null), 0) as no_approval,
          coalesce(sum(used - amount) filter (where used > amount), 0) as over_amount
        from (
          select approval.amount, sum(line.value - line.cut) as used
          from {access.office_lines(office)} left join {access.office_approvals(office)} on {covers}
          where line.case_id = legal_case.id and line.claim_number is not null
          group by approval.id, approval.amount) billed) unfunded
    where unfunded.no_approval > 0 or unfunded.over_amount > 0
    """
  db.page<Unfunded>(rows, "case_id", paging.page())
}

data OpenAppeal is Json, Row {
  case_id: Int,
  reference: Text,
  cut_id: Int,
  line_id: Int,
  amount: Money,
  reason: Text,
  grounds: Text?,
  appealed_at: Moment,
}

// The one that has waited longest is first. This is the assessors' list of work too.
fn open_appeals(user: User, paging: Paging) -> Page<OpenAppeal> {
  rows: sql.Rows<OpenAppeal> = """
    select cut.case_id, legal_case.reference, cut.id as cut_id, cut.line_id, cut.amount, cut.reason,
      cut.grounds, cut.appealed_at
    from {access.all_cuts(user)} join {access.visible_cases(user)} on legal_case.id = cut.case_id
    where cut.appeal = 'open' and cut.appealed_at is not null
    """
  db.page<OpenAppeal>(rows, "appealed_at, cut_id", paging.page())
}

type Percent = Int where 0 <= it <= 100

// Approvals that have ended are left out, unless `ends_from` reaches back to them.
data Nearly is http.Query { percent: Percent = 80, ends_from: Day? = none }

data NearlyUsed is Json, Row {
  case_id: Int,
  reference: Text,
  approval_id: Int,
  stage_id: Int,
  kind: Kind,
  ends_on: Date,
  amount: Money,
  used: Money,
  remaining: Money,
}

// Unbilled work uses an approval just as billed work does.
fn approvals_nearly_used(office: Office, nearly: Nearly, paging: Paging) -> Page<NearlyUsed> {
  ends_from = nearly.ends_from else time.date(Clock.now())
  rows: sql.Rows<NearlyUsed> = """
    select approval.case_id, legal_case.reference, approval.id as approval_id, approval.stage_id,
      approval.kind, approval.ends_on, approval.amount, covered.used,
      approval.amount - covered.used as remaining
    from {access.office_approvals(office)}
      join {access.office_cases(office)} on legal_case.id = approval.case_id,
      lateral (
        select coalesce(sum(line.value - line.cut), 0) as used
        from {access.office_lines(office)} where {covers}) covered
    where approval.ends_on >= {ends_from} and covered.used * 100 >= approval.amount * {nearly.percent}
    """
  db.page<NearlyUsed>(rows, "approval_id", paging.page())
}
