// What each case has earned and been paid. No balance is stored, and each read is one statement, so
// it sees all of a remittance or none of it.
import error
import format { Flat }
import json { Json }
import sql { Row }
import server/db { Page, Tx }
import server/http
import server/row
import server/verbs { Verbs }
import ./access { Office }
import ./fields { Day, Paging }
import ./rules/money { Money }

pub fn add_routes(edit router: access.Router) {
  router.read("GET /cases/:case_id/balance", show_balance)
  router.query("GET /reports/outstanding", list_outstanding)
  router.query("GET /reports/outstanding-totals", add_up_outstanding)
}

data Balance is Row {
  earned: Money,
  interim: Money,
  received: Money,
  outstanding: Money,
  unpaid_since: Moment?,
}

Balance is Json { writes_null = true }

data CaseBalance is Json, Row { case_id: Int, reference: Text, balance: Flat<Balance> }

// A case is unpaid since the claim that follows the last one whose total its payments cover.
fn balances(office: Office) -> sql.Rows<CaseBalance> {
  claims = access.office_claims(office)
  """
    select legal_case.id as case_id, legal_case.reference, earned, interim, received,
      earned - interim - received as outstanding,
      (
        select unpaid.made_at from {claims} unpaid
        where unpaid.case_id = legal_case.id and unpaid.number = 1 + (
          select coalesce(max(covered.number), 0) from {claims} covered
          where covered.case_id = legal_case.id
            and covered.total <= advanced.interim + paid.received)
      ) as unpaid_since
    from {access.office_cases(office)},
      lateral (
        select coalesce(sum(total), 0) as earned from (
          select made.total from {claims} made
          where made.case_id = legal_case.id order by made.number desc limit 1) latest) claimed,
      lateral (
        select coalesce(sum(payment.amount), 0) as interim
        from {access.office_payments(office)} payment
        where payment.case_id = legal_case.id and payment.reversed_in is null) advanced,
      lateral (
        select coalesce(sum(item.amount), 0) as received from {access.remittance_items(office)} item
        where item.case_id = legal_case.id and item.kind = 'claim' and item.remittance_id not in (
          select id from {access.remittances(office)} where reversal_reason is not null)) paid
    """
}

fn show_balance(office: Office, case_id: Int) -> Balance {
  error.found(db.one<Balance>("select * from {balances(office)} each where case_id = {case_id}"))
}

// With many cases, Postgres would compile a report's statement, which costs more than it saves.
fn turn_off_jit(edit tx: Tx) { _ = tx.one<Text>("select set_config('jit', 'off', true)") }

data Filter is http.Query { unpaid_before: Day? = none }

fn list_outstanding(
  office: Office,
  edit tx: Tx,
  filter: Filter,
  paging: Paging,
) -> Page<CaseBalance> {
  turn_off_jit(edit tx)
  var rows = balances(office).where("outstanding <> 0")
  if filter.unpaid_before is some(day) {
    rows = rows.where("(unpaid_since at time zone 'UTC')::date < {day}")
  }

  tx.page<CaseBalance>(rows, "case_id", paging.page())
}

data Totals is Json, Row { owed_to_office: Money, owed_to_funder: Money }

fn add_up_outstanding(office: Office, edit tx: Tx) -> Totals {
  turn_off_jit(edit tx)
  row.required(tx.one<Totals>("""
    select coalesce(sum(outstanding) filter (where outstanding > 0), 0) as owed_to_office,
      coalesce(-sum(outstanding) filter (where outstanding < 0), 0) as owed_to_funder
    from {balances(office)} each
    """))
}
