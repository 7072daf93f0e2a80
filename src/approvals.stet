// A manager records the funder's approvals for a case, and amends them when the funder does.
import error
import json { Json }
import time { Date }
import server/db { Tx }
import server/http { Created }
import server/row
import server/verbs { Verbs }
import ./access { Manager, User }
import ./case_file { StoredApproval }
import ./claims
import ./fields { Day }
import ./rules/money { Amount, Money }
import ./rules/work { Approval, Kind, Line }

const max_approvals = 200  // for each case

pub fn add_routes(edit router: access.Router) {
  router.change("POST /cases/:case_id/approvals", add_approval)
  router.query("GET /cases/:case_id/approvals", list_approvals)
  router.change("PATCH /cases/:case_id/approvals/:id", amend_approval)
  router.change("DELETE /cases/:case_id/approvals/:id", withdraw_approval)
}

data Given is Json { stage_id: Int, kind: Kind, starts_on: Day, ends_on: Day, amount: Amount }
data Limits is Json { starts_on: Day, ends_on: Day, amount: Amount }

data View is Json {
  id: Int,
  stage_id: Int,
  kind: Kind,
  starts_on: Date,
  ends_on: Date,
  amount: Amount,
  used: Money,
  remaining: Money,  // below zero once the work is over the amount
}

fn view(stored: StoredApproval, lines: [Line]) -> View {
  Approval { stage_id, kind, starts_on, ends_on, amount } = stored.approval
  used = stored.approval.used(lines)
  View { id: stored.id, stage_id, kind, starts_on, ends_on, amount, used, remaining: amount - used }
}

fn check_fits(approval: Approval, others: [StoredApproval]) {
  if approval.ends_on < approval.starts_on {
    fail error.bad_request("the approval ends before it starts", code: "ends_before_start")
  }

  if others.any(other => other.approval.overlaps(approval)) {
    fail error.conflict("another approval covers some of that work", code: "overlapping_approval")
  }
}

// Each time that a case's approvals were taken to be written, that case was then recalculated.
spec fn has_recalculated() -> Bool {
  after access.locked_approvals(case) returned _ { claims.recalculate(locked: case) returned _ }
}

fn add_approval(manager: Manager, edit tx: Tx, case_id: Int, new: Given) -> Created<View> {
  claim if succeeds { has_recalculated() }

  locked = access.lock_case(edit tx, manager.caller, case_id)
  case_file.check_stage(edit tx, locked.file, new.stage_id)

  Given { stage_id, kind, starts_on, ends_on, amount } = new
  approval = Approval { stage_id, kind, starts_on, ends_on, amount }
  others = case_file.approvals(edit tx, locked.file)
  check_fits(approval, others)
  if others.size >= max_approvals {
    fail error.conflict("the case has too many approvals", code: "over_quota")
  }

  added = row.required(tx.execute_one<StoredApproval>("""
    insert into {access.locked_approvals(locked)} (case_id, stage_id, kind, starts_on, ends_on, amount)
    values ({case_id}, {stage_id}, {kind}, {starts_on}, {ends_on}, {amount}) returning *
    """))
  claims.recalculate(edit tx, locked, :approval_changed)
  Created(view(added, case_file.lines(edit tx, locked.file)))
}

data Listed is Json { items: List<View> }

fn list_approvals(user: User, edit tx: Tx, case_id: Int) -> Listed {
  file = access.read_case(edit tx, user, case_id)
  lines = case_file.lines(edit tx, file)
  Listed { items: case_file.approvals(edit tx, file).map(each => view(each, lines)) }
}

fn amend_approval(
  manager: Manager,
  edit tx: Tx,
  case_id: Int,
  id: Int,
  patch: http.Patch<Limits>,
) -> View {
  claim if succeeds { has_recalculated() }

  locked = access.lock_case(edit tx, manager.caller, case_id)
  all = case_file.approvals(edit tx, locked.file)
  before = error.found(all.first_where(each => each.id == id).map(each => each.approval))

  Limits { starts_on, ends_on, amount } = patch.applied_to(Limits {
    starts_on: before.starts_on,
    ends_on: before.ends_on,
    amount: before.amount,
  })

  after = StoredApproval { id, approval: Approval { ..before, starts_on, ends_on, amount } }
  check_fits(after.approval, all.filter(each => each.id != id))

  tx.save(access.locked_approvals(locked), StoredApproval { id, approval: before }, after)
  claims.recalculate(edit tx, locked, :approval_changed)
  view(after, case_file.lines(edit tx, locked.file))
}

fn withdraw_approval(manager: Manager, edit tx: Tx, case_id: Int, id: Int) {
  claim if succeeds { has_recalculated() }

  locked = access.lock_case(edit tx, manager.caller, case_id)
  tx.must_change("delete from {access.locked_approvals(locked)} where id = {id}")
  claims.recalculate(edit tx, locked, :approval_changed)
}
