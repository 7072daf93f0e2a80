// A manager records the funder's approvals for a case, and amends them when the funder does.
import error
import json { Json }
import sql { Row }
import time { Date }
import server/db { Tx }
import server/http { Created }
import server/row
import server/verbs { Verbs }
import ./access { CaseFile, Manager, User }
import ./case_file
import ./fields { Day }
import ./rules/money { Amount }
import ./rules/work { Approval, Kind }

const max_approvals = 200  // for each case

pub fn add_routes(edit router: http.Router<Text>) {
  router.change("POST /cases/:case_id/approvals", add_approval)
  router.query("GET /cases/:case_id/approvals", list_approvals)
  router.change("PATCH /cases/:case_id/approvals/:id", amend_approval)
  router.change("DELETE /cases/:case_id/approvals/:id", withdraw_approval)
}

data Given is Json { stage_id: Int, kind: Kind, starts_on: Day, ends_on: Day, amount: Amount }
data Limits is Json { starts_on: Day, ends_on: Day, amount: Amount }
data Stored is Row { id: Int, approval: Approval }

data View is Json {
  id: Int,
  stage_id: Int,
  kind: Kind,
  starts_on: Date,
  ends_on: Date,
  amount: Amount,
}

fn Stored.view(self) -> View {
  Approval { stage_id, kind, starts_on, ends_on, amount } = @approval
  View { id: @id, stage_id, kind, starts_on, ends_on, amount }
}

fn stored(edit tx: Tx, file: CaseFile) -> List<Stored> {
  tx.all<Stored>("select * from {access.approvals(file)} order by id")
}

fn check_fits(approval: Approval, others: [Stored]) {
  if approval.ends_on < approval.starts_on {
    fail error.bad_request("the approval ends before it starts", code: "ends_before_start")
  }

  if others.any(other => other.approval.overlaps(approval)) {
    fail error.conflict("another approval covers some of that work", code: "overlapping_approval")
  }
}

fn add_approval(manager: Manager, edit tx: Tx, case_id: Int, new: Given) -> Created<View> {
  locked = access.lock_case(edit tx, http.caller_of_staff(manager), case_id)
  _ = case_file.stage_rate(edit tx, locked.file, new.stage_id)

  Given { stage_id, kind, starts_on, ends_on, amount } = new
  approval = Approval { stage_id, kind, starts_on, ends_on, amount }
  others = stored(edit tx, locked.file)
  check_fits(approval, others)
  if others.size >= max_approvals {
    fail error.conflict("the case has too many approvals", code: "over_quota")
  }

  added = row.required(tx.execute_one<Stored>("""
    insert into {access.locked_approvals(locked)} (case_id, stage_id, kind, starts_on, ends_on, amount)
    values ({case_id}, {stage_id}, {kind}, {starts_on}, {ends_on}, {amount}) returning *
    """))
  Created(added.view())
}

data Listed is Json { items: List<View> }

fn list_approvals(user: User, edit tx: Tx, case_id: Int) -> Listed {
  file = access.read_case(edit tx, user, case_id)
  Listed { items: stored(edit tx, file).map(each => each.view()) }
}

fn amend_approval(
  manager: Manager,
  edit tx: Tx,
  case_id: Int,
  id: Int,
  patch: http.Patch<Limits>,
) -> View {
  locked = access.lock_case(edit tx, http.caller_of_staff(manager), case_id)
  all = stored(edit tx, locked.file)
  before = error.found(all.first_where(each => each.id == id).map(each => each.approval))

  Limits { starts_on, ends_on, amount } = patch.applied_to(Limits {
    starts_on: before.starts_on,
    ends_on: before.ends_on,
    amount: before.amount,
  })

  after = Stored { id, approval: Approval { ..before, starts_on, ends_on, amount } }
  check_fits(after.approval, all.filter(each => each.id != id))

  tx.save(access.locked_approvals(locked), Stored { id, approval: before }, after)
  after.view()
}

fn withdraw_approval(manager: Manager, edit tx: Tx, case_id: Int, id: Int) {
  locked = access.lock_case(edit tx, http.caller_of_staff(manager), case_id)
  tx.must_change("delete from {access.locked_approvals(locked)} where id = {id}")
}
