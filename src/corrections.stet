// A manager lowers a billed line that was entered too high, and the case is priced again.
import error
import json { Json }
import server/db { Tx }
import server/row
import server/verbs { Verbs }
import ./access { Manager }
import ./case_file
import ./claims
import ./fields { Note }
import ./lines { View }
import ./rules/correction { Correctable, Figure, Refusal }
import ./rules/money { Amount, MinutesOrZero }

pub fn add_routes(edit router: access.Router) {
  router.change("POST /cases/:case_id/lines/:id/correction", correct_line)
}

data Correction is Json {
  reason: Note,
  minutes: MinutesOrZero? = none,
  amount: Amount? = none,
  cut: Amount? = none,
}

fn Correction.figure(self) -> Figure {
  match (@minutes, @amount) {
    (some(minutes), none) => :minutes(minutes)
    (none, some(amount)) => :amount(amount)
    else => fail refused(:wrong_figure)
  }
}

fn refused(refusal: Refusal) -> error.Error {
  match refusal {
    :wrong_figure => error.bad_request(
      "give just minutes for time, or amount for an expense",
      code: "wrong_figure",
    )
    :not_billed => error.conflict("no claim has billed that line", code: "not_billed")
    :not_lower => error.conflict("that isn't below the line's present figure", code: "not_lower")
    :below_cut => error.conflict("that's less than has been cut from the line", code: "below_cut")
    :cut_not_confirmed => error.conflict(
      "a cut comes off the new figure too, so confirm it by giving the line's present cut",
      code: "cut_not_confirmed",
    )
  }
}

fn correct_line(manager: Manager, edit tx: Tx, case_id: Int, id: Int, given: Correction) -> View {
  claim if succeeds {
    after access.locked_lines(case) returned _ { claims.recalculate(locked: case) returned _ }
  }

  figure = given.figure()
  locked = access.lock_case(edit tx, manager.caller, case_id)
  before =
    error.found(tx.one<Correctable>("select * from {access.lines(locked.file)} where id = {id}"))
  rate = case_file.stage_rate(edit tx, locked.file, before.line.stage_id)
  right = correction.correct(before, figure, rate, given.cut else 0) catch e { fail refused(e) }

  saved = row.required(tx.execute_one<View>("""
    update {access.locked_lines(locked)}
    set minutes = {right.minutes}, value = {right.line.value},
      corrected_from = {right.corrected_from}, correction_reason = {given.reason},
      corrected_by = {locked.by}, corrected_at = {Clock.now()}
    where id = {id} returning *
    """))
  claims.recalculate(edit tx, locked, :line_corrected)
  saved.matched(case_file.approvals(edit tx, locked.file))
}
