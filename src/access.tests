// These tests find each route by themselves, including any that's added later.
import keys
import server/access_test { Customer }
import server/request_search
import server/scenarios
import server/test_db
import ./scenes { change_reference, new_user, remit, two_stage_case, undo_remittance, with_server }

with scenarios
with Keys, keys.KeyChecks = scenes.test_keys()

// A case with something in each state, which has been through every route that's hard to guess.
fn set_up_office(name: Str) -> Customer {
  case = two_stage_case(name, approved: 2000)
  (manager, assessor) =
    (new_user("{name} manager", "manager"), new_user("{name} assessor", "assessor"))
  _ = change_reference(case.id, "{name} renamed", manager)
  spare = manager.post(
    "{case.path}/approvals",
    """
      \{"stage_id":{case.court()},"kind":"time","starts_on":"2027-03-01","ends_on":"2027-03-31","amount":9}
      """,
  )
  _ = manager.delete("{case.path}/approvals/{spare.int_at("id")}")
  _ = case.worker.delete("{case.path}/lines/{case.work(case.advice, 1).int_at("id")}")
  line_id = case.work(case.advice, 1400).int_at("id")
  expense_id = case.spend(case.court(), 1900).int_at("id")
  _ = case.pay("{name} 1", 150)
  mistake = case.pay("{name} mistake", 1500).int_at("id")
  misread = remit("{name} misread", [case.advanced(70)], manager).int_at("id")
  _ = (case.submit(), case.reverse(manager, mistake), undo_remittance(misread, client: manager))
  cut_ids = List.filled_by(3, _ => case.cut(assessor, line_id, 10).int_at("id"))
  for cut_id in cut_ids[..2] { _ = case.appeal(cut_id) }
  _ = case.decide(assessor, cut_ids[0], 5)
  _ = case.correct(manager, line_id, `{"minutes":1390,"cut":25,"reason":"Typo"}`)
  _ = case.correct(manager, expense_id, `{"amount":1890,"reason":"Typo"}`)
  _ = case.pay("{name} 2", 40)
  _ = remit("{name} 3", [case.paid(20), case.advanced(10)], manager)
  _ = case.work(case.court(), 5)

  // No approval covers this line, so it stays unbilled when the test submits a claim.
  _ = case.worker.post(
    "{case.path}/time",
    """
      \{"stage_id":{case.court()},"worked_on":"1999-02-15","minutes":5,"description":"{name} unbilled"}
      """,
  )
  report = "/reports/approvals-nearly-used?ends_from=2026-01-01&percent=50&limit=1"
  _ = case.worker.get("{report}&after={case.worker.get(report).text_at("next")}")

  Customer {
    people: [manager, copy case.worker, assessor],
    never_sees: [
      (
        [assessor],
        "select description from line where claim_number is null and description like '% unbilled'",
      ),
    ],
    never_changes: [
      ([manager, case.worker], "select id, amount, restored from cut"),
      ([case.worker, assessor], "select * from approval"),
      ([case.worker, assessor], "select id, value from line where corrected_from is not null"),
      ([case.worker, assessor], "select id, amount, reversed_in from interim_payment"),
      ([case.worker, assessor], "select id, name, role, token_hash::text from account"),
      ([case.worker, assessor], "select * from scheme"),
      ([case.worker, assessor], "select id, amount, reversal_reason from remittance"),
    ],
    refused: [
      (case.worker, "PATCH /cases/:case_id"),
      (case.worker, "POST PATCH DELETE /cases/:case_id/approvals/*"),
      (case.worker, "POST DELETE /cases/:case_id/interim-payments/*"),
      (case.worker, "POST /cases/:case_id/lines/:id/correction"),
      (case.worker, "POST /remittances/*"),
      (
        assessor,
        "POST PATCH DELETE /* except /cases/:case_id/lines/:line_id/cuts /cases/:case_id/cuts/:id/decision",
      ),
    ],
  }
}

// There's one office, so its people share their cases.
test "each role stays within its own job" {
  set_time_limit(10m)
  access_test.run(with_server, set_up_office, [:shared("/*")], read_rows: test_db.rows)
}

// The test above can't compare rows around this route, since each approval can only be added once.
test "adding an approval changes no cut, and only a manager may do it" {
  with_server(() => {
    [manager, worker, assessor] = set_up_office("ann").people else panic("there are three")
    body = `{"stage_id":2,"kind":"time","starts_on":"1999-01-01","ends_on":"1999-12-31","amount":9}`
    (cuts, approvals) =
      (test_db.rows("table cut order by id"), test_db.rows("table approval order by id"))
    for client in [worker, assessor] {
      reply = client.post("/cases/1/approvals", body)
      expect reply.status() == 403 and not reply.contains("unbilled")
    }

    expect test_db.rows("table approval order by id") == approvals
    expect manager.post("/cases/1/approvals", body).json_at("used") == "5.00"
    expect test_db.rows("table cut order by id") == cuts
  })
}

// Each seed takes about 40 s, so trying all 128 would take over an hour of CPU time.
type FewSeeds = request_search.Seed where it < 12

test "no request panics or breaks one of the database's rules" (seed: FewSeeds) {
  set_time_limit(10m)
  request_search.run(with_server, seed, set_up_office)
}
