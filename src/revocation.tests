// Once a token's replacement or revocation has been answered, that token saves nothing more, even
// in a request that had already begun. test/revoked-while-busy.py has requests that are waiting
// for a lock.
import keys
import tasks
import server/scenarios { wait }
import server/test_db
import ./scenes {
  admin, case_json, new_user, remit, two_stage_case, two_stage_scheme_json, with_server, with_token,
}

with scenarios
with Keys, keys.KeyChecks = scenes.test_keys()

// Adds accounts 2 and 3, and all that the writes below need to succeed.
fn set_up() {
  (case, assessor) = (two_stage_case("ann", approved: 2000), new_user("asa", "assessor"))
  _ = (case.work(case.advice, 100), case.pay("R0", 10), case.submit(), case.work(case.advice, 5))
  _ = (case.cut(assessor, 1, 10), case.cut(assessor, 1, 10), case.appeal(1), case.pay("R1", 40))
  _ = remit("RA1", [case.paid(5)])
  expect case.worker.post("/cases", case_json("Empty", 1)).status() == 201
}

// Each has a role, a method, a path and a body. A route that reads no body still waits for one.
fn writes() -> List<(Text, Text, Text, Text)> {
  unread = `{      }`
  line = `{"stage_id":1,"worked_on":"2026-05-04","description":"Call",`
  approval =
    `{"stage_id":1,"kind":"time","starts_on":"2025-01-01","ends_on":"2025-01-31","amount":9}`
  payment = `{"reference":"R2","paid_on":"2026-06-01","amount":9}`
  remittance = `{"reference":"RA2","paid_on":"2026-06-01","amount":9,`
    + `"items":[{"case_id":1,"kind":"claim","amount":9}]}`
  [
    ("manager", "POST", "/accounts", `{"name":"bo","role":"manager"}`),
    ("manager", "POST", "/accounts/2/token", unread),
    ("manager", "DELETE", "/accounts/2/token", unread),
    ("manager", "POST", "/schemes", two_stage_scheme_json("Family")),
    ("manager", "PATCH", "/cases/2", `{"reference":"Void"}`),
    ("manager", "POST", "/cases/1/approvals", approval),
    ("manager", "PATCH", "/cases/1/approvals/1", `{"amount":9}`),
    ("manager", "DELETE", "/cases/1/approvals/1", unread),
    ("manager", "POST", "/cases/1/interim-payments", payment),
    ("manager", "DELETE", "/cases/1/interim-payments/2", unread),
    ("manager", "POST", "/cases/1/interim-payments/1/reversal", `{"reason":"Typo"}`),
    ("manager", "POST", "/cases/1/lines/1/correction", `{"minutes":90,"cut":20,"reason":"Typo"}`),
    ("manager", "POST", "/remittances", remittance),
    ("manager", "POST", "/remittances/1/reversal", `{"reason":"Typo"}`),
    ("caseworker", "POST", "/cases", case_json("New", 1)),
    ("caseworker", "DELETE", "/cases/2", unread),
    ("caseworker", "POST", "/cases/1/time", line + `"minutes":9}`),
    ("caseworker", "POST", "/cases/1/expenses", line + `"amount":9}`),
    ("caseworker", "DELETE", "/cases/1/lines/2", unread),
    ("caseworker", "POST", "/cases/1/claims", unread),
    ("caseworker", "POST", "/cases/1/cuts/2/appeal", `{"grounds":"Needed"}`),
    ("assessor", "POST", "/cases/1/lines/1/cuts", `{"amount":9,"reason":"Long"}`),
    ("assessor", "POST", "/cases/1/cuts/1/decision", `{"restored":9}`),
  ]
}

fn saved_rows() -> List<List<Text?>> {
  test_db.rows("""
    select t::text from account t union select t::text from scheme t
    union select t::text from legal_case t union select t::text from approval t
    union select t::text from line t union select t::text from interim_payment t
    union select t::text from fee_claim t union select t::text from cut t
    union select t::text from remittance t order by 1
    """)
}

test "no route saves anything for a token whose end has been answered" {
  set_time_limit(5m)
  (role, method, path, body) = writes()[each(0..writes().size)]
  ending = each("DELETE", "POST")
  with_server(() => {
    set_up()
    client = new_user("leaver", role).with_slow_body(800ms)
    (reply, rows_when_ended) = tasks.all(
      () => client.call(method, path, body),
      () => {
        wait(400ms)
        expect admin().call(ending, "/accounts/4/token", "").status() < 300
        saved_rows()
      },
    )

    expect saved_rows() == rows_when_ended
    expect reply.status() == 401

    // Only its token was at fault.
    token = admin().post("/accounts/4/token", "").text_at("token")
    expect with_token("leaver", token).call(method, path, body).status() < 300
  })
}

test "of two managers who revoke each other at once, one keeps their token" {
  with_server(() => {
    managers = [new_user("max", "manager"), new_user("mo", "manager")]
    statuses = tasks.map_index(2, i => managers[i].delete("/accounts/{3 - i}/token").status())
    expect statuses.sorted() == [204, 401]
    for i, manager in managers {
      expect manager.get("/accounts").status() == if statuses[i] == 204 { 200 } else { 401 }
    }
  })
}

test "a manager who replaces their own token twice at once ends up with one that works" {
  with_server(() => {
    manager = new_user("max", "manager")
    replies = tasks
      .map_index(2, _ => manager.post("/accounts/2/token", ""))
      .sorted_by(reply => reply.status())
    expect replies.map(reply => reply.status()) == [201, 401]
    expect with_token("max", replies[0].text_at("token")).get("/accounts").status() == 200
  })
}
