# Legal Aid Fee Claims

A legal aid office works on its clients' cases, and a funder pays for that work. This program records
the work, decides what each case has earned under the funder's rules, and shows what the funder still
owes. It's an HTTP service, written in Stet, that keeps its data in Postgres.

## The words that you need

- A **scheme** is the funder's price list for one type of case. It has a **threshold** and one or more
  **stages**, such as advice and court. Each stage has a fixed fee and an hourly rate.
- A **case** is one client's matter. It's opened under a scheme, and known by its **reference**.
- An **approval** is the funder's permission for time or for expenses in one stage of a case, between
  two dates and up to an amount.
- A **line** is one piece of recorded work, which is either time or an expense. Work is **allowed** as
  far as an approval covers it.
- A **claim** asks the funder for what the case has earned, and **bills** the lines that approvals
  cover. Each stage with allowed time earns its fixed fee, unless the value of the case's allowed time
  is over the threshold. Then the case is paid by the hour. Allowed expenses are repaid either way.
- An **assessor** works for the funder, and may **cut** the value of a billed line. The office may
  **appeal** the cut, and an assessor then decides how much of it to restore.
- A **correction** is the office lowering a billed line that it entered too high.
- An **interim payment** is money that the funder pays in advance. The next claim deducts it.
- A **remittance** is the funder's notice of a payment, with an **item** for each sum that it paid on
  a case. A wrong remittance, or a wrong interim payment that's been deducted, is **reversed**.

## Taking a case from opening to payment

You need `stet`, `curl` and `openssl`. From the top of the project, build the program and start it.
`with-database` gives it a development database, which keeps its data from one run to the next. The
ids below are those of a first run. The last line prints `ok` once the server is ready, and if it
doesn't, server.log says why.

    stet build
    export ADMIN_TOKEN=$(openssl rand -hex 16)
    kit/bin/with-database tmp/main 2> server.log &
    curl -s --retry 30 --retry-delay 1 --retry-connrefused 127.0.0.1:8080/healthz; echo

Every other request needs a token. `ADMIN_TOKEN` is a manager's, which can do all of the office's
work. Define two shortcuts, and make an account for an assessor.

    get() { curl -s "127.0.0.1:8080$2" -H "Authorization: Bearer $1"; echo; }
    post() { curl -s "127.0.0.1:8080$2" -H "Authorization: Bearer $1" --json "${3:-}"; echo; }
    post $ADMIN_TOKEN /accounts '{"name": "Asa", "role": "assessor"}'
    ASSESSOR=$(post $ADMIN_TOKEN /accounts/2/token | cut -d '"' -f 4)

Enter the funder's scheme, open a case under it, and record an approval for time worth up to 800.

    post $ADMIN_TOKEN /schemes '{"name": "Housing", "threshold": 600,
      "stages": [{"name": "Advice", "fixed_fee": 200, "hourly_rate": 60}]}'
    post $ADMIN_TOKEN /cases '{"reference": "H/1", "client": "Jo Bloggs", "scheme_id": 1}'
    post $ADMIN_TOKEN /cases/1/approvals '{"stage_id": 1, "kind": "time", "amount": 800,
      "starts_on": "2026-01-01", "ends_on": "2026-12-31"}'

Record 11 hours of work and an interim payment of 100, and submit a claim. The work is worth 660,
which is over the threshold, so the claim is `hourly`. Its `total` is 660, and 560 is `due`.

    post $ADMIN_TOKEN /cases/1/time '{"stage_id": 1, "worked_on": "2026-05-04", "minutes": 660,
      "description": "Preparing for the hearing"}'
    post $ADMIN_TOKEN /cases/1/interim-payments '{"reference": "R1", "paid_on": "2026-06-01", "amount": 100}'
    post $ADMIN_TOKEN /cases/1/claims

The assessor cuts the line by 90, which drops the case to its fixed fee. The service makes a second
claim by itself, with a `total` of 200. Its `due` is -460, since the first claim asked for too much.

    post $ASSESSOR /cases/1/lines/1/cuts '{"amount": 90, "reason": "Too long"}'
    get $ADMIN_TOKEN '/cases/1/claims?limit=1'

The office appeals and wins back 60. A third claim is `hourly` again, with a `total` of 630 and 430
`due`.

    post $ADMIN_TOKEN /cases/1/cuts/1/appeal '{"grounds": "The bundle had 900 pages"}'
    post $ASSESSOR /cases/1/cuts/1/decision '{"restored": 60}'
    get $ADMIN_TOKEN '/cases/1/claims?limit=1'

The case has earned 630 and had 100 of it. Record the funder's remittance for the other 530, and the
balance shows nothing `outstanding`. The last command stops the server.

    post $ADMIN_TOKEN /remittances '{"reference": "RA1", "paid_on": "2026-07-01", "amount": 530,
      "items": [{"case_id": 1, "kind": "claim", "amount": 530}]}'
    get $ADMIN_TOKEN /cases/1/balance
    kill $!

## Claims, payments and slips

A claim never changes. Each new one prices all of the case's billed work again, and that's its
`total`. What's `due` is that total, less the previous claim's total and any new interim payments,
plus a payment that it reverses. So it's below zero when the office owes money back. The service
makes a claim by itself when a cut, a decision, a correction or a changed approval alters the billed
work that's allowed, and when a deducted payment is reversed.

**Enter the payment of a claim as a remittance's `claim` item.** Don't enter it as an interim
payment, which the next claim would deduct.

**A slip that an assessor has already cut needs no correction.** The cut would come off the corrected
figure too, so the slip would come off twice. That's why a correction has to confirm the line's `cut`.

NOTES.md has the finer rules.

## Routes

Each account is a caseworker's, a manager's or an assessor's, and "office" below means the first two.
An assessor only sees the cases that have a claim, and their billed lines.

| Route | Who | Body, or what it does |
|-|-|-|
| `POST /accounts` | manager | `name`, `role` (`caseworker`, `manager` or `assessor`) |
| `GET /accounts` | manager | |
| `POST`, `DELETE /accounts/:id/token` | manager | Replaces or revokes the token, except the admin's, which only `ADMIN_TOKEN` sets |
| `POST /schemes` | manager | `name`, `threshold`, `stages` (each `name`, `fixed_fee`, `hourly_rate`) |
| `GET /schemes`, `/schemes/:id` | all | |
| `POST /cases` | office | `reference`, `client`, `scheme_id` |
| `GET /cases?reference=`, `/cases/:id` | all | Finds every case whose reference reads the same |
| `PATCH /cases/:id` | manager | `reference`. Frees the old one at once, unless the case's latest claim has a total above 0. For a case under the wrong scheme, correct its lines as low as they'll go, change its reference, and open the matter again |
| `DELETE /cases/:id` | office | |
| `POST /remittances` | manager | `reference`, `paid_on`, `amount`, and 1 to 500 `items` that add up to it (each `case_id`, `kind`, `amount`). A `claim` item pays toward its case's claims, or takes money back if it's below zero. An `interim` item records an interim payment |
| `POST /remittances/:id/reversal` | manager | `reason`. Its `claim` items stop counting, and its interim payments are deleted, or reversed if they've been deducted |
| `GET /remittances?case_id=`, `/remittances/:id` | office | The list has the last entered first, and no items |
| `GET /reports/outstanding` | office | Each balance whose `outstanding` isn't zero. `?unpaid_before=` keeps those unpaid since before that day in UTC |
| `GET /reports/outstanding-totals` | office | `owed_to_office` and `owed_to_funder` |
| `GET /reports/unbilled-work` | office | Each case's unbilled lines, and payments to deduct |
| `GET /reports/unfunded-work` | office | Each case's billed work, less cuts, that has `no_approval` or is `over_amount` |
| `GET /reports/open-appeals` | all | Oldest first |
| `GET /reports/approvals-nearly-used` | office | At least `?percent=` used (80), and ending on or after `?ends_from=` (today in UTC) |
| `GET /healthz` | anyone | Doesn't ask the database |

These are under `/cases/:id`:

| Route | Who | Body, or what it does |
|-|-|-|
| `POST /approvals` | manager | `stage_id`, `kind` (`time` or `expense`), `starts_on`, `ends_on`, `amount` |
| `PATCH`, `DELETE /approvals/:id` | manager | Changes the dates or the amount, or withdraws it |
| `POST /time` | office | `stage_id`, `worked_on`, `minutes`, `description` |
| `POST /expenses` | office | `stage_id`, `worked_on`, `amount`, `description` |
| `DELETE /lines/:id` | office | Refuses a line that's billed |
| `POST /lines/:id/correction` | manager | `reason`, `minutes` for time or `amount` for an expense, and the line's present `cut`, which is 0 if it's left out. Lowers a billed line, as far as 0 or what's been cut from it. The line then has `corrected_from`, the value that it was first billed at, and the latest correction's `correction_reason`, `corrected_by` and `corrected_at` |
| `POST /interim-payments` | manager | `reference`, `paid_on`, `amount` |
| `DELETE /interim-payments/:id` | manager | This and the next refuse a payment that has a `remittance_id` |
| `POST /interim-payments/:id/reversal` | manager | `reason`. Gives back all of a deducted payment, as the `interim_reversed` of the claim that it answers with |
| `GET /balance` | office | `earned`, less `interim` and `received`, is `outstanding`. `unpaid_since` is when the earliest claim was made whose total, and every later one's, is above those two |
| `GET /estimate` | office | What a claim would say now |
| `POST /claims` | office | Bills every line that an approval covers |
| `POST /lines/:id/cuts` | assessor | `amount`, `reason` |
| `POST /cuts/:id/appeal` | office | `grounds` |
| `POST /cuts/:id/decision` | assessor | `restored`, which is 0 if the appeal fails |
| `GET /approvals`, `/lines`, `/interim-payments`, `/claims`, `/cuts` | all | The newest claim is first |

Amounts are numbers with up to two decimal places, and `worked_on` and `paid_on` can't be after
today. A list has `items`, and if it has a `next`, pass that as `?after=`. A refusal has an `error`,
and often a `code`. Send an `idempotency-key` header to make a write safe to retry.

## Running it for an office

Set `DATABASE_URL` to a database on Postgres 14 or later, which any number of copies can share. `HOST`
and `PORT` say where the server listens, and `HOSTS` lists the names that it answers to.

The server migrates the database as it starts. Stop any older build before you upgrade, since it may
not be able to correct a line in the migrated database, or to start on it again. The first start on
cases from an early release works out how their references read, which takes a few seconds for 50,000.

## How it's checked

`stet prove` checks the proofs, and `stet test --scripts` runs the tests.

### What's proved

These hold for the calculations in src/rules/:
- Work counts only within an approval's stage, kind and dates, and up to its amount. If approvals
  don't overlap, no more is allowed than was recorded and left uncut.
- A case is hourly exactly when its allowed time is over the threshold, and no stage gets both fees.
  On fixed fees, a stage gets its whole fee if it has any allowed time, and otherwise none.
- If the threshold covers the fixed fees, a cut never raises what a case earns, and restoring one never
  lowers it. Nor does a correction raise it, if time is valued at the same rate as before.
- A cut is appealed and decided only once, and its line gets back no more than it took. The case can
  gain more, by passing the threshold.
- A correction is accepted exactly when it lowers a billed line, no further than its cuts, and confirms
  those. Just that much comes off the new figure, and the line remembers its first value.
- A claim deducts each waiting payment and no other, and a deducted one can be reversed just once. If
  a case's dues and its deducted, unreversed payments came to its last total, they come to the new one.
- A remittance's items pass their check exactly when they add up, none is zero, each `interim` item is
  above zero, and no case has two of one kind.

These hold for the routes:
- A request that changes an approval, cuts or corrects a line, or decides an appeal also recalculates
  that case, which makes a new claim if the latest has a different price. It isn't proved that the
  change is saved first.
- Submitting a claim is the only other request that can write a billed line. No remittance changes one
  or an approval, and recording a remittance makes no claim.
- A cut or a decision is only calculated for a caller who's signed in as an assessor.

The proofs don't show that a route uses the right calculation, gives it the right rows and rate, or
saves its answer. The database's checks and the tests cover that.

### What the database checks

It refuses a commit that breaks one of these, whichever route or program wrote the rows:
- A case's latest claim allows just the billed work that its approvals cover, less cuts, and a new
  claim has just the fees that this earns. The database works both out again by itself.
- Each claim adds up, follows on from the last, leaves no payment waiting and gives back only the whole
  of a reversed payment. Claims and decisions never change, and a deducted payment is only reversed, once.
- A scheme's figures never change, and its threshold covers its fixed fees. A case only uses its own
  scheme's stages, and its approvals don't overlap.
- Only a billed line is cut or corrected, and it agrees with its cuts. A cut and a decision name an
  assessor, and a decision restores no more than was cut. A correction lowers the line, and has a
  reason, a manager and a time.
- A remittance's items add up and never change, and it's reversed whole and at most once. Until then,
  each `interim` item's amount is in its case's payments.
- A case's new or changed reference has a hash that no other case has, and no two unreversed
  remittances share a hash.

Many of these checks, including those that price a claim or check a correction, only look at each
write. So they haven't checked the rows that were saved before they were added. To check the allowed
work of every case that has an approval, run `update approval set amount = amount`.

The database can't tell how a reference reads, so it trusts the server's hash. If you change a case's
reference in SQL, set its `reading_hash` to null and restart. That skips the check on it.

### What's only tested

- Tests check that valid requests are saved as they were sent, which lines a claim bills, that no
  needless claim is made, and the balances and reports. Random histories of three cases are compared
  with a plain model, claim by claim.
- They check which refusal a request gets, that nothing is dated in the future, that a correction's
  `cut` is compared with the line's at that moment, and that the line names its latest corrector.
- They check that a reference only counts once, however it's written or entered, and that a case's
  reference only changes while it earns nothing.
- They check signing in, the rest of who may do what, that a revoked token saves nothing, and that an
  assessor gets the same replies with and without unbilled work.
- They try retries, crashes, races and data from earlier releases. The scripts in test/ race two copies
  of the built program, and try the largest inputs and 50,000 cases. slow/fullest-remittance.sh, which
  you run by hand, records and reverses a remittance for 500 full cases. Each took under a minute.

### What isn't prevented

- An assessor can count the gaps in ids, including a payment's `remittance_id`. That tells them how
  many earlier lines and cases are hidden or deleted, though not what they hold or which case a line
  is on. Thousands of unbilled lines also make that case's list of lines measurably slower for them.
- Managers issue assessors' tokens, and so are trusted not to use them. With one, a manager could
  decide the office's own appeal in that assessor's name.
- A case whose reference has changed can go on earning, even for work that has since been claimed on
  a new case under its old reference.
