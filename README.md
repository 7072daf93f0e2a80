# Legal Aid Fee Claims

An HTTP service on Postgres that matches a legal aid office's recorded work to funding approvals,
and decides whether each case earns fixed fees or is paid by the hour.

Each claim prices all of a case's billed work again. What's `due` is that `total`, less the previous
claim's total and any new interim payments, plus a payment that it reverses. So it's below zero when
the office owes money back. A cut, an appeal's decision, a changed approval, a corrected line or a
reversal makes a new claim by itself.

The funder's remittances say what it has paid, and a case's balance what's still owed. Enter the
payment of a claim as a remittance's `claim` item, and not as an interim payment, which the next
claim would deduct.

A slip that an assessor has already cut needs no correction. The cut would come off the corrected
figure too, so the slip would come off twice. That's why a correction has to confirm the line's
`cut`. NOTES.md has the rules.

## Running it

It needs Postgres 14 or later. `with-database` starts a development database unless `DATABASE_URL`
names one. `HOST`, `PORT` and `HOSTS` say where it listens and which names it answers to.

    stet build
    export ADMIN_TOKEN=$(openssl rand -hex 16)
    kit/bin/with-database tmp/main &

Stop any older build before you upgrade. It can't correct a line in the migrated database, or start
on it again. The first start works out how each stored case's reference reads, which takes a few
seconds for 50,000.

Once it's listening, this takes a case over the threshold, has it cut back under, and appeals:

    post() { curl -s "127.0.0.1:8080$2" -H "Authorization: Bearer $1" --json "${3:-}"; echo; }
    post $ADMIN_TOKEN /accounts '{"name": "Asa", "role": "assessor"}'
    ASSESSOR=$(post $ADMIN_TOKEN /accounts/2/token | cut -d '"' -f 4)

    post $ADMIN_TOKEN /schemes '{"name": "Housing", "threshold": 600,
      "stages": [{"name": "Advice", "fixed_fee": 200, "hourly_rate": 60}]}'
    post $ADMIN_TOKEN /cases '{"reference": "H/1", "client": "Jo Bloggs", "scheme_id": 1}'
    post $ADMIN_TOKEN /cases/1/approvals '{"stage_id": 1, "kind": "time", "amount": 800,
      "starts_on": "2026-01-01", "ends_on": "2026-12-31"}'
    post $ADMIN_TOKEN /cases/1/time '{"stage_id": 1, "worked_on": "2026-05-04", "minutes": 660,
      "description": "Preparing for the hearing"}'
    post $ADMIN_TOKEN /cases/1/interim-payments '{"reference": "R1", "paid_on": "2026-06-01", "amount": 100}'

    post $ADMIN_TOKEN /cases/1/claims                                             # hourly, 560 due
    post $ASSESSOR /cases/1/lines/1/cuts '{"amount": 90, "reason": "Too long"}'   # fixed, 460 owed back
    post $ADMIN_TOKEN /cases/1/cuts/1/appeal '{"grounds": "The bundle had 900 pages"}'
    post $ASSESSOR /cases/1/cuts/1/decision '{"restored": 60}'                    # hourly, 430 due
    curl -s 127.0.0.1:8080/cases/1/claims -H "Authorization: Bearer $ADMIN_TOKEN"

The case has earned 630 and had 100 of it, so a remittance of 500 leaves 30 outstanding:

    post $ADMIN_TOKEN /remittances '{"reference": "RA1", "paid_on": "2026-07-01", "amount": 500,
      "items": [{"case_id": 1, "kind": "claim", "amount": 500}]}'
    curl -s 127.0.0.1:8080/cases/1/balance -H "Authorization: Bearer $ADMIN_TOKEN"

## Routes

The office is its caseworkers and managers, and `ADMIN_TOKEN` is a manager's. An assessor only sees
cases that have a claim, and their billed lines. There are two limits to that separation:
- An assessor can count the gaps in ids, and so tell how many earlier lines and cases are hidden or
  deleted, though not what they hold or which case a line is on. Thousands of unbilled lines also
  make that case's list of lines measurably slower for an assessor. A payment's `remittance_id` is
  such an id too.
- Managers issue assessors' tokens, and so are trusted not to use them. With one, a manager could
  decide the office's own appeal.

| Route | Who | Body, or what it does |
|-|-|-|
| `POST /accounts` | manager | `name`, `role` (`caseworker`, `manager` or `assessor`) |
| `GET /accounts` | manager | |
| `POST`, `DELETE /accounts/:id/token` | manager | Replaces or revokes the token, except the admin's |
| `POST /schemes` | manager | `name`, `threshold`, `stages` (each `name`, `fixed_fee`, `hourly_rate`) |
| `GET /schemes`, `/schemes/:id` | all | |
| `POST /cases` | office | `reference`, `client`, `scheme_id` |
| `GET /cases?reference=`, `/cases/:id` | all | Finds every case whose reference reads the same |
| `PATCH /cases/:id` | manager | `reference`. Frees the old one at once, unless the case's latest claim has a total above 0. For a case under the wrong scheme, correct its lines as low as they'll go, change its reference, and open the matter again |
| `DELETE /cases/:id` | office | |
| `POST /remittances` | manager | `reference`, `paid_on`, `amount`, and 1 to 500 `items` that add up to it (each `case_id`, `kind`, `amount`). A `claim` item pays toward its case's claims, or takes money back if it's below zero. An `interim` item records an interim payment |
| `POST /remittances/:id/reversal` | manager | `reason`. Its `claim` items stop counting, and its interim payments are deleted, or reversed if they've been deducted |
| `GET /remittances?case_id=`, `/remittances/:id` | office | The list has the last entered first, and no items |
| `GET /reports/outstanding` | office | Each balance whose `outstanding` isn't zero. `?unpaid_before=` keeps those unpaid since before that day in UTC |
| `GET /reports/outstanding-totals` | office | `owed_to_office` and `owed_to_funder` |
| `GET /reports/unbilled-work` | office | Each case's unbilled lines, and payments to deduct |
| `GET /reports/unfunded-work` | office | Each case's billed work, less cuts, that has `no_approval` or is `over_amount` |
| `GET /reports/open-appeals` | all | Oldest first |
| `GET /reports/approvals-nearly-used` | office | At least `?percent=` used (80), and ending on or after `?ends_from=` (today in UTC) |
| `GET /healthz` | anyone | Doesn't ask the database |

These are under `/cases/:id`:

| Route | Who | Body, or what it does |
|-|-|-|
| `POST /approvals` | manager | `stage_id`, `kind` (`time` or `expense`), `starts_on`, `ends_on`, `amount` |
| `PATCH`, `DELETE /approvals/:id` | manager | Changes the dates or the amount, or withdraws it |
| `POST /time` | office | `stage_id`, `worked_on`, `minutes`, `description` |
| `POST /expenses` | office | `stage_id`, `worked_on`, `amount`, `description` |
| `DELETE /lines/:id` | office | Refuses a line that's billed |
| `POST /lines/:id/correction` | manager | `reason`, `minutes` for time or `amount` for an expense, and the line's present `cut`, which is 0 if it's left out. Lowers a billed line, as far as 0 or what's been cut from it. The line then has `corrected_from`, the value that it was first billed at, and the latest correction's `correction_reason`, `corrected_by` and `corrected_at` |
| `POST /interim-payments` | manager | `reference`, `paid_on`, `amount` |
| `DELETE /interim-payments/:id` | manager | This and the next refuse a payment that has a `remittance_id` |
| `POST /interim-payments/:id/reversal` | manager | `reason`. Gives back all of a deducted payment, as the `interim_reversed` of the claim that it answers with |
| `GET /balance` | office | `earned`, less `interim` and `received`, is `outstanding`. `unpaid_since` is when the earliest claim was made whose total, and every later one's, is above those two |
| `GET /estimate` | office | What a claim would say now |
| `POST /claims` | office | Bills every line that an approval covers |
| `POST /lines/:id/cuts` | assessor | `amount`, `reason` |
| `POST /cuts/:id/appeal` | office | `grounds` |
| `POST /cuts/:id/decision` | assessor | `restored`, which is 0 if the appeal fails |
| `GET /approvals`, `/lines`, `/interim-payments`, `/claims`, `/cuts` | all | The newest claim is first |

Amounts are numbers with up to two decimal places, and `worked_on` and `paid_on` can't be after
today. A list has `items`, and if it has a `next`, pass that as `?after=`. A refusal has an `error`,
and often a `code`. Send an `idempotency-key` header to make a write safe to retry.

## What's proved, and what isn't

The proofs are about the calculations, and a few of the steps that routes take. They don't show that
a route uses the right calculation, gives it the right rows and rate, or saves its answer. The
database's checks and the tests cover that.

**Proved,** of the calculations in src/rules/:
- Work counts only within an approval's stage, kind and dates, and up to its amount. A line that no
  approval covers changes neither how a case is paid nor how much.
- If a case's approvals don't overlap, no more is allowed than was recorded and left uncut.
- A case is hourly exactly when its allowed time is over the threshold, and no stage gets both fees.
  On fixed fees, a stage gets its whole fee if it has any allowed time, however small the approval.
  With no approved work, it gets nothing.
- A cut never raises what a case earns, and restoring one never lowers it. A correction never raises
  it either, if time is valued at the same rate as before. These need a threshold that's at least the
  sum of the fixed fees, and the database refuses any other scheme.
- A correction is accepted exactly when the line is billed, the figure is of its kind and lower, the
  new value isn't below what's still cut from it, and the `cut` that's confirmed is just that much.
  The line takes that figure and its value, keeps its stage, date, cuts and claim, and remembers the
  value that it was first billed at. So just the confirmed cut comes off the new figure.
- An appeal gives its line back no more than the cut took, though the case can gain more by passing
  the threshold. A cut is appealed and decided only once.
- A claim deducts each waiting interim payment, and none that was deducted before. It gives back only
  the payments that it reverses. A payment can be reversed exactly when it's been deducted and not
  yet reversed.
- All of a case's dues, plus its deducted payments that aren't reversed, come to exactly its latest
  total. The proof shows that each claim keeps this true, if it was true before.
- A remittance's items pass their check exactly when they add up to its amount, none is zero, each
  `interim` item is above zero, and no case has two of one kind.

**Proved,** of the steps that routes take:
- A request that changes an approval, cuts or corrects a line, or decides an appeal also recalculates
  that case. It isn't proved that the change is saved first. The only other request that can write a
  billed line is submitting a claim, which makes the claim before it marks any line as billed.
- Recalculating a case that has a claim prices its billed lines, and makes a new claim if the latest
  one has a different price. That it makes none otherwise is only tested.
- On any route, the calculation of a cut or a decision only runs for a caller who's signed in as an
  assessor.
- Recording a remittance makes no claim. Neither recording nor reversing one changes an approval or a
  billed line, which are what a case's earnings come from.

**Checked by the database at every commit,** whichever route or program wrote the rows:
- A case's latest claim allows just the billed work that its approvals cover, less cuts and up to
  their amounts. The database works that out again by itself.
- A new claim is hourly exactly when it's over the threshold. It lists its scheme's stages, each with
  just the fee that this gives it.
- A case's approvals, lines and claims only name stages of its own scheme.
- Each claim adds up, follows on from the last and leaves no payment waiting. Claims, decisions and a
  scheme's figures never change, and a scheme that has a case gains no stage.
- A deducted payment only changes by being reversed, once, with a reason. A later claim gives back
  the whole of it, and no claim gives back anything else.
- A new case has a hash of how its reference reads, and no other case has that hash. Nor has any
  other case the hash of a changed reference. The server works the hash out, so if you change a
  reference in SQL, set its `reading_hash` to null and restart. That skips this check.
- A remittance's items add up to its amount, and none is changed or deleted. Its figures never change,
  it's reversed once at most, and no two that are unreversed have the same hash of their reference.
- An `interim` item's whole amount is in unreversed payments on its case until its remittance is
  reversed, and none of it is afterward. A payment only names a remittance that has such an item.
- Approvals don't overlap, and a threshold covers its fixed fees.
- A line's minutes and value only change once it's billed, and only downward, with a reason, the
  value that it was first billed at, a manager's id and a time. Its value is never below its cuts.
- A line is only cut once it's billed, and agrees with its cuts. A cut and a decision name someone who
  was then an assessor. Only a decision on its open appeal undoes a cut, and restores no more than it
  took.

The first three of those are triggers, which didn't check the rows that were saved before they were
added. `update approval set amount = amount` runs the first on every case that has an approval.

**Only tested:**
- That valid requests are accepted and saved as they were sent, which lines a claim bills, and the
  reports. Random histories of three cases are compared with a plain model, claim by claim.
- Balances, `unpaid_since` and the reports of what's outstanding, and that their totals count each
  penny once. The same histories check those, and a script times the reports among 50,000 cases.
- Which refusal a correction gets, that one that's refused changes nothing, and that its `cut` is
  compared with the line's at that moment, even while an assessor is changing it.
- That `corrected_by` and `corrected_at` are those of the latest correction.
- That neither work nor a payment can be dated in the future.
- That all billed work which isn't cut is either allowed or in the report of unfunded work.
- That an assessor sees no unbilled work. Scenes run with and without it, and each reply to the
  assessor has to be the same. That leaves out timing, and the gaps in later ids.
- Signing in, the rest of who may do what, and that a token saves nothing once it's been revoked.
- That a case's, a payment's or a remittance's reference is only accepted once, however it's written,
  and that opening a case, finding it and changing its reference stay quick among 50,000.
- That a case's reference only changes while it earns nothing, and that nothing else changes with it.
- That no case comes to count one reference both by hand and in a remittance, however it's written,
  and even when both are sent at once.
- A remittance's other refusals. slow/fullest-remittance.sh, which the gate doesn't run, records and
  reverses one for 500 cases that are full of lines and payments. Each took under a minute.
- Retries, crashes and races, including two copies of the built program racing.
