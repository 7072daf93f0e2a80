# Reviews

The owner has answered questions 1 to 12 below, and NOTES.md has the answers as rules. The program
has changed for 2, 6, 9, 11 and 12, and the rest stay as they're described here.

## 2027-01-09, after corrections (68517c1)

**No bug was found.** These were tried on the running server:
- README.md's example, odd figures, dates, text and references, each role on the lists and reports,
  and retries with an `idempotency-key`.
- 134,000 random writes from 12 callers at once on 40 cases. Totals, dues, balances and reports
  agreed with a separate calculation, and nothing got a 5xx. Estimates read during corrections were
  consistent, and of two managers who revoked each other at once, just one succeeded.
- An upgrade from the build before corrections, and then 63 kills during 2,000 corrections and 2,000
  remittances that were retried. None was lost or counted twice.
- Four cases of 10,000 lines, 200 approvals and 999 payments at once: a claim took up to 1.5 s, and a
  correction 0.2 s. Among 50,000 cases with 1.5 million lines, the slowest reports, of unfunded work
  and of approvals nearly used, took 2 s. The first took 8 s once, and that didn't happen again.

### For the owner to decide
Each of these follows from README.md or NOTES.md, and could cost someone money. The examples use the
ticket's scheme: a threshold of 600, a fixed fee of 200 and a rate of 60.

1. **A line that's been cut can't always be put right** (the open question in NOTES.md). Submit 700
   minutes that should be 70, and have 630 cut, so that the case earns the right 200. Correcting the
   line to 70 gets 409 `below_cut`. The lowest figure that's accepted is 630, and the case then earns
   0. If an appeal restores the cut, it earns 630 until the line is corrected again. The ticket lists
   no such refusal. Should a correction take the place of a cut for the same slip?
2. **A slip that's both cut and corrected comes off twice, with no warning.** Submit an expense of
   500 that should be 400, under an approval of 1,000, and have 100 cut. Correcting it to 400 gets
   200, and the total falls to 300. Only an appeal gets the 100 back, and a cut has just one.
3. **A manager can decide the office's own appeal in a real assessor's name.** Replace that
   assessor's token, and restore the whole cut with the new one. It gets 200, and `decided_by` names
   the assessor, whose own token now gets 401. Should someone else issue assessors' tokens?
4. **A payment that's entered again with a slightly different reference is deducted again.** `PA1`,
   `PA 1` and `PА1` (with a Cyrillic А), each for 100 on the same day, are all accepted, and 300 is
   deducted. Should the same case, day and amount get a warning?
5. **Any approval of time earns the whole fixed fee.** One minute under an approval of 0.01 claims
   200. Is the funder's amount meant to limit the fee too?
6. **A correction may leave no record of who made it.** Submit 1,000 minutes under an approval of
   800, and correct them to 900. No claim is made, so nothing that the API shows names the manager or
   the time. A second correction replaces the reason.

## 2027-01-09, a second look at the same code (8c2d8a3)

**No bug was found.** These were tried on the running server, where the review above didn't look:
- Upgrades from the first release: through three later ones, straight to this one, with kills during
  the migrations, and with three copies starting at once. Then a `pg_dump` restored into a new
  database. Stored rows were kept, and after more random writes, totals, dues, balances and
  `unpaid_since` agreed with a separate calculation.
- 1,600 broken connections to the database, 749 of them just after a commit, among 17,600 saved
  writes. With retries under an `idempotency-key`, none was lost or saved twice. The failures got
  503, apart from one 500 ("it can't be done now"), whose cause wasn't found and whose retry worked.
- Paged lists at 1 to 3 items a page, 6,500 damaged or misplaced `after` values, odd `PATCH` bodies,
  references that grow when they're tidied, and a key that's reused by another account, or after a
  deletion or a reversal.
- 6,000 cuts on one case of 50 stages, which stayed near 10 ms each. 260 remittances of 500 items and
  52 reversals, from two managers while 20 callers worked on the same cases: the slowest request took
  2.5 s, and the books added up.

### For the owner to decide
These go on from the six above, with the same scheme. None breaks README.md or NOTES.md.

7. **Work that an assessor has refused can be entered and claimed again.** Submit 700 minutes, have
   all of it cut, and lose the appeal. A caseworker records the same stage, day, minutes and
   description and submits, and the case earns 700 again. Should a matching line get a warning?
8. **How time is split into lines can decide how the case is paid.** At a rate of 50, one line of 720
   minutes is worth 600 and earns the fixed 200. As 144 lines of 5 minutes, each rounded up to 4.17,
   it's hourly and earns 600.48. Does the funder round each line, or the total?
9. **A payment that's entered by hand and then as a remittance's `claim` item counts twice,** even
   under the same reference. Earn 200, enter `RA9` for 200 by hand, and record remittance `RA9` with
   `claim` 200. It gets 201, and the case has -200 outstanding. An `interim` item gets 409. Should a
   `claim` item too?
10. **A slip in an approval makes an old debt look new.** Submit 700 minutes, change the approval's
    `ends_on` to before the work, and change it back. The same 700 is outstanding, but `unpaid_since`
    is now the time of the second change, and that's what `?unpaid_before=` goes by. Should a dip
    that's undone restart the clock?
11. **A case that's been claimed under the wrong scheme can't be put right.** With its lines corrected
    to 0 and its approvals withdrawn, deleting it still gets 409, and so does opening its reference
    again. No route changes a case's scheme, reference or client. Should a manager be able to close
    one, and free its reference?
12. **A payment may be dated in the future, and is deducted at once.** With `paid_on` 2062-06-01 for
    2026-06-01, the next claim deducts it, and then only a reversal mends it. Should that be refused,
    as future work is?
