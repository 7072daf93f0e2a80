# Reviews

## 2027-01-09, after corrections (68517c1)

**No bug was found.** These were tried on the running server:
- README.md's example, odd figures, dates, text and references, each role on the lists and reports,
  and retries with an `idempotency-key`.
- 134,000 random writes from 12 callers at once on 40 cases. Totals, dues, balances and reports
  agreed with a separate calculation, and nothing got a 5xx. Estimates read during corrections were
  consistent, and of two managers who revoked each other at once, just one succeeded.
- An upgrade from the build before corrections, and then 63 kills during 2,000 corrections and 2,000
  remittances that were retried. None was lost or counted twice.
- Four cases of 10,000 lines, 200 approvals and 999 payments at once: a claim took up to 1.5 s, and a
  correction 0.2 s. Among 50,000 cases with 1.5 million lines, the slowest reports, of unfunded work
  and of approvals nearly used, took 2 s. The first took 8 s once, and that didn't happen again.

### For the owner to decide
Each of these follows from README.md or NOTES.md, and could cost someone money. The examples use the
ticket's scheme: a threshold of 600, a fixed fee of 200 and a rate of 60.

1. **A line that's been cut can't always be put right** (the open question in NOTES.md). Submit 700
   minutes that should be 70, and have 630 cut, so that the case earns the right 200. Correcting the
   line to 70 gets 409 `below_cut`. The lowest figure that's accepted is 630, and the case then earns
   0. If an appeal restores the cut, it earns 630 until the line is corrected again. The ticket lists
   no such refusal. Should a correction take the place of a cut for the same slip?
2. **A slip that's both cut and corrected comes off twice, with no warning.** Submit an expense of
   500 that should be 400, under an approval of 1,000, and have 100 cut. Correcting it to 400 gets
   200, and the total falls to 300. Only an appeal gets the 100 back, and a cut has just one.
3. **A manager can decide the office's own appeal in a real assessor's name.** Replace that
   assessor's token, and restore the whole cut with the new one. It gets 200, and `decided_by` names
   the assessor, whose own token now gets 401. Should someone else issue assessors' tokens?
4. **A payment that's entered again with a slightly different reference is deducted again.** `PA1`,
   `PA 1` and `PА1` (with a Cyrillic А), each for 100 on the same day, are all accepted, and 300 is
   deducted. Should the same case, day and amount get a warning?
5. **Any approval of time earns the whole fixed fee.** One minute under an approval of 0.01 claims
   200. Is the funder's amount meant to limit the fee too?
6. **A correction may leave no record of who made it.** Submit 1,000 minutes under an approval of
   800, and correct them to 900. No claim is made, so nothing that the API shows names the manager or
   the time. A second correction replaces the reason.
