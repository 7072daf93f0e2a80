# Notes

## Rules that must always hold
1. Only work within an approval's scope and dates counts, once, and up to the approval's amount.
2. A case is paid by the hour exactly when its allowed time is over the threshold.
3. A stage is paid by fixed fee or by the hour, never both.
4. A successful appeal restores no more than was cut.
5. Every interim payment is deducted exactly once and given back at most once, and no work is paid
   for twice.
6. A cut never raises what a case earns, and winning an appeal never lowers it.
7. Only an assessor cuts a line or decides an appeal, and an assessor sees no unbilled work.
8. A case's latest claim is the price of its billed work, under its approvals and cuts as they are now.
9. An account has one token at most. Once its revocation or replacement has been answered, it saves
   nothing more, so that answer waits for the token's writes that are under way.
10. A new or changed reference never reads the same as another case's, even when both are sent at once.
11. A case's dues, plus its deducted payments that aren't reversed, come to its latest total. No
    earlier claim changes.
12. A case's billed work, less its cuts, is exactly its latest claim's allowed time and expenses,
    plus its `no_approval` and `over_amount` in the report of unfunded work.
13. Each penny counts once, on the case that it was paid for. `owed_to_office` less `owed_to_funder`
    is all that's earned, less the unreversed remittances' amounts, less the unreversed payments
    entered by hand.
14. A remittance is recorded or reversed whole or not at all. Requests sent at once get the answers
    that they'd get in some order.
15. No remittance changes what a case earns or any earlier claim.
16. A correction never raises what a case earns, and changes no earlier claim. One that's refused
    changes nothing.
17. A correction is only saved if its `cut` is the line's at that moment.
18. No case comes to count one reference both by hand and in a remittance, even when both are sent
    at once. One that an earlier release stored with both goes on counting both.

## Other rules
- A manager enters the funder's figures as a fee scheme. One whose threshold is below the sum of its
  fixed fees is refused, since a cut could then raise what a case earns.
- The threshold is the case's. Time is added up over all of its stages, and they all go by the hour
  together, or none does.
- Only time counts toward the threshold. Expenses are repaid on top of either kind of fee, up to
  their approval's amount.
- An approval is for time or for expenses, so a funder's single figure is entered as two. If they
  shared an amount, restoring a cut expense could squeeze time out, and winning an appeal lose money.
- A line's value is its minutes at its stage's rate, rounded to the nearest penny, with halves up.
  It's each line that's rounded and not the total, even where that takes a case over its threshold.
- An approval includes its first and last days. Two for one stage and kind of work can't share a day.
- An approval's amount limits the work that's allowed, and not the fixed fee, so one minute under an
  approval of 0.01 earns all of that. A cut makes room under the amount for other work.
- Work outside every approval can be recorded, and stays unbilled until an approval covers it. Work
  that's only over an approval's amount is billed, and is paid if the amount is raised later.
- A line that matches another gets no warning. So work that's been cut, even with its appeal lost,
  can be entered and claimed again, and it's for an assessor to cut that too.
- The report of unfunded work counts approvals that have ended, and lists a case while either figure
  is above zero. Room under one approval doesn't offset another.
- Work, a payment or a remittance can't be dated after today, in the time zone that's furthest ahead.
  A payment that an earlier release stored with a later day is deducted and reversed like any other.
- A stage earns its fixed fee once any of its time is allowed, and loses it if all of that is cut.
- A scheme never changes. A case can be deleted while it's empty and no remittance names it, even a
  reversed one. A line can be deleted until it's billed, and an interim payment that was entered by
  hand until it's deducted. Claims, decisions and reversals are final.
- The service only makes a claim by itself when billed work's figures change or a payment is
  reversed. That claim bills no new lines. Like any other, it deducts the payments that are waiting.
- A reversed payment stays listed with its `deducted_in`, and counts toward its case's limit. An
  assessor who can see the case can read the reason.
- A claim can be submitted just to deduct an interim payment.
- Two references read the same whatever their capitals, invisible characters and kinds of space or
  dash. `R1`, `R 1` and `R-1` are different, and so are lookalike letters from different alphabets.
  Payments whose references differ all count, with no warning, even for one case, day and amount.
- A case's reference is kept as it was typed. Stored cases that already read the same all go on
  working, and their reference is taken until the last of them is deleted or gives it up. So one of
  them can't be changed to any spelling of that reference, even its own.
- A case whose reference has changed keeps its scheme, lines, payments and balance, and can go on
  earning, since the same route mends a mistyped reference before a first claim. `case_earns` comes
  before `reference_taken`, and a case with no claim earns nothing.
- An interim payment's reference is trimmed and put in capitals. It's refused if it reads the same
  as another in its case that hasn't been reversed.
- A remittance's reference is tidied in the same way. It's refused if it reads the same as that of
  any other remittance that hasn't been reversed.
- An item of either kind, even one that takes money back, is refused if its case has an unreversed
  payment by hand whose reference reads the same. For a `claim` item, `no_claim` comes first. A
  payment by hand is refused if an unreversed remittance whose reference reads the same names its case.
- A remittance's items add up to its amount. None is zero, an `interim` item is above zero, and a
  case has at most one of each kind. A `claim` item needs its case to have a claim, and may overpay.
- A remittance with several faults is refused for one: first for its day, then for its items and
  their sum, then for an unknown case, then for its own reference, and then for the first item that
  its case refuses.
- A payment that came in a remittance is only deleted or reversed with all of that remittance. By
  itself it gets `in_remittance`, whether it's waiting, deducted or reversed. An assessor who can see
  the case sees its `remittance_id`, and the remittance's reason once it's reversed.
- A case's balance counts an interim payment from when it's recorded, so deducting it changes nothing.
- `unpaid_since` goes by all that the case holds now, whenever that was paid. So money that's taken
  back, or a reversal, can move it to an earlier claim. A claim whose total dips to what the case
  holds restarts it, even if that was a slip in an approval which is then undone.
- A line can be cut several times. Each cut can be appealed once, with no deadline, and stands until
  the decision. Any assessor may decide, including the one who made the cut.
- A manager can correct a billed line to a lower figure, even 0, any number of times. For time it's
  the minutes that have to be lower, even if they round to the same value. The new value counts
  wherever the old one did, and the line still can't be deleted.
- A correction leaves the line's cuts and appeals as they are, so a cut comes off the new value in full.
- A line can't be corrected below its cuts. With 100 cut it can go down to a value of 100, where it
  earns nothing. If an appeal then restores some, that's paid until the line is corrected again.
- A correction with several faults is refused for one: any 400 first, then `not_billed`, `not_lower`,
  `below_cut` and `cut_not_confirmed`. A figure that's null counts as left out.
- A line's `corrected_from` is the value that it was first billed at, before any cuts, and only its
  latest `correction_reason`, `corrected_by` and `corrected_at` are kept. The last two are null for a
  correction that an earlier release made. An assessor who can see the line sees all four.
- Lines and cases are numbered in order across the office, and an assessor may count the gaps.
- Managers issue assessors' tokens, and are trusted not to use them. Nothing stops one from replacing
  an assessor's token, and deciding the office's own appeal in that assessor's name.
- The admin's token is only changed by its setting, and can't be replaced or revoked through the API.
- A scheme has at most 50 stages, and a case 200 approvals, 10,000 lines and 1,000 interim payments.
  An amount is at most 100,000,000, an hourly rate 1,000,000, and a line of time 1,440 minutes. A
  name has at most 200 characters, and a description, a reason or an appeal's grounds 4,000.
- A remittance has 1 to 500 items. Its amount and each item's is within 100,000,000 of zero.
