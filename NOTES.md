# Notes

README.md explains the words, and gives the rules that aren't here.

## Rules that must always hold
1. Only work within an approval's scope and dates counts, once, and up to the approval's amount.
2. A case is paid by the hour exactly when its allowed time is over the threshold.
3. A stage is paid by fixed fee or by the hour, never both.
4. A successful appeal restores no more than was cut.
5. Every interim payment is deducted exactly once and given back at most once, and no work is paid
   for twice.
6. Neither a cut nor a correction ever raises what a case earns, and winning an appeal never lowers it.
7. Only an assessor cuts a line or decides an appeal, and an assessor sees no unbilled work.
8. A case's latest claim is the price of its billed work, under its approvals and cuts as they are now.
9. A case's dues, plus its deducted payments that aren't reversed, come to its latest total. No
   earlier claim changes.
10. A case's billed work, less its cuts, is exactly its latest claim's allowed time and expenses,
    plus its `no_approval` and `over_amount` in the report of unfunded work.
11. Each penny counts once, on the case that it was paid for. `owed_to_office` less `owed_to_funder`
    is all that's earned, less the unreversed remittances' amounts, less the unreversed payments
    entered by hand.
12. A new or changed reference never reads the same as another case's, and no case comes to count one
    of the funder's references both by hand and in a remittance, even when both are sent at once.
13. A remittance is recorded or reversed whole or not at all, and never changes what a case earns.
    Requests sent at once get the answers that they'd get in some order.
14. A correction is only saved if its `cut` is the line's at that moment. One that's refused changes
    nothing.
15. An account has one token at most. Once its revocation or replacement has been answered, it saves
    nothing more, so that answer waits for the token's writes that are under way.

## Other rules

### Schemes, approvals and work
- A scheme whose threshold is below the sum of its fixed fees is refused, since a cut could then raise
  what a case earns.
- An approval includes its first and last days. Two for one stage and kind of work can't share a day.
- A funder's single figure for time and expenses is entered as two approvals. If they shared an amount,
  restoring a cut expense could squeeze time out, and winning an appeal lose money.
- An approval's amount limits the work that's allowed, and not the fixed fee, so one minute under an
  approval of 0.01 earns all of that. A cut makes room under the amount for other work.
- Work outside every approval can be recorded, and stays unbilled until an approval covers it. Work
  that's only over an approval's amount is billed, and is paid if the amount is raised later.
- A line's value is its minutes at its stage's rate, rounded to the nearest penny, with halves up.
  It's each line that's rounded and not the total, even where that takes a case over its threshold.
- A line that matches another gets no warning. So work that's been cut, even with its appeal lost,
  can be entered and claimed again, and it's for an assessor to cut that too.

### Claims, cuts and corrections
- A claim that the service makes by itself bills no new lines, and deducts the waiting payments. The
  office can submit a claim just to deduct one.
- A line can be cut several times. An appeal has no deadline, and the cut stands until the decision.
  Any assessor may decide, including the one who made the cut.
- A billed line can be corrected any number of times. For time it's the minutes that have to be
  lower, even if they round to the same value. Its cuts and appeals stay as they are, so with 100 cut
  it can go down to a value of 100, where it earns nothing. If an appeal then restores some, that's
  paid until the line is corrected again. `corrected_from` is its value before any cuts. An assessor
  sees all four of the correction's fields, and one from an earlier release has no `corrected_by` or
  `corrected_at`.
- A correction with several faults is refused for one: any 400 first, then `not_billed`, `not_lower`,
  `below_cut` and `cut_not_confirmed`. A figure that's null counts as left out.

### References
- Two references read the same whatever their capitals, invisible characters and kinds of space or
  dash. `R1`, `R 1` and `R-1` are different, and so are lookalike letters from different alphabets. A
  case's reference is kept as it was typed, and the funder's are trimmed and put in capitals.
- A case whose reference has changed keeps all else, and can go on earning, since the same route mends
  a mistyped reference before a first claim. `case_earns` comes before `reference_taken`. Stored cases
  that already read the same hold their reference until the last of them is deleted or gives it up, so
  one of them can't be changed to any spelling of it, even its own.
- A case counts each of the funder's references once, on a payment by hand or on a remittance with an
  item of either kind for it, even one that takes money back. No two remittances share one either.
  Reversing either frees its reference. A case that an earlier release stored with both counts both.
  Payments whose references differ all count, with no warning, even for one case, day and amount.

### Payments and remittances
- A `claim` item needs its case to have a claim, and may overpay. A remittance with several faults is
  refused for one: first for its day, then for its items and their sum, then for an unknown case, then
  for its own reference, and then for the first item that its case refuses. A case refuses an item or
  a payment by hand for `no_claim` or `over_quota` before `reference_taken`.
- A payment that came in a remittance gets `in_remittance` if it's deleted or reversed by itself,
  whether it's waiting, deducted or reversed.
- A reversed payment stays listed with its `deducted_in`, and counts toward its case's limit. An
  assessor who can see the case can read its reason, which may be a remittance's.

### Balances and reports
- A case's balance counts an interim payment from when it's recorded, so deducting it changes nothing.
- `unpaid_since` goes by all that the case holds now, whenever that was paid. So money that's taken
  back, or a reversal, can move it to an earlier claim. A claim whose total dips to what the case
  holds restarts it, even if that was a slip in an approval which is then undone.
- The report of unfunded work counts approvals that have ended, and lists a case while either figure
  is above zero. Room under one approval doesn't offset another.

### Deleting, dates and limits
- A case can be deleted while it's empty and no remittance names it, even a reversed one. An interim
  payment that was entered by hand can be deleted until it's deducted.
- For the date of work, a payment or a remittance, today is the day in the time zone that's furthest
  ahead.
- A scheme has at most 50 stages, and a case 200 approvals, 10,000 lines and 1,000 interim payments.
  An amount is at most 100,000,000 from zero, an hourly rate 1,000,000, and a line of time 1,440
  minutes. A name has at most 200 characters, and a description, a reason or an appeal's grounds 4,000.
