# Notes

## Open questions about the spec
- **Is the threshold the case's or each stage's?** SPEC.md says that the *case* passes it. So time
  is added up over all of a case's stages, and they all go by the hour together, or none does.
- **Do expenses count toward the threshold?** Here only time does. Expenses are repaid on top of
  either kind of fee, up to their approval's amount.
- **Can one approval's amount cover both time and expenses?** Here it can't, so a funder's single
  figure is entered as two approvals. If the two shared an amount, restoring a cut expense could
  squeeze time out and drop the case below the threshold, so that winning an appeal lost money.
- **May a threshold be lower than the fixed fees?** Such a scheme is refused, since passing its
  threshold could pay the office less, and a cut could then pay it more.
- **What are the funder's figures?** SPEC.md gives none, so a manager enters them as a fee scheme.

## Rules that must always hold
1. Only work within an approval's scope and dates counts, once, and up to the approval's amount.
2. A case is paid by the hour exactly when its allowed time is over the threshold.
3. A stage is paid by fixed fee or by the hour, never both.
4. A successful appeal restores no more than was cut.
5. Every interim payment is deducted exactly once, and no work is paid for twice.
6. A cut never raises what a case earns, and winning an appeal never lowers it.
7. Only an assessor cuts a line or decides an appeal, and an assessor sees nothing that's unbilled.
