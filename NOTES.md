# Notes

## Open questions
- **Who chooses between resuming and canceling after a kill?** Here the operator does: a move that hadn't switched comes back paused. The engine decides only where there's no choice. It completes a switch that had begun, and cancels a move whose copy can't be continued.
- **Does "versioned" mean that users can read a record's history?** Taken as no. Each record shows the version that last wrote it, which a move preserves. Older versions are kept only while a transaction or a move needs them.
- **Can a move be canceled after the switch?** Taken as no, since the destination may have commits that the source lacks. Clear the source and move back.

## Rules that must always hold
1. Two overlapping transactions that write the same record never both commit, even from different stores.
2. The move alone never aborts a transaction.
3. The move never changes what a transaction sees.
4. After any kill, exactly one store accepts the customer's new transactions.
5. A commit that was reported is never lost, by a move or by a kill, and no commit is ever half made.
6. The source is never cleared, or reported as ready to clear, while a transaction still needs it.
