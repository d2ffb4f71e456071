# Notes

## Open questions
None.

## Rules that must always hold
1. Two overlapping transactions that write the same record never both commit, even from different stores.
2. The move alone never aborts a transaction.
3. The move never changes what a transaction sees.
4. After any kill, exactly one store accepts the customer's new transactions.
5. A commit that was reported is never lost, by a move or by a kill, and no commit is ever half made.
6. The source is never cleared, or reported as ready to clear, while a transaction still needs it.
7. A store that's away, and comes back, never costs a tenant its records or gives it a second owner or a third copy.
8. A readable copy with a later version than its owner's is never removed.
9. No kill or power cut alone makes a store look away, or an owner look behind.
10. An evacuation alone never aborts a transaction, changes what one sees or loses a commit.
11. Once a store is reported closed or evacuating, it gains no tenant until it's reopened or given up, even after a kill.
12. No copy is cleared or canceled while the owner's files couldn't restore the tenant.
13. Once `cancel` has reported a tenant back in its source, later runs find it there until it's moved again.
14. A refused `cancel` changes nothing.
15. An evacuation never clears an unusable copy.
16. Opening a tenant never removes a file that the program didn't write, except to finish a `clear` or `cancel`.
17. `cancel` never removes a move's source.

## Other rules
- Transactions have snapshot isolation, so only writes conflict. Deleting a record that isn't set counts as a write.
- There's no readable history. Each record shows the version that last wrote it, which a move preserves.
- Names of tenants and stores have only a-z, 0-9, `_` and `-`, and a tenant's has at most 246 characters. A key or a transaction's id is any word. A value can't be empty, and loses the spaces around it.
- A store is made when it's first named. It may be a mount point, but not a symbolic link, or a folder that has capitals on a disk that ignores them. If one store is mounted under two names, neither `cancel` nor `clear` removes the owner's copy.
- A store counts as used from the first `create` or `move` into it, even one that's canceled.
- A store that goes away during a run is noticed when a tenant is next opened, or a copy there is made or removed. If it comes back during a run, a tenant that was opened meanwhile reports an unusable copy there until that's cleared, or the tenant is opened again.
- If a run can't note that an existing store is in use, as in a data folder that can't be written, it says so on standard error and goes on. No copy is made in a store that can't be noted.
- One run uses a data folder at a time. A second exits with 3, saying that the folder is busy.
- When a script ends, its running transactions are rolled back, and moves that aren't paused run to their switch.
- A mistake stops the script, so that it can't commit part of what was meant. A refusal doesn't.
- A tenant has one move at a time, and its source is only cleared on request or by an evacuation, which has to come before the next move.
- After the switch, `cancel` is refused if the source's store has gone away or its files were damaged during the run, or if its records disagree with the owner's, as they may after a restore.
- After the switch, `cancel` fails if the destination's store is away, or if the source can't save the later commits. The tenant and its transactions stay where they are, and any evacuation goes on.
- A cancel that a kill left half made is completed when the tenant is next opened, even if its source's store was closed while the tenant couldn't be.
- Once a move is canceled, a conflict with a commit that was made at its destination names the source.
- After a kill, a move that had saved nothing yet is canceled.
- A folder with no saved log that appears during a run makes a `move` into its store fail, and is then an unusable copy.
- STORE/.trash.handover is the program's own, and whatever is in it is removed.
- A commit that's larger than the batch is sent whole, in one step.
- `resume` and `wait` just print the status if no move is under way, or it has switched.
- A move that fails before it has made its copy's folder leaves nothing to clear, unless its store can't be read.
- If the destination fails before the switch, the move stops and transactions go on. Its copy is reported as unusable, and `clear` removes it. The next run can resume it instead, if it can be read, its records agree with the source's, and the source still has the commits that it lacks.
- A store that can't be read doesn't stop transactions on tenants that other stores own. Since it may hold a copy, a tenant with no move under way reports it as an unusable copy. If there are several, they're reported and cleared one at a time, and the tenant can't move until all have been.
- A dead store, or a symbolic link with a store's name, blocks creates and new moves until it's removed from the data folder.
- If no readable store has a tenant and some store can't be read, `create` is refused, naming the alphabetically first. Other statements about that tenant exit with 3.
- If a write fails in the owner's store, or as the two stores change roles, the run ends as if it were killed, with every tenant's transactions. The owner accepts that exception to rule 2. The commit, switch or cancel that was being saved may have been made.
- If a store comes back during a run with a copy that's ahead of the owner, `clear` ends the run with 3, and leaves the copy.
- A tenant whose stores show no owner, two owners or three copies, as after a lost disk or a restore by hand, isn't opened.
- A loss that's found late isn't remembered. Once a restored owner has reached the version of a copy that was away, that copy is just unusable, and `clear` removes it.
- A move whose copy was unusable, or whose tenant couldn't be opened, doesn't keep its destination from closing. If it later turns out to be paused, `step`, `wait` and `resume` are refused while that store is closed.
- While a tenant has a move, its status shows that, and not an unusable copy in a third store. Evacuating that store leaves the move alone until its source can be cleared, and then clears that source.
- An evacuation comes to a tenant that can't be opened when it would be the next to move. The store's line counts it.
- A `pause` or `cancel` that's refused doesn't stop an evacuation, and nor does `move … paused`, or a `clear` of yours that fails.
- If STORE owns a tenant that has an unusable copy elsewhere, the evacuation's `move` is refused, naming that copy, and it stops.
- If closing or reopening a store can't be saved, the statement prints `store east: failed, ` and the reason, and counts as a refusal. The store may then be open or closed.
