# Notes

## Rules that must always hold
1. Two overlapping transactions that write the same record never both commit, even from different stores.
2. A move or an evacuation alone never aborts a transaction, or changes what one sees. The owner accepts one exception: if a write fails in the owner's store, or as the two stores change roles, the run ends as if it were killed.
3. After any kill, exactly one store accepts the customer's new transactions.
4. A commit that was reported is never lost, by a move, an evacuation or a kill, and no commit is ever half made.
5. The source is never cleared, or reported as ready to clear, while a transaction still needs it.
6. No copy is cleared or canceled while the owner's files couldn't restore the tenant, and a readable copy with a later version than its owner's is never removed.
7. `cancel` never removes a move's source, and changes nothing if it's refused. Once it has reported a tenant back in its source, later runs find it there until it's moved again.
8. A store that's away, and comes back, never costs a tenant its records or gives it a second owner or a third copy.
9. No kill or power cut alone makes a store look away, or an owner look behind.
10. Once a store is reported closed or evacuating, it gains no tenant until it's reopened or given up, even after a kill.
11. An evacuation never clears an unusable copy.
12. Opening a tenant never removes a file that the program didn't write, except to finish a `clear` or `cancel`.

## Other rules

### Scripts and transactions
- Names of tenants and stores have only a-z, 0-9, `_` and `-`, and a tenant's has at most 246 characters. A key or a transaction's id is any word. A value can't be empty, and loses the spaces around it.
- Only writes conflict, and deleting a record that isn't set counts as a write.
- Each record shows the version that last wrote it. Its earlier versions can't be asked for.
- A mistake stops the script, so that it can't commit part of what was meant. A refusal doesn't.
- When a script ends, its running transactions are rolled back, and moves that aren't paused run to their switch.
- One run uses a data folder at a time. A second exits with 3, saying that the folder is busy.
- If a failed write ends the run, the commit, switch or cancel that was being saved may have been made.

### Moves
- A tenant has one move at a time, and its source is only cleared on request or by an evacuation, which has to come before the next move.
- A commit that's larger than the batch is sent whole, in one step.
- `resume` and `wait` just print the status if no move is under way, or it has switched.
- A move that had saved nothing when it was killed is canceled. One that fails before it has made its copy's folder leaves nothing to clear, unless its store can't be read.
- If the destination fails before the switch, the move stops, its copy is unusable and transactions go on. The next run can resume it, if it can be read, its records agree with the source's, and the source still has the commits that it lacks.
- A folder with no saved log that appears during a run makes a `move` into its store fail, and is then an unusable copy.

### Canceling after the switch
- `cancel` fails if the destination's store is away, or if the source can't save the later commits. The tenant and its transactions stay where they are, and any evacuation goes on.
- Once a move is canceled, a conflict with a commit that was made at its destination names the source.

### Stores
- A store is made when it's first named, and counts as used from the first `create` or `move` into it, even one that's canceled.
- A store may be a mount point, but not a symbolic link, or a folder that has capitals on a disk that ignores them. If one store is mounted under two names, neither `cancel` nor `clear` removes the owner's copy.
- If a run can't note that an existing store is in use, as in a data folder that can't be written, it says so on standard error and goes on. No copy is made in a store that can't be noted.
- STORE/.trash.handover is the program's own, and whatever is in it is removed.
- A store that can't be read, such as a dead one or a symbolic link, may hold a copy of any tenant. So it blocks creates and new moves, but not transactions, until it can be read or is removed from the data folder. A tenant with no move under way reports each such store as an unusable copy, to be cleared one at a time. If no readable store has the tenant, the refusal of `create` names the alphabetically first, and other statements about it exit with 3.
- A store that goes away during a run is noticed when a tenant is next opened, or a copy there is made or removed. If it comes back, a tenant that was opened meanwhile reports an unusable copy there until that's cleared, or the tenant is opened again. If that copy is ahead of the owner, `clear` leaves it and ends the run with 3. Once a restored owner has reached its version, it's just unusable, and `clear` removes it.
- A tenant whose stores show no owner, two owners or three copies, as after a lost disk or a restore by hand, isn't opened.

### Evacuations
- A move whose copy was unusable, or whose tenant couldn't be opened, doesn't keep its destination from closing. If it later turns out to be paused, `step`, `wait` and `resume` are refused while that store is closed.
- While a tenant has a move, its status shows that, and not an unusable copy in a third store. Evacuating that store leaves the move alone until its source can be cleared, and then clears that source.
- An evacuation stops at a tenant that can't be opened, or that has an unusable copy in another store, when that would be the next to move. The store's line counts it.
- A `pause` or `cancel` that's refused doesn't stop an evacuation, and nor does `move … paused`, or a `clear` of yours that fails.
- If closing or reopening a store can't be saved, the statement prints `store east: failed, ` and the reason, and counts as a refusal. The store may then be open or closed.
