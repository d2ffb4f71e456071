# Reviews

## 2027-01-08, at fc4524d
Two small bugs, both wrong reports. Neither loses data, and none was found in canceling after the switch.

### Tried, with the built program
- 600 drawn data folders of six runs each, against a separate model of the transactions, with moves, cancels, evacuations, kills, compactions and more than 32 tenants.
- A kill or a failing disk at the opens, writes, syncs and removals of a cancel after the switch, and of an evacuation that leaves an unusable copy.
- Both copies' logs cut or changed at every byte, a compacted log cut short, and stores removed or replaced during a run.
- Links, nested data folders, two runs at once, odd spaces, the longest store name, the largest batch and lag, and a cancel that brings back 2.3 GB.

### Bugs
In these scripts, `;` separates lines, and each `run` is a new run on the folder `data`.

**1. A move to a plain file's name leaves an unusable copy that doesn't exist.**
```text
run: create a east
echo x > data/notes
run: move a notes; move a west
```
The first move should fail and the second start. NOTES.md says "If a move's store can't be made at all, the move fails and leaves nothing to cancel." Instead:
```text
a: store notes failed, "data/notes": it isn't a folder
a: in east, the copy in notes is unusable and can be cleared
a: refused, its last move has to be cleared or canceled first
```
In the same way, `evacuate east notes; evacuate east west` stops at `a` and moves no tenant. A `cancel` or a new run gets past it.

**2. `evacuate` is refused for a tenant that's "moving in", though it's moving between two other stores.** This takes a store that was given up, and came back with a damaged copy.
```text
run: create a east; move a west
mv data/east away
run: move a north paused
mv away data/east; echo junk > data/east/a.handover/log.0
run: evacuate east west
```
It prints `store east: refused, a is moving in`, and east stays open. But `a` is moving from west to north, and east only has an unusable copy. README.md gives no refusal for that. East should close, its other tenants should leave, and the copy should be reported as left.

### For the owner to decide
Each was seen. The first four follow from rules that are written down.
- **One passing disk error turns `cancel` into `clear`.** After `create a east; move a west`, a later run's `cancel a` met one failed sync as it opened east's log. It removed east's intact copy, printed `a: in west` and exited with 0. No commit is lost, but the tenant stays in the wrong store and only standard error says why. Should that exit with 1, or keep a source that can still be read?
- **An owner's log that's cut short loses reported commits, with exit code 0.** With a commit made since the switch, and west's log cut just before it, the tenant opened one version back. If the cut falls between entries, standard error says nothing. The retired source is readable, but never had that commit. README.md's list of unnoticed losses leaves this case out.
- **Giving up the wrong destination strands the tenant.** After `create a east; move a west` and removing data/west, every statement on `a` exits with 3, `cancel` too. East's copy is whole, but README.md gives no way to use it.
- **A mount point that vanishes for one run is forgotten.** A closed store then comes back open. Its tenant can be created again elsewhere, and then can't be opened once the store is back.
- **`cancel` can go back to a source from an earlier move.** Move `a` from east to west, give east up, move `a` to north and clear west. If east then comes back, `cancel a` hands the tenant to east, with every record, though its last move was cleared.
- **A cancel's memory grows with what was committed since the switch.** Bringing back 300 MB took 1.7 GB, and 2.3 GB took 13 GB and 36 seconds. The next run took 8.6 GB to open that tenant.

## 2027-01-08, at 227f9ef
A second look at the same code, where the review above didn't go. Two more bugs, and the first loses data.

### Tried, with the built program
- A tenant's folder with one log missing, both empty, its logs compressed or one level too deep, or someone else's files. Also a tenant's folder that's a link, hard-linked logs, a renamed store and file names that aren't UTF-8.
- 2,000 drawn data folders of six live runs each, with several evacuations at once, kills, and stores swapped for empty folders between statements. No reported commit was lost, nothing panicked or hung, and no run ended on a store's line that counted too few.
- About 5,500 runs with a disk error at one call, or from it on: each read, stat, listing, lock, rename, truncation, open and close of six scripts that create, list, reopen, resume, cancel and evacuate.
- Every Unicode character in a value, through a move and a cancel. Scripts with CR LF or a byte-order mark, or given by a link or a pipe. Odd paths for the data folder, closed standard streams, signals, and a low limit on open files.
- Timing 500 stores, 50,000 steps by hand, and scans while records come and go. The size of a log over many short runs.

### Bugs
**1. Opening a tenant deletes a folder that has no log at its top, with everything in it, and says nothing.** Here a backup is put back one level too deep, as `mv` does when the folder already exists.
```text
run: create a east; begin t a; put t k v; commit t
mv data/east/a.handover backup
mkdir data/east/a.handover; mv backup data/east/a.handover
run: list east
```
It prints `store east: open, 0 tenants`, exits with 0, and has deleted a.handover/backup, the tenant's only copy. The files should be kept, and `a` reported as a tenant that can't be opened, as it is when just log.0 is missing. No kill leaves such a folder, and no owner expects `list` or `status` to destroy files. The same happened in these cases:
- After `gzip data/east/a.handover/*`, `evacuate east west` deleted both archives, moved nothing, printed `store east: closed, 0 tenants` and exited with 0. That's the line that README.md says to look for before retiring the disk.
- With the owner's logs compressed after a switch, `status a` deleted them, and so the only copy of a commit made since the switch. It then exited with 3, for want of an owner.
- `list docs` deleted data/docs/q3.handover/plan.txt, which the program had never written.

**2. While a move is paused, each `scan` is slower for every record that has been deleted since the move began.** This tenant never has more than one record:
```sh
awk 'BEGIN { print "create a east\nmove a west paused"
  for (i = 1; i <= 20000; i++)
    print "begin t a\nput t session/" i " x\ndelete t session/" i-1 "\nscan t\ncommit t" }' | tmp/main data
```
It took 60 seconds, 54 of them computing. Without the `move` it took 3 seconds, 0.35 of them computing, and so it did with the `move` and a `get` in place of the `scan`. The time grows with the square of the rounds: a similar script of 40,000 was stopped after 200 seconds, and took 19 with no move. It should take about as long with the move as without, since each scan prints one record and the point is to move a busy customer without holding them up. The answers were right. Any kill before the switch leaves a move paused, and one transaction that's left open slows the scans as much.

### For the owner to decide
- **A tenant whose two log files are both empty is dropped without a word.** After `truncate -s0 data/east/a.handover/*`, as a restore to a full disk might leave them, `evacuate east west` printed `0 tenants` and exited with 0, and `create a west` succeeded. The records were already gone, but the last sign of the tenant goes too. With only log.0 empty, it's reported as damaged. Should it be here?
- **A store that has turned read-only can't be evacuated.** With writes to east's log failing, `evacuate east west` printed `a: can't be opened` and stopped, though the log was whole and readable. A failing disk is a likely reason to evacuate, and README.md gives no way to get its tenants off.
