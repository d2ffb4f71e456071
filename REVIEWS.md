# Reviews

## 2027-01-08, at fc4524d
Two small bugs, both wrong reports. Neither loses data, and none was found in canceling after the switch.

### Tried, with the built program
- 600 drawn data folders of six runs each, against a separate model of the transactions, with moves, cancels, evacuations, kills, compactions and more than 32 tenants.
- A kill or a failing disk at the opens, writes, syncs and removals of a cancel after the switch, and of an evacuation that leaves an unusable copy.
- Both copies' logs cut or changed at every byte, a compacted log cut short, and stores removed or replaced during a run.
- Links, nested data folders, two runs at once, odd spaces, the longest store name, the largest batch and lag, and a cancel that brings back 2.3 GB.

### Bugs
In these scripts, `;` separates lines, and each `run` is a new run on the folder `data`.

**1. A move to a plain file's name leaves an unusable copy that doesn't exist.**
```text
run: create a east
echo x > data/notes
run: move a notes; move a west
```
The first move should fail and the second start. NOTES.md says "If a move's store can't be made at all, the move fails and leaves nothing to cancel." Instead:
```text
a: store notes failed, "data/notes": it isn't a folder
a: in east, the copy in notes is unusable and can be cleared
a: refused, its last move has to be cleared or canceled first
```
In the same way, `evacuate east notes; evacuate east west` stops at `a` and moves no tenant. A `cancel` or a new run gets past it.

**2. `evacuate` is refused for a tenant that's "moving in", though it's moving between two other stores.** This takes a store that was given up, and came back with a damaged copy.
```text
run: create a east; move a west
mv data/east away
run: move a north paused
mv away data/east; echo junk > data/east/a.handover/log.0
run: evacuate east west
```
It prints `store east: refused, a is moving in`, and east stays open. But `a` is moving from west to north, and east only has an unusable copy. README.md gives no refusal for that. East should close, its other tenants should leave, and the copy should be reported as left.

### For the owner to decide
Each was seen. The first four follow from rules that are written down.
- **One passing disk error turns `cancel` into `clear`.** After `create a east; move a west`, a later run's `cancel a` met one failed sync as it opened east's log. It removed east's intact copy, printed `a: in west` and exited with 0. No commit is lost, but the tenant stays in the wrong store and only standard error says why. Should that exit with 1, or keep a source that can still be read?
- **An owner's log that's cut short loses reported commits, with exit code 0.** With a commit made since the switch, and west's log cut just before it, the tenant opened one version back. If the cut falls between entries, standard error says nothing. The retired source is readable, but never had that commit. README.md's list of unnoticed losses leaves this case out.
- **Giving up the wrong destination strands the tenant.** After `create a east; move a west` and removing data/west, every statement on `a` exits with 3, `cancel` too. East's copy is whole, but README.md gives no way to use it.
- **A mount point that vanishes for one run is forgotten.** A closed store then comes back open. Its tenant can be created again elsewhere, and then can't be opened once the store is back.
- **`cancel` can go back to a source from an earlier move.** Move `a` from east to west, give east up, move `a` to north and clear west. If east then comes back, `cancel a` hands the tenant to east, with every record, though its last move was cleared.
- **A cancel's memory grows with what was committed since the switch.** Bringing back 300 MB took 1.7 GB, and 2.3 GB took 13 GB and 36 seconds. The next run took 8.6 GB to open that tenant.
