// What a store's copy of a tenant is for.
import ./pacing { Pace }
import ./stores { Name }

// The destination saves this with its copy. So the source writes nothing before the switch, and
// removing that copy cancels the move.
pub data Plan { from: Name, pace: Pace }

pub type Role =
  | blank              // Its folder was made, but nothing has been saved there.
  | copying(Plan)      // It's receiving the snapshot.
  | catching_up(Plan)  // It has the whole snapshot, and is receiving later commits.
  | owner              // It accepts new transactions.
  | retired(to: Name)  // It has handed the tenant over, and only finishes old transactions.
