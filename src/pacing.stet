// Decides how much a move sends in one step, and when the lag is small enough to switch.
import ./records { Writes }

pub type BatchSize = Int where it >= 1

// Both count writes and not commits, since one commit can be any size.
pub data Pace {
  batch: BatchSize = 1000,  // what one step sends
  max_lag: Size = 100,  // what may be left to send during the switch, while new transactions wait
}

pub type Decision = send(commits: Size) | switch

// The backlog is the commits that the destination lacks.
pub fn lag(backlog: [Writes]) -> Int { backlog.sum(writes => writes.size) }

pub fn Pace.decide(self, backlog: [Writes]) -> Decision {
  // The move switches exactly when the lag is within its limit.
  claim (result is :switch) == (backlog.sum(writes => writes.size) <= @max_lag)

  // Otherwise it makes progress, and only goes over its batch size for a single large commit.
  claim if result is :send(count) {
    1 <= count <= backlog.size
      and (count == 1 or backlog[..count].sum(writes => writes.size) <= @batch)
  }

  if count_within(backlog, @max_lag) == backlog.size { return :switch }
  :send(max(count_within(backlog, @batch), 1))
}

// Returns how many of the first commits fit in this many writes, without reading a long backlog.
fn count_within(backlog: [Writes], limit: Int) -> Size {
  var room = limit
  for index, writes in backlog {
    if writes.size > room { return index }
    room -= writes.size
  }

  backlog.size
}
