// Brings a move's destination up to date, a step at a time. The destination's own records say how
// far it has got, so there's no separate progress to save.
import ./records { Records }
import ./replica { Replica }

// Returns true if the destination now has every commit. The caller then has to switch before the
// source makes another.
pub fn advance(source: Records, edit destination: Replica) -> Bool {
  match destination.role() {
    :copying(plan) => {
      last_key = destination.records.last_key()
      page = source.page(destination.latest(), after: last_key, limit: plan.pace.batch)
      destination.load(page)
      if page.size < plan.pace.batch { destination.set_role(:catching_up(plan)) }
      false
    }
    :catching_up(plan) => {
      backlog = source.commits_after(destination.latest())
      decision = plan.pace.decide(backlog)

      // Even an empty backlog is written, so that the source never gives way to a store that has
      // stopped working.
      destination.append(if decision is :send(count) { backlog[..count] } else { backlog })
      decision is :switch
    }
    else => panic("a destination is copying or catching up")
  }
}
