// Reports where a tenant is, and how far its move has got.
import ./pacing
import ./tenant { Tenant }

pub type Phase = settled | copying | catching_up | on_both_sides | clearable | unusable

pub fn phase(customer: Tenant) -> Phase {
  match customer.move {
    :idle | :canceled(_) => :settled
    :sending(destination) => if destination.role() is :copying(_) { :copying } else { :catching_up }
    :draining(_) => if customer.can_clear_source() { :clearable } else { :on_both_sides }
    :unusable(_) => :unusable
  }
}

pub fn describe(customer: Tenant) -> Text {
  home = "in {customer.owner.store()}"
  match customer.move {
    :idle | :canceled(_) => home
    :sending(destination) if destination.role() is :copying(_) => {
      copied = destination.records.key_count().with_noun("record", "records")
      "{home}, copying version {destination.latest()} to {destination.store()}, {copied} so far"
    }
    :sending(destination) => {
      lag = pacing.lag(customer.owner.records.commits_after(destination.latest()))
      "{home}, {destination.store()} is catching up, {lag.with_noun("write", "writes")} behind"
    }
    :draining(source) if customer.can_clear_source() => "{home}, {source.store()} can be cleared"
    :draining(source) => {
      running = source.running.size.with_noun("old transaction", "old transactions")
      "{home}, {running} still in {source.store()}"
    }
    :unusable(place) => "{home}, the copy in {place.store} is unusable and can be cleared"
  }
}
