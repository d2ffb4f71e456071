// The language of scripts, which have one statement on each line.
import ./pacing { BatchSize, Pace }
import ./stores { Name, TenantName, max_tenant_name_size }

pub type Statement =
  | create(tenant: TenantName, store: Name)
  | begin(id: Text, tenant: TenantName)
  | in_transaction(id: Text, Operation)
  | on_tenant(tenant: TenantName, Control)
  | on_store(store: Name, StoreControl)
  | kill

pub type Operation = get(key: Text) | scan | write(key: Text, value: Text?) | commit | rollback

pub type Control = move(MoveRequest) | step | wait | pause | resume | cancel | clear | status

pub type StoreControl = list | evacuate(to: Name, Pace) | reopen

pub data MoveRequest { to: Name, pace: Pace = Pace {}, is_paused: Bool = false }

// The script is wrong. It mustn't go on, or it might commit only part of what its author meant.
pub data Mistake { message: Text }

// Returns none for a blank line or a comment.
pub fn parse(line: [u8]) -> Statement? {
  text = line.utf8() else fail Mistake { message: "the line isn't UTF-8" }
  if text.is_blank() or text.trim_start().starts_with("#") { return none }

  words = text.words().list()
  match words {
    ["create", tenant, store] => :create(parse_tenant(tenant), parse_name(store))
    ["begin", id, tenant] => :begin(id, parse_tenant(tenant))
    ["get", id, key] => :in_transaction(id, :get(key))
    ["scan", id] => :in_transaction(id, :scan)
    ["put", id, key, _, ..] => :in_transaction(id, :write(key, after_words(text, 3)))
    ["delete", id, key] => :in_transaction(id, :write(key, none))
    ["commit", id] => :in_transaction(id, :commit)
    ["rollback", id] => :in_transaction(id, :rollback)
    ["move", tenant, store, ..] => {
      :on_tenant(parse_tenant(tenant), :move(parse_move(store, options: words[3..])))
    }
    ["step", tenant] => :on_tenant(parse_tenant(tenant), :step)
    ["wait", tenant] => :on_tenant(parse_tenant(tenant), :wait)
    ["pause", tenant] => :on_tenant(parse_tenant(tenant), :pause)
    ["resume", tenant] => :on_tenant(parse_tenant(tenant), :resume)
    ["cancel", tenant] => :on_tenant(parse_tenant(tenant), :cancel)
    ["clear", tenant] => :on_tenant(parse_tenant(tenant), :clear)
    ["status", tenant] => :on_tenant(parse_tenant(tenant), :status)
    ["list", store] => :on_store(parse_name(store), :list)
    ["evacuate", store, to, ..] => :on_store(parse_name(store), parse_evacuation(to, words[3..]))
    ["reopen", store] => :on_store(parse_name(store), :reopen)
    ["kill"] => :kill
    else => fail Mistake { message: "this isn't a statement: {text.trim()}" }
  }
}

fn parse_name(word: Str) -> Name {
  Name.of(word) else fail Mistake { message: "a name may only have a-z, 0-9, _ and -: {word}" }
}

fn parse_tenant(word: Str) -> TenantName {
  TenantName.of(parse_name(word)) else fail Mistake {
    message: "a tenant's name may have at most {max_tenant_name_size} characters, "
      + "and this has {word.size}",
  }
}

fn parse_move(store: Str, options: [Str]) -> MoveRequest {
  var request = MoveRequest { to: parse_name(store) }
  for option in options {
    if option == "paused" {
      request.is_paused = true
    } else if not set_pace(edit request.pace, option) {
      fail Mistake { message: "expected batch=N (from 1), lag=N (from 0) or paused: {option}" }
    }
  }

  request
}

fn parse_evacuation(store: Str, options: [Str]) -> StoreControl {
  to = parse_name(store)
  var pace = Pace {}
  for option in options {
    if not set_pace(edit pace, option) {
      fail Mistake { message: "expected batch=N (from 1) or lag=N (from 0): {option}" }
    }
  }

  :evacuate(to, pace)
}

// Returns false if the option isn't a valid batch or lag.
fn set_pace(edit pace: Pace, option: Str) -> Bool {
  (name, digits) = option.cut('=')
  number = digits?.parse_digits(10) else return false
  match name {
    "batch" => pace.batch = BatchSize.of(number) else return false
    "lag" => pace.max_lag = Size.of(number) else return false
    else => return false
  }

  true
}

fn after_words(text: Str, count: Int) -> Text {
  var rest = text.trim()
  for word in text.words().list().first_items(count) { rest = rest.trim_prefix(word).trim_start() }
  rest
}
