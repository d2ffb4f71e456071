// The language of scripts, which have one statement on each line.
import ./stores { Name }

pub type Statement =
  | create(tenant: Name, store: Name)
  | begin(id: Text, tenant: Name)
  | in_transaction(id: Text, Operation)
  | kill

pub type Operation = get(key: Text) | scan | write(key: Text, value: Text?) | commit | rollback

// The script is wrong. It mustn't go on, or it might commit only part of what its author meant.
pub data Mistake { message: Text }

// Returns none for a blank line or a comment.
pub fn parse(line: [u8]) -> Statement? {
  text = line.utf8() else fail Mistake { message: "the line isn't UTF-8" }
  if text.is_blank() or text.trim_start().starts_with("#") { return none }

  match text.words().list() {
    ["create", tenant, store] => :create(parse_name(tenant), parse_name(store))
    ["begin", id, tenant] => :begin(id, parse_name(tenant))
    ["get", id, key] => :in_transaction(id, :get(key))
    ["scan", id] => :in_transaction(id, :scan)
    ["put", id, key, _, ..] => :in_transaction(id, :write(key, after_words(text, 3)))
    ["delete", id, key] => :in_transaction(id, :write(key, none))
    ["commit", id] => :in_transaction(id, :commit)
    ["rollback", id] => :in_transaction(id, :rollback)
    ["kill"] => :kill
    else => fail Mistake { message: "this isn't a statement: {text.trim()}" }
  }
}

fn parse_name(word: Str) -> Name {
  Name.of(word) else fail Mistake { message: "a name may only have a-z, 0-9, _ and -: {word}" }
}

fn after_words(text: Str, count: Int) -> Text {
  var rest = text.trim()
  for word in text.words().list().first_items(count) { rest = rest.trim_prefix(word).trim_start() }
  rest
}
