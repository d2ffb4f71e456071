expect parse("") is none
expect parse("  # put t a 1") is none
expect parse("begin t1 acme") == :begin("t1", "acme")
expect parse("delete t1 a/b") == :in_transaction("t1", :write("a/b", none))

test "a value is the rest of its line" {
  expect parse(" put\tput  put  héllo  # there ")
    == :in_transaction("put", :write("put", "héllo  # there"))
}

test "a line that's incomplete, or has too much, is a mistake" {
  expect parse(each("put t1 theme", "commit", "commit t1 t2", "frobnicate")) fails Mistake { .. }
}

test "a name can't lead out of the data folder, or differ from another only by case" {
  expect parse("create acme {each("..", "a/b", ".trash", "East")}") fails Mistake { .. }
}

test "in any statement, a tenant's name is a mistake exactly when it's too long" {
  orders = ["step", "wait", "pause", "resume", "cancel", "clear", "status"].map(word => "{word} #")
  form = each(orders + ["create # east", "begin t #", "move # west"])
  size = each(1, 246, 247, 256, 5000)
  mistake = parse(form.replace("#", "x".repeat(size))).map(_ => "") catch Mistake(e) { e.message }
  expect mistake
    == if size <= 246 {
      ""
    } else {
      "a tenant's name may have at most 246 characters, and this has {size}"
    }
}

test "no line makes the parser panic" (line: List<u8>) {
  _ = parse(concat([each("", "put t k ").bytes, line])) catch Mistake { .. } { none }
}

test "a move's options" {
  request = MoveRequest { to: "west", pace: Pace { batch: 2, max_lag: 0 }, is_paused: true }
  expect parse("move acme west lag=0 paused batch=2") == :on_tenant("acme", :move(request))

  option = each("batch=0", "lag=-1", "lag", "paused=1", "batch=99999999999999999999")
  expect parse("move acme west {option}") fails Mistake { .. }
}

test "an evacuation's options" {
  expect parse("evacuate east west lag=0 batch=2")
    == :on_store("east", :evacuate("west", Pace { batch: 2, max_lag: 0 }))
  expect parse("evacuate east {each("", "West", "west paused", "west batch=0")}") fails Mistake {
    ..,
  }
}
