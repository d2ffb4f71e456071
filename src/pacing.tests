fn decide(commit_sizes: [Int]) -> Decision {
  backlog = commit_sizes.map(size => {
    var writes = Writes()
    for key in 0..size { writes["{key}"] = none }
    writes
  })

  Pace { batch: 4, max_lag: 2 }.decide(backlog)
}

expect decide([]) == :switch
expect decide([1, 1]) == :switch
expect decide([1, 1, 1]) == :send(3)
expect decide([3]) == :send(1)
expect decide([2, 2, 1]) == :send(2)
expect decide([9, 1]) == :send(1)
