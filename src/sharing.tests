test "rounds are few, and reach little past any chain" {
  threads = each(1, 3, 4, 256)
  workload = Workload { seed: 1, chains: Int.max_value(), steps: 1, stops_early: true }
  var done = 0, rounds = 0
  while done < workload.chains {
    size = round_size(workload, done, threads)
    expect 1 <= size <= done / 8 + threads
    done += size
    rounds += 1
    expect done % threads == 0 or done == workload.chains
  }

  expect rounds < 400
}
