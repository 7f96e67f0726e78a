test "random faults are in different cores, and can be planted again by hand" (seed: u64) {
  count = each(0, 1, 5)
  faults = random_faults(seed, 5, count)
  expect faults.size == count
  expect Set.of(faults.map(fault => fault.core)).size == count
  for fault in faults {
    expect fault.core < 5
    expect 8 <= fault.trigger.bit_count() <= 14
    expect Fault.parse("{fault}") == fault
  }
}
