test "after any changes, the next step is the one that a search of every flag finds" (
  initial: List<Bool>,
  changes: List<(u8, Bool)>,
) {
  var flags = copy initial, set = StepSet.of(initial)
  for (at, flag) in changes {
    if flags.is_empty() { break }
    step = Int(at) % flags.size
    flags[step] = flag
    set.set(step, flag)
  }

  for start in 0..=flags.size {
    expect set.first_from(start) == flags[start..].find(true).map(at => start + at)
  }
}

test "a lone step is found from anywhere before it, until it's removed" {
  size = each(1..=33)
  step = each(0..size)
  var set = StepSet.of(List.filled(size, false))
  set.set(step, true)
  for start in 0..size + 2 {
    expect set.first_from(start) == if start <= step { some(step) } else { none }
  }

  set.set(step, false)
  expect set.first_from(0) is none
}
