// How far a list of counts drifts from what's due. Both a lot's share and its evenness go by that.

// How far a run of counts, multiplied by `scale`, is above `due` for each count in it.
pub spec fn surplus(counts: [Int], scale: Int, due: Int, start: Int, end: Int) -> Int {
  (counts.slice(start, end) else []).sum() * scale - (end - start) * due
}

// The largest surplus or shortfall of any run. A run's is the difference between the running
// surplus at its two ends.
pub fn worst_run(counts: [Int], scale: Int, due: Int) -> Int {
  claim every end in 0..=counts.size {
    every start in 0..=end { surplus(counts, scale, due, start, end).abs() <= result }
  }

  claim any end in 0..=counts.size {
    any start in 0..=end { surplus(counts, scale, due, start, end).abs() == result }
  }

  var running = 0, lowest = 0, highest = 0
  spec var lowest_end = 0, highest_end = 0  // After how many counts each was reached.
  for at, count in counts {
    invariant running == surplus(counts, scale, due, 0, at)
    invariant every end in 0..=at { lowest <= surplus(counts, scale, due, 0, end) <= highest }
    invariant 0 <= lowest_end <= at and lowest == surplus(counts, scale, due, 0, lowest_end)
    invariant 0 <= highest_end <= at and highest == surplus(counts, scale, due, 0, highest_end)

    running += count * scale - due
    spec lowest_end = if running < lowest { at + 1 } else { lowest_end }
    spec highest_end = if running > highest { at + 1 } else { highest_end }
    lowest = min(lowest, running)
    highest = max(highest, running)
  }

  prove every end in 0..=counts.size {
    every start in 0..=end {
      surplus(counts, scale, due, start, end).abs() <= highest - lowest
    }
  } by {
    surplus_of_run(counts, scale, due, start, end)
  }

  spec first = min(lowest_end, highest_end)
  spec last = max(lowest_end, highest_end)
  proof surplus_of_run(counts, scale, due, first, last)
  prove surplus(counts, scale, due, first, last).abs() == highest - lowest

  highest - lowest
}

proof fn surplus_of_run(counts: [Int], scale: Int, due: Int, start: Int, end: Int) {
  require 0 <= start <= end <= counts.size
  claim surplus(counts, scale, due, start, end)
    == surplus(counts, scale, due, 0, end) - surplus(counts, scale, due, 0, start)

  prove counts[..end] == counts[..start] + counts[start..end]
}
