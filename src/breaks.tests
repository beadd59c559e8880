fn breaks_for(
  rows: Int,
  tiles_per_row: Int,
  max_run: Int,
  max_stack: Int,
  spacing: Spacing = :close,
) -> Breaks {
  var rng = random.new(0)
  Breaks(Room { rows, tiles_per_row, max_run, max_stack }, spacing, edit rng)
}

type Few = Int where 1 <= it <= 12

test "close or late breaks leave no run or stack over its limit" (
  rows: Few,
  width: Few,
  max_run: Few,
  max_stack: Few,
) {
  is_break = breaks_for(rows, width, max_run, max_stack, each(:close, :late)).is_break
  for row in 0..rows {
    across = is_break[row * width..(row + 1) * width]
    for start in 0..width - max_run { expect across[start..=start + max_run].has(true) }
  }

  for column in 0..width {
    down = List.filled_by(rows, row => is_break[row * width + column])
    for start in 0..rows - max_stack { expect down[start..=start + max_stack].has(true) }
  }
}

test "limits as large as the room need no breaks" {
  expect breaks_for(4, 5, 5, 4).places_left() == 20
}

test "the quotas reach the target, and never want the main lot at a break" {
  breaks = breaks_for(6, 6, 2, 2)
  target = each(0..=24)
  var rng = random.new(0)
  quotas = breaks.quotas(target, edit rng)
  expect quotas.filter_map(quota => quota).max() == target
  for place, quota in quotas { expect (quota is none) == breaks.is_break[place] }
}
