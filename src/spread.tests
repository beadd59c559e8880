import ./helpers { keeping, with_limits }
import ./model { main_ratio, obeys_spec }
import ./samples { everyday_job }
import ./search

// The whole floor is checked afterward, so a slip here would only show as a floor left uneven.
test "reworking a floor breaks no rule, and puts no tile in a diagonal line" {
  var changed = 0
  for seed in 0..400 {
    everyday = everyday_job(seed, is_near_half: seed % 3 == 0)
    limit = main_ratio(everyday) * (1 + seed % 2)
    wanted = keeping(with_limits(everyday, limit, limit), seed % 5 / 3) else continue
    :found(before) = search.find_layout(wanted, 10_000) else continue
    after = propose_floor(wanted, before)
    expect obeys_spec(wanted, after)
    if after != before { changed += 1 }

    width = wanted.room.tiles_per_row
    for at, id in after {
      expect id == before[at] or lining_up(wanted, after, at / width, at % width, id) == 0
    }
  }

  expect changed > 50
}
