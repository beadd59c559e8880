import random
import ./helpers { job_of, layout_of }
import ./model { obeys_spec }
import ./samples { likely_job }
import ./search

test "the floor has to be covered, from the lots at hand" {
  job = job_of(2, 2, 2, [(1, 2), (1, 2), (1, 1)])
  expect check(job, layout_of("AB/BA"))
  expect not check(job, layout_of(each("", "AB/B", "AB/BA/C", "AB/BD", "AC/CB")))
}

test "the tiles that are kept can't be laid, and nor can any of a lot that has no more" {
  job = job_of(1, 4, 4, [(1, 5), (1, 4), (1, 2), (1, 1)], keep: 2)
  expect check(job, layout_of(each("AAAB", "AABB")))
  expect not check(job, layout_of(each("AAAA", "ABBB", "AABC", "AABD")))
}

test "kept tiles count toward a lot's share, and toward its being the main lot" {
  expect not check(job_of(1, 4, 4, [(1, 6), (3, 1)], keep: 2), layout_of("AAAA"))
  expect check(job_of(2, 1, 1, [(1, 9), (1, 4), (1, 4)], max_stack: 2, keep: 3), layout_of("A/A"))
  expect not check(
    job_of(2, 1, 1, [(1, 8), (1, 4), (1, 4)], max_stack: 2, keep: 3),
    layout_of("A/A"),
  )
}

test "a run may reach the limit, and ends with its row" {
  lots = [(1, 8), (1, 8)]
  expect check(job_of(2, 4, 2, lots), layout_of("AABB/BBAA"))
  expect not check(job_of(2, 4, 1, lots), layout_of("AABB/BBAA"))
  expect not check(job_of(1, 4, 2, lots), layout_of(each("AAAB", "ABBB")))
}

test "a lot never lies under itself" {
  job = job_of(2, 3, 3, [(1, 6), (1, 6), (1, 6)])
  expect check(job, layout_of("ABC/BCA"))
  expect not check(job, layout_of(each("ABC/ACB", "ABC/CBA", "ABC/BAC")))
}

test "the main lot may stack up to the limit, and no other lot may stack" {
  job = job_of(4, 2, 2, [(1, 9), (1, 4), (1, 4)], max_stack: 2)
  expect check(job, layout_of("AB/AA/BA/AC"))
  expect not check(job, layout_of(each("AB/AA/AC/BA", "BA/AB/AC/AA", "AB/AB/CA/AA")))
}

test "a lot with exactly half of the tiles may not stack" {
  expect check(job_of(2, 1, 1, [(1, 5), (1, 4)], max_stack: 2), layout_of("A/A"))
  expect not check(job_of(2, 1, 1, [(1, 4), (1, 4)], max_stack: 2), layout_of("A/A"))
}

test "a lot may be exactly one box from its share, and no further" {
  lots = [(2, 1), (1, 2), (1, 2), (1, 2)]  // A's share of 4 tiles is 1, and its box is 1.
  expect check(job_of(1, 4, 2, lots), layout_of(each("AABC", "BBCD")))
  expect not check(job_of(1, 5, 2, lots), layout_of("BBCCD"))
}

test "the shares hold for runs in the middle of the floor too" {
  // From the first row, A is never more than a box out. But the middle rows have none of it.
  job = job_of(4, 3, 2, [(4, 1), (1, 4), (1, 4)])
  expect not check(job, layout_of("AAB/BBC/CCB/AAC"))
  expect check(job, layout_of("AAB/BBC/CAB/ACC"))
}

test "the check agrees with the model on every layout of a small floor" {
  (rows, width) = each((1, 6), (2, 3), (3, 2), (6, 1))
  lots = each([(2, 1), (2, 1), (2, 1)], [(4, 1), (1, 3), (1, 2)], [(1, 2), (2, 3), (1, 2)])
  job = job_of(rows, width, each(1, 2), lots, max_stack: each(1, 2, 3))
  for number in 0..729 {
    layout = List.filled_by(6, at => LotId(number / 3.pow(at) % 3))
    expect check(job, layout) == obeys_spec(job, layout)
  }
}

test "the check agrees with the model on full-sized floors with two tiles swapped" {
  var rng = random.new(0), passed = 0, refused = 0
  for seed in 0..100 {
    job = likely_job(seed)
    :found(good) = search.find_layout(job, search.usual_steps(job)) else continue
    for _ in 0..10 {
      var layout = copy good
      layout.swap(rng.below(layout.size), rng.below(layout.size))
      is_good = obeys_spec(job, layout)
      expect check(job, layout) == is_good
      if is_good { passed += 1 } else { refused += 1 }
    }
  }

  expect passed > 100 and refused > 100
}
