import random
import ./helpers { job_of, layout_of }
import ./model { is_even_lot }

// Whether lot B is even in a floor such as "AB/BA".
fn is_b_even(picture: Str) -> Bool {
  rows = picture.split('/').list()
  room = Room { rows: rows.size, tiles_per_row: rows[0].size, max_run: 1, max_stack: 1 }
  check(room, layout_of(picture), 1)
}

test "a band across the room or down it is uneven" {
  expect not is_b_even("AAAAAA/BBBBBB/AAAAAA")
  expect not is_b_even("ABA/ABA/ABA/ABA/ABA/ABA")
  expect is_b_even("BAABAA/ABAABA/AABAAB")
}

test "a lot may be off by exactly a tenth of its tiles, plus three" {
  // An even part of ten tiles is 5 for half of the rows, and they may be off by 4.
  expect is_b_even("BBBBBBBBBA/AAAAAAAAAB")
  expect not is_b_even("BBBBBBBBBB/AAAAAAAAAA")
}

test "a gap is as uneven as a band" { expect not is_b_even("BBBBBBBBBB/AAAAAAAAAA/BBBBBBBBBB") }

test "a lot that isn't laid is even, and so is one that fills the floor" {
  expect is_b_even("AAA/AAA") and is_b_even("BBB/BBB") and is_b_even("B")
}

test "the check agrees with measuring every run of rows and of columns" {
  var rng = random.new(0), uneven = 0
  for _ in 0..3000 {
    job = job_of(rng.between(1, 12), rng.between(1, 12), 1, [(144, 1)])
    (top, bottom) = (rng.float(), rng.float())
    (rows, width) = (job.room.rows, job.room.tiles_per_row)
    (last_row, last_column) = (rng.below(rows), rng.below(width))
    var layout = List<LotId>()
    for at in 0..rows * width {
      is_in_corner = at / width <= last_row and at % width <= last_column
      layout.push(if rng.chance(if is_in_corner { top } else { bottom }) { 1 } else { 0 })
    }

    expect check(job.room, layout, 1) == is_even_lot(job, layout, 1)
    if not check(job.room, layout, 1) { uneven += 1 }
  }

  expect 100 < uneven < 2900
}
