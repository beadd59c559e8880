import ./helpers { job_of }
import ./samples { small_jobs }

fn first_pattern(job: Job) -> Pattern {
  Pattern(job, count_ranges.floor_ranges(job) else panic("the job is possible"), 0)
}

fn colors(job: Job) -> Text {
  :checkerboard(board, _, _) = first_pattern(job).guide else panic("no lot may stack")
  places =
    List.filled_by(job.room.area(), at => if board.color_of(at) is :dark { "#" } else { "." })
  places.chunks(job.room.tiles_per_row).map(row => row.join("")).join("/")
}

test "the floor is a checkerboard, unless a lot needs more than that" {
  expect colors(job_of(3, 5, 2, [(1, 8), (1, 7)])) == "#.#.#/.#.#./#.#.#"
  expect colors(job_of(3, 8, 2, [(1, 14), (1, 10)])) == "##.##.##/..#..#../##.##.##"
}

test "spare tiles are left over in proportion, as far as the rules allow" {
  expect first_pattern(job_of(10, 10, 2, [(5, 12), (3, 12), (2, 12)])).pace.targets == [50, 30, 20]
  expect first_pattern(job_of(10, 10, 2, [(7, 10), (3, 10), (2, 10)])).pace.targets == [50, 30, 20]
}

test "every attempt's targets cover the floor, and are in range" {
  attempt = each(0..4)
  for job in small_jobs() {
    ranges = count_ranges.floor_ranges(job) else continue
    targets = Pattern(job, ranges, attempt).pace.targets
    expect targets.sum() == job.room.area()
    for id, range in ranges { expect range.least <= targets[id] <= range.most }
  }
}

test "a lot's own color and how far it's behind decide how much it's wanted" {
  pattern = first_pattern(job_of(10, 10, 2, [(4, 10), (3, 10), (3, 10)]))
  (dark_place, light_place) = (51, 50)
  expect pattern.preference(dark_place, 0, laid: 18) > pattern.preference(dark_place, 2, laid: 15)
  expect pattern.preference(dark_place, 0, laid: 20) < pattern.preference(dark_place, 2, laid: 13)
  expect pattern.preference(light_place, 0, laid: 18) < pattern.preference(light_place, 2, laid: 15)
}
