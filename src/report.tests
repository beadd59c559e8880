import ./helpers { job_of, layout_of, plan_for }
import ./job { Job }
import ./model { obeys_spec }
import ./samples { likely_job }

// Follows the printed text alone, as the setter and the helper would.
fn follow(job: Job, printed: Str) {
  lines = printed.lines()
  rows = lines.filter(line => line.starts_with("Row ") and not line.starts_with("Row map"))
  var orders = lines.filter(line => line.contains(". Lot ")).reversed()
  var piles = List.filled(job.lots.size, 0), opened = List.filled(job.lots.size, 0)
  var picture = "", pulled = 0

  expect rows.size == job.room.rows
  for r, row in rows {
    words = row.words().list()
    expect words.size == job.room.tiles_per_row + 2 and words[1] == "{r + 1}"
    for position, name in words[2..] {
      id = layout_of(name)[0]
      if piles[id] == 0 {
        pulled += 1
        opened[id] += 1
        piles[id] = job.lots[id].tiles_per_box
        expect (orders.pop() else "")
          == "{pulled}. Lot {name}, box {opened[id]}: open at row {r + 1}, tile {position + 1}"
      }

      piles[id] -= 1
      picture.add(name)
    }
  }

  for id, lot in job.lots {
    for box in opened[id] + 1..=lot.boxes {
      pulled += 1
      expect (orders.pop() else "")
        == "{pulled}. Lot {lot.name}, box {box}: spare, not needed for the floor"
    }
  }

  expect orders.is_empty()
  expect obeys_spec(job, layout_of(picture))
}

test "following the printed plan lays a good floor, and pulls each box once" {
  for seed in 0..300 {
    job = likely_job(seed)
    if job.lots.all(lot => 2 * lot.tiles() <= job.stock) { follow(job, whole_plan(plan_for(job))) }
  }
}

test "the map lines up names of different widths" {
  room = job.Room { rows: 2, tiles_per_row: 3, max_run: 1, max_stack: 1 }
  expect row_map(plan_for(Job(room, [job.parse_lot("4471:1x3"), job.parse_lot("色:1x3")])))
      .lines()[1..]
    == ["Tile   1     2     3", "Row 1  4471  色    4471", "Row 2  色    4471  色"]
}

test "boxes that the floor doesn't need are listed as spares" {
  expect pull_sequence(plan_for(job_of(1, 2, 1, [(2, 5), (1, 10)]))).lines()[1..] == [
    "1. Lot A, box 1: open at row 1, tile 1",
    "2. Lot B, box 1: open at row 1, tile 2",
    "3. Lot A, box 2: spare, not needed for the floor",
  ]
}

test "the map is lined up as a plain table would be" {
  names = each(["A", "B", "C"], ["4471", "色", "e\u{301}"], ["👍🏽", "Row", "a-long-name"])
  room = job.Room { rows: each(1, 9, 10), tiles_per_row: each(1, 9, 12), max_run: 2, max_stack: 1 }
  plan = plan_for(Job(room, names.map(name => job.parse_lot("{name}:4x10"))))

  var cells: List<List<Text>> = [
    List.filled_by(room.tiles_per_row + 1, at => if at == 0 { "Tile" } else { "{at}" }),
  ]
  for at, row in plan.layout.chunks(room.tiles_per_row) {
    label: List<Text> = ["Row {at + 1}"]
    cells.push(label + row.map(id => "{names[id]}"))
  }

  expect row_map(plan).lines()[1..] == unicode.format_table(cells, []).lines()
}
