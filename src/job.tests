const room = Room { rows: 4, tiles_per_row: 5, max_run: 2, max_stack: 1 }

fn job_with(lots: [Str], keep: Keep = 0) -> Job { Job(room, lots.map(lot => parse_lot(lot)), keep) }

test "a lot is a name, its boxes and the tiles in each" {
  expect parse_lot("A:4x10") == Lot { name: "A", boxes: 4, tiles_per_box: 10 }
  expect parse_lot("27:x-é:1x1") == Lot { name: "27:x-é", boxes: 1, tiles_per_box: 1 }
  name = each("12x24", "12x24:A", "A:4x", "A:x4", "A,B")
  expect parse_lot("{name}:4x10").name == name
}

test "a lot in another form is refused" {
  expect parse_lot(each("", "A", "4x10", "A:4", "A:4:10")) fails :malformed_lot(_)
}

test "a count that isn't a whole number in range is refused" {
  count = each("", "0", "-1", "+1", "1.5", " 1", "1000000001", "99999999999999999999999")
  expect parse_lot(each("A:{count}x10", "A:4x{count}")) fails :bad_count(_)
}

test "a name that would garble the map or the message is refused" {
  name = each("", "a b", "a\nb", "\u{1b}[2J", "a\u{a0}b", "a\u{200b}", "\u{202e}ab")
  expect parse_lot("{name}:4x10") fails :bad_name(_)
}

test "two lots can't share a name, even in different cases" {
  expect job_with(["A:1x10", "B:1x10", each("A:2x5", "a:2x5")]) fails :repeated_name(_)
}

test "the boxes have to cover the room" {
  expect job_with(["A:1x10", "B:2x5"]).stock == 20
  expect job_with(["A:1x10", "B:3x3"]) fails :too_few_tiles(20, 19)
  expect job_with([]) fails :too_few_tiles(20, 0)
}

test "the tiles that aren't kept have to cover the room" {
  expect job_with(["A:1x12", "B:2x6"], keep: 2).stock == 24
  expect job_with(["A:1x12", "B:2x6"], keep: 3) fails :too_few_left(20, 18, 3)
  expect job_with(["A:1x12", "B:2x6"], keep: max_tiles) fails :too_few_left(20, 0, _)
  expect job_with(["A:1x10", "B:3x3"], keep: 2) fails :too_few_tiles(20, 19)
}

test "a lot that's kept whole takes nothing from the others" {
  expect job_with(["A:1x25", "B:1x1"], keep: 5).keep == 5
  expect job_with(["A:1x25", "B:1x1"], keep: 6) fails :too_few_left(20, 19, 6)
}

test "huge numbers are refused, and don't overflow" {
  expect job_with(["A:1x999999999", "B:1x1"]).stock == max_tiles
  expect job_with(["A:1x999999999", "B:1x2"]) fails :too_many_tiles
  expect job_with(["A:1000000000x1000000000"]) fails :too_many_tiles

  huge = Room { rows: max_tiles, tiles_per_row: max_tiles, max_run: 1, max_stack: 1 }
  expect Job(huge, [parse_lot("A:1x1")]) fails :too_few_tiles(_, 1)
}

test "lots that are joined by a comma aren't read as one" {
  expect parse_lot("A:3x4,B:3x4") fails :several_lots(_)
}

test "two lots in one argument are refused, whatever joins them" (
  first: Lot,
  joint: Text,
  second: Lot,
) {
  written = [first, second].map(lot => "{lot.name}:{lot.boxes}x{lot.tiles_per_box}")
  expect parse_lot(written.join(joint)) fails _
}

test "a name that prints as a blank is refused" {
  expect parse_lot("\u{2800}:4x10") fails :bad_name(_)
}

// No Unicode property marks them all. These are the characters that Unicode names as a blank, a
// filler or a null, and draws as nothing.
test "no blank character is allowed anywhere in a name" {
  blank = each(
    '\u{115f}',
    '\u{1160}',
    '\u{2800}',
    '\u{3164}',
    '\u{ffa0}',
    '\u{13441}',
    '\u{13442}',
    '\u{16fe4}',
    '\u{1d159}',
  )

  expect parse_lot("{each("", "A")}{blank}{each("", "B")}:4x10") fails :bad_name(_)
}
