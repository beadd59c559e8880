// What --keep does to a plan. How it changes a refusal is in refusal.tests.
import server/scenarios { run_command }
import ./main { expect_plan, failure, lots, room, single_column, with_tool }

with scenarios

test "kept tiles may be in a lot's open box, or in a spare one" {
  expect_plan(
    "--rows 1 --tiles-per-row 3 --max-run 1 --keep 2 A:1x3 B:2x2",
    ["Tile   1  2  3", "Row 1  B  A  B"],
    [
      "1. Lot B, box 1: open at row 1, tile 1",
      "2. Lot A, box 1: open at row 1, tile 2",
      "3. Lot B, box 2: spare, not needed for the floor",
    ],
  )
}

test "a floor may take every tile that isn't kept" {
  expect_plan(
    "--rows 3 --tiles-per-row 3 --max-run 1 --keep 2 A:2x3 B:1x7",
    ["Tile   1  2  3", "Row 1  B  A  B", "Row 2  A  B  A", "Row 3  B  A  B"],
    [
      "1. Lot B, box 1: open at row 1, tile 1",
      "2. Lot A, box 1: open at row 1, tile 2",
      "3. Lot A, box 2: open at row 3, tile 2",
    ],
  )
}

test "a lot with just as many tiles as are kept isn't laid" {
  expect_plan(
    "--rows 1 --tiles-per-row 3 --max-run 1 --keep 2 A:1x3 B:1x4 C:1x2",
    ["Tile   1  2  3", "Row 1  B  A  B"],
    [
      "1. Lot B, box 1: open at row 1, tile 1",
      "2. Lot A, box 1: open at row 1, tile 2",
      "3. Lot C, box 1: spare, not needed for the floor",
    ],
  )
}

test "a lot with fewer tiles than are kept isn't laid" {
  expect_plan(
    "--rows 2 --tiles-per-row 2 --max-run 2 --max-stack 2 --keep 3 A:2x4 B:1x2",
    ["Tile   1  2", "Row 1  A  A", "Row 2  A  A"],
    [
      "1. Lot A, box 1: open at row 1, tile 1",
      "2. Lot A, box 2: spare, not needed for the floor",
      "3. Lot B, box 1: spare, not needed for the floor",
    ],
  )
}

test "keeping 0 changes nothing" {
  expect_plan(
    "--rows 8 --tiles-per-row 1 --max-run 1 --max-stack 2 --keep 0 A:2x3 B:1x2",
    single_column("AABAABAA"),
    [
      "1. Lot A, box 1: open at row 1, tile 1",
      "2. Lot B, box 1: open at row 3, tile 1",
      "3. Lot A, box 2: open at row 5, tile 1",
    ],
  )
}

test "a lot that would be nearly used up is left with the tiles that are kept" {
  (option, laid) = each(("", 9), ("--keep 4", 6))
  with_tool(() => {
    planned = run_command("--rows 12 --tiles-per-row 14 --max-run 2 {option} A:9x10 B:9x10 C:1x10")
    expect planned.exit_code == 0
    expect planned.stdout.count("  C") == laid
  })
}

test "if the tiles that aren't kept don't cover the room, it exits with 2" {
  with_tool(() => {
    expect run_command("--rows 12 --tiles-per-row 14 --max-run 2 --keep 8 A:9x10 B:9x10 C:1x10")
      == failure(2, "the room needs 168 tiles, but only 166 are left after keeping 8 of each lot")
    expect run_command("{room} --keep 11 {lots}")
      == failure(2, "the room needs 24 tiles, but only 1 is left after keeping 11 of each lot")
    expect run_command("{room} --keep 2 A:2x6 B:1x6")
      == failure(2, "the room needs 24 tiles, but the boxes hold only 18")
    expect Exec.calls.is_empty()
  })
}

test "the tiles to keep are from 0 to a billion" {
  with_tool(() => {
    expect run_command("{room} --keep 1000000000 {lots}").stderr.contains("only 0 are left")
    refused = run_command(
      "--rows 1 --tiles-per-row 3 --max-run 1 --keep {each(-1, 1_000_000_001)} A:1x3 B:2x2"
    )
    expect refused.exit_code == 2 and refused.stdout == "" and refused.stderr.contains("--keep")
  })
}

test "the help explains keeping tiles back" {
  with_tool(() => {
    help = run_command("--help").stdout
    expect help.contains("--keep N") and help.contains("repairs")
  })
}
