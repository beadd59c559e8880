// These tests run the real main on a simulated machine.
import exec { Script }
import unix
import server/scenarios { CommandResult, run_command, start_command }

with scenarios

const room = "--rows 4 --tiles-per-row 6 --max-run 2"

const lots = "A:3x4 B:2x5 C:2x3"

const row_map = """
  Row map (lay from row 1, each row from tile 1)
  Tile   1  2  3  4  5  6
  Row 1  A  B  A  C  A  B
  Row 2  B  A  B  A  C  A
  Row 3  A  C  C  B  A  B
  Row 4  B  A  B  A  B  C

  """

const sequence = """
  Box pull sequence (use up a lot's open box before its next one)
  1. Lot A, box 1: open at row 1, tile 1
  2. Lot B, box 1: open at row 1, tile 2
  3. Lot C, box 1: open at row 1, tile 4
  4. Lot A, box 2: open at row 2, tile 4
  5. Lot C, box 2: open at row 3, tile 3
  6. Lot B, box 2: open at row 3, tile 6
  7. Lot A, box 3: open at row 4, tile 2

  """

// Runs a scene on a desktop whose clipboard program exits with this code.
fn with_tool(scene: fn(), clipboard_exit_code: Int = 0) {
  scenarios.run(main, autostart: false, settings: ["DISPLAY=:0"], () => {
    Exec.only_scripts = true
    Exec.register("xclip", Script { code: clipboard_exit_code, steps: [:read_to_end] })
    scene()
  })
}

fn failure(exit_code: Int, message: Str) -> CommandResult {
  CommandResult { exit_code, stderr: "dyelot: {message}\n" }
}

const printed = "{row_map}\n{sequence}"

const not_copied = CommandResult {
  exit_code: 4,
  stdout: printed,
  stderr: "dyelot: the pull sequence wasn't copied. Copy it by hand from the plan above.\n",
}

test "it prints the plan, and copies its pull sequence" {
  with_tool(() => {
    expect run_command("{room} {lots}")
      == CommandResult { stdout: printed, stderr: "The box pull sequence is on the clipboard.\n" }
    expect Exec.calls.size == 1 and Exec.stdin_of(0) == sequence
  })
}

test "if the copy fails, the plan is still printed, and it exits with 4" {
  with_tool(() => { expect run_command("{room} {lots}") == not_copied }, clipboard_exit_code: 1)
}

test "with no desktop, the plan is still printed, and it exits with 4" {
  scenarios.run(main, autostart: false, () => { expect run_command("{room} {lots}") == not_copied })
}

test "a plan that can't be printed isn't copied" {
  with_tool(() => {
    process = start_command("{room} {lots}")
    process.close_output()
    expect process.wait_for_exit(1m) == 3
    expect Exec.calls.is_empty()
  })
}

test "on a Mac, it copies by the program that package.stet allows" {
  with_tool(() => {
    for _ in 0..2 { Process.system.answer_next(:macos) }  // `user.any_copy` asks twice.
    Exec.register("/usr/bin/pbcopy", Script { steps: [:read_to_end] })
    expect run_command("{room} {lots}").exit_code == 0
    expect Exec.calls == [["/usr/bin/pbcopy"]] and Exec.stdin_of(0) == sequence
  })
}

test "a mistake in the job is explained, and exits with 2" {
  with_tool(() => {
    expect run_command("{room} A:2x6 B")
      == failure(2, "\"B\" isn't a lot: write NAME:BOXESxTILES, as in A:4x10")
    expect run_command("{room} A:2x6,B:2x6")
      == failure(2, "\"A:2x6,B:2x6\" looks like several lots: separate them, as in A:4x10 B:3x10")
    expect run_command("{room} A:2x6 B:0x6")
      == failure(2, "\"B:0x6\": boxes and tiles per box are whole numbers from 1 to 1,000,000,000")
    expect run_command("{room} A:2x6 :2x6")
      == failure(2, "\":2x6\": a lot needs a name, with no spaces or invisible characters")
    expect run_command("{room} A:2x6 B:1000000x1000")
      == failure(2, "the boxes hold more than 1,000,000,000 tiles")
    expect run_command("{room} A:2x6 A:2x6") == failure(2, "lot A is given twice")
    expect run_command("{room} Oak:1x4 OAK:1x4") == failure(2, "lot OAK is given twice")
    expect run_command("{room} A:2x6 B:1x6")
      == failure(2, "the room needs 24 tiles, but the boxes hold only 18")
    expect run_command(room).exit_code == 2
    expect run_command("--rows 0 --tiles-per-row 6 --max-run 2 A:2x6 B:2x6").exit_code == 2
    expect run_command("--rows 4 --tiles-per-row 6 A:2x6 B:2x6").exit_code == 2
    expect Exec.calls.is_empty()
  })
}

test "the help says how to give a lot" {
  with_tool(() => {
    expect run_command("--help").stdout.contains("NAME:BOXESxTILES")
  })
}

test "the help explains the main lot and its limit" {
  with_tool(() => {
    help = run_command("--help").stdout
    expect help.contains("--max-stack N") and help.contains("over half")
  })
}

test "the limit on stacks is from 1 to a billion" {
  with_tool(() => {
    expect run_command("{room} --max-stack 1000000000 {lots}").stdout == printed
    refused = run_command(
      "--rows 2 --tiles-per-row 3 --max-run 3 --max-stack {each(0, 1_000_000_001)} A:2x4"
    )
    expect refused.exit_code == 2 and refused.stdout == "" and refused.stderr.contains("max-stack")
  })
}

// With no clipboard, a command prints these lines under the plan's two headings.
fn expect_plan(command: Str, map: [Text], pulls: [Text]) {
  stdout = "Row map (lay from row 1, each row from tile 1)\n{map.join("\n")}\n\n"
    + "Box pull sequence (use up a lot's open box before its next one)\n{pulls.join("\n")}\n"
  scenarios.run(main, autostart: false, () => {
    expect run_command(command) == CommandResult { ..not_copied, stdout }
  })
}

test "one lot may fill the whole floor, if the limits allow" {
  expect_plan(
    "--rows 2 --tiles-per-row 3 --max-run 3 --max-stack 2 A:2x4",
    ["Tile   1  2  3", "Row 1  A  A  A", "Row 2  A  A  A"],
    ["1. Lot A, box 1: open at row 1, tile 1", "2. Lot A, box 2: open at row 2, tile 2"],
  )
}

fn single_column(names: Str) -> List<Text> {
  ["Tile   1"] + List.filled_by(names.size, at => "Row {at + 1}  {names[at..=at]}")
}

test "a top-up breaks the main lot's stacks" {
  expect_plan(
    "--rows 8 --tiles-per-row 1 --max-run 1 --max-stack 2 A:2x3 B:1x2",
    single_column("AABAABAA"),
    [
      "1. Lot A, box 1: open at row 1, tile 1",
      "2. Lot B, box 1: open at row 3, tile 1",
      "3. Lot A, box 2: open at row 5, tile 1",
    ],
  )
}

test "a main lot's spare box comes last" {
  expect_plan(
    "--rows 7 --tiles-per-row 1 --max-run 1 --max-stack 3 A:3x3 B:1x1",
    single_column("AAABAAA"),
    [
      "1. Lot A, box 1: open at row 1, tile 1",
      "2. Lot B, box 1: open at row 4, tile 1",
      "3. Lot A, box 2: open at row 5, tile 1",
      "4. Lot A, box 3: spare, not needed for the floor",
    ],
  )
}

fn warning(name: Str) -> Text { "dyelot: lot {name} is uneven, and may show as a band\n" }

test "a top-up that the limits force into one row is warned of" {
  scenarios.run(main, autostart: false, () => {
    planned = run_command("--rows 23 --tiles-per-row 13 --max-run 13 --max-stack 11 A:24x13 B:1x13")
    expect planned.exit_code == 4 and planned.stderr == warning("B") + not_copied.stderr
    expect planned.stdout.contains("\nRow 12  B  B  B  B  B  B  B  B  B  B   B   B   B\n")
    expect planned.stdout.ends_with("\n25. Lot A, box 24: spare, not needed for the floor\n")
  })
}

test "a warning changes neither the exit code nor what's copied" {
  map = """
    Row map (lay from row 1, each row from tile 1)
    Tile   1  2  3  4  5  6
    Row 1  A  A  A  A  A  A
    Row 2  B  B  B  B  B  B
    Row 3  A  A  A  A  A  A

    """
  pulls = """
    Box pull sequence (use up a lot's open box before its next one)
    1. Lot A, box 1: open at row 1, tile 1
    2. Lot B, box 1: open at row 2, tile 1
    3. Lot A, box 2: open at row 3, tile 1

    """

  with_tool(() => {
    stderr = warning("B") + "The box pull sequence is on the clipboard.\n"
    expect run_command("--rows 3 --tiles-per-row 6 --max-run 6 A:2x6 B:1x6")
      == CommandResult { stdout: "{map}\n{pulls}", stderr }
    expect Exec.stdin_of(0) == pulls
  })
}

test "each uneven lot is warned of, in the order given" {
  (given, names) =
    each(("4471:2x10 4472:1x10", ["4471", "4472"]), ("4472:1x10 4471:2x10", ["4472", "4471"]))

  scenarios.run(main, autostart: false, () => {
    expect run_command("--rows 3 --tiles-per-row 10 --max-run 10 {given}").stderr
      == warning(names[0]) + warning(names[1]) + not_copied.stderr
  })
}

test "a plan with no main lot is warned of too" {
  scenarios.run(main, autostart: false, () => {
    expect run_command("--rows 87 --tiles-per-row 2 --max-run 4 A:6x8 B:6x8 C:12x8").stderr
      == warning("A") + warning("B") + not_copied.stderr
  })
}

test "a job with too much of one lot is explained, and exits with 1" {
  with_tool(() => {
    message = "no plan can keep the rules. Lot B holds 18 of the 24 tiles, "
      + "which is too many to spread out. Swap some of its boxes for other lots. "
      + "Or try --max-run 3 --max-stack 3."
    expect run_command("{room} A:2x3 B:6x3") == failure(1, message)
    expect Exec.calls.is_empty()
  })
}

test "a refusal ends with limits that do get a plan" {
  (job, given, advised) = each(
    (
      "--rows 12 --tiles-per-row 14 4471:12x10 4472:7x10",
      "--max-run 2",
      "--max-run 2 --max-stack 2",
    ),
    ("--rows 3 --tiles-per-row 4 A:2x6", "--max-run 2", "--max-run 4 --max-stack 3"),
    (
      "--rows 2 --tiles-per-row 3 A:2x2 B:1x2",
      "--max-run 1 --max-stack 2",
      "--max-run 2 --max-stack 2",
    ),
    (
      "--rows 1 --tiles-per-row 7 A:2x3 B:1x1",
      "--max-run 1 --max-stack 5",
      "--max-run 3 --max-stack 5",
    ),
  )

  with_tool(() => {
    refused = run_command("{given} {job}")
    expect refused.exit_code == 1 and refused.stdout == "" and Exec.calls.is_empty()
    expect refused.stderr.ends_with("for other lots. Or try {advised}.\n")
    expect run_command("{advised} {job}").exit_code == 0
  })
}

test "suggested limits don't force a band that looser ones avoid" {
  (job, given) = each(
    ("--rows 23 --tiles-per-row 13 A:24x13 B:1x13", "--max-run 2"),
    ("--rows 24 --tiles-per-row 10 A:16x15 B:2x15", "--max-run 2 --max-stack 1000000000"),
  )

  with_tool(() => {
    refused = run_command("{job} {given}")
    (_, some(advised)) = refused.stderr.cut_text(" Or try ") else panic("there's advice")
    planned = run_command("{job} {advised.trim_suffix(".\n")}")
    expect planned.exit_code == 0 and not planned.stderr.contains("uneven")
  })
}

test "a top-up that would fill one row is advised limits that spread it" {
  with_tool(() => {
    refused = run_command("--rows 23 --tiles-per-row 13 --max-run 2 A:24x13 B:1x13")
    expect refused.exit_code == 1 and refused.stdout == ""
    expect refused.stderr.ends_with("for other lots. Or try --max-run 13 --max-stack 19.\n")
  })
}

test "giving up ends with advice too" {
  with_tool(() => {
    message = "the search gave up without a plan, though there may be one. Lot A holds 88 of the "
      + "110 tiles, so it may help to swap some of its boxes for other lots. "
      + "Or try --max-run 5 --max-stack 4."
    expect run_command("--rows 11 --tiles-per-row 9 --max-run 5 --max-stack 3 A:8x11 B:2x11")
      == failure(1, message)
  })
}

test "a job that gets a plan at its ratio isn't refused with looser limits" {
  job = "--rows 55 --tiles-per-row 25 A:1x4 B:194x4 C:1x4 D:189x4"
  with_tool(() => {
    expect run_command("{job} --max-run 2 --max-stack 2").exit_code == 0
    expect run_command("{job} --max-run 1000000000 --max-stack 1000000000").exit_code == 0

    refused = run_command("{job} --max-run 2")
    expect refused.exit_code == 1 and refused.stdout == ""
    expect refused.stderr.ends_with(" Or try --max-run 2 --max-stack 2.\n")
  })
}

test "if the loosest limits get no plan either, there's no advice" {
  with_tool(() => {
    message = "no plan can keep the rules. Lot A holds 12 of the 17 tiles, "
      + "which is too many to spread out. Swap some of its boxes for other lots."
    expect run_command("--rows 15 --tiles-per-row 1 --max-run 1 A:12x1 B:4x1 C:1x1")
      == failure(1, message)
  })
}

test "with no main lot, there's no advice" {
  with_tool(() => {
    message = "no plan can keep the rules. Small boxes leave little slack in the shares, "
      + "so try another mix of boxes."
    expect run_command("--rows 6 --tiles-per-row 3 --max-run 1 A:9x1 B:8x1 C:4x1")
      == failure(1, message)
  })
}

test "kept tiles may be in a lot's open box, or in a spare one" {
  expect_plan(
    "--rows 1 --tiles-per-row 3 --max-run 1 --keep 2 A:1x3 B:2x2",
    ["Tile   1  2  3", "Row 1  B  A  B"],
    [
      "1. Lot B, box 1: open at row 1, tile 1",
      "2. Lot A, box 1: open at row 1, tile 2",
      "3. Lot B, box 2: spare, not needed for the floor",
    ],
  )
}

test "a floor may take every tile that isn't kept" {
  expect_plan(
    "--rows 3 --tiles-per-row 3 --max-run 1 --keep 2 A:2x3 B:1x7",
    ["Tile   1  2  3", "Row 1  B  A  B", "Row 2  A  B  A", "Row 3  B  A  B"],
    [
      "1. Lot B, box 1: open at row 1, tile 1",
      "2. Lot A, box 1: open at row 1, tile 2",
      "3. Lot A, box 2: open at row 3, tile 2",
    ],
  )
}

test "a lot with just as many tiles as are kept isn't laid" {
  expect_plan(
    "--rows 1 --tiles-per-row 3 --max-run 1 --keep 2 A:1x3 B:1x4 C:1x2",
    ["Tile   1  2  3", "Row 1  B  A  B"],
    [
      "1. Lot B, box 1: open at row 1, tile 1",
      "2. Lot A, box 1: open at row 1, tile 2",
      "3. Lot C, box 1: spare, not needed for the floor",
    ],
  )
}

test "nor is a lot with fewer" {
  expect_plan(
    "--rows 2 --tiles-per-row 2 --max-run 2 --max-stack 2 --keep 3 A:2x4 B:1x2",
    ["Tile   1  2", "Row 1  A  A", "Row 2  A  A"],
    [
      "1. Lot A, box 1: open at row 1, tile 1",
      "2. Lot A, box 2: spare, not needed for the floor",
      "3. Lot B, box 1: spare, not needed for the floor",
    ],
  )
}

test "keeping 0 changes nothing" {
  expect_plan(
    "--rows 8 --tiles-per-row 1 --max-run 1 --max-stack 2 --keep 0 A:2x3 B:1x2",
    [
      "Tile   1", "Row 1  A", "Row 2  A", "Row 3  B", "Row 4  A", "Row 5  A", "Row 6  B",
      "Row 7  A", "Row 8  A",
    ],
    [
      "1. Lot A, box 1: open at row 1, tile 1",
      "2. Lot B, box 1: open at row 3, tile 1",
      "3. Lot A, box 2: open at row 5, tile 1",
    ],
  )
}

test "a lot that would be nearly used up is left with the tiles that are kept" {
  (option, laid) = each(("", 9), ("--keep 4", 6))
  with_tool(() => {
    planned = run_command("--rows 12 --tiles-per-row 14 --max-run 2 {option} A:9x10 B:9x10 C:1x10")
    expect planned.exit_code == 0
    expect planned.stdout.count("  C") == laid
  })
}

test "if the tiles that aren't kept don't cover the room, it exits with 2" {
  with_tool(() => {
    expect run_command("--rows 12 --tiles-per-row 14 --max-run 2 --keep 8 A:9x10 B:9x10 C:1x10")
      == failure(2, "the room needs 168 tiles, but only 166 are left after keeping 8 of each lot")
    expect run_command("{room} --keep 11 {lots}")
      == failure(2, "the room needs 24 tiles, but only 1 is left after keeping 11 of each lot")
    expect run_command("{room} --keep 2 A:2x6 B:1x6")
      == failure(2, "the room needs 24 tiles, but the boxes hold only 18")
    expect Exec.calls.is_empty()
  })
}

test "the tiles to keep are from 0 to a billion" {
  with_tool(() => {
    expect run_command("{room} --keep 1000000000 {lots}").stderr.contains("only 0 are left")
    refused = run_command(
      "--rows 1 --tiles-per-row 3 --max-run 1 --keep {each(-1, 1_000_000_001)} A:1x3 B:2x2"
    )
    expect refused.exit_code == 2 and refused.stdout == "" and refused.stderr.contains("--keep")
  })
}

test "the help explains keeping tiles back" {
  with_tool(() => {
    help = run_command("--help").stdout
    expect help.contains("--keep N") and help.contains("repairs")
  })
}

const keep_fewer =
  "no plan can keep the rules. The job gets a plan without --keep, so try keeping fewer tiles."

test "if it's the kept tiles that cost the plan, the lots aren't blamed" {
  (job, keep) = each(
    ("--rows 2 --tiles-per-row 2 --max-run 1 A:1x6 B:1x4 C:1x3", 3),
    ("--rows 12 --tiles-per-row 14 --max-run 2 A:10x10 B:10x10 C:2x4", 8),  // C misses its share.
    ("--rows 15 --tiles-per-row 17 --max-run 17 --max-stack 15 A:2x4 B:19x14", 5),
  )

  with_tool(() => {
    expect run_command("{job} --keep {keep}") == failure(1, keep_fewer)
    expect Exec.calls.is_empty()
    expect run_command(job).exit_code == 0
  })
}

const keep_fewer_for_limits =
  "Without --keep, looser limits would get a plan, so try keeping fewer tiles."

test "nor are they if it's the kept tiles that leave no limits to suggest" {
  (job, keep, fewer) = each(
    ("--rows 10 --tiles-per-row 12 --max-run 3 A:8x4 B:4x4 C:22x4", 5, 4),
    ("--rows 12 --tiles-per-row 14 --max-run 2 A:13x10 B:7x10 C:2x4", 8, 0),
  )

  with_tool(() => {
    expect run_command("{job} --keep {keep}")
      == failure(1, "no plan can keep the rules. {keep_fewer_for_limits}")

    advised = run_command("{job} --keep {fewer}")
    expect advised.exit_code == 1 and advised.stdout == ""
    expect advised.stderr.contains("Swap some of its boxes for other lots. Or try --max-run")
  })
}

test "a job that has no plan anyway is refused in the same words" {
  job = "--rows 12 --tiles-per-row 14 --max-run 2 4471:12x10 4472:7x10"
  with_tool(() => {
    refused = run_command("{job} --keep 2")
    expect refused.exit_code == 1 and refused == run_command(job)
  })
}

test "suggested limits get a plan with the same tiles kept" {
  job = "--rows 7 --tiles-per-row 1 --max-run 1 A:3x3 B:1x3"
  with_tool(() => {
    expect run_command("{job} --max-stack 2 --keep 2")
      == failure(1, "{keep_fewer} Or try --max-run 1 --max-stack 3.")
    expect run_command("{job} --max-stack 3 --keep 2").exit_code == 0
  })
}
