// These tests run the real main on a simulated machine. So do refusal.tests and keep.tests, by
// way of the helpers here.
import exec { Script }
import unix
import server/scenarios { CommandResult, run_command, start_command }

with scenarios

pub const room = "--rows 4 --tiles-per-row 6 --max-run 2"

pub const lots = "A:3x4 B:2x5 C:2x3"

const row_map = """
  Row map (lay from row 1, each row from tile 1)
  Tile   1  2  3  4  5  6
  Row 1  A  B  A  C  A  B
  Row 2  B  A  B  A  C  A
  Row 3  A  C  C  B  A  B
  Row 4  B  A  B  A  B  C

  """

const sequence = """
  Box pull sequence (use up a lot's open box before its next one)
  1. Lot A, box 1: open at row 1, tile 1
  2. Lot B, box 1: open at row 1, tile 2
  3. Lot C, box 1: open at row 1, tile 4
  4. Lot A, box 2: open at row 2, tile 4
  5. Lot C, box 2: open at row 3, tile 3
  6. Lot B, box 2: open at row 3, tile 6
  7. Lot A, box 3: open at row 4, tile 2

  """

const printed = "{row_map}\n{sequence}"

const not_copied = CommandResult {
  exit_code: 4,
  stdout: printed,
  stderr: "dyelot: the pull sequence wasn't copied. Copy it by hand from the plan above.\n",
}

// Runs a scene on a desktop whose clipboard program exits with this code.
pub fn with_tool(scene: fn(), clipboard_exit_code: Int = 0) {
  scenarios.run(main, autostart: false, settings: ["DISPLAY=:0"], () => {
    Exec.only_scripts = true
    Exec.register("xclip", Script { code: clipboard_exit_code, steps: [:read_to_end] })
    scene()
  })
}

pub fn failure(exit_code: Int, message: Str) -> CommandResult {
  CommandResult { exit_code, stderr: "dyelot: {message}\n" }
}

// With no clipboard, a command prints these lines under the plan's two headings.
pub fn expect_plan(command: Str, map: [Text], pulls: [Text]) {
  stdout = "Row map (lay from row 1, each row from tile 1)\n{map.join("\n")}\n\n"
    + "Box pull sequence (use up a lot's open box before its next one)\n{pulls.join("\n")}\n"
  scenarios.run(main, autostart: false, () => {
    expect run_command(command) == CommandResult { ..not_copied, stdout }
  })
}

pub fn single_column(names: Str) -> List<Text> {
  ["Tile   1"] + List.filled_by(names.size, at => "Row {at + 1}  {names[at..=at]}")
}

fn warning(name: Str) -> Text { "dyelot: lot {name} is uneven, and may show as a band\n" }

// Printing and copying.

test "a job's plan is printed, and its pull sequence is copied" {
  with_tool(() => {
    expect run_command("{room} {lots}")
      == CommandResult { stdout: printed, stderr: "The box pull sequence is on the clipboard.\n" }
    expect Exec.calls.size == 1 and Exec.stdin_of(0) == sequence
  })
}

test "if the copy fails, the plan is still printed, and it exits with 4" {
  with_tool(() => { expect run_command("{room} {lots}") == not_copied }, clipboard_exit_code: 1)
}

test "with no desktop, the plan is still printed, and it exits with 4" {
  scenarios.run(main, autostart: false, () => { expect run_command("{room} {lots}") == not_copied })
}

test "a plan that can't be printed isn't copied" {
  with_tool(() => {
    process = start_command("{room} {lots}")
    process.close_output()
    expect process.wait_for_exit(1m) == 3
    expect Exec.calls.is_empty()
  })
}

test "on a Mac, it copies by the program that package.stet allows" {
  with_tool(() => {
    for _ in 0..2 { Process.system.answer_next(:macos) }  // `user.any_copy` asks twice.
    Exec.register("/usr/bin/pbcopy", Script { steps: [:read_to_end] })
    expect run_command("{room} {lots}").exit_code == 0
    expect Exec.calls == [["/usr/bin/pbcopy"]] and Exec.stdin_of(0) == sequence
  })
}

// The command line.

test "a mistake in the job is explained, and exits with 2" {
  with_tool(() => {
    expect run_command("{room} A:2x6 B")
      == failure(2, "\"B\" isn't a lot: write NAME:BOXESxTILES, as in A:4x10")
    expect run_command("{room} A:2x6,B:2x6")
      == failure(2, "\"A:2x6,B:2x6\" looks like several lots: separate them, as in A:4x10 B:3x10")
    expect run_command("{room} A:2x6 B:0x6")
      == failure(2, "\"B:0x6\": boxes and tiles per box are whole numbers from 1 to 1,000,000,000")
    expect run_command("{room} A:2x6 :2x6")
      == failure(2, "\":2x6\": a lot needs a name, with no spaces or invisible characters")
    expect run_command("{room} A:2x6 B:1000000x1000")
      == failure(2, "the boxes hold more than 1,000,000,000 tiles")
    expect run_command("{room} A:2x6 A:2x6") == failure(2, "lot A is given twice")
    expect run_command("{room} Oak:1x4 OAK:1x4") == failure(2, "lot OAK is given twice")
    expect run_command("{room} A:2x6 B:1x6")
      == failure(2, "the room needs 24 tiles, but the boxes hold only 18")
    expect run_command(room).exit_code == 2
    expect run_command("--rows 0 --tiles-per-row 6 --max-run 2 A:2x6 B:2x6").exit_code == 2
    expect run_command("--rows 4 --tiles-per-row 6 A:2x6 B:2x6").exit_code == 2
    expect Exec.calls.is_empty()
  })
}

test "the help says how to give a lot" {
  with_tool(() => {
    expect run_command("--help").stdout.contains("NAME:BOXESxTILES")
  })
}

test "the help explains the main lot and its limit" {
  with_tool(() => {
    help = run_command("--help").stdout
    expect help.contains("--max-stack N") and help.contains("over half")
  })
}

test "the limit on stacks is from 1 to a billion" {
  with_tool(() => {
    expect run_command("{room} --max-stack 1000000000 {lots}").stdout == printed
    refused = run_command(
      "--rows 2 --tiles-per-row 3 --max-run 3 --max-stack {each(0, 1_000_000_001)} A:2x4"
    )
    expect refused.exit_code == 2 and refused.stdout == "" and refused.stderr.contains("max-stack")
  })
}

// A main lot.

test "one lot may fill the whole floor, if the limits allow" {
  expect_plan(
    "--rows 2 --tiles-per-row 3 --max-run 3 --max-stack 2 A:2x4",
    ["Tile   1  2  3", "Row 1  A  A  A", "Row 2  A  A  A"],
    ["1. Lot A, box 1: open at row 1, tile 1", "2. Lot A, box 2: open at row 2, tile 2"],
  )
}

test "a top-up breaks the main lot's stacks" {
  expect_plan(
    "--rows 8 --tiles-per-row 1 --max-run 1 --max-stack 2 A:2x3 B:1x2",
    single_column("AABAABAA"),
    [
      "1. Lot A, box 1: open at row 1, tile 1",
      "2. Lot B, box 1: open at row 3, tile 1",
      "3. Lot A, box 2: open at row 5, tile 1",
    ],
  )
}

test "a main lot's spare box comes last" {
  expect_plan(
    "--rows 7 --tiles-per-row 1 --max-run 1 --max-stack 3 A:3x3 B:1x1",
    single_column("AAABAAA"),
    [
      "1. Lot A, box 1: open at row 1, tile 1",
      "2. Lot B, box 1: open at row 4, tile 1",
      "3. Lot A, box 2: open at row 5, tile 1",
      "4. Lot A, box 3: spare, not needed for the floor",
    ],
  )
}

// Warnings.

test "a top-up that the limits force into one row is warned of" {
  scenarios.run(main, autostart: false, () => {
    planned = run_command("--rows 23 --tiles-per-row 13 --max-run 13 --max-stack 11 A:24x13 B:1x13")
    expect planned.exit_code == 4 and planned.stderr == warning("B") + not_copied.stderr
    expect planned.stdout.contains("\nRow 12  B  B  B  B  B  B  B  B  B  B   B   B   B\n")
    expect planned.stdout.ends_with("\n25. Lot A, box 24: spare, not needed for the floor\n")
  })
}

test "a warning changes neither the exit code nor what's copied" {
  map = """
    Row map (lay from row 1, each row from tile 1)
    Tile   1  2  3  4  5  6
    Row 1  A  A  A  A  A  A
    Row 2  B  B  B  B  B  B
    Row 3  A  A  A  A  A  A

    """
  pulls = """
    Box pull sequence (use up a lot's open box before its next one)
    1. Lot A, box 1: open at row 1, tile 1
    2. Lot B, box 1: open at row 2, tile 1
    3. Lot A, box 2: open at row 3, tile 1

    """

  with_tool(() => {
    stderr = warning("B") + "The box pull sequence is on the clipboard.\n"
    expect run_command("--rows 3 --tiles-per-row 6 --max-run 6 A:2x6 B:1x6")
      == CommandResult { stdout: "{map}\n{pulls}", stderr }
    expect Exec.stdin_of(0) == pulls
  })
}

test "each uneven lot is warned of, in the order given" {
  (given, names) =
    each(("4471:2x10 4472:1x10", ["4471", "4472"]), ("4472:1x10 4471:2x10", ["4472", "4471"]))

  scenarios.run(main, autostart: false, () => {
    expect run_command("--rows 3 --tiles-per-row 10 --max-run 10 {given}").stderr
      == warning(names[0]) + warning(names[1]) + not_copied.stderr
  })
}

test "an uneven lot is warned of in a plan with no main lot" {
  scenarios.run(main, autostart: false, () => {
    expect run_command("--rows 87 --tiles-per-row 2 --max-run 4 A:6x8 B:6x8 C:12x8").stderr
      == warning("A") + warning("B") + not_copied.stderr
  })
}
