// These tests run the real main on a simulated machine.
import server/scenarios { CommandResult, run_command }

const room = "--rows 4 --tiles-per-row 6 --max-run 2"

const lots = "A:3x4 B:2x5 C:2x3"

const row_map = """
  Row map (lay from row 1, each row from tile 1)
  Tile   1  2  3  4  5  6
  Row 1  A  B  A  C  A  B
  Row 2  C  A  B  A  B  A
  Row 3  A  C  C  B  A  B
  Row 4  B  A  B  C  B  A

  """

const sequence = """
  Box pull sequence (use up a lot's open box before its next one)
  1. Lot A, box 1: open at row 1, tile 1
  2. Lot B, box 1: open at row 1, tile 2
  3. Lot C, box 1: open at row 1, tile 4
  4. Lot A, box 2: open at row 2, tile 4
  5. Lot C, box 2: open at row 3, tile 3
  6. Lot B, box 2: open at row 3, tile 6
  7. Lot A, box 3: open at row 4, tile 2

  """

fn with_tool(scene: fn()) { scenarios.run(main, autostart: false, scene) }

fn failure(exit_code: Int, message: Str) -> CommandResult {
  CommandResult { exit_code, stderr: "dyelot: {message}\n" }
}

test "it prints the row map, and then the pull sequence" with scenarios {
  with_tool(() => {
    expect run_command("{room} {lots}") == CommandResult { stdout: "{row_map}\n{sequence}" }
  })
}

test "a mistake in the job is explained, and exits with 2" with scenarios {
  with_tool(() => {
    expect run_command("{room} A:2x6 B")
      == failure(2, "\"B\" isn't a lot: write NAME:BOXESxTILES, as in A:4x10")
    expect run_command("{room} A:2x6 A:2x6") == failure(2, "lot A is given twice")
    expect run_command("{room} A:2x6 B:1x6")
      == failure(2, "the room needs 24 tiles, but the boxes hold only 18")
    expect run_command(room).exit_code == 2
    expect run_command("--rows 0 --tiles-per-row 6 --max-run 2 A:2x6 B:2x6").exit_code == 2
    expect run_command("--rows 4 --tiles-per-row 6 A:2x6 B:2x6").exit_code == 2
  })
}

test "the help says how to give a lot" with scenarios {
  with_tool(() => {
    expect run_command("--help").stdout.contains("NAME:BOXESxTILES")
  })
}

test "a job with too much of one lot is explained, and exits with 1" with scenarios {
  with_tool(() => {
    message = "no plan can keep the rules. Lot B holds 18 of the 24 tiles, "
      + "which is too many to spread out. Swap some of its boxes for other lots."
    expect run_command("{room} A:2x3 B:6x3") == failure(1, message)
  })
}
