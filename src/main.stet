import cli
import io
import system
import user
import ./job { Count, Job, Room }
import ./plan { Plan }
import ./report
import ./search

// Nothing is copied but the pull sequence of a plan, and only once that plan has been printed with
// the same sequence at its end.
claim before user.any_copy(copied) {
  any report.pull_sequence(_) returned sequence { copied == sequence }
    and any io.write_stdout(printed) returned _ { printed.ends_with(copied) }
}

// Plans how to blend tile dye lots across a floor, and the order in which to pull the boxes.
//
// Give each LOT as NAME:BOXESxTILES. A:4x10 is lot A, with 4 boxes of 10 tiles.
data Options {
  rows: Count,           // rows in the room
  tiles_per_row: Count,  // tiles in each row
  max_run: Count,        // the most consecutive tiles that one lot may fill in a row
  lots: Lots,
}

type Lots = List<Text> where it.size > 0

Options is cli.Cli { lots as "LOT" }

fn read_job(options: Options) -> Job {
  Options { rows, tiles_per_row, max_run, lots } = options
  Job(Room { rows, tiles_per_row, max_run }, lots.map(lot => job.parse_lot(lot)))
}

// Returns whether the clipboard took the sequence.
fn print_and_copy(planned: Plan) -> Bool {
  io.write_stdout(report.whole_plan(planned))
  user.any_copy(report.pull_sequence(planned))
}

fn complain(exit_code: u8, message: Str) -> u8 {
  io.report(exit_code, "dyelot: {system.unquoted_line(message)}")
}

fn main() -> u8 {
  options = cli.read<Options>("dyelot") catch e { return cli.report(e) }
  wanted = read_job(options) catch e { return complain(2, e.message()) }
  steps = search.usual_steps(wanted)
  planned = Plan(wanted, steps) catch e { return complain(1, e.message(wanted)) }
  is_copied = print_and_copy(planned) catch e {
    return complain(3, "the plan couldn't be printed, so nothing was copied: {e.text()}")
  }

  // The clipboard may still hold another room's sequence, so this mustn't pass for success.
  if not is_copied {
    return complain(4, "the pull sequence wasn't copied. Copy it by hand from the plan above.")
  }

  io.print_error("The box pull sequence is on the clipboard.")
  0
}
