import cli
import io
import system
import unix { Stderr }
import user
import ./advice
import ./job { Count, Job, Keep, Room }
import ./lines
import ./plan { Plan }
import ./refusal { Refusal }
import ./report
import ./rules
import ./search

// Apart from the help, nothing is printed but one plan, for the job on the command line.
claim never uses Stdout except [io.write_stdout, cli.read, cli.report]

claim before io.write_stdout(printed) {
  io.write_stdout never called and any cli.read<Options>(_, _, _, _, _) returned options {
    any Plan.new(_, _) returned planned {
      asks_for(options, planned.job) and report.shows_plan(planned, printed)
    }
  }
}

// Nothing is copied but the pull sequence of a plan, and only once that plan has been printed with
// the same sequence at its end.
claim before user.any_copy(copied) {
  any report.pull_sequence(_) returned sequence { copied == sequence }
    and any io.write_stdout(printed) returned _ { printed.ends_with(copied) }
}

// The copied lines list the pulls of the plan that was printed.
claim before user.any_copy(copied) {
  any Plan.new(_, _) returned planned {
    report.lists_pulls(planned, lines.lines_of(copied))
      and any io.write_stdout(printed) returned _ { report.shows_plan(planned, printed) }
  }
}

// The job on the command line is only called impossible if it is.
claim before Refusal.message(refused) {
  any cli.read<Options>(_, _, _, _, _) returned options {
    any Plan.new(wanted, _) failed {
      asks_for(options, wanted) and (refused.reason is :gave_up or rules.is_impossible(wanted))
    }
  }
}

// Every job is searched for as long as advice expects, so limits that were suggested do get a plan.
claim before Plan.new(wanted, steps) { steps == search.usual_steps(wanted) }

// The limits that are suggested are just enough for the job on the command line.
claim before Refusal.message(refused) {
  any cli.read<Options>(_, _, _, _, _) returned options {
    any Plan.new(wanted, _) failed {
      asks_for(options, wanted)
        and if refused.limits is some(limits) { advice.is_just_enough(wanted, limits) }
    }
  }
}

// Plans how to blend tile dye lots across a floor, and the order in which to pull the boxes.
//
// Give each LOT as NAME:BOXESxTILES. A:4x10 is lot A, with 4 boxes of 10 tiles.
//
// A lot never fills the same position in adjacent rows. But if one holds over half of all the
// tiles, it's the main lot, and --max-stack lets it do that.
//
// A cracked tile has to be replaced from its own lot. With --keep N, at least N tiles of every lot
// are left when the floor is done. A lot with N tiles or fewer isn't laid at all.
data Options {
  rows: Count,           // rows in the room
  tiles_per_row: Count,  // tiles in each row
  max_run: Count,        // the most consecutive tiles that one lot may fill in a row
  max_stack: Count = 1,  // the most consecutive rows in which the main lot may fill one position
  keep: Keep = 0,        // tiles of each lot to keep back for repairs
  lots: Lots,
}

type Lots = List<Text> where it.size > 0

Options is cli.Cli { lots as "LOT" }

spec fn asks_for(options: Options, wanted: Job) -> Bool {
  wanted.room.rows == options.rows
    and wanted.room.tiles_per_row == options.tiles_per_row
    and wanted.room.max_run == options.max_run
    and wanted.room.max_stack == options.max_stack
    and wanted.keep == options.keep
    and wanted.lots.size == options.lots.size
    and every id, lot in wanted.lots { job.spells_lot(options.lots[id], lot) }
}

fn read_job(options: Options) -> Job {
  claim if succeeds { asks_for(options, result) }

  Options { rows, tiles_per_row, max_run, max_stack, keep, lots } = options
  Job(Room { rows, tiles_per_row, max_run, max_stack }, lots.map(lot => job.parse_lot(lot)), keep)
}

// Returns whether the clipboard took the sequence.
fn print_and_copy(planned: Plan) -> Bool {
  io.write_stdout(report.whole_plan(planned))
  _ = Stderr.write(report.warnings(planned))  // If this fails, there's nowhere left to say so.
  user.any_copy(report.pull_sequence(planned))
}

fn complain(exit_code: u8, message: Str) -> u8 {
  io.report(exit_code, "dyelot: {system.unquoted_line(message)}")
}

fn main() -> u8 {
  claim (result == 0) == (user.any_copy returned true)

  // A plan that's printed is followed by the warnings for that same plan.
  claim after io.write_stdout(printed) returned _ {
    any report.warnings(planned) returned _ {
      report.shows_plan(planned, printed)
        and any Stderr.write(warned) returned _ { report.warns_of_bands(planned, warned) }
    }
  }

  options = cli.read<Options>("dyelot") catch e { return cli.report(e) }
  wanted = read_job(options) catch e { return complain(2, e.message()) }
  steps = search.usual_steps(wanted)
  planned = Plan(wanted, steps) catch e { return complain(1, Refusal(wanted, e).message()) }
  is_copied = print_and_copy(planned) catch e {
    return complain(3, "the plan couldn't be printed, so nothing was copied: {e.text()}")
  }

  // The clipboard may still hold another room's sequence, so this mustn't pass for success.
  if not is_copied {
    return complain(4, "the pull sequence wasn't copied. Copy it by hand from the plan above.")
  }

  io.print_error("The box pull sequence is on the clipboard.")
  0
}
