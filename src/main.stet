// crewboat FILE [--rounds N]
//
// Reads a day's jobs and forecast, and prints the crew boat's plan.
import cli
import io
import system
import ./day_file
import ./planner
import ./report

// Plans a crew boat's drop-offs and pickups for one day at a wind farm.
data Options {
  file: cli.FileOrDash,                   // the day, as JSON, or - for standard input
  rounds: Size = planner.default_rounds,  // how many times to try for a better plan
}

Options is cli.Cli { file as "FILE" }

fn complain(exit_code: u8, message: Str) -> u8 {
  io.report(exit_code, "crewboat: {system.unquoted_line(message)}")
}

fn main() -> u8 {
  options = cli.read<Options>("crewboat") catch e { return cli.report(e) }
  source = io.reader_or_stdin(options.file.path()).read_all() catch e { return complain(2, "{e}") }
  day = day_file.parse(source) catch mistake { return complain(2, "{mistake}") }
  timetable = planner.plan_day(day, options.rounds) catch rule {
    panic("a bug: the plan broke the rule that {rule.text}, so it wasn't printed")
  }

  io.write_stdout(report.text(timetable)) catch e {
    return complain(3, "the plan wasn't all written: {e}")
  }

  0
}
