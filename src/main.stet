// crewboat FILE [--rounds N]
//
// Reads a day's jobs and forecast, and prints the crew boat's plan, or why there's no safe one.
import cli
import io
import system
import ./day_file
import ./planner
import ./refusal { Cause }
import ./report
import ./rules { Rule }

// Plans a crew boat's drop-offs and pickups for one day at a wind farm.
data Options {
  file: cli.FileOrDash,                   // the day, as JSON, or - for standard input
  rounds: Size = planner.default_rounds,  // how many times to try for a better plan
}

Options is cli.Cli { file as "FILE" }

fn complain(exit_code: u8, message: Str) -> u8 {
  io.report(exit_code, "crewboat: {system.unquoted_line(message)}")
}

fn main() -> u8 {
  // What's written is the report of an approved timetable, for the very day that was read.
  claim before io.write_stdout(output) {
    any day_file.parse(_) returned read {
      any report.text(approved) returned text { approved.day == read and output == text.bytes }
    }
  }

  // That day is parsed from the input's own bytes.
  claim before day_file.parse(parsed) {
    any io.Reader.read_all(_) returned bytes { parsed == bytes }
  }

  // Nothing else is printed there but `--help`.
  claim never uses Stdout except [io.write_stdout, cli.read, cli.report]

  options = cli.read<Options>("crewboat") catch e { return cli.report(e) }
  source = io.reader_or_stdin(options.file.path()).read_all() catch e { return complain(2, "{e}") }
  day = day_file.parse(source) catch mistake { return complain(2, "{mistake}") }
  timetable = planner.plan_day(day, options.rounds) catch e {
    match e {
      Cause(cause) => {
        io.print_error("crewboat: {report.no_safe_plan(day, cause)}")
        return 1
      }
      Rule(rule) => panic("a bug: the plan broke the rule that {rule.text}, so it wasn't printed")
    }
  }

  io.write_stdout(report.text(timetable)) catch e {
    return complain(3, "the plan wasn't all written: {e}")
  }

  0
}
