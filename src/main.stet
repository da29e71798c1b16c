// The command that drives the library. It sees just what any other caller does.
import cli
import io
import json
import subsidy { Case, recalculate }
import system
import time { Date }
import ./summary { summary_of }

// Recalculates broadband subsidies after an audit. Reads a case in JSON from FILE, or else from
// standard input.
data Options {
  file: cli.File?,
  json: Bool,    // print the whole report, as JSON
  as_of: Date?,  // use this date in place of the case's as_of
}

Options is cli.Cli { file as "FILE", as_of as "--as-of DATE" }

const invalid_case: u8 = 1
const unreadable_input: u8 = 2
const lost_output: u8 = 3

fn complain(exit_code: u8, message: Str) -> u8 {
  io.report(exit_code, "subsidy: {system.unquoted_line(message)}")
}

fn read_case(options: Options) -> Case {
  var case = Case.from_json(io.reader_or_stdin(options.file?.path()).read_all())
  if options.as_of is some(date) { case.as_of = date }
  case
}

fn main() -> u8 {
  options = cli.read<Options>("subsidy") catch e { return cli.report(e) }
  case = read_case(options) catch e {
    return match e {
      io.Error(reason) => complain(unreadable_input, "{reason}")
      json.Error(reason) => complain(invalid_case, "{reason}")
    }
  }

  report = recalculate(case) catch problem { return complain(invalid_case, problem.text()) }
  output = if options.json { json.pretty(json.encode(report)) + "\n" } else { summary_of(report) }
  io.with_stdout(add => add(output)) catch e {
    return complain(lost_output, "the output is incomplete: {e}")
  }

  0
}
