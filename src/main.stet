// The command that drives the library. It sees just what any other caller does.
import cli
import io
import json
import subsidy { Case, abridged_report, recalculate, statement_for }
import system
import time { Date }
import ./summary { page_of, summary_of }

// Recalculates broadband subsidies after an audit. Reads a case in JSON from FILE, or else from
// standard input.
data Options {
  file: cli.File?,
  json: Bool,      // print the whole report or statement, as JSON
  as_of: Date?,    // use this date in place of the case's as_of
  builder: Text?,  // print this builder's statement in place of the report
}

Options is cli.Cli {
  file as "FILE", as_of as "--as-of DATE", builder as "--builder NAME"
}

const max_villages_in_summary = 20  // under each finding

const invalid_case: u8 = 1
const unreadable_input: u8 = 2
const wrong_option: u8 = 2
const lost_output: u8 = 3

fn complain(exit_code: u8, message: Str) -> u8 {
  io.report(exit_code, "subsidy: {system.unquoted_line(message)}")
}

fn read_case(options: Options) -> Case {
  var case = Case.from_json(io.reader_or_stdin(options.file?.path()).read_all())
  if options.as_of is some(date) { case.as_of = date }
  case
}

data UnknownBuilder { name: Text }

fn output_for(case: Case, options: Options) -> Text {
  if options.builder is some(name) {
    statement = statement_for(case, name) else fail UnknownBuilder { name }
    return if options.json {
      json.pretty(json.encode(statement)) + "\n"
    } else {
      page_of(statement)
    }
  }

  if options.json { return json.pretty(json.encode(recalculate(case))) + "\n" }
  summary_of(abridged_report(case, max_villages_in_summary))
}

fn main() -> u8 {
  options = cli.read<Options>("subsidy") catch e { return cli.report(e) }
  case = read_case(options) catch e {
    return match e {
      io.Error(reason) => complain(unreadable_input, "{reason}")
      json.Error(reason) => complain(invalid_case, "{reason}")
    }
  }

  output = output_for(case, options) catch e {
    return match e {
      subsidy.Problem(problem) => complain(invalid_case, problem.text())
      UnknownBuilder(builder) =>
        complain(wrong_option, "--builder: there is no builder called {builder.name}")
    }
  }

  io.with_stdout(add => add(output)) catch e {
    return complain(lost_output, "the output is incomplete: {e}")
  }

  0
}
