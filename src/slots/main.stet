// The command, which reads a request, has the library plan it, and prints the plan.
import cli
import io
import json
import slots { Request }
import system
import ./report

// Proposes the departures for one high tide, from a request in JSON. With no FILE, it reads
// standard input.
data Options {
  file: cli.File?,
  json: Bool,                                   // print the plan as JSON
  effort: slots.Effort = slots.default_effort,  // how long to search on a crowded tide
}

Options is cli.Cli { file as "FILE" }

// Prints the message on standard error, with any control characters escaped, and returns the code.
fn report_error(exit_code: u8, message: Str) -> u8 {
  io.report(exit_code, "slots: {system.unquoted_line(message)}")
}

// A path in JSON counts from 0 and later tides count from 1, so this also gives the tide's number.
fn explain(error: json.Error) -> Text {
  claim never panics  // The error can hold any text that the request does.

  // An unknown field at the top has its name for a path, and that could look like a later tide's.
  // `logged_path` leaves such a name out.
  if error.logged_path().is_empty() { return "{error}" }

  at = error.path.strip_prefix("later_tides[")?.cut(']').0.to_int() else return "{error}"
  "later tide {i128(at) + 1}: {error}"
}

fn main() -> u8 {
  options = cli.read<Options>("slots") catch e { return cli.report(e) }
  input = io.reader_or_stdin(options.file?.path()).read_all() catch e {
    return report_error(2, "{e}")
  }

  // A misspelled field is refused, since skipping it would change the plan without a word.
  request = json.decode_strict<Request>(input) catch e { return report_error(1, explain(e)) }
  plan = slots.plan(request, options.effort) catch e { return report_error(1, "{e}") }
  output = if options.json {
    json.pretty(json.encode(plan)) + "\n"
  } else {
    report.text(plan, request.conditions.opens)
  }

  io.with_stdout(add => add(output)) catch e {
    return report_error(3, "the output is incomplete: {e}")
  }

  0
}
