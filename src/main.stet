// The command that drives the library: it reads a plan in JSON, and prints the plan's gaps.
import cli
import io
import json
import system
import ./coverage { Gap, Plan }
import ./report

// Lists the stretches of a flight where no open airport is within the diversion limits. Exits with
// 0 if there are none, 1 if there are some, 2 if the plan is refused, and 3 if output was lost.
data Options {
  plan: cli.FileOrDash?,  // the plan, in JSON (standard input if there's none)
  as_json: Bool,          // print the gaps as JSON
}

Options is cli.Cli { plan as "PLAN", as_json as "--json" }

fn gaps_in(file: cli.FileOrDash?) -> List<Gap> {
  source = io.reader_or_stdin(file?.path()).read_all()

  // It's read strictly, since a misspelled "closures" would otherwise leave an airport open.
  coverage.find_gaps(json.decode_strict<Plan>(source))
}

fn report_error(exit_code: u8, message: Str) -> u8 {
  io.report(exit_code, "diversion: {system.unquoted_line(message)}")
}

fn main() -> u8 {
  options = cli.read<Options>("diversion") catch e { return cli.report(e) }
  gaps = gaps_in(options.plan) catch e { return report_error(2, "{e}") }
  output = if options.as_json { report.as_json(gaps) } else { report.as_text(gaps) }
  io.write_stdout(output) catch e { return report_error(3, "the output is incomplete: {e}") }
  if gaps.is_empty() { 0 } else { 1 }
}
