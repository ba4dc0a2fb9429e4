// The command that drives the library: it reads a plan in JSON, and prints its gaps or its
// briefing.
import cli
import io
import system
import ./coverage
import ./report

// Lists the stretches of a flight where no open airport is within the diversion limits. Exits with
// 0 if there are none, 1 if there are some, 2 if the plan is refused, and 3 if output was lost.
data Options {
  plan: cli.FileOrDash?,  // the plan, in JSON (standard input if there's none)
  as_json: Bool,          // print the report as JSON
  briefing: Bool,         // also say where to divert at each moment, and why each gap is there
}

Options is cli.Cli { plan as "PLAN", as_json as "--json" }

data Answer { output: Text, has_gaps: Bool }

fn answer(options: Options) -> Answer {
  plan = coverage.read_plan(io.reader_or_stdin(options.plan?.path()).read_all())
  if options.briefing {
    found = coverage.brief(plan)
    output = if options.as_json {
      report.briefing_as_json(found)
    } else {
      report.briefing_as_text(found, plan.limits.margin_minutes)
    }

    return Answer { output, has_gaps: not found.gaps.is_empty() }
  }

  gaps = coverage.find_gaps(plan)
  output = if options.as_json { report.as_json(gaps) } else { report.as_text(gaps) }
  Answer { output, has_gaps: not gaps.is_empty() }
}

// A log line would put the whole message in quotes, as it does any text. `unquoted_line` leaves
// them off, and still escapes a line break or a control character that came from the plan or its
// path.
fn report_error(exit_code: u8, message: Str) -> u8 {
  io.report(exit_code, "diversion: {system.unquoted_line(message)}")
}

fn main() -> u8 {
  options = cli.read<Options>("diversion") catch e { return cli.report(e) }
  Answer { output, has_gaps } = answer(options) catch e { return report_error(2, "{e}") }
  io.write_stdout(output) catch e { return report_error(3, "the output is incomplete: {e}") }
  if has_gaps { 1 } else { 0 }
}
