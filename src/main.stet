// The command: its arguments, files, messages and exit codes. No other module uses a port.
import cli
import io
import system
import ./report
import ./search
import ./site { Site }
import ./site_file

// Lays out a patio with no four-corner joints and no long seams.
data Options {
  site: cli.File,  // the outline, the slabs and the seam limit
  seed: Int = 1,   // another seed gives another layout
}

Options is cli.Cli { site as "PATIO" }

// Each case holds the message for the user.
type Failure = bad_input(Text) | write_failed(Text)

fn read_site(file: cli.File) -> Site {
  text = io.read_text(file.path()) catch e { fail Failure.bad_input(e.unquoted()) }
  site_file.parse(text) catch e { fail Failure.bad_input("{file.text()}: {e}") }
}

// Returns whether the patio was finished.
fn run(options: Options) -> Bool {
  design = search.design(read_site(options.site), options.seed)
  io.with_stdout(add => add(report.text(design))) catch e {
    fail Failure.write_failed("the spare list is incomplete: {e}")
  }

  design.plan.is_complete()
}

fn report_error(exit_code: u8, message: Str) -> u8 {
  io.report(exit_code, "patio: {system.unquoted_line(message)}")
}

fn main() -> u8 {
  options = cli.read<Options>("patio") catch e { return cli.report(e) }
  is_complete = run(options) catch failure {
    return match failure {
      :bad_input(message) => report_error(2, message)
      :write_failed(message) => report_error(3, message)
    }
  }

  if is_complete { 0 } else { 1 }
}
