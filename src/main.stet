// The command: its arguments, files, messages and exit codes. No other module uses a port.
import cli
import io
import system
import ./design { Design }
import ./drawing
import ./report
import ./rules
import ./search
import ./site { Site }
import ./site_file

// Lays out a patio with no four-corner joints and no long seams.
data Options {
  site: cli.File,  // the outline, the slabs and the seam limit
  plan: cli.File,  // where to save the laying plan, as SVG
  seed: Int = 1,   // another seed gives another layout
}

Options is cli.Cli { site as "PATIO", plan as "PLAN" }

// Each case holds the message for the user.
type Failure = bad_input(Text) | write_failed(Text)

fn read_site(options: Options) -> Site {
  claim before site_file.parse(parsed) {
    last io.read_text returned contents and contents == parsed
  }

  claim if succeeds {
    last site_file.parse returned site and identical(site, result)
  }

  text = io.read_text(options.site.path()) catch e { fail Failure.bad_input(e.unquoted()) }
  site_file.parse(text) catch e { fail Failure.bad_input("{options.site.text()}: {e}") }
}

fn check_plan_name(options: Options) {
  is_input = io.is_same_file(options.site.path(), options.plan.path()) catch e {
    fail Failure.write_failed("the plan can't be saved: {e.unquoted()}")
  }

  if is_input {
    fail Failure.bad_input("the plan would overwrite {options.site.text()}")
  }
}

fn write_outputs(options: Options, design: Design) {
  (picture, spare_list) = (drawing.svg(design), report.text(design))
  if options.plan.text() is "/dev/stdout" | "/dev/fd/1" {
    io.write_stdout(picture) catch e { fail Failure.write_failed("the plan wasn't saved: {e}") }

    // A plan that's printed needs standard output to itself.
    if Stderr.write(spare_list) is :failed(_) {
      fail Failure.write_failed("the spare list is incomplete")
    }

    return
  }

  io.save_or_print(options.plan.path(), add => add(picture)) catch e {
    fail Failure.write_failed("the plan wasn't saved: {e.unquoted()}")
  }

  io.write_stdout(spare_list) catch e {
    fail Failure.write_failed("the spare list is incomplete: {e}")
  }
}

// Returns whether the patio was finished.
fn run(options: Options) -> Bool {
  claim before search.design(site, seed) {
    seed == options.seed and last read_site returned given and identical(given, site)
  }

  claim if succeeds {
    last search.design returned found
      and result == rules.covers_patio(found.plan.site, found.plan.slabs)
  }

  site = read_site(options)
  check_plan_name(options)
  design = search.design(site, options.seed)
  write_outputs(options, design)
  design.plan.is_complete()
}

fn report_error(exit_code: u8, message: Str) -> u8 {
  io.report(exit_code, "patio: {system.unquoted_line(message)}")
}

fn main() -> u8 {
  options = cli.read<Options>("patio") catch e { return cli.report(e) }
  is_complete = run(options) catch failure {
    return match failure {
      :bad_input(message) => report_error(2, message)
      :write_failed(message) => report_error(3, message)
    }
  }

  if is_complete { 0 } else { 1 }
}
