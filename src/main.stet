// The command: it reads a manifest, and prints the plan or says why there's none.
import cli
import io
import json
import system
import ./manifest
import ./plan { make_plan }
import ./report

// Divides a court record into volumes and submissions, and prints the plan.
data Options {
  manifest: cli.FileOrDash,  // a JSON file of documents and limits, or - for standard input
}

Options is cli.Cli { manifest as "MANIFEST" }

const exit_no_plan: u8 = 1
const exit_bad_input: u8 = 2
const exit_output_lost: u8 = 3

// Prints the message on standard error, with any control characters escaped, and returns the code.
fn report_error(exit_code: u8, message: Str) -> u8 {
  io.report(exit_code, "volumes: {system.unquoted_line(message)}")
}

// Adds the manifest's line number to the message. Those for bad syntax and unknown names have it.
fn describe_mistake(source: [u8], mistake: json.Error) -> Text {
  message = "{mistake}"
  offset = mistake.offset else return message
  line = "line {source.first_items(offset).count(byte => byte == '\n') + 1}"
  if message.contains(line) { message } else { "{line}: {message}" }
}

fn main() -> u8 {
  options = cli.read<Options>("volumes") catch e { return cli.report(e) }
  source = io.reader_or_stdin(options.manifest.path()).read_all() catch e {
    return report_error(exit_bad_input, "{e}")
  }

  record = manifest.parse(source) catch e {
    return report_error(exit_bad_input, describe_mistake(source, e))
  }

  plan = make_plan(record) catch e {
    return report_error(exit_no_plan, report.describe_too_large(record, e))
  }

  io.write_stdout(report.describe_plan(record, plan)) catch e {
    return report_error(exit_output_lost, "the plan is incomplete: {e}")
  }

  0
}
