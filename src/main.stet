// The command: it reads a manifest, and prints the plan or its indexes, or says why there's none.
import cli
import io
import system
import ./index_report { describe_index }
import ./manifest
import ./paging
import ./papers { locate_papers }
import ./plan { Plan, is_valid_plan, make_plan }
import ./plan_report { describe_plan }
import ./reading
import ./refusal_report { describe_refusal }
import ./rules { is_fair_refusal }
import ./volumes { Series }
import ./wording

// Divides a court record into volumes and submissions, and prints the plan.
data Options {
  manifest: cli.FileOrDash,  // a JSON file of documents and limits, or - for standard input
  indexes: Series?,          // print the indexes of this series in place of the plan
}

Options is cli.Cli { manifest as "MANIFEST", indexes as "--indexes" }

const exit_no_plan: u8 = 1
const exit_bad_input: u8 = 2
const exit_output_lost: u8 = 3

// Prints the message on standard error, with any control characters escaped, and returns the code.
fn report_error(exit_code: u8, message: Str) -> u8 {
  io.report(exit_code, "volumes: {system.unquoted_line(message)}")
}

fn help_text(request: cli.Error) -> Text { request.help.map(line => "{line}\n").join("") }

// This writes one volume's at a time, since an index of the series is repeated in every volume.
fn print_indexes(record: manifest.Manifest, plan: Plan, series: Series) {
  proved require manifest.has_wrapped_titles(record), manifest.has_earlier_papers(record)
  proved require is_valid_plan(record, false, plan.public), is_valid_plan(record, true, plan.sealed)
  claim before io.write_stdout(text) {
    wording.is_planned_index(record, plan, series, io.write_stdout.calls.size, text)
  }

  claim fails == (io.write_stdout failed _)
  claim if succeeds {
    io.write_stdout.calls.size == wording.output_count(plan, series)
  }

  papers = locate_papers(record, plan)
  volumes = plan.volumes_of(series)
  covers = paging.cover_pages(record, volumes)
  for at in 0..volumes.size {
    io.write_stdout(describe_index(record, papers, series, volumes, covers, at))
  }
}

fn main() -> u8 {
  // All output, even the help, goes through write_stdout, and the code is 3 just if some was lost.
  claim never uses Stdout except [io.write_stdout, cli.read, cli.report]
  claim before cli.read<Options>(prints_help: prints) { not prints }
  claim before cli.report(stop) { stop.reason is not :help }
  claim (result == 3) == (io.write_stdout failed _)

  // Apart from the help, all that's printed is a valid plan for the manifest that was read, or else
  // the index of each volume in turn, from the series that was asked for.
  claim before io.write_stdout(text) {
    (any cli.read<Options>(_) failed stop { stop.reason is :help and text == help_text(stop) })
      or (last cli.read<Options> returned asked
        and last reading.parse returned given
        and last make_plan returned made
        and is_valid_plan(given, false, made.public)
        and is_valid_plan(given, true, made.sealed)
        and wording.is_output(given, made, asked.indexes, io.write_stdout.calls.size, text))
  }

  // If it exits with 0, nothing was left out.
  claim if result == 0 {
    (cli.read failed _ and io.write_stdout.calls.size == 1)
      or (last cli.read<Options> returned asked
        and last make_plan returned made
        and io.write_stdout.calls.size == wording.output_count(made, asked.indexes))
  }

  // The clerk is only told that a record can't be filed if that's so, and the figures are true.
  claim before report_error(code, message) {
    if code == exit_no_plan {
      last reading.parse returned given and any make_plan(_) failed problem {
        is_fair_refusal(given, problem.part, problem.front)
          and message == wording.refusal_text(given, problem)
      }
    }
  }

  // Once a manifest has been named, the exit code says what became of it, and no failure is silent.
  claim if last cli.read<Options> returned asked {
    (result == 0) == (make_plan returned _ and io.write_stdout never failed)
      and (result == 1) == (make_plan failed _)
      and (result != 2)
        == (last reading.parse returned given
          and (asked.indexes is none or given.index.room is :by_lines(_, _)))
      and (result != 0) == (report_error called)
  }

  // If the last --indexes won, asking for the public ones could print the sealed ones.
  options = cli.read<Options>("volumes", reject_repeats: true, prints_help: false) catch stop {
    if stop.reason is not :help { return cli.report(stop) }
    io.write_stdout(help_text(stop)) catch e {
      return report_error(exit_output_lost, "couldn't write the help: {e}")
    }

    return 0
  }

  source = io.reader_or_stdin(options.manifest.path()).read_all() catch e {
    return report_error(exit_bad_input, "{e}")
  }

  record = reading.parse(source) catch mistake {
    return report_error(exit_bad_input, mistake.describe(source))
  }

  if options.indexes is not none and record.index.room is :by_entries(_) {
    return report_error(
      exit_bad_input,
      "--indexes needs an index with lines_per_page and title_width in place of entries_per_page",
    )
  }

  plan = make_plan(record) catch e {
    return report_error(exit_no_plan, describe_refusal(record, e))
  }

  if options.indexes is some(series) {
    print_indexes(record, plan, series) catch e {
      return report_error(exit_output_lost, "the indexes are incomplete: {e}")
    }
  } else {
    io.write_stdout(describe_plan(record, plan)) catch e {
      return report_error(exit_output_lost, "the plan is incomplete: {e}")
    }
  }

  0
}
