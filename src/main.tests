// Runs the real main on a simulated machine, to test its command line, its input and lost output.
// The tests in command_tests/ run it in the same way, and have a file for each other subject.
import server/scenarios { CommandResult, run_command, start_command }
import ./command_tests/records { Object, document, record, small_record }

const appeal: [u8] = embed "../examples/appeal.json"
const appeal_plan: Str = embed "../examples/appeal.txt"
const motion: [u8] = embed "../examples/motion.json"
const motion_plan: Str = embed "../examples/motion.txt"
const motion_indexes: Str = embed "../examples/motion-indexes.txt"

// The machine has two manifests. Only by_lines.json has indexes that can be printed.
pub fn with_tool(scene: fn()) {
  lined = record([document("Motion", 1), document("Medical records", 1, sealed: true)])
  scenarios.run(main, autostart: false, () => {
    scenarios.write_file("record.json", small_record().in_lines())
    scenarios.write_file("by_lines.json", lined.in_lines())
    scene()
  })
}

pub fn plan_of(given: Object) -> CommandResult { run_command("-", input: given.in_lines()) }

pub fn indexes_of(given: Object, series: Series) -> CommandResult {
  run_command("--indexes {series.name} -", input: given.in_lines())
}

// The answer to a record that can't be filed.
pub fn refusal(message: Str) -> CommandResult {
  CommandResult { exit_code: 1, stderr: "volumes: {message}\n" }
}

// The answer to a mistake in the manifest or the command line.
pub fn mistake(message: Str) -> CommandResult {
  CommandResult { exit_code: 2, stderr: "volumes: {message}\n" }
}

test "the manifest comes from a file or from standard input" with scenarios {
  with_tool(() => {
    expect run_command("record.json").stdout.contains("Public volume 1: 4 pages, 650 bytes\n")
    expect plan_of(small_record()) == run_command("record.json")
    expect run_command("x") == mistake(`"x": no such file or folder`)
    expect run_command("").exit_code == 2
    expect run_command("--help").stdout.contains("usage")
  })
}

test "the example's whole plan" with scenarios {
  with_tool(() => {
    expect run_command("-", input: appeal) == CommandResult { stdout: appeal_plan }
  })
}

test "the plan and the indexes that README.md shows" with scenarios {
  with_tool(() => {
    expect run_command("-", input: motion) == CommandResult { stdout: motion_plan }
    expect run_command("--indexes public -", input: motion)
      == CommandResult { stdout: motion_indexes }
  })
}

test "printing indexes needs a series, and room by lines" with scenarios {
  with_tool(() => {
    expect run_command("--indexes all by_lines.json").exit_code == 2
    for series in Series.all {
      expect run_command("--indexes {series.name} record.json") == mistake(
        "--indexes needs an index with lines_per_page and title_width in place of entries_per_page"
      )
    }
  })
}

test "--indexes can only be given once, however it's written" with scenarios {
  options = ["--indexes public", "--indexes sealed", "--indexes=public", "--indexes=sealed"]
  repeated = mistake("--indexes was given twice (see --help)")
  with_tool(() => {
    for first in options {
      expect run_command("{first} by_lines.json").exit_code == 0
      for second in options {
        expect run_command("{first} {second} by_lines.json") == repeated
        expect run_command("{first} - {second}") == repeated
      }
    }
  })
}

test "a plan that can't be delivered is a failure" with scenarios {
  with_tool(() => {
    process = start_command("record.json")
    process.close_output()
    expect process.wait_for_exit(1m) == 3
  })
}

test "indexes that can't be delivered are a failure" with scenarios {
  with_tool(() => {
    process = start_command("--indexes public by_lines.json")
    process.close_output()
    expect process.wait_for_exit(1m) == 3
  })
}

test "the help is printed whole, or else it's a failure" with scenarios {
  expected = """
    usage: volumes [options] MANIFEST
    Divides a court record into volumes and submissions, and prints the plan.
      MANIFEST        a JSON file of documents and limits, or - for standard input
      --indexes NAME  print the indexes of this series in place of the plan (one of public, sealed)
      -h, --help

    """

  with_tool(() => {
    for option in ["--help", "-h"] {
      expect run_command(option) == CommandResult { stdout: expected }
      process = start_command(option)
      process.close_output()
      expect process.wait_for_exit(1m) == 3
      expect process.stderr().starts_with("volumes: couldn't write the help: ")
    }
  })
}
