// These tests run the real main on a simulated machine.
import random
import server/scenarios { CommandResult, run_command, start_command }
import ./command_tests/records { Object }

const small_record = """
  \{
    "volume_limit": \{"pages": 10, "bytes": 5000},
    "cover": \{"pages": 1, "bytes": 100},
    "index": \{"lists": "volume", "entries_per_page": 2, "bytes_per_page": 50},
    "documents": [
      \{"title": "Complaint", "sealed": false, "page_bytes": [300, 200], "break_after": [1]}
    ]
  }
  """

const appeal: [u8] = embed "../examples/appeal.json"
const appeal_plan: Str = embed "../examples/appeal.txt"

pub fn with_tool(scene: fn()) {
  scenarios.run(main, autostart: false, files: [("record.json", small_record)], scene)
}

pub fn plan_of(given: Object) -> CommandResult { run_command("-", input: given.in_lines()) }

pub fn indexes_of(given: Object, series: Series) -> CommandResult {
  run_command("--indexes {series.name} -", input: given.in_lines())
}

pub fn refusal(message: Str) -> CommandResult {
  CommandResult { exit_code: 1, stderr: "volumes: {message}\n" }
}

// A document whose pages are all the same size.
fn listed(
  title: Str,
  pages: Size,
  sealed: Bool = false,
  breaks: Bool = false,
  bytes: Int = 1000,
) -> Text {
  contents = "\"page_bytes\": {List.filled(pages, bytes)}, \"break_anywhere\": {breaks}"
  "\{\"title\": \"{title}\", \"sealed\": {sealed}, {contents}}"
}

fn record_with(settings: [Str], documents: [Text], cover_bytes: Int = 400) -> Text {
  cover = "\"cover\": \{\"pages\": 1, \"bytes\": {cover_bytes}}"
  "\{{settings.join(", ")}, {cover}, \"documents\": [{documents.join(", ")}]}"
}

pub fn mistake(message: Str) -> CommandResult {
  CommandResult { exit_code: 2, stderr: "volumes: {message}\n" }
}

test "the manifest comes from a file or from standard input" with scenarios {
  with_tool(() => {
    expect run_command("record.json").stdout.contains("Public volume 1: 4 pages, 650 bytes\n")
    expect run_command("-", input: small_record) == run_command("record.json")
    expect run_command("x") == mistake(`"x": no such file or folder`)
    expect run_command("").exit_code == 2
    expect run_command("--help").stdout.contains("usage")
  })
}

// The small record's names, values and punctuation.
fn small_record_tokens() -> List<Text> {
  var spaced: Text = small_record
  for mark in ["\{", "}", "[", "]", ":", ","] { spaced = spaced.replace(mark, " {mark} ") }
  spaced.words().map(word => "{word}")
}

// Makes a name unknown, a value invalid, or punctuation a syntax error.
fn spoiled(tokens: [Text], at: Size) -> Text {
  if tokens.get(at + 1) == ":" { return `"unknown"` }
  if "\{}[]:,".contains(tokens[at]) { "@" } else { "-1.5" }
}

fn lines_named(message: Str) -> List<Int> {
  message.split_text("line ")
    .list()[1..]
    .filter_map(rest => { rest[..rest.skip(0, ascii_set("0123456789"))].to_int() })
}

test "however a manifest is laid out, a mistake's message names just its line" (seed: u32) {
  var rng = random.new(seed)
  tokens = small_record_tokens()
  for spoiled_at in 0..tokens.size {
    var source = "", line = 0
    for at, token in tokens {
      source.add([" ", " ", "\n", "\r\n", "\n\n  "][rng.below(5)])
      if at == spoiled_at { line = 1 + source.count("\n") }
      source.add(if at == spoiled_at { spoiled(tokens, at) } else { token })
    }

    var message = ""
    _ = manifest.parse(source) catch json.Error(e) { message = describe_mistake(source, e) }
    expect lines_named(message) == [line]
  }
}

test "the example's whole plan" with scenarios {
  with_tool(() => {
    expect run_command("-", input: appeal) == CommandResult { stdout: appeal_plan }
  })
}

test "a plan that can't be delivered is a failure" with scenarios {
  with_tool(() => {
    process = start_command("record.json")
    process.close_output()
    expect process.wait_for_exit(1m) == 3
  })
}

fn lined_record() -> Text {
  record_with(
    [
      `"volume_limit": {"pages": 12}`,
      `"index": {"lists": "volume", "lines_per_page": 4, "title_width": 20, "bytes_per_page": 150}`,
    ],
    [
      listed("Complaint", 2),
      listed("Medical records of the plaintiff", 2, sealed: true),
      listed("Motion for summary judgment", 2),
      listed("Trial transcript", 14, breaks: true),
      listed("Judgment", 1),
    ],
  )
}

test "printing indexes needs a series, and room by lines" with scenarios {
  with_tool(() => {
    expect run_command("--indexes all -", input: lined_record()).exit_code == 2
    for series in Series.all {
      expect run_command("--indexes {series.name} record.json") == mistake(
        "--indexes needs an index with lines_per_page and title_width in place of entries_per_page"
      )
    }
  })
}

test "indexes that can't be delivered are a failure" with scenarios {
  with_tool(() => {
    scenarios.write_file("record.json", lined_record())
    process = start_command("--indexes public record.json")
    process.close_output()
    expect process.wait_for_exit(1m) == 3
  })
}

// A volume has 10 pages, its cover has 50 bytes, and each page of its index has 20.
fn ten_page_record(index: Str, documents: [Text], page_numbers: Str = "volume") -> Text {
  numbering = "\"page_numbers\": \"{page_numbers}\""
  whole_index = "\"index\": \{{index}, \"bytes_per_page\": 20}"
  record_with([`"volume_limit": {"pages": 10}`, numbering, whole_index], documents, cover_bytes: 50)
}

fn lined_index(lines_per_page: Int, lists: Str = "volume") -> Text {
  "\"lists\": \"{lists}\", \"lines_per_page\": {lines_per_page}, \"title_width\": 24"
}

test "--indexes can only be given once, however it's written" with scenarios {
  input = ten_page_record(lined_index(8), [
    listed("Motion", 1, bytes: 100),
    listed("Medical records", 1, sealed: true, bytes: 100),
  ])
  options = ["--indexes public", "--indexes sealed", "--indexes=public", "--indexes=sealed"]
  refused = mistake("--indexes was given twice (see --help)")
  with_tool(() => {
    for first in options {
      expect run_command("{first} -", input: input).exit_code == 0
      for second in options {
        expect run_command("{first} {second} -", input: input) == refused
        expect run_command("{first} - {second}", input: input) == refused
      }
    }
  })
}

test "the help is printed whole, or else it's a failure" with scenarios {
  expected = """
    usage: volumes [options] MANIFEST
    Divides a court record into volumes and submissions, and prints the plan.
      MANIFEST        a JSON file of documents and limits, or - for standard input
      --indexes NAME  print the indexes of this series in place of the plan (one of public, sealed)
      -h, --help

    """

  with_tool(() => {
    for option in ["--help", "-h"] {
      expect run_command(option) == CommandResult { stdout: expected }
      process = start_command(option)
      process.close_output()
      expect process.wait_for_exit(1m) == 3
      expect process.stderr().starts_with("volumes: couldn't write the help: ")
    }
  })
}
