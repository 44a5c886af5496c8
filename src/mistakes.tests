import random
import ./command_tests/records { small_record }
import ./reading { parse }

// The small record's names, values and punctuation.
fn small_record_tokens() -> List<Text> {
  var spaced = small_record().in_lines()
  for mark in ["\{", "}", "[", "]", ":", ","] { spaced = spaced.replace(mark, " {mark} ") }
  spaced.words().map(word => "{word}")
}

// Makes a name unknown, a value invalid, or punctuation a syntax error.
fn spoiled(tokens: [Text], at: Size) -> Text {
  if tokens.get(at + 1) == ":" { return `"unknown"` }
  if "\{}[]:,".contains(tokens[at]) { "@" } else { "-1.5" }
}

fn lines_named(message: Str) -> List<Int> {
  message.split_text("line ")
    .list()[1..]
    .filter_map(rest => { rest[..rest.skip(0, ascii_set("0123456789"))].to_int() })
}

test "however a manifest is laid out, a mistake's message names just its line" (seed: u32) {
  var rng = random.new(seed)
  tokens = small_record_tokens()
  for spoiled_at in 0..tokens.size {
    var source = "", line = 0
    for at, token in tokens {
      source.add([" ", " ", "\n", "\r\n", "\n\n  "][rng.below(5)])
      if at == spoiled_at { line = 1 + source.count("\n") }
      source.add(if at == spoiled_at { spoiled(tokens, at) } else { token })
    }

    var message = ""
    _ = parse(source) catch mistake { message = mistake.describe(source) }
    expect lines_named(message) == [line]
  }
}
