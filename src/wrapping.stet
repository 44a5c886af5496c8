// Wraps a title for an index. Widths are in code points, and only U+0020 parts words.
import ./sizes { Positive }

spec fn without_spaces(chars: [Char]) -> [Char] { chars.filter(char => char != ' ') }

spec fn non_spaces(lines: [List<Char>]) -> [Char] { lines.flat_map(line => without_spaces(line)) }

spec fn all_fit(lines: [List<Char>], width: Int) -> Bool {
  every line in lines { 1 <= line.size <= width }
}

proof fn words_have_all_but_spaces(title: [Char]) {
  decreases title.size
  claim non_spaces(title.split_where(char => char == ' ')) == without_spaces(title)

  if title.find_where(char => char == ' ') is some(at) {
    words_have_all_but_spaces(title[at + 1..])
  }
}

// Adds a word, or a piece of one, to the last line if it fits there.
fn add_piece(edit lines: List<List<Char>>, piece: [Char], width: Positive) {
  claim non_spaces(lines) == non_spaces(old lines) + without_spaces(piece)
  claim if all_fit(old lines, width) and 1 <= piece.size <= width { all_fit(lines, width) }

  last = lines.size - 1
  if last >= 0 and lines[last].size + 1 + piece.size <= width {
    lines[last].push(' ')
    lines[last].extend(piece)
    prove lines == (old lines)[..last] + [(old lines)[last] + [' '] + piece]
    prove old lines == (old lines)[..last] + [(old lines)[last]]
  } else {
    lines.push(piece)
  }
}

fn wrap_chars(title: [Char], width: Positive) -> List<List<Char>> {
  claim all_fit(result, width)
  claim non_spaces(result) == without_spaces(title)

  proof words_have_all_but_spaces(title)
  var lines = List<List<Char>>()
  words = title.split_where(char => char == ' ')
  for at, word in words {
    invariant non_spaces(lines) == non_spaces(words[..at])

    // Every piece of a long word but the last fills a line, so each of them begins one.
    for piece in word.chunks(width) {
      invariant non_spaces(lines) + without_spaces(_rest.remaining().flat_map(each => each))
        == non_spaces(words[..at + 1])

      add_piece(edit lines, piece, width)
    }
  }

  lines
}

pub fn wrap(title: Str, width: Positive) -> List<Text> {
  claim if title.chars.any(char => char != ' ') { result.size > 0 }

  wrap_chars(title.char_list(), width).map(line => Text.from_chars(line))
}
