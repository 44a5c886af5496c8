// Wraps a title for an index. Widths are in code points, and only U+0020 parts words.
import ./sizes { Positive }

fn wrap_chars(title: [Char], width: Positive) -> List<List<Char>> {
  claim every line in result { 1 <= line.size <= width }

  var lines = List<List<Char>>()
  for word in title.split_where(char => char == ' ') {
    // Every piece of a long word but the last fills a line, so each of them begins one.
    for piece in word.chunks(width) {
      last = lines.size - 1
      if last >= 0 and lines[last].size + 1 + piece.size <= width {
        lines[last].push(' ')
        lines[last].extend(piece)
      } else {
        lines.push(piece)
      }
    }
  }

  lines
}

pub fn wrap(title: Str, width: Positive) -> List<Text> {
  wrap_chars(title.char_list(), width).map(line => Text.from_chars(line))
}
