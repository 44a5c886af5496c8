import random

test "each line takes as many words as fit" {
  expect wrap("Motion for summary judgment", 18) == ["Motion for summary", "judgment"]
  expect wrap("Motion for summary judgment", 17) == ["Motion for", "summary judgment"]
  expect wrap("  Motion   for ", Int.max_value()) == ["Motion for"]
}

test "a long word begins a line, and words may follow its last piece" {
  expect wrap("a bcdefg h i", 4) == ["a", "bcde", "fg h", "i"]
  expect wrap("abcdefgh i", 4) == ["abcd", "efgh", "i"]
  expect wrap("ab c", 1) == ["a", "b", "c"]
}

test "a width counts code points, and only an ordinary space parts words" {
  expect wrap("Résumé § 2", 10) == ["Résumé § 2"]
  expect wrap("訴状 😀", 4) == ["訴状 😀"]
  expect wrap("ae\u{301}", 2) == ["ae", "\u{301}"]
  expect wrap("a b\tc\u{a0}d\ne", 4) == ["a", "b\tc\u{a0}", "d\ne"]
}

// A model that cuts one line at a time off the front of the title.
fn wrap_slowly(title: Str, width: Size) -> List<List<Char>> {
  var rest = title.split(' ').filter(word => word != "").join(" ").char_list()
  var lines = List<List<Char>>()
  while rest.size > width {
    space = rest[..width + 1].find_last_where(char => char == ' ')
    lines.push(rest[..(space else width)])
    rest.remove_range(0, if space is some(at) { at + 1 } else { width })
  }

  if not rest.is_empty() { lines.push(rest) }
  lines
}

test "any title wraps as the model does" (seed: u32) {
  var rng = random.new(seed)
  pieces = [" ", " ", " ", "a", "bc", "def", "é", "😀", "\t", "\u{a0}", "\u{200e}"]
  title = List.filled_by(rng.below(30), _ => pieces[rng.below(pieces.size)]).join("")
  for width in 1..=12 {
    expect wrap(title, width).map(line => line.char_list()) == wrap_slowly(title, width)
  }
}
