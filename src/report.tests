// The claims stop at the library's table formatter, so these tests read the finished text.
import random
import ./manifest { Title }
import ./plan { make_plan }
import ./samples { crowded_record, document, random_record, record, sealed, transcript }

fn printed(given: Manifest) -> Text { describe_plan(given, make_plan(given)) }

fn number(word: Str) -> Int {
  word.trim_chars(ascii_set("#:")).replace(",", "").to_int() else panic("{word} isn't a number")
}

// Reads "3" or "3-5".
fn numbers_in(word: Str) -> List<Int> {
  (first, last) = word.cut('-')
  List.filled_by(number(last else first) - number(first) + 1, at => number(first) + at)
}

// A document's number and its own page, counted from 1. A cover or an index is document 0.
type Page = (Int, Int)

// The pages that a row of a volume's contents asks for, given the words of its last column.
fn pages_named(given: Manifest, words: [Str], count: Size) -> List<Page> {
  match words {
    [name, "Exhibit", _, pages, "of", _] => numbers_in(pages).map(page => (number(name), page))
    [name, "Exhibit"] => List.filled_by(
      given.documents[number(name) - 1].page_bytes.size,
      at => (number(name), at + 1),
    )
    else => List.filled(count, (0, 0))
  }
}

// Does what a clerk would with the tables under one series' headings. She binds each volume, and
// then opens them wherever a document is said to begin. Returns the pages bound, and those opened.
fn assemble(given: Manifest, text: Str, series: Series) -> (List<Page>, List<Page>) {
  var bound = List<List<Page>>(), opened = List<Page>(), covers = List<Int>()
  for paragraph in text.split_text("\n\n") {
    rows = paragraph.lines().map(line => line.words().list())
    match rows[0] {
      [heading, "volume", at, size, ..] if heading.lower_ascii() == series.name => {
        cover = if given.page_numbers is :series {
          1 + bound.sum(pages => Int(pages.size))
        } else {
          1
        }

        var volume = List<Page>()
        for row in rows[2..] {
          places = numbers_in(row[0])
          expect places[0] == cover + volume.size
          volume.extend(pages_named(given, row[2..], places.size))
          expect places.last() == cover + volume.size - 1
        }

        expect number(at) == bound.size + 1 and number(size) == volume.size
        bound.push(volume)
        covers.push(cover)
      }
      ["Where", "each", heading, ..] if heading == series.name => for row in rows[2..] {
        at = number(row[0]) - 1
        page = bound[at][number(row[1]) - covers[at]]
        expect page.0 == number(row[2])
        opened.push(page)
      }
      else => {}
    }
  }

  (bound.flat_map(volume => volume.filter(page => page.0 > 0)), opened)
}

test "following the printed plan binds each page in its own series, and finds each document" (
  seed: u32,
) {
  var rng = random.new(seed)
  for given in [random_record(edit rng), crowded_record(edit rng)] {
    text = printed(given) catch TooLarge(_) { continue }
    for series in Series.all {
      var pages = List<Page>()
      for at, listed in given.documents {
        if listed.sealed != (series == :sealed) { continue }
        for page in 1..=listed.page_bytes.size { pages.push((at + 1, page)) }
      }

      expect assemble(given, text, series) == (pages, pages.filter(page => page.1 == 1))
    }
  }
}

test "no title adds a line to the plan, or changes what comes before it on its own" (name: Title) {
  var given = record([transcript(9), sealed(1)])
  plain = printed(given)
  for edit listed in given.documents { listed.title = name }
  renamed = printed(given)
  expect renamed.lines().size == plain.lines().size
  for at, line in plain.lines() {
    expect renamed.lines()[at].starts_with(line.cut_text(" Exhibit").0)
  }
}

test "no character that's accepted as a title leaves its cell blank" {
  set_time_limit(120s)
  var unseen = List<Text>()
  for code in 0..=0x10ffff {
    char = Char.of(u32(code)) else continue
    name = Title.of("{char}") else continue
    if in_columns([[name]]).is_blank() { unseen.push(code.hex(4)) }
  }

  expect unseen == []
}

test "the public section doesn't depend on a sealed document's title or size" (
  name: Title,
  extra: u8,
) {
  var given = record([transcript(9), sealed(1), document(2)], each(:volume, :series))
  plain = printed(given)
  given.documents[1] = transcript(1 + extra % 20)
  given.documents[1].sealed = true
  given.documents[1].title = name
  expect printed(given).cut_text("== SEALED").0 == plain.cut_text("== SEALED").0
}
