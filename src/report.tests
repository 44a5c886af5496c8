// The claims stop at the library's table formatter, so these tests read the finished text.
import random
import ./manifest { Title }
import ./papers { locate_papers }
import ./plan { make_plan }
import ./samples {
  by_lines, by_random_lines, crowded_record, crowded_record_by_lines, document, mixed_record,
  random_record, record, sealed, titled, transcript, with_attachments,
}

fn printed(given: Manifest) -> Text { describe_plan(given, make_plan(given)) }

fn number(word: Str) -> Int {
  word.trim_chars(ascii_set("#:")).replace(",", "").to_int() else panic("{word} isn't a number")
}

// Reads "3" or "3-5".
fn numbers_in(word: Str) -> List<Int> {
  (first, last) = word.cut('-')
  List.filled_by(number(last else first) - number(first) + 1, at => number(first) + at)
}

// A document's number and its own page, counted from 1. A cover or an index is document 0.
type Page = (Int, Int)

// The pages that a row of a volume's contents asks for, given the words of its last column.
fn pages_named(given: Manifest, words: [Str], count: Size) -> List<Page> {
  match words {
    [name, "Exhibit", _, pages, "of", _] => numbers_in(pages).map(page => (number(name), page))
    [name, "Exhibit"] => List.filled_by(
      given.documents[number(name) - 1].page_bytes.size,
      at => (number(name), at + 1),
    )
    else => List.filled(count, (0, 0))
  }
}

// Does what a clerk would with the tables under one series' headings. She binds each volume, and
// then opens them wherever a document is said to begin. Returns the pages bound, and those opened.
fn assemble(given: Manifest, text: Str, series: Series) -> (List<Page>, List<Page>) {
  var bound = List<List<Page>>(), opened = List<Page>(), covers = List<Int>()
  for paragraph in text.split_text("\n\n") {
    rows = paragraph.lines().map(line => line.words().list())
    match rows[0] {
      [heading, "volume", at, size, ..] if heading.lower_ascii() == series.name => {
        cover = if given.page_numbers is :series {
          1 + bound.sum(pages => Int(pages.size))
        } else {
          1
        }

        var volume = List<Page>()
        for row in rows[2..] {
          places = numbers_in(row[0])
          expect places[0] == cover + volume.size
          volume.extend(pages_named(given, row[2..], places.size))
          expect places.last() == cover + volume.size - 1
        }

        expect number(at) == bound.size + 1 and number(size) == volume.size
        bound.push(volume)
        covers.push(cover)
      }
      ["Where", "each", heading, ..] if heading == series.name => for row in rows[2..] {
        at = number(row[0]) - 1
        page = bound[at][number(row[1]) - covers[at]]
        expect page.0 == number(row[2])
        opened.push(page)
      }
      else => {}
    }
  }

  (bound.flat_map(volume => volume.filter(page => page.0 > 0)), opened)
}

test "following the printed plan binds each page in its own series, and finds each document" (
  seed: u32,
) {
  var rng = random.new(seed)
  for given in [random_record(edit rng), crowded_record(edit rng)] {
    text = printed(given) catch TooLarge(_) { continue }
    for series in Series.all {
      var pages = List<Page>()
      for at, listed in given.documents {
        if listed.sealed != (series == :sealed) { continue }
        for page in 1..=listed.page_bytes.size { pages.push((at + 1, page)) }
      }

      expect assemble(given, text, series) == (pages, pages.filter(page => page.1 == 1))
    }
  }
}

test "no title adds a line to the plan, or changes what comes before it on its own" (name: Title) {
  var given = record([transcript(9), sealed(1)])
  plain = printed(given)
  for edit listed in given.documents { listed.title = name }
  renamed = printed(given)
  expect renamed.lines().size == plain.lines().size
  for at, line in plain.lines() {
    expect renamed.lines()[at].starts_with(line.cut_text(" Exhibit").0)
  }
}

test "no character that's accepted as a title leaves its cell blank" {
  set_time_limit(120s)
  var unseen = List<Text>()
  for code in 0..=0x10ffff {
    char = Char.of(u32(code)) else continue
    name = Title.of("{char}") else continue
    if in_columns([[name]]).is_blank() { unseen.push(code.hex(4)) }
  }

  expect unseen == []
}

test "the public section doesn't depend on a sealed document's title or size" (
  name: Title,
  extra: u8,
) {
  var given = record([transcript(9), sealed(1), document(2)], each(:volume, :series))
  plain = printed(given)
  given.documents[1] = transcript(1 + extra % 20)
  given.documents[1].sealed = true
  given.documents[1].title = name
  expect printed(given).cut_text("== SEALED").0 == plain.cut_text("== SEALED").0
}

fn printed_indexes(given: Manifest, series: Series) -> List<Text> {
  made = make_plan(given)
  packed = made.volumes_of(series)
  covers = paging.cover_pages(given, packed)
  papers = locate_papers(given, made)
  List.filled_by(packed.size, at => describe_index(given, papers, series, packed, covers, at))
}

// What the printed plan says of a volume: its index's pages, and the lines of its parts' entries.
data Planned { index_pages: Size, lines: List<Text> }

// Where each document's number first appears in a volume's contents, under that volume's heading.
fn read_places(text: Str) -> Map<Int, Text> {
  var places = Map<Int, Text>()
  for paragraph in text.split_text("\n\n") {
    rows = paragraph.lines().map(line => line.words().list())
    if rows[0][1] != "volume" { continue }
    for row in rows[4..] {
      if places.has(number(row[2])) { continue }
      places[number(row[2])] = "{paragraph.cut(':').0}, page {numbers_in(row[0])[0]}"
    }
  }

  places
}

fn read_plan(given: Manifest, text: Str, series: Series) -> List<Planned> {
  places = read_places(text)
  var planned = List<Planned>()
  for paragraph in text.split_text("\n\n") {
    rows = paragraph.lines().map(line => line.words().list())
    if rows[0][0].lower_ascii() != series.name { continue }
    var lines = List<Text>()
    for row in rows[4..] {
      words = row.count(word => word == "Exhibit")
      lines.push("{number(rows[0][2])} {numbers_in(row[0])[0]} Exhibit")
      lines.grow_by(words - 1, "Exhibit")
      if row.size > 3 + words { lines.push(row[3 + words..].join(" ")) }
      paper = given.documents[number(row[2]) - 1].attached_to else continue
      place = places.get(paper) else panic("#{paper} isn't in the plan")
      if series is :sealed or place.starts_with("Public") { lines.push("(attached to {place})") }
    }

    planned.push(Planned { index_pages: numbers_in(rows[3][0]).size, lines })
  }

  planned
}

test "the printed indexes take the pages that the printed plan reserves, and agree with it" (
  seed: u32,
) {
  var rng = random.new(seed)
  plain = [random_record(edit rng), mixed_record(edit rng)]
  var records = plain.map(each => by_random_lines(edit rng, each))
  records.push(crowded_record_by_lines(edit rng))
  records.append(records.map(each => with_attachments(edit rng, each)))
  for edit given in records {
    given.page_numbers = if rng.below(2) == 0 { :volume } else { :series }
    text = printed(given) catch TooLarge(_) { continue }
    for series in Series.all {
      planned = read_plan(given, text, series)
      indexes = printed_indexes(given, series)
      expect indexes.size == planned.size
      for at, index in indexes {
        pages = index.trim_prefix("\u{c}").split_text("\u{c}").map(page => copy page.lines()[2..])
        expect pages.size == planned[at].index_pages
        expect pages.all(page => 1 <= page.size <= given.index.page_length())
        covered = if given.index.lists is :series { planned[..] } else { planned[at..at + 1] }
        expect pages.flat_map(page => page.map(line => line.words().list().join(" ")))
          == covered.flat_map(volume => volume.lines)
      }
    }
  }
}

test "the public indexes are the same as if there were no sealed documents" (seed: u32) {
  var rng = random.new(seed)
  plain = mixed_record(edit rng)
  var given = by_random_lines(edit rng, plain)
  given.volume_limit = Limit { pages: 60 }
  given.index.lists = each(:volume, :series)
  given.page_numbers = each(:volume, :series)
  alone = printed_indexes(given, :public)
  for _ in 0..1 + rng.below(5) {
    secret = manifest.Document { ..given.documents[rng.below(given.documents.size)], sealed: true }
    given.documents.insert(rng.below(given.documents.size + 1), secret)
  }

  expect printed_indexes(given, :public) == alone
}

// The record without its sealed documents, or any mention of them.
fn without_sealed(given: Manifest) -> Manifest {
  var documents = given.documents.filter(listed => not listed.sealed)
  for edit listed in documents {
    paper = listed.attached_to else continue
    listed.attached_to = if given.documents[paper - 1].sealed {
      none
    } else {
      given.documents[..paper].count(each => not each.sealed)
    }
  }

  Manifest { ..given, documents }
}

test "attachments between the series leave no trace in the public indexes" (seed: u32) {
  var rng = random.new(seed)
  var plain = mixed_record(edit rng)
  plain.volume_limit = Limit { pages: 60 }
  plain.index.lists = each(:volume, :series)
  plain.page_numbers = each(:volume, :series)
  for at in 0..plain.documents.size - 1 { plain.documents[at].sealed = rng.below(3) == 0 }
  lined = by_random_lines(edit rng, plain)
  given = with_attachments(edit rng, lined)
  expect printed_indexes(given, :public) == printed_indexes(without_sealed(given), :public)
}

test "no character of a title adds a line or a page to an index" {
  odd = manifest.Document {
    ..document(1),
    title: "A\u{c}B\nC\r\u{1b}\u{200e}\u{85}\u{2028}\u{200e}",
  }

  expect printed_indexes(by_lines(3, record([odd])), :public) == [
    "Public volume 1, index page 1 of 1\n  Volume  Page  Document\n"
      + "       1     3  A\u{fffd}B\u{fffd}C\u{fffd}\u{fffd}\u{fffd}\u{fffd}\n\n",
  ]
}

test "each index page is lined up by itself" {
  var given = by_lines(3, record([titled(2, document(9996)), titled(2, document(1))]))
  given.volume_limit = Limit { pages: 10_000 }
  index = printed_indexes(given, :public)[0]
  expect index.contains("1 of 2\n  Volume  Page  Document\n       1     4  Exhibit\n")
  expect index.contains("2 of 2\n  Volume   Page  Document\n       1  10000  Exhibit\n")
}
