// The claims stop at the library's table formatter, so these tests read the finished text.
import random
import ./manifest { Title }
import ./papers { locate_papers }
import ./plan { make_plan }
import ./printed_plan { PartRow, PrintedPlan, PrintedVolume, print_plan, read_plan, table_rows }
import ./samples {
  by_lines, by_random_lines, crowded_record, crowded_record_by_lines, document, mixed_record,
  random_record, record, sealed, titled, transcript, with_attachments,
}
import ./sizes { Limit }

// A document's number and its own page, counted from 1. A cover or an index is document 0.
type Page = (Int, Int)

// The pages that a row of a volume's contents asks for.
fn pages_named(given: Manifest, row: PartRow) -> List<Page> {
  if row.split is some(note) { return note.own_pages.map(page => (row.document, page)) }
  List.filled_by(given.documents[row.document - 1].page_bytes.size, at => (row.document, at + 1))
}

// Adds pages to a volume, and checks that they get the numbers that were printed for them.
fn bind(edit bound: List<Page>, cover_page: Int, pages: [Page], numbers: [Int]) {
  expect numbers == List.filled_by(pages.size, at => cover_page + bound.size + at)
  bound.extend(pages)
}

fn bind_volume(given: Manifest, volume: PrintedVolume, cover_page: Int) -> List<Page> {
  var bound = List<Page>()
  front = volume.cover_pages + volume.index_pages
  bind(edit bound, cover_page, List.filled(front.size, (0, 0)), front)
  for row in volume.parts {
    bind(edit bound, cover_page, pages_named(given, row), row.pages)
  }

  expect volume.page_count == bound.size
  expect volume.parts.all(row => row.title_words == ["Exhibit"])
  bound
}

// Does what a clerk would with the tables under one series' headings. She binds each volume, and
// then opens them wherever a document is said to begin. Returns the pages bound, and those opened.
fn assemble(given: Manifest, printed: PrintedPlan, series: Series) -> (List<Page>, List<Page>) {
  var bound = List<List<Page>>(), covers = List<Int>(), next_cover = 1
  for at, volume in printed.volumes_of(series) {
    expect volume.number == at + 1
    bound.push(bind_volume(given, volume, next_cover))
    covers.push(next_cover)
    if given.page_numbers is :series { next_cover += bound[at].size }
  }

  var opened = List<Page>()
  for row in printed.beginnings.filter(each => each.series == series) {
    page = bound[row.volume - 1][row.page - covers[row.volume - 1]]
    expect page.0 == row.document
    opened.push(page)
  }

  (bound.flat_map(volume => volume.filter(page => page.0 > 0)), opened)
}

test "following the printed plan binds each page in its own series, and finds each document" (
  seed: u32,
) {
  var rng = random.new(seed)
  for given in [random_record(edit rng), crowded_record(edit rng)] {
    printed = read_plan(print_plan(given)) catch volumes.TooLarge(_) { continue }
    for series in Series.all {
      var pages = List<Page>()
      for at, listed in given.documents {
        if listed.sealed != (series == :sealed) { continue }
        for page in 1..=listed.page_bytes.size { pages.push((at + 1, page)) }
      }

      expect assemble(given, printed, series) == (pages, pages.filter(page => page.1 == 1))
    }
  }
}

test "no title adds a line to the plan, or changes what comes before it on its own" (name: Title) {
  var given = record([transcript(9), sealed(1)])
  plain = print_plan(given)
  for edit listed in given.documents { listed.title = name }
  renamed = print_plan(given)
  expect renamed.lines().size == plain.lines().size
  for at, line in plain.lines() {
    expect renamed.lines()[at].starts_with(line.cut_text(" Exhibit").0)
  }
}

test "the public section doesn't depend on a sealed document's title or size" (
  name: Title,
  extra: u8,
) {
  var given = record([transcript(9), sealed(1), document(2)], each(:volume, :series))
  plain = print_plan(given)
  given.documents[1] = transcript(1 + extra % 20)
  given.documents[1].sealed = true
  given.documents[1].title = name
  expect print_plan(given).cut_text("== SEALED").0 == plain.cut_text("== SEALED").0
}

fn print_indexes(given: Manifest, series: Series) -> List<Text> {
  made = make_plan(given)
  packed = made.volumes_of(series)
  covers = paging.cover_pages(given, packed)
  papers = locate_papers(given, made)
  List.filled_by(packed.size, at => describe_index(given, papers, series, packed, covers, at))
}

// Where each document's number first appears in a volume's contents, under that volume's heading.
fn first_places(printed: PrintedPlan) -> Map<Int, Text> {
  var places = Map<Int, Text>()
  for volume in printed.volumes {
    for row in volume.parts {
      if places.has(row.document) { continue }
      places[row.document] = "{volume.name}, page {row.pages[0]}"
    }
  }

  places
}

// The index lines for a volume's parts, as a clerk would type them from the plan. In the samples,
// each word of a title takes a line.
fn type_lines(given: Manifest, places: Map<Int, Text>, volume: PrintedVolume) -> List<Text> {
  var lines = List<Text>()
  for row in volume.parts {
    lines.push("{volume.number} {row.pages[0]} Exhibit")
    lines.grow_by(row.title_words.count(word => word == "Exhibit") - 1, "Exhibit")
    if row.split is some(note) { lines.push(note.text) }
    paper = given.documents[row.document - 1].attached_to else continue
    place = places.get(paper) else panic("#{paper} isn't in the plan")
    if volume.series is :sealed or place.starts_with("Public") {
      lines.push("(attached to {place})")
    }
  }

  lines
}

// The lines under the headings of each page of one volume's index, with single spaces.
fn read_index(text: Str) -> List<List<Text>> {
  text.trim_prefix("\u{c}")
    .split_text("\u{c}")
    .map(page => { table_rows(page).map(line => line.words().list().join(" ")) })
}

test "the printed indexes take the pages that the printed plan reserves, and agree with it" (
  seed: u32,
) {
  var rng = random.new(seed)
  plain = [random_record(edit rng), mixed_record(edit rng)]
  var records = plain.map(each => by_random_lines(edit rng, each))
  records.push(crowded_record_by_lines(edit rng))
  records.append(records.map(each => with_attachments(edit rng, each)))
  for edit given in records {
    given.page_numbers = if rng.below(2) == 0 { :volume } else { :series }
    printed = read_plan(print_plan(given)) catch volumes.TooLarge(_) { continue }
    places = first_places(printed)
    for series in Series.all {
      planned = printed.volumes_of(series)
      typed = planned.map(volume => type_lines(given, places, volume))
      indexes = print_indexes(given, series)
      expect indexes.size == planned.size
      for at, index in indexes {
        pages = read_index(index)
        expect pages.size == planned[at].index_pages.size
        expect pages.all(page => 1 <= page.size <= given.index.page_length())
        covered = if given.index.lists is :series { typed[..] } else { typed[at..at + 1] }
        expect pages.flat_map(lines => lines) == covered.flat_map(lines => lines)
      }
    }
  }
}

test "the public indexes are the same as if there were no sealed documents" (seed: u32) {
  var rng = random.new(seed)
  plain = mixed_record(edit rng)
  var given = by_random_lines(edit rng, plain)
  given.volume_limit = Limit { pages: 60 }
  given.index.lists = each(:volume, :series)
  given.page_numbers = each(:volume, :series)
  alone = print_indexes(given, :public)
  for _ in 0..1 + rng.below(5) {
    secret = manifest.Document { ..given.documents[rng.below(given.documents.size)], sealed: true }
    given.documents.insert(rng.below(given.documents.size + 1), secret)
  }

  expect print_indexes(given, :public) == alone
}

// The record without its sealed documents, or any mention of them.
fn without_sealed(given: Manifest) -> Manifest {
  var documents = given.documents.filter(listed => not listed.sealed)
  for edit listed in documents {
    paper = listed.attached_to else continue
    listed.attached_to = if given.documents[paper - 1].sealed {
      none
    } else {
      given.documents[..paper].count(each => not each.sealed)
    }
  }

  Manifest { ..given, documents }
}

test "attachments between the series leave no trace in the public indexes" (seed: u32) {
  var rng = random.new(seed)
  var plain = mixed_record(edit rng)
  plain.volume_limit = Limit { pages: 60 }
  plain.index.lists = each(:volume, :series)
  plain.page_numbers = each(:volume, :series)
  for at in 0..plain.documents.size - 1 { plain.documents[at].sealed = rng.below(3) == 0 }
  lined = by_random_lines(edit rng, plain)
  given = with_attachments(edit rng, lined)
  expect print_indexes(given, :public) == print_indexes(without_sealed(given), :public)
}

test "no character of a title adds a line or a page to an index" {
  odd = manifest.Document {
    ..document(1),
    title: "A\u{c}B\nC\r\u{1b}\u{200e}\u{85}\u{2028}\u{200e}",
  }

  expect print_indexes(by_lines(3, record([odd])), :public) == [
    "Public volume 1, index page 1 of 1\n  Volume  Page  Document\n"
      + "       1     3  A\u{fffd}B\u{fffd}C\u{fffd}\u{fffd}\u{fffd}\u{fffd}\n\n",
  ]
}

test "each index page is lined up by itself" {
  var given = by_lines(3, record([titled(2, document(9996)), titled(2, document(1))]))
  given.volume_limit = Limit { pages: 10_000 }
  index = print_indexes(given, :public)[0]
  expect index.contains("1 of 2\n  Volume  Page  Document\n       1     4  Exhibit\n")
  expect index.contains("2 of 2\n  Volume   Page  Document\n       1  10000  Exhibit\n")
}
