// The claims stop at the library's table formatter, so these tests read the finished text.
import random
import ./manifest { Title }
import ./printed_plan { PartRow, PrintedPlan, PrintedVolume, print_plan, read_plan }
import ./samples { crowded_record, document, random_record, record, sealed, transcript }
import ./volumes { TooLarge }

// A document's number and its own page, counted from 1. A cover or an index is document 0.
type Page = (Int, Int)

// The pages that a row of a volume's contents asks for.
fn pages_named(given: Manifest, row: PartRow) -> List<Page> {
  if row.split is some(note) { return note.own_pages.map(page => (row.document, page)) }
  List.filled_by(given.documents[row.document - 1].page_bytes.size, at => (row.document, at + 1))
}

// Adds pages to a volume, and checks that they get the numbers that were printed for them.
fn bind(edit bound: List<Page>, cover_page: Int, pages: [Page], numbers: [Int]) {
  expect numbers == List.filled_by(pages.size, at => cover_page + bound.size + at)
  bound.extend(pages)
}

fn bind_volume(given: Manifest, volume: PrintedVolume, cover_page: Int) -> List<Page> {
  var bound = List<Page>()
  front = volume.cover_pages + volume.index_pages
  bind(edit bound, cover_page, List.filled(front.size, (0, 0)), front)
  for row in volume.parts {
    bind(edit bound, cover_page, pages_named(given, row), row.pages)
  }

  expect volume.page_count == bound.size
  expect volume.parts.all(row => row.title_words == ["Exhibit"])
  bound
}

// Does what a clerk would with the tables under one series' headings. She binds each volume, and
// then opens them wherever a document is said to begin. Returns the pages bound, and those opened.
fn assemble(given: Manifest, printed: PrintedPlan, series: Series) -> (List<Page>, List<Page>) {
  var bound = List<List<Page>>(), covers = List<Int>(), next_cover = 1
  for at, volume in printed.volumes_of(series) {
    expect volume.number == at + 1
    bound.push(bind_volume(given, volume, next_cover))
    covers.push(next_cover)
    if given.page_numbers is :series { next_cover += bound[at].size }
  }

  var opened = List<Page>()
  for row in printed.beginnings.filter(each => each.series == series) {
    page = bound[row.volume - 1][row.page - covers[row.volume - 1]]
    expect page.0 == row.document
    opened.push(page)
  }

  (bound.flat_map(volume => volume.filter(page => page.0 > 0)), opened)
}

test "following the printed plan binds each page in its own series, and finds each document" (
  seed: u32,
) {
  var rng = random.new(seed)
  for given in [random_record(edit rng), crowded_record(edit rng)] {
    printed = read_plan(print_plan(given)) catch TooLarge(_) { continue }
    for series in Series.all {
      var pages = List<Page>()
      for at, listed in given.documents {
        if listed.sealed != (series == :sealed) { continue }
        for page in 1..=listed.page_bytes.size { pages.push((at + 1, page)) }
      }

      expect assemble(given, printed, series) == (pages, pages.filter(page => page.1 == 1))
    }
  }
}

test "no title adds a line to the plan, or changes what comes before it on its own" (name: Title) {
  var given = record([transcript(9), sealed(1)])
  plain = print_plan(given)
  for edit listed in given.documents { listed.title = name }
  renamed = print_plan(given)
  expect renamed.lines().size == plain.lines().size
  for at, line in plain.lines() {
    expect renamed.lines()[at].starts_with(line.cut_text(" Exhibit").0)
  }
}

test "the public section doesn't depend on a sealed document's title or size" (
  name: Title,
  extra: u8,
) {
  var given = record([transcript(9), sealed(1), document(2)], each(:volume, :series))
  plain = print_plan(given)
  given.documents[1] = transcript(1 + extra % 20)
  given.documents[1].sealed = true
  given.documents[1].title = name
  expect print_plan(given).cut_text("== SEALED").0 == plain.cut_text("== SEALED").0
}
