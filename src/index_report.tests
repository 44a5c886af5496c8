// The claims stop at the library's table formatter, so these tests read the finished text.
import random
import ./papers { locate_papers }
import ./plan { make_plan }
import ./printed_plan { PrintedPlan, PrintedVolume, print_plan, read_plan, table_rows }
import ./samples {
  by_lines, by_random_lines, crowded_record_by_lines, document, mixed_record, random_record, record,
  titled, with_attachments,
}
import ./sizes { Limit }
import ./volumes { TooLarge }

fn print_indexes(given: Manifest, series: Series) -> List<Text> {
  made = make_plan(given)
  packed = made.volumes_of(series)
  covers = paging.cover_pages(given, packed)
  papers = locate_papers(given, made)
  List.filled_by(packed.size, at => describe_index(given, papers, series, packed, covers, at))
}

// Where each document's number first appears in a volume's contents, under that volume's heading.
fn first_places(printed: PrintedPlan) -> Map<Int, Text> {
  var places = Map<Int, Text>()
  for volume in printed.volumes {
    for row in volume.parts {
      if places.has(row.document) { continue }
      places[row.document] = "{volume.name}, page {row.pages[0]}"
    }
  }

  places
}

// The index lines for a volume's parts, as a clerk would type them from the plan. In the samples,
// each word of a title takes a line.
fn type_lines(given: Manifest, places: Map<Int, Text>, volume: PrintedVolume) -> List<Text> {
  var lines = List<Text>()
  for row in volume.parts {
    lines.push("{volume.number} {row.pages[0]} Exhibit")
    lines.grow_by(row.title_words.count(word => word == "Exhibit") - 1, "Exhibit")
    if row.split is some(note) { lines.push(note.text) }
    paper = given.documents[row.document - 1].attached_to else continue
    place = places.get(paper) else panic("#{paper} isn't in the plan")
    if volume.series is :sealed or place.starts_with("Public") {
      lines.push("(attached to {place})")
    }
  }

  lines
}

// The lines under the headings of each page of one volume's index, with single spaces.
fn read_index(text: Str) -> List<List<Text>> {
  text.trim_prefix("\u{c}")
    .split_text("\u{c}")
    .map(page => { table_rows(page).map(line => line.words().list().join(" ")) })
}

test "the printed indexes take the pages that the printed plan reserves, and agree with it" (
  seed: u32,
) {
  var rng = random.new(seed)
  plain = [random_record(edit rng), mixed_record(edit rng)]
  var records = plain.map(each => by_random_lines(edit rng, each))
  records.push(crowded_record_by_lines(edit rng))
  records.append(records.map(each => with_attachments(edit rng, each)))
  for edit given in records {
    given.page_numbers = if rng.below(2) == 0 { :volume } else { :series }
    printed = read_plan(print_plan(given)) catch TooLarge(_) { continue }
    places = first_places(printed)
    for series in Series.all {
      planned = printed.volumes_of(series)
      typed = planned.map(volume => type_lines(given, places, volume))
      indexes = print_indexes(given, series)
      expect indexes.size == planned.size
      for at, index in indexes {
        pages = read_index(index)
        expect pages.size == planned[at].index_pages.size
        expect pages.all(page => 1 <= page.size <= given.index.page_length())
        covered = if given.index.lists is :series { typed[..] } else { typed[at..at + 1] }
        expect pages.flat_map(lines => lines) == covered.flat_map(lines => lines)
      }
    }
  }
}

test "the public indexes are the same as if there were no sealed documents" (seed: u32) {
  var rng = random.new(seed)
  plain = mixed_record(edit rng)
  var given = by_random_lines(edit rng, plain)
  given.volume_limit = Limit { pages: 60 }
  given.index.lists = each(:volume, :series)
  given.page_numbers = each(:volume, :series)
  alone = print_indexes(given, :public)
  for _ in 0..1 + rng.below(5) {
    secret = manifest.Document { ..given.documents[rng.below(given.documents.size)], sealed: true }
    given.documents.insert(rng.below(given.documents.size + 1), secret)
  }

  expect print_indexes(given, :public) == alone
}

// The record without its sealed documents, or any mention of them.
fn without_sealed(given: Manifest) -> Manifest {
  var documents = given.documents.filter(listed => not listed.sealed)
  for edit listed in documents {
    paper = listed.attached_to else continue
    listed.attached_to = if given.documents[paper - 1].sealed {
      none
    } else {
      given.documents[..paper].count(each => not each.sealed)
    }
  }

  Manifest { ..given, documents }
}

test "attachments between the series leave no trace in the public indexes" (seed: u32) {
  var rng = random.new(seed)
  var plain = mixed_record(edit rng)
  plain.volume_limit = Limit { pages: 60 }
  plain.index.lists = each(:volume, :series)
  plain.page_numbers = each(:volume, :series)
  for at in 0..plain.documents.size - 1 { plain.documents[at].sealed = rng.below(3) == 0 }
  lined = by_random_lines(edit rng, plain)
  given = with_attachments(edit rng, lined)
  expect print_indexes(given, :public) == print_indexes(without_sealed(given), :public)
}

test "no character of a title adds a line or a page to an index" {
  odd = manifest.Document {
    ..document(1),
    title: "A\u{c}B\nC\r\u{1b}\u{200e}\u{85}\u{2028}\u{200e}",
  }

  expect print_indexes(by_lines(3, record([odd])), :public) == [
    "Public volume 1, index page 1 of 1\n  Volume  Page  Document\n"
      + "       1     3  A\u{fffd}B\u{fffd}C\u{fffd}\u{fffd}\u{fffd}\u{fffd}\n\n",
  ]
}

test "each index page is lined up by itself" {
  var given = by_lines(3, record([titled(2, document(9996)), titled(2, document(1))]))
  given.volume_limit = Limit { pages: 10_000 }
  index = print_indexes(given, :public)[0]
  expect index.contains("1 of 2\n  Volume  Page  Document\n       1     4  Exhibit\n")
  expect index.contains("2 of 2\n  Volume   Page  Document\n       1  10000  Exhibit\n")
}
