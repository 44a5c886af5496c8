// Reads a printed plan back, for the tests of its finished text. No title may have a parenthesis.
import ./manifest { Manifest }
import ./plan { make_plan }
import ./plan_report { describe_plan }
import ./volumes { Series }

// Numbers are as they're printed, so documents, volumes and pages are counted from 1.
pub data PrintedPlan { volumes: List<PrintedVolume> = [], beginnings: List<BeginningRow> = [] }

// The lists have the page numbers that the volume's table gives to its cover and its index.
pub data PrintedVolume {
  name: Text,  // such as "SEALED volume 2"
  series: Series,
  number: Int,
  page_count: Int,
  cover_pages: List<Int>,
  index_pages: List<Int>,
  parts: List<PartRow>,
}

pub data PartRow { pages: List<Int>, document: Int, title_words: List<Text>, split: SplitNote? }

// Such as "(pages 1-6 of 14)", and those pages of the document.
pub data SplitNote { text: Text, own_pages: List<Int> }

pub data BeginningRow { series: Series, volume: Int, page: Int, document: Int }

pub fn print_plan(given: Manifest) -> Text { describe_plan(given, make_plan(given)) }

pub fn PrintedPlan.volumes_of(self, series: Series) -> List<PrintedVolume> {
  @volumes.filter(volume => volume.series == series)
}

// Leaves out a table's first two lines, which are its heading and its columns' names.
pub fn table_rows(text: Str) -> List<Str> { copy text.lines()[2..] }

fn read_number(word: Str) -> Int {
  word.trim_chars(ascii_set("#:")).replace(",", "").to_int() else panic("{word} isn't a number")
}

// Reads "3" or "3-5".
fn read_range(word: Str) -> List<Int> {
  (first, last) = word.cut('-')
  start = read_number(first)
  List.filled_by(read_number(last else first) - start + 1, at => start + at)
}

fn read_series(word: Str) -> Series {
  Series.from_name(word.lower_ascii()) else panic("{word} isn't a series")
}

fn read_split_note(text: Str) -> SplitNote {
  [_noun, range, "of", _total] = text.words().list() else panic("{text} doesn't give pages")
  SplitNote { text, own_pages: read_range(range) }
}

// Reads a row such as "6-11  180,000  #3 Trial transcript (pages 1-6 of 14)".
fn read_part(row: Str) -> PartRow {
  (name_at, note_at) = (row.find_or_end('#'), row.find_or_end('('))
  [pages, _bytes] = row[..name_at].words().list() else panic("bad row: {row}")
  (document, some(title)) = row[name_at..note_at].cut(' ') else panic("no title: {row}")
  PartRow {
    pages: read_range(pages),
    document: read_number(document),
    title_words: title.words().map(word => "{word}"),
    split: if note_at < row.size { read_split_note(row[note_at..]) } else { none },
  }
}

// Returns the pages in the row of a cover or an index, whose contents begin with this word.
fn read_front_row(row: Str, word: Str) -> List<Int> {
  [pages, _bytes, contents, ..] = row.words().list() else panic("bad row: {row}")
  expect contents == word
  read_range(pages)
}

fn read_beginning(series: Series, row: Str) -> BeginningRow {
  [volume, page, document, ..] = row.words().list() else panic("bad row: {row}")
  BeginningRow {
    series,
    volume: read_number(volume),
    page: read_number(page),
    document: read_number(document),
  }
}

pub fn read_plan(text: Str) -> PrintedPlan {
  var printed = PrintedPlan {}
  for paragraph in text.split_text("\n\n") {
    // The heading of a series or a submission has no table under it.
    [heading, _column_names, ..] = paragraph.lines() else continue
    rows = table_rows(paragraph)
    match heading.words().list() {
      [series, "volume", number, page_count, ..] => {
        (cover, index, parts) = (rows[0], rows[1], rows[2..])
        printed.volumes.push(PrintedVolume {
          name: heading.cut(':').0,
          series: read_series(series),
          number: read_number(number),
          page_count: read_number(page_count),
          cover_pages: read_front_row(cover, "Cover"),
          index_pages: read_front_row(index, "Index,"),
          parts: parts.map(row => read_part(row)),
        })
      }
      ["Where", "each", series, ..] => for row in rows {
        printed.beginnings.push(read_beginning(read_series(series), row))
      }
      else => panic("unknown heading: {heading}")
    }
  }

  printed
}
