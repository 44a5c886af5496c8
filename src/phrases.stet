// The words, numbers and tables that the three reports share. Documents, volumes and pages are
// printed as counted from 1.
import unicode
import ./manifest { Manifest, document_name }
import ./sizes { Extent }
import ./volumes { FrontMatter, Part, Series }
import ./wording

pub table series_heading(series: Series) -> Str {
  :public => "Public"
  :sealed => "SEALED"
}

pub fn series_of(manifest: Manifest, document: Size) -> Series {
  if manifest.documents[document].sealed { :sealed } else { :public }
}

pub fn with_commas(number: i128) -> Text {
  claim result == decimal_with_commas(number)

  number.text().with_commas()
}

fn plural(noun: Str, count: i128) -> Text {
  if count == 1 { noun } else { "{noun}s" }
}

pub fn counted(count: i128, noun: Str) -> Text { "{with_commas(count)} {plural(noun, count)}" }

pub fn describe_size(size: Extent) -> Text {
  claim result == wording.size_text(size.pages, size.bytes)

  "{counted(size.pages, "page")}, {counted(size.bytes, "byte")}"
}

pub fn number_range(first: i128, count: i128) -> Text {
  if count == 1 { "{first}" } else { "{first}-{first + count - 1}" }
}

// Writes "page 3" or "pages 3-5" for a range that's counted from 0 and leaves out its end.
pub fn named_range(noun: Str, start: Size, end: Size) -> Text {
  claim result == wording.named_range_text(noun, start + 1, end)

  "{plural(noun, end - start)} {number_range(start + 1, end - start)}"
}

pub fn describe_entries(front: FrontMatter) -> Text {
  front.index.entries.with_noun("entry", "entries")
}

pub fn describe_pages(manifest: Manifest, part: Part) -> Text {
  claim result == wording.pages_text(manifest, part)

  total = manifest.documents[part.document].page_bytes.size
  "({named_range("page", part.span.start, part.span.end)} of {total})"
}

pub fn describe_part(manifest: Manifest, part: Part) -> Text {
  claim result == wording.part_text(manifest, part)

  name = document_name(part.document, manifest.documents[part.document].title)
  if part.is_split(manifest) { "{name} {describe_pages(manifest, part)}" } else { name }
}

pub const alignments: [unicode.Align; 3] = [:left, :right, :right]

// The table's formatter replaces control characters, so a title can't forge a line of the plan.
pub fn in_columns(rows: [List<Text>]) -> Text { unicode.format_table(rows, alignments) }
