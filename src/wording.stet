// The exact text that the clerk is to read, for the claims in the reports and main.stet. None of
// this runs. Sizes and page numbers are worked out again here from the manifest and the parts.
import ./index_report { index_table }
import ./indexing { are_index_pages }
import ./manifest { Manifest }
import ./paging { Entry, Place, numbered_before }
import ./papers { PaperPlaces, locates_papers }
import ./plan { Plan, SeriesPlan }
import ./plan_report { beginnings_table, contents_table }
import ./rules {
  attachment_lines, byte_count, cited_paper, entry_lines, front_bytes, front_pages, is_in_series,
  is_whole, leaves_room, page_count, total_bytes, total_pages,
}
import ./submissions { Submission }
import ./volumes { Part, Series, TooLarge, Volume }

pub spec fn count_text(count: Int, one: [u8], several: [u8]) -> [u8] {
  decimal_with_commas(count) + " " + if count == 1 { one } else { several }
}

pub spec fn size_text(pages: Int, bytes: Int) -> [u8] {
  count_text(pages, "page", "pages") + ", " + count_text(bytes, "byte", "bytes")
}

// Both ends are counted from 1, and included.
pub spec fn range_text(first: Int, last: Int) -> [u8] {
  if first == last {
    signed_decimal(first)
  } else {
    signed_decimal(first) + "-" + signed_decimal(last)
  }
}

pub spec fn named_range_text(noun: [u8], first: Int, last: Int) -> [u8] {
  noun + (if first == last { " " } else { "s " }) + range_text(first, last)
}

spec fn series_word(sealed: Bool) -> [u8] {
  if sealed { "SEALED" } else { "Public" }
}

pub spec fn name_text(manifest: Manifest, document: Int) -> [u8] {
  listed = manifest.documents.get(document) else return []
  "#" + signed_decimal(document + 1) + " " + listed.title
}

pub spec fn pages_text(manifest: Manifest, part: Part) -> [u8] {
  listed = manifest.documents.get(part.document) else return []
  pages = named_range_text("page", part.span.start + 1, part.span.end)
  "(" + pages + " of " + signed_decimal(listed.page_bytes.size) + ")"
}

// Only a part that's less than its whole document says which pages it has.
pub spec fn part_text(manifest: Manifest, part: Part) -> [u8] {
  name = name_text(manifest, part.document)
  if is_whole(manifest, part) { name } else { name + " " + pages_text(manifest, part) }
}

spec fn has_cells(row: [Text], first: [u8], second: [u8], third: [u8]) -> Bool {
  row.size == 4 and row[0] == "" and row[1] == first and row[2] == second and row[3] == third
}

// The row is for something of this size, which comes after this many page numbers.
pub spec fn is_contents_row(row: [Text], after: Int, pages: Int, bytes: Int, name: [u8]) -> Bool {
  has_cells(row, range_text(after + 1, after + pages), decimal_with_commas(bytes), name)
}

pub spec fn is_part_row(
  manifest: Manifest,
  volume: Volume,
  before: Int,
  at: Int,
  row: [Text],
) -> Bool {
  part = volume.parts.get(at) else return false
  after = before + front_pages(manifest, volume.front.index.pages) + page_count(volume.parts[..at])
  pages = part.span.end - part.span.start
  is_contents_row(row, after, pages, part.span.bytes, part_text(manifest, part))
}

// The rows are the headings, the cover, the index, and then each part in order.
pub spec fn are_contents_rows(
  manifest: Manifest,
  volume: Volume,
  before: Int,
  rows: [List<Text>],
) -> Bool {
  cover = manifest.cover
  index = volume.front.index.pages
  index_name = "Index, " + count_text(volume.front.index.entries, "entry", "entries")
  rows.size == 3 + volume.parts.size
    and has_cells(rows[0], "Pages", "Bytes", "Contents")
    and is_contents_row(rows[1], before, cover.pages, cover.bytes, "Cover")
    and is_contents_row(
      rows[2],
      before + cover.pages,
      index,
      index * manifest.index.bytes_per_page,
      index_name,
    )
    and every at in 0..volume.parts.size { is_part_row(manifest, volume, before, at, rows[3 + at]) }
}

pub spec fn beginning_text(manifest: Manifest, document: Int) -> [u8] {
  listed = manifest.documents.get(document) else return []
  paper = listed.attached_to else return name_text(manifest, document)
  name_text(manifest, document) + " (attached to #" + signed_decimal(paper) + ")"
}

// The rows are the headings, and then each beginning in order.
pub spec fn are_beginning_rows(
  manifest: Manifest,
  beginnings: [Entry],
  rows: [List<Text>],
) -> Bool {
  rows.size == 1 + beginnings.size
    and has_cells(rows[0], "Volume", "Page", "Document")
    and every at, beginning in beginnings {
      has_cells(
        rows[1 + at],
        signed_decimal(beginning.place.volume),
        signed_decimal(beginning.place.page),
        beginning_text(manifest, beginning.part.document),
      )
    }
}

// Whether a volume is headed as sealed goes by the documents in it, and not by where it's printed.
pub spec fn volume_text(manifest: Manifest, volumes: [Volume], at: Int) -> [u8] {
  volume = volumes.get(at) else return []
  cover_page = i128.of(1 + numbered_before(manifest, volumes, at)) else return []
  is_sealed = any part in volume.parts { is_in_series(manifest, true, part.document) }
  size = size_text(
    front_pages(manifest, volume.front.index.pages) + page_count(volume.parts),
    front_bytes(manifest, volume.front.index.pages) + byte_count(volume.parts),
  )

  heading = "\n" + series_word(is_sealed) + " volume " + signed_decimal(at + 1) + ": " + size + "\n"
  heading + contents_table(manifest, volume, cover_page)
}

pub spec fn volumes_text(manifest: Manifest, volumes: [Volume], start: Int, end: Int) -> [u8] {
  range_list(start, end).flat_map(at => volume_text(manifest, volumes, at))
}

pub spec fn submission_text(manifest: Manifest, sealed: Bool, plan: SeriesPlan, at: Int) -> [u8] {
  Submission { start, end, .. } = plan.submissions.get(at) else return []
  if not (start <= end <= plan.volumes.size) { return [] }
  size = size_text(total_pages(plan.volumes[start..end]), total_bytes(plan.volumes[start..end]))
  ("\n-- " + series_word(sealed) + " submission " + signed_decimal(at + 1) + ": ")
    + (named_range_text("volume", start + 1, end) + ", " + size + " --\n")
    + volumes_text(manifest, plan.volumes, start, end)
}

pub spec fn submissions_text(
  manifest: Manifest,
  sealed: Bool,
  plan: SeriesPlan,
  count: Int,
) -> [u8] {
  range_list(0, count).flat_map(at => submission_text(manifest, sealed, plan, at))
}

pub spec fn series_text(manifest: Manifest, sealed: Bool, plan: SeriesPlan) -> [u8] {
  volumes = count_text(plan.volumes.size, "volume", "volumes")
  submissions = count_text(plan.submissions.size, "submission", "submissions")
  ("== " + series_word(sealed) + " series: " + volumes + " in " + submissions + " ==\n")
    + submissions_text(manifest, sealed, plan, plan.submissions.size)
    + ("\nWhere each " + (if sealed { "sealed" } else { "public" }) + " document begins\n")
    + beginnings_table(manifest, plan.volumes)
}

// The public section comes first, and a series that has no volumes has no section.
pub spec fn plan_text(manifest: Manifest, plan: Plan) -> [u8] {
  public = series_text(manifest, false, plan.public)
  sealed = series_text(manifest, true, plan.sealed)
  match (plan.public.volumes.size > 0, plan.sealed.volumes.size > 0) {
    (true, true) => public + "\n" + sealed
    (true, false) => public
    (false, true) => sealed
    (false, false) => []
  }
}

pub spec fn paper_text(manifest: Manifest, paper: Int, place: Place) -> [u8] {
  ("(attached to " + series_word(is_in_series(manifest, true, paper)))
    + (" volume " + signed_decimal(place.volume) + ", page " + signed_decimal(place.page) + ")")
}

// The rows are the title's lines, with the volume and page on the first, then a split's pages, and
// last where an attachment's paper begins.
pub spec fn are_entry_rows(
  manifest: Manifest,
  papers: PaperPlaces,
  entry: Entry,
  rows: [List<Text>],
) -> Bool {
  listed = manifest.documents.get(entry.part.document) else return false
  title = listed.title_lines else return false
  is_split = not is_whole(manifest, entry.part)
  title.size > 0
    and rows.size
      == title.size
        + (if is_split { 1 } else { 0 })
        + attachment_lines(manifest, entry.part.document)
    and has_cells(
      rows[0],
      signed_decimal(entry.place.volume),
      signed_decimal(entry.place.page),
      title[0],
    )
    and (every at in 1..title.size { has_cells(rows[at], "", "", title[at]) })
    and (if is_split {
      has_cells(rows[title.size], "", "", pages_text(manifest, entry.part))
    })
    and (if cited_paper(manifest, entry.part.document) is some(paper) {
      papers.get(paper) is some(place)
        and has_cells(rows[rows.size - 1], "", "", paper_text(manifest, paper, place))
    })
}

// The rows are the headings, and then those of each entry in order.
pub spec fn are_index_rows(
  manifest: Manifest,
  papers: PaperPlaces,
  entries: [Entry],
  rows: [List<Text>],
) -> Bool {
  last =
    entries.last() else return rows.size == 1 and has_cells(rows[0], "Volume", "Page", "Document")
  start = rows.size - entry_lines(manifest, last.part)
  0 <= start <= rows.size
    and are_index_rows(manifest, papers, entries[..entries.size - 1], rows[..start])
    and are_entry_rows(manifest, papers, last, rows[start..])
}

// Wherever the sealed documents begin, a page of public entries reads the same.
pub proof fn public_rows_hide_sealed_papers(
  manifest: Manifest,
  one: PaperPlaces,
  other: PaperPlaces,
  entries: [Entry],
  rows: [List<Text>],
) {
  require every entry in entries { is_in_series(manifest, false, entry.part.document) }
  require every document, listed in manifest.documents {
    listed.sealed or one.get(document) == other.get(document)
  }

  claim are_index_rows(manifest, one, entries, rows)
    == are_index_rows(manifest, other, entries, rows)

  if entries.last() is some(last) {
    start = rows.size - entry_lines(manifest, last.part)
    if start >= 0 {
      public_rows_hide_sealed_papers(
        manifest,
        one,
        other,
        entries[..entries.size - 1],
        rows[..start],
      )
    }
  }
}

// A form feed comes before every page but the first volume's first.
spec fn index_page_text(
  manifest: Manifest,
  papers: PaperPlaces,
  sealed: Bool,
  volume: Int,
  pages: [List<Entry>],
  at: Int,
) -> [u8] {
  entries = pages.get(at) else return []
  form_feed: [u8] = if volume == 0 and at == 0 { "" } else { "\u{c}" }
  form_feed
    + (series_word(sealed) + " volume " + signed_decimal(volume + 1))
    + (", index page " + signed_decimal(at + 1) + " of " + signed_decimal(pages.size) + "\n")
    + index_table(manifest, papers, entries)
}

pub spec fn index_pages_text(
  manifest: Manifest,
  papers: PaperPlaces,
  sealed: Bool,
  volume: Int,
  pages: [List<Entry>],
  count: Int,
) -> [u8] {
  range_list(0, count).flat_map(at => index_page_text(manifest, papers, sealed, volume, pages, at))
}

// The text is every page of the index of the volume at this position.
pub spec fn is_index_text(
  manifest: Manifest,
  papers: PaperPlaces,
  sealed: Bool,
  volumes: [Volume],
  at: Int,
  text: [u8],
) -> Bool {
  any pages: List<List<Entry>> {
    are_index_pages(manifest, volumes, at, pages)
      and text == index_pages_text(manifest, papers, sealed, at, pages, pages.size)
  }
}

// The same, and each "attached to" line gives the place where this plan has the paper's first page.
pub spec fn is_planned_index(
  manifest: Manifest,
  plan: Plan,
  series: Series,
  at: Int,
  text: [u8],
) -> Bool {
  sealed = series is :sealed
  own = if sealed { plan.sealed } else { plan.public }
  any papers: PaperPlaces {
    locates_papers(manifest, plan, papers)
      and is_index_text(manifest, papers, sealed, own.volumes, at, text)
  }
}

// The output is written in pieces: the whole plan, or else one volume's index after another.
pub spec fn is_output(
  manifest: Manifest,
  plan: Plan,
  indexes: Series?,
  piece: Int,
  text: [u8],
) -> Bool {
  match indexes {
    none => piece == 0 and text == plan_text(manifest, plan)
    some(series) => is_planned_index(manifest, plan, series, piece, text)
  }
}

pub spec fn output_count(plan: Plan, indexes: Series?) -> Int {
  match indexes {
    none => 1
    some(:public) => plan.public.volumes.size
    some(:sealed) => plan.sealed.volumes.size
  }
}

spec fn stricter(volume: Int?, submission: Int?) -> Int? {
  own = volume else return submission
  min(own, submission else own)
}

pub spec fn limit_text(pages: Int?, bytes: Int?) -> [u8] {
  match (pages, bytes) {
    (some(most_pages), some(most_bytes)) => size_text(most_pages, most_bytes)
    (some(most), none) => count_text(most, "page", "pages")
    (none, some(most)) => count_text(most, "byte", "bytes")
    (none, none) => []
  }
}

// A document is only named if a smaller one would fit.
pub spec fn refusal_text(manifest: Manifest, problem: TooLarge) -> [u8] {
  (span, index_pages) = (problem.part.span, problem.front.index.pages)
  index = count_text(problem.front.index.entries, "entry", "entries")
  needed = size_text(
    front_pages(manifest, index_pages) + span.end - span.start,
    front_bytes(manifest, index_pages) + span.bytes,
  )
  limit = limit_text(
    stricter(manifest.volume_limit.pages, manifest.submission_limit.pages),
    stricter(manifest.volume_limit.bytes, manifest.submission_limit.bytes),
  )

  if not leaves_room(manifest, problem.front) {
    sealed = is_in_series(manifest, true, problem.part.document)
    front = size_text(front_pages(manifest, index_pages), front_bytes(manifest, index_pages))
    return "The cover and index leave no room for documents in a "
      + (if sealed { "sealed" } else { "public" })
      + (" volume. With an index of " + index + " they need " + front)
      + (", and the limit is " + limit + ".")
  }

  part_text(manifest, problem.part)
    + " doesn't fit in a volume, and has no permitted break. "
    + ("With the cover and an index of " + index + " it needs " + needed)
    + (", and the limit is " + limit + ".")
}
