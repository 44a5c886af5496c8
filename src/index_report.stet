// Writes a volume's index, ready to file.
import unicode
import ./indexing
import ./manifest { Manifest, has_wrapped_titles }
import ./paging { Entry, Place }
import ./papers { PaperPlaces }
import ./phrases { alignments, describe_pages, in_columns, series_heading, series_of }
import ./rules { all_are_fileable }
import ./volumes { Series, Volume }
import ./wording

const form_feed = "\u{c}"

fn describe_paper(manifest: Manifest, paper: Size, place: Place) -> Text {
  claim result == wording.paper_text(manifest, paper, place)

  series = series_of(manifest, paper)
  "(attached to {series_heading(series)} volume {place.volume}, page {place.page})"
}

// A document's number isn't shown, since gaps in the public ones would reveal sealed documents.
fn entry_rows(manifest: Manifest, papers: PaperPlaces, entry: Entry) -> List<List<Text>> {
  claim if has_wrapped_titles(manifest) { wording.are_entry_rows(manifest, papers, entry, result) }

  lines = manifest.documents[entry.part.document].title_lines else panic("the title wasn't wrapped")
  var rows: List<List<Text>> = [["", "{entry.place.volume}", "{entry.place.page}", lines[0]]]
  for at in 1..lines.size { rows.push(["", "", "", lines[at]]) }
  if entry.part.is_split(manifest) {
    rows.push(["", "", "", describe_pages(manifest, entry.part)])
  }

  if manifest.cited_paper(entry.part.document) is some(paper) {
    place = papers.get(paper) else panic("the paper wasn't located")
    rows.push(["", "", "", describe_paper(manifest, paper, place)])
  }

  rows
}

fn index_rows(manifest: Manifest, papers: PaperPlaces, entries: [Entry]) -> List<List<Text>> {
  claim if has_wrapped_titles(manifest) {
    wording.are_index_rows(manifest, papers, entries, result)
      and result.size == 1 + indexing.lines_on(manifest, entries)
  }

  var rows: List<List<Text>> = [["", "Volume", "Page", "Document"]]
  for entry in entries { rows.append(entry_rows(manifest, papers, entry)) }
  rows
}

pub fn index_table(manifest: Manifest, papers: PaperPlaces, entries: [Entry]) -> Text {
  claim if has_wrapped_titles(manifest) {
    any rows: List<List<Text>> {
      wording.are_index_rows(manifest, papers, entries, rows)
        and rows.size == 1 + indexing.lines_on(manifest, entries)
        and result == unicode.format_table(rows, alignments)
    }
  }

  in_columns(index_rows(manifest, papers, entries))
}

// Writes every page of the index of the volume at this position.
pub fn describe_index(
  manifest: Manifest,
  papers: PaperPlaces,
  series: Series,
  volumes: [Volume],
  covers: [i128],
  at: Size,
) -> Text {
  proved require has_wrapped_titles(manifest), at < volumes.size
  proved require all_are_fileable(manifest, volumes),
    paging.are_cover_pages(manifest, volumes, covers)
  claim wording.is_index_text(manifest, papers, series.is_sealed, volumes, at, result)

  pages = indexing.paginate(manifest, paging.index_entries(manifest, volumes, covers, at))
  var text = ""
  for page, entries in pages {
    invariant text == wording.index_pages_text(manifest, papers, series.is_sealed, at, pages, page)

    if at > 0 or page > 0 { text.add(form_feed) }
    text.add("{series_heading(series)} volume {at + 1}, index page {page + 1} of {pages.size}\n")
    text.add(index_table(manifest, papers, entries))
  }

  text
}
