// Fits an index into pages. With entries_per_page, each entry counts as one line of a page.
import ./manifest { Manifest }
import ./paging { Entry }
import ./rules { is_index_of }
import ./volumes { Part }

pub data IndexSize { entries: Size = 0, pages: Size = 0, last_page_lines: Int = 0 }

fn entry_lines(manifest: Manifest, document: Size, is_split: Bool) -> Size {
  if manifest.index.lines_per_page is none { return 1 }
  manifest.documents[document].title_lines.size + if is_split { 1 } else { 0 }
}

// Adds the entry for a document, or for one part of it. An entry is never divided between pages.
pub fn IndexSize.plus_entry(self, manifest: Manifest, document: Size, is_split: Bool) -> IndexSize {
  lines = entry_lines(manifest, document, is_split)
  if @pages > 0 and @last_page_lines <= manifest.index.page_length() - lines {
    IndexSize { entries: @entries + 1, pages: @pages, last_page_lines: @last_page_lines + lines }
  } else {
    IndexSize { entries: @entries + 1, pages: @pages + 1, last_page_lines: lines }
  }
}

pub fn measure(manifest: Manifest, parts: [Part]) -> IndexSize {
  proved require every part in parts { part.document < manifest.documents.size }
  claim never panics
  claim is_index_of(manifest, result, parts)

  var index = IndexSize {}
  for at, part in parts {
    invariant is_index_of(manifest, index, parts[..at])

    index = index.plus_entry(manifest, part.document, part.is_split(manifest))
  }

  index
}

// Returns the entries on each page of the index.
pub fn paginate(manifest: Manifest, entries: [Entry]) -> List<List<Entry>> {
  var pages = List<List<Entry>>(), index = IndexSize {}
  for entry in entries {
    index = index.plus_entry(manifest, entry.part.document, entry.part.is_split(manifest))
    if index.pages > pages.size { pages.push([entry]) } else { pages[pages.size - 1].push(entry) }
  }

  pages
}
