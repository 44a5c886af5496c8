// Fits an index into pages. If room goes by entries, each entry counts as one line of a page.
import ./manifest { Manifest, has_wrapped_titles }
import ./paging { Entry, are_entries_of }
import ./rules { is_index_of, layout, page_room }
import ./volumes { Part, Volume }

pub data IndexSize { entries: Size = 0, pages: Size = 0, last_page_lines: Int = 0 }

fn entry_lines(manifest: Manifest, document: Size, is_split: Bool) -> Size {
  if manifest.index.room is :by_entries(_) { return 1 }
  manifest.documents[document].title_line_count()
    + (if is_split { 1 } else { 0 })
    + (if manifest.cited_paper(document) is not none { 1 } else { 0 })
}

// Adds the entry for a document, or for one part of it. An entry is never divided between pages.
pub fn IndexSize.plus_entry(self, manifest: Manifest, document: Size, is_split: Bool) -> IndexSize {
  lines = entry_lines(manifest, document, is_split)
  if @pages > 0 and @last_page_lines <= manifest.index.page_length() - lines {
    IndexSize { entries: @entries + 1, pages: @pages, last_page_lines: @last_page_lines + lines }
  } else {
    IndexSize { entries: @entries + 1, pages: @pages + 1, last_page_lines: lines }
  }
}

pub fn measure(manifest: Manifest, parts: [Part]) -> IndexSize {
  proved require every part in parts { part.document < manifest.documents.size }
  claim never panics
  claim is_index_of(manifest, result, parts)

  var index = IndexSize {}
  for part in parts {
    index = index.plus_entry(manifest, part.document, part.is_split(manifest))
  }

  index
}

pub spec fn lines_on(manifest: Manifest, page: [Entry]) -> Int {
  page.sum(entry => rules.entry_lines(manifest, entry.part))
}

// No page is empty or has too many lines, and each ends only when the next entry doesn't fit.
spec fn are_well_paged(manifest: Manifest, pages: [List<Entry>]) -> Bool {
  (every page in pages {
    page.size > 0 and lines_on(manifest, page) <= page_room(manifest)
  })
    and every at in 1..pages.size {
      lines_on(manifest, pages[at - 1]) + rules.entry_lines(manifest, pages[at][0].part)
        > page_room(manifest)
    }
}

// These pages are the index of the volume at this position, and take just the room reserved for it.
pub spec fn are_index_pages(
  manifest: Manifest,
  volumes: [Volume],
  at: Int,
  pages: [List<Entry>],
) -> Bool {
  volume = volumes.get(at) else return false
  pages.size == volume.front.index.pages
    and are_entries_of(manifest, volumes, at, pages.flat_map(page => page))
    and are_well_paged(manifest, pages)
}

// Returns the entries on each page of the index.
pub fn paginate(manifest: Manifest, entries: [Entry]) -> List<List<Entry>> {
  proved require has_wrapped_titles(manifest)
  claim result.flat_map(page => page) == entries and are_well_paged(manifest, result)
  claim result.size == layout(manifest, entries.map(entry => entry.part)).pages

  var pages = List<List<Entry>>(), index = IndexSize {}
  for at, entry in entries {
    invariant is_index_of(manifest, index, entries[..at].map(each => each.part))
    invariant pages.flat_map(page => page) == entries[..at] and are_well_paged(manifest, pages)
    invariant pages.size == index.pages
    invariant if pages.last() is some(last) { lines_on(manifest, last) == index.last_page_lines }

    index = index.plus_entry(manifest, entry.part.document, entry.part.is_split(manifest))
    if index.pages > pages.size { pages.push([entry]) } else { pages[pages.size - 1].push(entry) }
  }

  pages
}
