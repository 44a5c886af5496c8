// The terms in which the plan's claims are stated. None of this runs, and it calls none of the
// planner's code.
import ./manifest { Document, Manifest }
import ./volumes { Part, Volume }

// A page is known by its document's position in the manifest, and its own in that document.
pub spec fn pages_between(document: Int, start: Int, end: Int) -> [(Int, Int)] {
  range_list(start, end).map(page => (document, page))
}

// The public or the sealed pages of the first `count` documents, in the manifest's order.
pub spec fn listed_pages(documents: [Document], sealed: Bool, count: Int) -> [(Int, Int)] {
  if count <= 0 or count > documents.size { return [] }
  last = documents[count - 1]
  own = if last.sealed == sealed { pages_between(count - 1, 0, last.page_bytes.size) } else { [] }
  listed_pages(documents, sealed, count - 1) + own
}

pub spec fn pages_of_parts(parts: [Part]) -> [(Int, Int)] {
  parts.flat_map(part => pages_between(part.document, part.span.start, part.span.end))
}

// The pages that a reader finds in these volumes, from first to last.
pub spec fn bound_pages(volumes: [Volume]) -> [(Int, Int)] {
  volumes.flat_map(volume => pages_of_parts(volume.parts))
}

// The volumes hold each page of the series exactly once, in order, and no other page.
pub spec fn has_every_page(manifest: Manifest, sealed: Bool, volumes: [Volume]) -> Bool {
  bound_pages(volumes) == listed_pages(manifest.documents, sealed, manifest.documents.size)
}
