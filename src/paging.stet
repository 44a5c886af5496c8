// Where things are in the finished volumes. Here volumes and pages are counted from 1, and a
// volume's page 1 is the first page of its cover.
part proofs/paging

import ./manifest { Manifest }
import ./rules {
  bound_pages, has_every_page, is_in_series, listed_pages, page_count, pages_between,
  pages_of_parts,
}
import ./volumes { Part, Volume }

pub data Beginning { document: Size, volume: Int, page: i128 }

// Whether a reader who opens that volume at that page finds the document's first page.
pub spec fn is_found(volumes: [Volume], beginning: Beginning) -> Bool {
  if not (1 <= beginning.volume <= volumes.size) { return false }
  volume = volumes[beginning.volume - 1]
  pages = pages_of_parts(volume.parts)
  at = beginning.page - 1 - volume.front.size.pages
  0 <= at < pages.size and pages[at].0 == beginning.document and pages[at].1 == 0
}

// The public or the sealed documents among the first `count`, in the manifest's order.
pub spec fn listed_documents(manifest: Manifest, sealed: Bool, count: Int) -> [Int] {
  range_list(0, count).filter(document => is_in_series(manifest, sealed, document))
}

// The list has each document of the series exactly once, in order, and no other.
pub spec fn has_every_document(manifest: Manifest, sealed: Bool, beginnings: [Beginning]) -> Bool {
  beginnings.map(beginning => Int(beginning.document))
    == listed_documents(manifest, sealed, manifest.documents.size)
}

// Returns the page on which each of the volume's parts starts.
pub fn first_pages(volume: Volume) -> List<i128> {
  claim result.size == volume.parts.size
  claim every at, page in result {
    page == 1 + volume.front.size.pages + page_count(volume.parts[..at])
  }

  var pages = List<i128>(), next = volume.front.size.pages + 1
  for part in volume.parts {
    pages.push(next)
    next += part.span.size().pages
  }

  pages
}

pub fn beginnings(volumes: [Volume]) -> List<Beginning> {
  require every volume in volumes {
    every part in volume.parts { part.span.start < part.span.end }
  }

  claim every beginning in result { is_found(volumes, beginning) }
  claim every manifest: Manifest, sealed: Bool {
    if has_every_page(manifest, sealed, volumes) { has_every_document(manifest, sealed, result) }
  } by {
    each_document_begins_once(manifest, sealed, manifest.documents.size)
  }

  var found = List<Beginning>()
  for index, volume in volumes {
    invariant every beginning in found { is_found(volumes, beginning) }
    invariant found.map(beginning => Int(beginning.document))
      == begun_in(bound_pages(volumes[..index]))

    pages = first_pages(volume)
    for at, part in volume.parts {
      invariant found.map(beginning => Int(beginning.document))
        == begun_in(bound_pages(volumes[..index])) + begun_in(pages_of_parts(volume.parts[..at]))

      proof only_first_part_begins(part.document, part.span.start, part.span.end)
      if part.span.start == 0 {
        proof part_follows_earlier_ones(volume.parts, at)
        found.push(Beginning { document: part.document, volume: index + 1, page: pages[at] })
      }
    }
  }

  found
}
