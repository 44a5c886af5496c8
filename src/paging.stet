// Where things are in the finished volumes. Here volumes and pages are counted from 1, and a
// volume's page 1 is the first page of its cover.
part proofs/paging

import ./rules { page_count, pages_of_parts }
import ./volumes { Part, Volume }

pub data Beginning { document: Size, volume: Int, page: i128 }

// Whether a reader who opens that volume at that page finds the document's first page.
pub spec fn is_found(volumes: [Volume], beginning: Beginning) -> Bool {
  if not (1 <= beginning.volume <= volumes.size) { return false }
  volume = volumes[beginning.volume - 1]
  pages = pages_of_parts(volume.parts)
  at = beginning.page - 1 - volume.front.size.pages
  0 <= at < pages.size and pages[at].0 == beginning.document and pages[at].1 == 0
}

// Returns the page on which each of the volume's parts starts.
pub fn first_pages(volume: Volume) -> List<i128> {
  claim result.size == volume.parts.size
  claim every at, page in result {
    page == 1 + volume.front.size.pages + page_count(volume.parts[..at])
  }

  var pages = List<i128>(), next = volume.front.size.pages + 1
  for part in volume.parts {
    pages.push(next)
    next += part.span.size().pages
  }

  pages
}

pub fn beginnings(volumes: [Volume]) -> List<Beginning> {
  require every volume in volumes {
    every part in volume.parts { part.span.start < part.span.end }
  }

  claim every beginning in result { is_found(volumes, beginning) }

  var found = List<Beginning>()
  for index, volume in volumes {
    invariant every beginning in found { is_found(volumes, beginning) }

    pages = first_pages(volume)
    for at, part in volume.parts {
      if part.span.start == 0 {
        proof part_follows_earlier_ones(volume.parts, at)
        found.push(Beginning { document: part.document, volume: index + 1, page: pages[at] })
      }
    }
  }

  found
}
