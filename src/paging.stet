// Where things are in the finished volumes. Here volumes and pages are counted from 1, and a
// volume's page numbers begin with its cover.
part proofs/paging

import ./manifest { Manifest }
import ./rules {
  all_are_fileable, bound_pages, has_every_page, is_in_series, listed_pages, listed_parts,
  page_count, pages_between, pages_of_parts, total_pages,
}
import ./volumes { Part, Volume }

pub data Beginning { document: Size, volume: Int, page: i128 }

// What an index says of a document, or of one part of it: where that begins.
pub data Entry { part: Part, volume: Int, page: i128 }

// How many page numbers come before the cover of the volume at this position.
pub spec fn numbered_before(manifest: Manifest, volumes: [Volume], at: Int) -> Int {
  match manifest.page_numbers {
    :volume => 0
    :series => if 0 <= at <= volumes.size { total_pages(volumes[..at]) } else { 0 }
  }
}

pub spec fn are_cover_pages(manifest: Manifest, volumes: [Volume], pages: [i128]) -> Bool {
  pages.size == volumes.size
    and every at, page in pages { page == 1 + numbered_before(manifest, volumes, at) }
}

// Whether a reader who opens that volume at that page finds this page of this document.
spec fn opens_at(
  manifest: Manifest,
  volumes: [Volume],
  number: Int,
  page: Int,
  wanted: (Int, Int),
) -> Bool {
  if not (1 <= number <= volumes.size) { return false }
  volume = volumes[number - 1]
  pages = pages_of_parts(volume.parts)
  at = page - numbered_before(manifest, volumes, number - 1) - 1 - volume.front.size.pages
  0 <= at < pages.size and pages[at].0 == wanted.0 and pages[at].1 == wanted.1
}

// Whether the document's first page is at that volume and page.
pub spec fn is_found(manifest: Manifest, volumes: [Volume], beginning: Beginning) -> Bool {
  opens_at(manifest, volumes, beginning.volume, beginning.page, (beginning.document, 0))
}

pub spec fn is_true_entry(manifest: Manifest, volumes: [Volume], entry: Entry) -> Bool {
  first = (Int(entry.part.document), Int(entry.part.span.start))
  opens_at(manifest, volumes, entry.volume, entry.page, first)
}

// There's an entry for each part that this volume's index covers, in order, and each is true.
pub spec fn are_entries_of(
  manifest: Manifest,
  volumes: [Volume],
  at: Int,
  entries: [Entry],
) -> Bool {
  volume = volumes.get(at) else return false
  entries.map(entry => entry.part) == listed_parts(manifest, volumes, volume)
    and every entry in entries { is_true_entry(manifest, volumes, entry) }
}

// The public or the sealed documents among the first `count`, in the manifest's order.
pub spec fn listed_documents(manifest: Manifest, sealed: Bool, count: Int) -> [Int] {
  range_list(0, count).filter(document => is_in_series(manifest, sealed, document))
}

// The list has each document of the series exactly once, in order, and no other.
pub spec fn has_every_document(manifest: Manifest, sealed: Bool, beginnings: [Beginning]) -> Bool {
  beginnings.map(beginning => Int(beginning.document))
    == listed_documents(manifest, sealed, manifest.documents.size)
}

// Returns the number of each volume's first page.
pub fn cover_pages(manifest: Manifest, volumes: [Volume]) -> List<i128> {
  claim are_cover_pages(manifest, volumes, result)

  var pages = List<i128>(), next: i128 = 1
  for volume in volumes {
    pages.push(next)
    if manifest.page_numbers is :series { next += volume.size().pages }
  }

  pages
}

// Returns the page on which each of the volume's parts starts.
pub fn first_pages(volume: Volume, cover_page: i128) -> List<i128> {
  claim result.size == volume.parts.size
  claim every at, page in result {
    page == cover_page + volume.front.size.pages + page_count(volume.parts[..at])
  }

  var pages = List<i128>(), next = cover_page + volume.front.size.pages
  for part in volume.parts {
    pages.push(next)
    next += part.span.size().pages
  }

  pages
}

pub fn beginnings(manifest: Manifest, volumes: [Volume]) -> List<Beginning> {
  require every volume in volumes {
    every part in volume.parts { part.span.start < part.span.end }
  }

  claim every beginning in result { is_found(manifest, volumes, beginning) }
  claim every sealed: Bool {
    if has_every_page(manifest, sealed, volumes) { has_every_document(manifest, sealed, result) }
  } by {
    each_document_begins_once(manifest, sealed, manifest.documents.size)
  }

  covers = cover_pages(manifest, volumes)
  var found = List<Beginning>()
  for index, volume in volumes {
    invariant every beginning in found { is_found(manifest, volumes, beginning) }
    invariant found.map(beginning => Int(beginning.document))
      == begun_in(bound_pages(volumes[..index]))

    pages = first_pages(volume, covers[index])
    for at, part in volume.parts {
      invariant found.map(beginning => Int(beginning.document))
        == begun_in(bound_pages(volumes[..index])) + begun_in(pages_of_parts(volume.parts[..at]))

      proof only_first_part_begins(part.document, part.span.start, part.span.end)
      if part.span.start == 0 {
        proof part_follows_earlier_ones(volume.parts, at)
        found.push(Beginning { document: part.document, volume: index + 1, page: pages[at] })
      }
    }
  }

  found
}

// Returns an entry for each part of the volume at this position.
fn own_entries(manifest: Manifest, volumes: [Volume], covers: [i128], at: Size) -> List<Entry> {
  proved require all_are_fileable(manifest, volumes), are_cover_pages(manifest, volumes, covers)
  claim result.map(entry => entry.part) == volumes[at].parts
  claim every entry in result { is_true_entry(manifest, volumes, entry) }

  pages = first_pages(volumes[at], covers[at])
  var entries = List<Entry>()
  for place, part in volumes[at].parts {
    proof part_follows_earlier_ones(volumes[at].parts, place)
    entries.push(Entry { part, volume: at + 1, page: pages[place] })
  }

  entries
}

// Returns the entries of the index of the volume at this position.
pub fn index_entries(
  manifest: Manifest,
  volumes: [Volume],
  covers: [i128],
  at: Size,
) -> List<Entry> {
  proved require at < volumes.size
  proved require all_are_fileable(manifest, volumes), are_cover_pages(manifest, volumes, covers)
  claim are_entries_of(manifest, volumes, at, result)

  if manifest.index.lists is :volume { return own_entries(manifest, volumes, covers, at) }
  var entries = List<Entry>()
  for other in 0..volumes.size {
    entries.append(own_entries(manifest, volumes, covers, other))
  }

  entries
}
