// How many parts the packing makes with an index of a given length. A longer one never makes fewer.
part of volumes

spec fn room_with(manifest: Manifest, index_pages: Int) -> Room {
  Room {
    limit: manifest.max_volume(),
    taken_pages: front_pages(manifest, index_pages),
    taken_bytes: front_bytes(manifest, index_pages),
  }
}

// A document of the other series has no parts.
spec fn fewest_parts(manifest: Manifest, sealed: Bool, index_pages: Int, document: Int) -> Int {
  if not is_in_series(manifest, sealed, document) { return 0 }
  fewest_spans(manifest.documents[document], room_with(manifest, index_pages), 0)
}

// The total for the first `count` documents.
spec fn fewest_in_all(manifest: Manifest, sealed: Bool, index_pages: Int, count: Int) -> Int {
  if count <= 0 { return 0 }
  fewest_in_all(manifest, sealed, index_pages, count - 1)
    + fewest_parts(manifest, sealed, index_pages, count - 1)
}

// Each of the first `count` documents is in the fewest parts, and the rest have none.
spec fn are_fewest(
  manifest: Manifest,
  sealed: Bool,
  index_pages: Int,
  count: Int,
  volumes: [Volume],
) -> Bool {
  part_count(volumes) == fewest_in_all(manifest, sealed, index_pages, count)
    and every document: Int {
      parts_of(volumes, document)
        == if document < count { fewest_parts(manifest, sealed, index_pages, document) } else { 0 }
    }
}

spec fn gains_parts(before: [Volume], after: [Volume], document: Int, count: Int) -> Bool {
  part_count(after) == part_count(before) + count and every other: Int {
    parts_of(after, other) == parts_of(before, other) + if other == document { count } else { 0 }
  }
}

proof fn longer_index_saves_no_part(
  manifest: Manifest,
  sealed: Bool,
  short: Int,
  long: Int,
  count: Int,
) {
  require 0 <= short <= long, 0 <= count <= manifest.documents.size
  claim fewest_in_all(manifest, sealed, short, count)
    <= fewest_in_all(manifest, sealed, long, count)

  if count > 0 {
    no_more_spans(
      manifest.documents[count - 1],
      room_with(manifest, long),
      room_with(manifest, short),
      0,
      0,
    )
    longer_index_saves_no_part(manifest, sealed, short, long, count - 1)
  }
}

// There's at least a part for each document, and at most one for each page.
proof fn parts_are_bounded(manifest: Manifest, sealed: Bool, index_pages: Int, count: Int) {
  require 0 <= count <= manifest.documents.size
  claim manifest.documents[..count].count(document => document.sealed == sealed)
    <= fewest_in_all(manifest, sealed, index_pages, count)
    <= listed_pages(manifest.documents, sealed, count).size

  if count > 0 { parts_are_bounded(manifest, sealed, index_pages, count - 1) }
}

// A span that fits after a volume's other parts would also fit alone, so it can't save a part.
proof fn opening_saves_no_part(
  manifest: Manifest,
  entries: Entries,
  volume: Volume,
  document: Size,
  is_split: Bool,
  opening: Span,
) {
  require document < manifest.documents.size

  spec source = manifest.documents[document]

  require is_fileable(manifest, volume), has_its_index(manifest, entries, volume)
  require opening.start == 0,
    is_span_of(source, opening),
    fits_after(manifest, entries, volume, document, is_split, opening)

  spec room = room_with(manifest, least_pages(entries))
  claim fewest_spans(source, room, 0) <= 1 + fewest_spans(source, room, opening.end)

  prove every part in volume.parts {
    part.span.bytes >= 0 and part.span.end - part.span.start >= 0
  }

  no_more_spans(source, room, room, opening.end, reach(source, room, 0, source.page_bytes.size))
}
