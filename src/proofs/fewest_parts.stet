// How many parts the packing makes with an index of a given length. A longer one never makes fewer.
part of volumes

spec fn room_with(manifest: Manifest, index_pages: Int) -> Room {
  Room {
    limit: manifest.max_volume(),
    taken_pages: front_pages(manifest, index_pages),
    taken_bytes: front_bytes(manifest, index_pages),
  }
}

// A document of the other series has no parts.
spec fn fewest_parts(manifest: Manifest, sealed: Bool, index_pages: Int, document: Int) -> Int {
  if not is_in_series(manifest, sealed, document) { return 0 }
  fewest_spans(manifest.documents[document], room_with(manifest, index_pages), 0)
}

// Each of the first `count` documents is in the fewest parts, and the rest have none.
spec fn are_fewest(
  manifest: Manifest,
  sealed: Bool,
  index_pages: Int,
  count: Int,
  volumes: [Volume],
) -> Bool {
  every document: Int {
    parts_of(volumes, document)
      == if document < count { fewest_parts(manifest, sealed, index_pages, document) } else { 0 }
  }
}

spec fn gains_parts(before: [Volume], after: [Volume], document: Int, count: Int) -> Bool {
  every other: Int {
    parts_of(after, other) == parts_of(before, other) + if other == document { count } else { 0 }
  }
}

// The parts fit beside an index of this many pages, and no document could be in fewer that do.
spec fn is_fewest_division(
  manifest: Manifest,
  sealed: Bool,
  index_pages: Int,
  parts: [Part],
) -> Bool {
  is_division(manifest, sealed, index_pages, parts) and every document: Int {
    pieces_of(parts, document) == fewest_parts(manifest, sealed, index_pages, document)
  }
}

// Beside an index of these parts, each document needs at least as many as it has here.
spec fn needs_every_part(manifest: Manifest, sealed: Bool, parts: [Part]) -> Bool {
  every document: Int {
    pieces_of(parts, document)
      <= fewest_parts(manifest, sealed, layout(manifest, parts).pages, document)
  }
}

proof fn longer_index_saves_no_part(manifest: Manifest, sealed: Bool, short: Int, long: Int) {
  require 0 <= short <= long
  claim every document: Int {
    fewest_parts(manifest, sealed, short, document)
      <= fewest_parts(manifest, sealed, long, document)
  } by {
    if manifest.documents.get(document) is some(source) {
      no_more_spans(source, room_with(manifest, long), room_with(manifest, short), 0, 0)
    }
  }
}

// A span that fits after a volume's other parts would also fit alone, so it can't save a part.
proof fn opening_saves_no_part(
  manifest: Manifest,
  reservation: Reservation,
  document: Document,
  opening: Span,
) {
  require opening.start == 0,
    is_span_of(document, opening),
    fits_alone(manifest, reservation, opening)

  spec room = room_with(manifest, least_pages(reservation))
  claim fewest_spans(document, room, 0) <= 1 + fewest_spans(document, room, opening.end)

  no_more_spans(
    document,
    room,
    room,
    opening.end,
    reach(document, room, 0, document.page_bytes.size),
  )
}
