// Compares the packing with any other way to file a series. Each page is in one of that plan's
// parts, which can't reach further than the longest span from that page does.
part of volumes

spec fn has_page(part: Part, document: Int, page: Int) -> Bool {
  part.document == document and part.span.start <= page < part.span.end
}

spec fn fits_beside_index(manifest: Manifest, index_pages: Int, part: Part) -> Bool {
  part.document < manifest.documents.size
    and can_span(
      manifest.documents[part.document],
      room_with(manifest, index_pages),
      part.span.start,
      part.span.end,
    )
}

// The parts have all the series' pages, and each would fit alone beside an index of this length.
spec fn is_division(manifest: Manifest, sealed: Bool, index_pages: Int, parts: [Part]) -> Bool {
  covers_series(manifest, sealed, parts)
    and every part in parts { fits_beside_index(manifest, index_pages, part) }
}

proof fn parts_add_up(volumes: [Volume]) {
  claim pages_of_parts(all_parts(volumes)) == bound_pages(volumes)
  claim all_parts(volumes).size == part_count(volumes)

  if volumes.size > 0 { parts_add_up(volumes[..volumes.size - 1]) }
}

proof fn part_fits_alone(manifest: Manifest, volume: Volume, short: Int, at: Int) {
  require is_fileable(manifest, volume),
    0 <= short <= volume.front.index.pages,
    0 <= at < volume.parts.size
  claim fits_beside_index(manifest, short, volume.parts[at])
}

proof fn volumes_are_division(manifest: Manifest, sealed: Bool, index_pages: Int, other: [Volume]) {
  require has_every_page(manifest, sealed, other), index_pages >= 0
  require every volume in other {
    is_fileable(manifest, volume) and index_pages <= volume.front.index.pages
  }

  claim is_division(manifest, sealed, index_pages, all_parts(other))

  parts_add_up(other)
  prove every volume in other {
    every part in volume.parts { fits_beside_index(manifest, index_pages, part) }
  } by {
    prove every at in 0..volume.parts.size {
      fits_beside_index(manifest, index_pages, volume.parts[at])
    } by {
      part_fits_alone(manifest, volume, index_pages, at)
    }
  }
}

proof fn page_is_listed(documents: [Document], count: Int, document: Int, page: Int) {
  require 0 <= document < count <= documents.size, 0 <= page < documents[document].page_bytes.size
  claim listed_pages(documents, documents[document].sealed, count).has((document, page))

  if document < count - 1 { page_is_listed(documents, count - 1, document, page) }
  prove pages_between(document, 0, documents[document].page_bytes.size)[page] == (document, page)
}

proof fn page_has_a_part(parts: [Part], document: Int, page: Int) {
  require pages_of_parts(parts).has((document, page))
  claim any part in parts { has_page(part, document, page) }
}

// The part of a division that has this page.
spec fn part_with(
  manifest: Manifest,
  sealed: Bool,
  index_pages: Int,
  parts: [Part],
  document: Int,
  page: Int,
) -> Part {
  require is_division(manifest, sealed, index_pages, parts),
    is_in_series(manifest, sealed, document)
  require 0 <= page < manifest.documents[document].page_bytes.size
  claim parts.has(result)
    and has_page(result, document, page)
    and fits_beside_index(manifest, index_pages, result)

  proof page_is_listed(manifest.documents, manifest.documents.size, document, page)
  proof page_has_a_part(parts, document, page)

  parts[parts.find_where(part => has_page(part, document, page)) else never]
}

// How many parts have any of the document's pages from this one on.
spec fn parts_from(parts: [Part], document: Int, page: Int) -> Int {
  parts.count(part => part.document == document and part.span.end > page)
}

proof fn longest_spans_stay_ahead(
  manifest: Manifest,
  sealed: Bool,
  index_pages: Int,
  parts: [Part],
  document: Int,
  page: Int,
) {
  require is_division(manifest, sealed, index_pages, parts),
    is_in_series(manifest, sealed, document),
    page >= 0
  decreases max(manifest.documents[document].page_bytes.size - page, 0)

  spec source = manifest.documents[document]
  spec room = room_with(manifest, index_pages)
  claim fewest_spans(source, room, page) <= parts_from(parts, document, page)

  if page < source.page_bytes.size {
    part = part_with(manifest, sealed, index_pages, parts, document, page)
    next = reach(source, room, page, source.page_bytes.size)
    tail_fits(source, room, room, part.span.start, page, part.span.end)

    // The longest span leaves that whole part behind, so each span uses up at least one.
    prove part.span.end <= next
    longest_spans_stay_ahead(manifest, sealed, index_pages, parts, document, next)
  }
}

proof fn division_has_no_fewer(manifest: Manifest, sealed: Bool, index_pages: Int, parts: [Part]) {
  require is_division(manifest, sealed, index_pages, parts)
  claim every document: Int {
    fewest_parts(manifest, sealed, index_pages, document) <= pieces_of(parts, document)
  } by {
    if is_in_series(manifest, sealed, document) {
      longest_spans_stay_ahead(manifest, sealed, index_pages, parts, document, 0)
    }
  }
}

// A filing is an attempt in which everything fits, so it has room for any unavoidable index.
proof fn filing_has_room(
  manifest: Manifest,
  sealed: Bool,
  entries: Int,
  index_pages: Int,
  other: [Volume],
) {
  require is_filing(manifest, sealed, other), is_unavoidable(manifest, sealed, entries, index_pages)
  claim is_division(manifest, sealed, index_pages, all_parts(other))

  parts_add_up(other)
  if manifest.index.lists is :series {
    volumes_are_division(manifest, sealed, layout(manifest, all_parts(other)).pages, other)
  }
}

spec fn is_unavoidable_index(manifest: Manifest, sealed: Bool, parts: [Part]) -> Bool {
  is_unavoidable(manifest, sealed, parts.size, layout(manifest, parts).pages)
}

// There's one part for each document of the series among the first `count`, and no other.
spec fn has_one_part_each(manifest: Manifest, sealed: Bool, count: Int, parts: [Part]) -> Bool {
  every document: Int {
    pieces_of(parts, document)
      == if document < count and is_in_series(manifest, sealed, document) { 1 } else { 0 }
  }
}

proof fn each_document_has_a_part(manifest: Manifest, sealed: Bool, parts: [Part]) {
  require covers_series(manifest, sealed, parts)
  claim every document: Int {
    if is_in_series(manifest, sealed, document) { pieces_of(parts, document) >= 1 }
  }
}

proof fn an_entry_each_is_unavoidable(manifest: Manifest, sealed: Bool, whole: [Part]) {
  require manifest.index.lists is :series, covers_series(manifest, sealed, whole)
  require has_one_part_each(manifest, sealed, manifest.documents.size, whole)
  claim is_unavoidable_index(manifest, sealed, whole)

  prove every attempt: Attempt {
    if is_attempt(manifest, sealed, attempt.parts) {
      whole.size <= attempt.parts.size
        and layout(manifest, whole).pages <= layout(manifest, attempt.parts).pages
    }
  } by {
    each_document_has_a_part(manifest, sealed, attempt.parts)
    fewer_parts_end_no_later(manifest, sealed, whole, attempt.parts)
  }
}

proof fn listed_page_is_in_series(
  manifest: Manifest,
  sealed: Bool,
  count: Int,
  document: Int,
  page: Int,
) {
  require listed_pages(manifest.documents, sealed, count).has((document, page))
  claim is_in_series(manifest, sealed, document)

  if count > 0 and listed_pages(manifest.documents, sealed, count - 1).has((document, page)) {
    listed_page_is_in_series(manifest, sealed, count - 1, document, page)
  }
}

proof fn part_is_in_series(manifest: Manifest, sealed: Bool, parts: [Part], at: Int) {
  require covers_series(manifest, sealed, parts), 0 <= at < parts.size
  claim is_in_series(manifest, sealed, parts[at].document)

  (document, start) = (Int(parts[at].document), Int(parts[at].span.start))
  prove pages_between(document, start, parts[at].span.end)[0] == (document, start)
  listed_page_is_in_series(manifest, sealed, manifest.documents.size, document, start)
}

// The part of a division that has the first of some unbreakable pages has to have them all.
proof fn unbreakable_part_fits(
  manifest: Manifest,
  sealed: Bool,
  index_pages: Int,
  division: [Part],
  part: Part,
) {
  require is_division(manifest, sealed, index_pages, division)
  require is_in_series(manifest, sealed, part.document), is_true_part(manifest, part)
  require is_unbreakable(manifest.documents[part.document], part.span)
  claim fits_beside_index(manifest, index_pages, part)

  room = room_with(manifest, index_pages)
  outer = part_with(manifest, sealed, index_pages, division, part.document, part.span.start).span
  tail_fits(manifest.documents[part.document], room, room, outer.start, part.span.start, outer.end)
}

// If the series can be divided to fit beside an unavoidable index, so does every attempt. So the
// index needs an entry for each of the fewest parts that fit beside it.
proof fn growth_is_unavoidable(
  manifest: Manifest,
  sealed: Bool,
  entries: Int,
  index_pages: Int,
  division: [Part],
) {
  require manifest.index.lists is :series, is_unavoidable(manifest, sealed, entries, index_pages)
  require is_fewest_division(manifest, sealed, index_pages, division)
  claim is_unavoidable_index(manifest, sealed, division)

  prove every attempt: Attempt {
    if is_attempt(manifest, sealed, attempt.parts) {
      division.size <= attempt.parts.size
        and layout(manifest, division).pages <= layout(manifest, attempt.parts).pages
    }
  } by {
    parts = attempt.parts
    prove every at in 0..parts.size { fits_beside_index(manifest, index_pages, parts[at]) } by {
      part_is_in_series(manifest, sealed, parts, at)
      if is_unbreakable(manifest.documents[parts[at].document], parts[at].span) {
        unbreakable_part_fits(manifest, sealed, index_pages, division, parts[at])
      }
    }

    division_has_no_fewer(manifest, sealed, index_pages, parts)
    fewer_parts_end_no_later(manifest, sealed, division, parts)
  }
}

proof fn obstacle_stops_every_plan(
  manifest: Manifest,
  sealed: Bool,
  obstacle: Part,
  front: FrontMatter,
) {
  require is_obstacle(manifest, obstacle, front), is_in_series(manifest, sealed, obstacle.document)
  require is_unavoidable(manifest, sealed, front.index.entries, front.index.pages)

  claim cannot_be_filed(manifest, sealed)

  prove every other: List<Volume> { not is_filing(manifest, sealed, other) } by {
    if is_filing(manifest, sealed, other) {
      filing_has_room(manifest, sealed, front.index.entries, front.index.pages, other)
      unbreakable_part_fits(manifest, sealed, front.index.pages, all_parts(other), obstacle)
    }
  }
}

proof fn parts_of_document_add_up(volumes: [Volume]) {
  claim every document: Int {
    pieces_of(all_parts(volumes), document) == parts_of(volumes, document)
  }

  if volumes.size > 0 { parts_of_document_add_up(volumes[..volumes.size - 1]) }
}

proof fn no_plan_has_fewer(
  manifest: Manifest,
  sealed: Bool,
  entries: Int,
  index_pages: Int,
  volumes: [Volume],
) {
  require is_unavoidable(manifest, sealed, entries, index_pages)
  require is_fewest_division(manifest, sealed, index_pages, all_parts(volumes))
  claim has_fewest_parts(manifest, sealed, volumes)

  parts_add_up(volumes)
  parts_of_document_add_up(volumes)
  prove every other: List<Volume> {
    if is_filing(manifest, sealed, other) { has_no_more_parts(manifest, volumes, other) }
  } by {
    parts_add_up(other)
    parts_of_document_add_up(other)
    filing_has_room(manifest, sealed, entries, index_pages, other)
    division_has_no_fewer(manifest, sealed, index_pages, all_parts(other))
    fewer_parts_end_no_later(manifest, sealed, all_parts(volumes), all_parts(other))
  }
}
