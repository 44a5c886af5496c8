// The fewest spans that a document can be split into, for the claims in splitting.stet.
part of splitting

// A volume's limit, and the pages and bytes of it that are already taken.
pub spec data Room { limit: Limit, taken_pages: Int, taken_bytes: Int }

spec fn room_beside(taken: Extent, limit: Limit) -> Room {
  Room { limit, taken_pages: taken.pages, taken_bytes: taken.bytes }
}

// Whether these pages fit in the room, and end where that's permitted.
pub spec fn can_span(document: Document, room: Room, start: Int, end: Int) -> Bool {
  0 <= start < end <= document.page_bytes.size
    and may_end_at(document, end)
    and is_within(
      room.limit,
      room.taken_pages + end - start,
      room.taken_bytes + document.page_bytes[start..end].sum(),
    )
}

// Where the longest span from start ends, looking no further than `last`. If there's no such span,
// it takes one page anyway, so that even a document that can't be filed has a count of spans.
pub spec fn reach(document: Document, room: Room, start: Int, last: Int) -> Int {
  decreases max(last - start, 0)
  claim result == start + 1 or can_span(document, room, start, result)
  claim every end in result + 1..=last { not can_span(document, room, start, end) }

  if last <= start + 1 { return start + 1 }
  if can_span(document, room, start, last) { last } else { reach(document, room, start, last - 1) }
}

// How many spans the pages from start take, if each span is as long as it can be.
pub spec fn fewest_spans(document: Document, room: Room, start: Int) -> Int {
  decreases max(document.page_bytes.size - start, 0)
  claim if start < document.page_bytes.size {
    1 <= result <= document.page_bytes.size - start
  } else {
    result == 0
  }

  if start >= document.page_bytes.size { return 0 }
  1 + fewest_spans(document, room, reach(document, room, start, document.page_bytes.size))
}

pub spec fn is_no_larger(tight: Room, roomy: Room) -> Bool {
  tight.limit == roomy.limit
    and tight.taken_pages >= roomy.taken_pages
    and tight.taken_bytes >= roomy.taken_bytes
}

// A span still fits if it starts later, or has more room.
pub proof fn tail_fits(
  document: Document,
  tight: Room,
  roomy: Room,
  start: Int,
  later: Int,
  end: Int,
) {
  require is_no_larger(tight, roomy), start <= later < end, can_span(document, tight, start, end)
  claim can_span(document, roomy, later, end)
}

// Starting later, or with more room, never takes more spans.
pub proof fn no_more_spans(document: Document, tight: Room, roomy: Room, start: Int, later: Int) {
  require is_no_larger(tight, roomy), 0 <= start <= later
  decreases max(document.page_bytes.size - start, 0)
  claim fewest_spans(document, roomy, later) <= fewest_spans(document, tight, start)

  pages = document.page_bytes.size
  if later < pages {
    end = reach(document, tight, start, pages)
    no_more_spans(document, tight, roomy, end, reach(document, roomy, later, pages))
  }
}
