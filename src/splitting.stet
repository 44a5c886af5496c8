// Splits one document at its permitted breaks. Here pages are counted from 0.
part proofs/splitting

import ./manifest { Document }
import ./sizes { Extent, Limit, is_within }

// A document's pages from start up to but not including end, and their total size.
pub data Span { start: Size, end: Size, bytes: i128 }

pub fn Span.size(self) -> Extent { Extent { pages: @end - @start, bytes: @bytes } }

// Pages that have no permitted break between them, and are too large for a volume.
pub data Unbreakable { span: Span }

pub spec fn may_end_at(document: Document, end: Int) -> Bool {
  end == document.page_bytes.size or document.break_anywhere or document.break_after.has(end)
}

// Whether the span has real pages and their true size, and ends where that's permitted.
pub spec fn is_span_of(document: Document, span: Span) -> Bool {
  span.start < span.end <= document.page_bytes.size
    and span.bytes == document.page_bytes[span.start..span.end].sum()
    and may_end_at(document, span.end)
}

// Whether the span begins at a permitted break or the document's start, and has no break inside.
pub spec fn is_unbreakable(document: Document, span: Span) -> Bool {
  (span.start == 0 or may_end_at(document, span.start))
    and every end in span.start + 1..span.end { not may_end_at(document, end) }
}

// Whether these pages fit in a volume beside what's already taken.
pub spec fn pages_fit(
  document: Document,
  start: Int,
  end: Int,
  taken: Extent,
  limit: Limit,
) -> Bool {
  0 <= start <= end <= document.page_bytes.size
    and is_within(
      limit,
      taken.pages + end - start,
      taken.bytes + document.page_bytes[start..end].sum(),
    )
}

// Whether the spans run from start to end, with no gap and no overlap.
pub spec fn runs_between(spans: [Span], start: Int, end: Int) -> Bool {
  if spans.size == 0 { return start == end }
  spans[0].start == start
    and spans[spans.size - 1].end == end
    and every at in 1..spans.size { spans[at].start == spans[at - 1].end }
}

fn can_end_at(document: Document, end: Int) -> Bool {
  claim result == may_end_at(document, end)

  document.break_anywhere or end == document.page_bytes.size or document.break_after.has(end)
}

// Returns the most pages from start that fit beside what's taken, and end at a permitted break.
pub fn longest_span(document: Document, start: Size, taken: Extent, limit: Limit) -> Span? {
  require start < document.page_bytes.size
  claim if result is some(span) {
    span.start == start
      and is_span_of(document, span)
      and pages_fit(document, start, span.end, taken, limit)
  }

  claim every end in (result?.end else start) + 1..=document.page_bytes.size {
    not (may_end_at(document, end) and pages_fit(document, start, end, taken, limit))
  }

  var longest: Span? = none, bytes: i128 = 0
  for page in start..document.page_bytes.size {
    invariant bytes == document.page_bytes[start..page].sum()
    invariant every end in (longest?.end else start) + 1..=page { not may_end_at(document, end) }

    bytes += document.page_bytes[page]
    span = Span { start, end: page + 1, bytes }
    if not limit.admits(taken.plus(span.size())) { break }
    if can_end_at(document, span.end) { longest = span }
  }

  longest
}

// Returns the pages from start to the next permitted break.
fn shortest_span(document: Document, start: Size) -> Span {
  require start < document.page_bytes.size
  claim never panics
  claim result.start == start and is_span_of(document, result)
  claim every end in start + 1..result.end { not may_end_at(document, end) }

  var end = start + 1, bytes = i128(document.page_bytes[start])
  while not can_end_at(document, end) {
    invariant 0 <= bytes <= (end - start) * Int.max_value()

    bytes += document.page_bytes[end]
    end += 1
  }

  Span { start, end, bytes }
}

// Splits the pages from start onward into as few spans as possible, each of which fits in a volume
// that has only this front matter.
pub fn split(document: Document, start: Size, front: Extent, limit: Limit) -> List<Span> {
  require start <= document.page_bytes.size
  claim if succeeds {
    runs_between(result, start, document.page_bytes.size) and every span in result {
      is_span_of(document, span) and pages_fit(document, span.start, span.end, front, limit)
    }
  }

  spec room = room_beside(front, limit)
  claim if succeeds { result.size == fewest_spans(document, room, start) }
  claim if pages_fit(document, start, document.page_bytes.size, front, limit) {
    succeeds and result.size <= 1
  }

  claim if fails Unbreakable { span } {
    is_span_of(document, span)
      and not pages_fit(document, span.start, span.end, front, limit)
      and (if start == 0 or may_end_at(document, start) { is_unbreakable(document, span) })
  }

  var spans = List<Span>(), next = start
  while next < document.page_bytes.size {
    // The spans so far cover the pages up to next, and can still be finished in the fewest.
    invariant next <= document.page_bytes.size and runs_between(spans, start, next)
    invariant spans.size + fewest_spans(document, room, next) == fewest_spans(document, room, start)

    span = longest_span(document, next, front, limit)
      else fail Unbreakable { span: shortest_span(document, next) }
    spans.push(span)
    next = span.end
  }

  spans
}
