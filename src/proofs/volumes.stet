// Lemmas for the claims in volumes.stet.
part of volumes

spec fn covered(document: Int, spans: [Span]) -> [(Int, Int)] {
  spans.flat_map(span => pages_between(document, span.start, span.end))
}

proof fn adjoining_pages(document: Int, start: Int, middle: Int, end: Int) {
  require start <= middle <= end
  claim pages_between(document, start, middle) + pages_between(document, middle, end)
    == pages_between(document, start, end)
}

proof fn spans_cover(document: Int, spans: [Span], start: Int, end: Int) {
  require runs_between(spans, start, end), every span in spans { span.start < span.end }
  claim start <= end and covered(document, spans) == pages_between(document, start, end)

  if spans.last() is some(last) {
    spans_cover(document, spans[..spans.size - 1], start, last.start)
    adjoining_pages(document, start, last.start, end)
  }
}

proof fn last_volume_grows(before: [Volume], after: [Volume], part: Part) {
  spec last = before.size - 1

  require before.size == after.size > 0
  require identical(after[..last], before[..last]), after[last].parts == before[last].parts + [part]

  claim bound_pages(after)
    == bound_pages(before) + pages_between(part.document, part.span.start, part.span.end)

  prove bound_pages(before) == bound_pages(before[..last]) + pages_of_parts(before[last].parts)
  prove bound_pages(after) == bound_pages(after[..last]) + pages_of_parts(after[last].parts)
}
