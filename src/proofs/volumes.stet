// Lemmas for the claims in volumes.stet.
part of volumes

spec fn covered(document: Int, spans: [Span]) -> [(Int, Int)] {
  spans.flat_map(span => pages_between(document, span.start, span.end))
}

proof fn spans_cover(document: Int, spans: [Span], start: Int, end: Int) {
  require runs_between(spans, start, end), every span in spans { span.start < span.end }
  claim start <= end and covered(document, spans) == pages_between(document, start, end)

  if spans.last() is some(last) {
    spans_cover(document, spans[..spans.size - 1], start, last.start)
  }
}

proof fn last_volume_grows(before: [Volume], after: [Volume], part: Part) {
  spec last = before.size - 1

  require before.size == after.size > 0
  require identical(after[..last], before[..last]), after[last].parts == before[last].parts + [part]

  claim bound_pages(after)
    == bound_pages(before) + pages_between(part.document, part.span.start, part.span.end)
}

// The index's entries in a volume that has one part.
spec fn least_entries(reservation: Reservation) -> Int {
  if reservation is :exactly(fixed) { fixed.entries } else { 1 }
}

spec fn least_pages(reservation: Reservation) -> Int {
  if reservation is :exactly(fixed) { fixed.pages } else { 1 }
}

spec fn has_its_index(manifest: Manifest, reservation: Reservation, volume: Volume) -> Bool {
  match reservation {
    :own_parts => is_index_of(manifest, volume.front.index, volume.parts)
    :exactly(fixed) => volume.front.index == fixed
  }
}

spec fn is_sound_part(
  manifest: Manifest,
  reservation: Reservation,
  sealed: Bool,
  part: Part,
) -> Bool {
  is_true_part(manifest, part)
    and manifest.documents[part.document].sealed == sealed
    and is_whole_if_it_fits(manifest, part, least_pages(reservation))
}

// What holds of the volumes at every step of the packing.
spec fn are_sound(
  manifest: Manifest,
  reservation: Reservation,
  sealed: Bool,
  volumes: [Volume],
) -> Bool {
  every volume in volumes {
    is_fileable(manifest, volume)
      and has_its_index(manifest, reservation, volume)
      and every part in volume.parts { is_sound_part(manifest, reservation, sealed, part) }
  }
}

spec fn fits_after(
  manifest: Manifest,
  reservation: Reservation,
  volume: Volume,
  part: Part,
) -> Bool {
  index_pages: Int = match reservation {
    :own_parts => layout(manifest, volume.parts + [part]).pages
    :exactly(fixed) => fixed.pages
  }

  volume_fits(
    manifest,
    index_pages,
    volume.content.pages + part.span.end - part.span.start,
    volume.content.bytes + part.span.bytes,
  )
}

spec fn fits_alone(manifest: Manifest, reservation: Reservation, span: Span) -> Bool {
  volume_fits(manifest, least_pages(reservation), span.end - span.start, span.bytes)
}

spec fn is_sealed(manifest: Manifest, document: Int) -> Bool {
  0 <= document < manifest.documents.size and manifest.documents[document].sealed
}
