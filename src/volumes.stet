// Packs the public or the sealed documents into volumes.
part proofs/fewest_parts, proofs/index_length, proofs/other_plans, proofs/volumes

import ./indexing { IndexSize, measure }
import ./manifest { Document, Manifest }
import ./rules {
  Attempt, Layout, all_parts, bound_pages, byte_count, cannot_be_filed, entry_lines, front_bytes,
  front_pages, has_every_page, has_fewest_parts, has_no_more_parts, is_attempt, is_fair_refusal,
  is_fileable, is_filing, is_in_series, is_index_of, is_obstacle, is_true_front, is_true_part,
  is_unavoidable, is_valid_series, is_whole, is_whole_if_it_fits, layout, listed_pages, page_count,
  pages_between, pages_of_parts, part_count, parts_of, volume_fits,
}
import ./sizes { Extent }
import ./splitting {
  Room, Span, can_span, fewest_spans, is_no_larger, no_more_spans, tail_fits, reach, is_span_of,
  is_unbreakable, longest_span, may_end_at, runs_between, split,
}

pub table Series | is_sealed: Bool {
  public         | false
  sealed         | true
}

// A whole document or a piece of one. It takes one entry in an index. The document is given by its
// position in the manifest.
pub data Part { document: Size, span: Span }

// Whether this is less than its whole document.
pub fn Part.is_split(self, manifest: Manifest) -> Bool {
  @span.end - @span.start != manifest.documents[@document].page_bytes.size
}

// A volume's index, and the size of that and the cover together.
pub data FrontMatter { index: IndexSize, size: Extent }

// The content is the parts' total size.
pub data Volume { front: FrontMatter, content: Extent, parts: List<Part> }

pub fn Volume.size(self) -> Extent { @front.size.plus(@content) }

// Pages that can't be split, and don't fit even in a volume that has only this front matter.
pub data TooLarge { part: Part, front: FrontMatter }

// The room to reserve for each volume's index: enough for its own parts, or the same in them all.
type Reservation = own_parts | exactly(IndexSize)

// A volume's front matter once this document, or a part of it, is added. `before` is the volume's
// index until then, which is empty for a new one.
fn front_matter(
  manifest: Manifest,
  reservation: Reservation,
  document: Size,
  is_split: Bool,
  before: IndexSize = IndexSize {},
) -> FrontMatter {
  proved require document < manifest.documents.size
  proved require if reservation is :own_parts {
    before.pages <= before.entries and Size.of(before.entries + 1) is not none
  }

  claim never panics
  claim is_true_front(manifest, result)

  index = match reservation {
    :own_parts => before.plus_entry(manifest, document, is_split)
    :exactly(fixed) => fixed
  }

  size = Extent {
    pages: manifest.cover.pages + i128(index.pages),
    bytes: manifest.cover.bytes + i128(index.pages) * manifest.index.bytes_per_page,
  }

  FrontMatter { index, size }
}

// Splits a document from this page on, into spans that will each begin a volume. It's inline
// because the search for an index of the series calls it for every document in every round.
inline fn split_from(
  manifest: Manifest,
  reservation: Reservation,
  document: Size,
  start: Size,
) -> List<Span> {
  require document < manifest.documents.size
  spec page_bytes = manifest.documents[document].page_bytes
  require start <= manifest.documents[document].page_bytes.size
  proved require start == 0 or may_end_at(manifest.documents[document], start)
  proved require is_unavoidable(
    manifest,
    is_sealed(manifest, document),
    least_entries(reservation),
    least_pages(reservation),
  )
  claim if succeeds {
    runs_between(result, start, page_bytes.size) and every span in result {
      is_span_of(manifest.documents[document], span) and fits_alone(manifest, reservation, span)
    }
  }

  spec room = room_with(manifest, least_pages(reservation))
  claim if succeeds {
    result.size == fewest_spans(manifest.documents[document], room, start)
  }

  claim if start == 0
      and volume_fits(manifest, least_pages(reservation), page_bytes.size, page_bytes.sum()) {
    succeeds and result.size == 1
  }

  claim if fails TooLarge { part, front } { is_fair_refusal(manifest, part, front) }

  // One entry takes one index page, whether or not the document turns out to be split.
  front = front_matter(manifest, reservation, document, is_split: true)
  split(manifest.documents[document], start, front.size, manifest.max_volume()) catch e {
    part = Part { document, span: e.span }
    proof obstacle_stops_every_plan(manifest, is_sealed(manifest, document), part, front)
    fail TooLarge { part, front }
  }
}

// Returns as much of the document's beginning as this volume has room for, with its index entry.
fn opening_span(
  manifest: Manifest,
  reservation: Reservation,
  volume: Volume,
  document: Size,
  is_split: Bool,
) -> Span? {
  require document < manifest.documents.size
  proved require is_fileable(manifest, volume), has_its_index(manifest, reservation, volume)
  claim if result is some(span) {
    span.start == 0
      and is_span_of(manifest.documents[document], span)
      and fits_alone(manifest, reservation, span)
  }

  claim if result is some(span) and is_split != is_whole(manifest, Part { document, span }) {
    fits_after(manifest, reservation, volume, Part { document, span })
  }

  prove every part in volume.parts {
    part.span.bytes >= 0 and part.span.end - part.span.start >= 0
  }

  front = front_matter(manifest, reservation, document, is_split, volume.front.index)
  taken = front.size.plus(volume.content)
  longest_span(manifest.documents[document], 0, taken, manifest.max_volume())
}

fn add_to_last_volume(
  manifest: Manifest,
  reservation: Reservation,
  edit volumes: List<Volume>,
  part: Part,
) {
  require volumes.size > 0
  proved require are_sound(manifest, reservation, is_sealed(manifest, part.document), volumes)
  proved require is_sound_part(manifest, reservation, is_sealed(manifest, part.document), part)
  proved require fits_after(manifest, reservation, volumes[volumes.size - 1], part)
  claim are_sound(manifest, reservation, is_sealed(manifest, part.document), volumes)
  claim bound_pages(volumes)
    == bound_pages(old volumes) + pages_between(part.document, part.span.start, part.span.end)
  claim gains_parts(old volumes, volumes, part.document, 1)

  edit volume = volumes[volumes.size - 1]
  volume.parts.push(part)
  volume.front =
    front_matter(manifest, reservation, part.document, part.is_split(manifest), volume.front.index)
  volume.content = volume.content.plus(part.span.size())
  proof last_volume_grows(old volumes, volumes, part)
}

fn add_volumes(
  manifest: Manifest,
  reservation: Reservation,
  edit volumes: List<Volume>,
  document: Size,
  spans: [Span],
) {
  spec sealed = is_sealed(manifest, document)
  proved require are_sound(manifest, reservation, sealed, volumes)
  proved require every span in spans {
    is_sound_part(manifest, reservation, sealed, Part { document, span })
      and fits_alone(manifest, reservation, span)
  }

  claim are_sound(manifest, reservation, sealed, volumes)
  claim bound_pages(volumes) == bound_pages(old volumes) + covered(document, spans)
  claim gains_parts(old volumes, volumes, document, spans.size)

  for at, span in spans {
    invariant bound_pages(volumes) == bound_pages(old volumes) + covered(document, spans[..at])
    invariant are_sound(manifest, reservation, sealed, volumes)
    invariant gains_parts(old volumes, volumes, document, at)

    part = Part { document, span }
    front = front_matter(manifest, reservation, document, part.is_split(manifest))
    volumes.push(Volume { front, content: span.size(), parts: [part] })
  }
}

// A document begins in the last volume unless that would cost it an extra part. So one that fits in
// a volume stays whole, and a longer one uses the room that's left whenever that does it no harm.
fn add_document(
  manifest: Manifest,
  reservation: Reservation,
  edit volumes: List<Volume>,
  document: Size,
) {
  require document < manifest.documents.size
  proved require are_sound(manifest, reservation, is_sealed(manifest, document), volumes)
  proved require is_unavoidable(
    manifest,
    is_sealed(manifest, document),
    least_entries(reservation),
    least_pages(reservation),
  )
  claim if succeeds {
    are_sound(manifest, reservation, is_sealed(manifest, document), volumes)
  }

  spec document_pages = manifest.documents[document].page_bytes.size
  claim if succeeds {
    bound_pages(volumes) == bound_pages(old volumes) + pages_between(document, 0, document_pages)
  }

  spec parts =
    fewest_parts(manifest, is_sealed(manifest, document), least_pages(reservation), document)
  claim if succeeds { gains_parts(old volumes, volumes, document, parts) }
  claim if fails TooLarge { part, front } { is_fair_refusal(manifest, part, front) }

  alone = split_from(manifest, reservation, document, 0)
  proof spans_cover(document, alone, 0, document_pages)
  is_split = alone.size > 1
  last = volumes.size - 1
  if last >= 0
      and opening_span(manifest, reservation, volumes[last], document, is_split) is some(opening) {
    rest = split_from(manifest, reservation, document, opening.end)
    if 1 + rest.size <= alone.size {
      proof opening_saves_no_part(manifest, reservation, manifest.documents[document], opening)
      proof spans_cover(document, rest, opening.end, document_pages)
      add_to_last_volume(manifest, reservation, edit volumes, Part { document, span: opening })
      add_volumes(manifest, reservation, edit volumes, document, rest)
      return
    }
  }

  add_volumes(manifest, reservation, edit volumes, document, alone)
}

fn fill_volumes(manifest: Manifest, reservation: Reservation, series: Series) -> List<Volume> {
  spec index_pages = least_pages(reservation)
  proved require is_unavoidable(manifest, series.is_sealed, least_entries(reservation), index_pages)
  claim if succeeds { has_every_page(manifest, series.is_sealed, result) }
  claim if succeeds { are_sound(manifest, reservation, series.is_sealed, result) }
  claim if succeeds {
    is_fewest_division(manifest, series.is_sealed, index_pages, all_parts(result))
  }

  claim if succeeds { has_fewest_parts(manifest, series.is_sealed, result) }
  claim if fails TooLarge { part, front } { is_fair_refusal(manifest, part, front) }

  var volumes = List<Volume>()
  for document in 0..manifest.documents.size {
    // So far, the volumes hold just the series' pages from the documents before this one.
    invariant bound_pages(volumes) == listed_pages(manifest.documents, series.is_sealed, document)
    invariant are_sound(manifest, reservation, series.is_sealed, volumes)
    invariant are_fewest(manifest, series.is_sealed, index_pages, document, volumes)

    if manifest.documents[document].sealed == series.is_sealed {
      add_document(manifest, reservation, edit volumes, document)
    }
  }

  proof volumes_are_division(manifest, series.is_sealed, index_pages, volumes)
  proof parts_of_document_add_up(volumes)
  proof no_plan_has_fewer(
    manifest,
    series.is_sealed,
    least_entries(reservation),
    index_pages,
    volumes,
  )
  volumes
}

fn whole_documents(manifest: Manifest, series: Series) -> List<Part> {
  claim covers_series(manifest, series.is_sealed, result)
  claim has_one_part_each(manifest, series.is_sealed, manifest.documents.size, result)

  var parts = List<Part>()
  for document, listed in manifest.documents {
    if listed.sealed == series.is_sealed {
      bytes = listed.page_bytes.sum(page => i128(page))
      parts.push(Part { document, span: Span { start: 0, end: listed.page_bytes.size, bytes } })
    }
  }

  parts
}

fn add_parts(edit parts: List<Part>, document: Size, spans: [Span]) {
  claim parts == old parts + spans.map(span => Part { document, span })
  claim pages_of_parts(parts) == pages_of_parts(old parts) + covered(document, spans)
  claim every other: Int {
    pieces_of(parts, other)
      == pieces_of(old parts, other) + if other == document { spans.size } else { 0 }
  }

  for span in spans { parts.push(Part { document, span }) }
}

// Splits each document as it would be if it began a volume. Packing may move the breaks, but it
// makes the same number of parts, and so the same length of index.
fn split_documents(manifest: Manifest, series: Series, index: IndexSize) -> List<Part> {
  spec sealed = series.is_sealed
  proved require is_unavoidable(manifest, sealed, index.entries, index.pages)
  claim if succeeds { is_fewest_division(manifest, sealed, index.pages, result) }
  claim if fails TooLarge { part, front } { is_fair_refusal(manifest, part, front) }

  var parts = List<Part>()
  for document, listed in manifest.documents {
    invariant pages_of_parts(parts) == listed_pages(manifest.documents, sealed, document)
    invariant every part in parts {
      is_true_part(manifest, part) and fits_beside_index(manifest, index.pages, part)
    }

    invariant every other: Int {
      pieces_of(parts, other)
        == if other < document { fewest_parts(manifest, sealed, index.pages, other) } else { 0 }
    }

    if listed.sealed == series.is_sealed {
      spans = split_from(manifest, :exactly(index), document, 0)
      proof spans_cover(document, spans, 0, listed.page_bytes.size)
      add_parts(edit parts, document, spans)
    }
  }

  parts
}

// When every volume lists the whole series, a split makes every index longer, which can force more
// splits. So this starts with an entry for each whole document, and splits again until the index
// has one for each part. Less room never means fewer parts of any document, and more parts never
// mean a shorter index. So the index only grows, and stops at the shortest that any plan can have.
fn fill_with_series_index(manifest: Manifest, series: Series) -> List<Volume> {
  proved require manifest.index.lists is :series
  claim never panics except [Extent.plus, prelude.Slice.sum]
  claim if succeeds { has_every_page(manifest, series.is_sealed, result) }
  claim if succeeds { has_fewest_parts(manifest, series.is_sealed, result) }
  claim if succeeds {
    any index: IndexSize {
      is_index_of(manifest, index, all_parts(result))
        and are_sound(manifest, :exactly(index), series.is_sealed, result)
    }
  }

  claim if fails TooLarge { part, front } { is_fair_refusal(manifest, part, front) }

  spec sealed = series.is_sealed
  spec pages = listed_pages(manifest.documents, sealed, manifest.documents.size).size

  var reserved = whole_documents(manifest, series)
  proof an_entry_each_is_unavoidable(manifest, sealed, reserved)
  loop {
    // No way to divide the series has a shorter index than the one reserved so far.
    invariant is_unavoidable_index(manifest, sealed, reserved)

    // No part that has an entry is ever given up, so the next round has at least as many.
    invariant needs_every_part(manifest, sealed, reserved)
    decreases pages - reserved.size

    index = measure(manifest, reserved)
    needed = split_documents(manifest, series, index)
    proof fewer_parts_end_no_later(manifest, sealed, reserved, needed)
    if needed.size == reserved.size {
      volumes = fill_volumes(manifest, :exactly(index), series)
      proof same_splits_make_same_index(manifest, sealed, reserved, all_parts(volumes))
      return volumes
    }

    if needed.size < reserved.size { panic("a longer index can't lead to fewer parts") }
    proof longer_index_saves_no_part(manifest, sealed, index.pages, layout(manifest, needed).pages)
    proof no_more_parts_than_pages(needed)
    proof growth_is_unavoidable(manifest, sealed, index.entries, index.pages, needed)
    reserved = needed
  }
}

// Returns the series in as few parts as possible, and among such plans, in the fewest volumes.
pub fn pack(manifest: Manifest, series: Series) -> List<Volume> {
  claim if succeeds { is_valid_series(manifest, series.is_sealed, result) }
  claim if fails TooLarge { part, front } { is_fair_refusal(manifest, part, front) }

  match manifest.index.lists {
    :volume => fill_volumes(manifest, :own_parts, series)
    :series => fill_with_series_index(manifest, series)
  }
}
