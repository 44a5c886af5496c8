// Compares the indexes for two ways to split a series. Fewer parts never make a longer one.
part of volumes

// The parts are real, and have each page of the series once, in order.
spec fn covers_series(manifest: Manifest, sealed: Bool, parts: [Part]) -> Bool {
  pages_of_parts(parts) == listed_pages(manifest.documents, sealed, manifest.documents.size)
    and every part in parts { is_true_part(manifest, part) }
}

spec fn pieces_of(parts: [Part], document: Int) -> Int {
  parts.count(part => part.document == document)
}

spec fn splits_no_more(few: [Part], many: [Part]) -> Bool {
  every document: Int { pieces_of(few, document) <= pieces_of(many, document) }
}

spec fn pages_ascend(pages: [(Int, Int)]) -> Bool {
  every later in 0..pages.size {
    every at in 0..later {
      pages[at].0 < pages[later].0
        or (pages[at].0 == pages[later].0 and pages[at].1 < pages[later].1)
    }
  }
}

spec fn precedes(part: Part, later: Part) -> Bool {
  part.document < later.document
    or (part.document == later.document and part.span.end <= later.span.start)
}

spec fn parts_ascend(parts: [Part]) -> Bool {
  every later in 0..parts.size {
    every at in 0..later { precedes(parts[at], parts[later]) }
  }
}

proof fn listed_pages_ascend(documents: [Document], sealed: Bool, count: Int) {
  claim pages_ascend(listed_pages(documents, sealed, count))
  claim every page in listed_pages(documents, sealed, count) { page.0 < count }

  if count > 0 { listed_pages_ascend(documents, sealed, count - 1) }
}

proof fn parts_follow_their_pages(parts: [Part]) {
  require pages_ascend(pages_of_parts(parts)),
    every part in parts { part.span.start < part.span.end }
  claim parts_ascend(parts)

  if parts.size > 1 {
    (earlier, last) = (parts[..parts.size - 1], parts[parts.size - 1])
    (pages, before) = (pages_of_parts(parts), pages_of_parts(earlier))
    parts_follow_their_pages(earlier)
    prove pages[before.size] == (Int(last.document), Int(last.span.start))
  }
}

// A document is whole just if it has one part.
proof fn only_part_is_whole(manifest: Manifest, sealed: Bool, parts: [Part], at: Int) {
  require covers_series(manifest, sealed, parts), parts_ascend(parts), 0 <= at < parts.size
  claim is_whole(manifest, parts[at]) == (pieces_of(parts, parts[at].document) <= 1)

  Part { document, span } = parts[at]
  prove pieces_of(parts, document)
    == pieces_of(parts[..at], document) + 1 + pieces_of(parts[at + 1..], document)
  if is_whole(manifest, parts[at]) {
    prove every part in parts[..at] { part.document != document }
  } else {
    missing = if span.start > 0 { 0 } else { span.end }
    part_is_in_series(manifest, sealed, parts, at)
    page_is_listed(manifest.documents, manifest.documents.size, document, missing)
  }
}

spec fn ends_no_later(short: Layout, long: Layout) -> Bool {
  short.pages < long.pages
    or (short.pages == long.pages and short.last_page_lines <= long.last_page_lines)
}

spec fn has_no_longer_entry(manifest: Manifest, few: [Part], many: [Part]) -> Bool {
  every part in few {
    every other in many {
      if part.document == other.document {
        entry_lines(manifest, part) <= entry_lines(manifest, other)
      }
    }
  }
}

// Going back from the end, each of the few entries is matched with one of the many.
proof fn fewer_entries_end_no_later(manifest: Manifest, few: [Part], many: [Part]) {
  require parts_ascend(few), parts_ascend(many), splits_no_more(few, many)
  require has_no_longer_entry(manifest, few, many)
  decreases many.size
  claim few.size <= many.size and ends_no_later(layout(manifest, few), layout(manifest, many))
  claim if few.size == many.size { splits_no_more(many, few) }

  if few.last() is some(last) {
    prove 1 <= pieces_of(few, last.document) <= pieces_of(many, last.document)
    other = many[many.size - 1]
    rest = if last.document == other.document { few[..few.size - 1] } else { few }

    fewer_entries_end_no_later(manifest, rest, many[..many.size - 1])
  }
}

proof fn fewer_parts_end_no_later(manifest: Manifest, sealed: Bool, few: [Part], many: [Part]) {
  require covers_series(manifest, sealed, few), covers_series(manifest, sealed, many)
  require splits_no_more(few, many)
  claim few.size <= many.size and ends_no_later(layout(manifest, few), layout(manifest, many))
  claim if few.size == many.size { splits_no_more(many, few) }

  listed_pages_ascend(manifest.documents, sealed, manifest.documents.size)

  // Both are in the documents' order.
  parts_follow_their_pages(few)
  parts_follow_their_pages(many)
  prove every at in 0..few.size {
    is_whole(manifest, few[at]) == (pieces_of(few, few[at].document) <= 1)
  } by {
    only_part_is_whole(manifest, sealed, few, at)
  }

  // A document that's split in the few is split in the many, so it has the extra line there too.
  prove every at in 0..many.size {
    is_whole(manifest, many[at]) == (pieces_of(many, many[at].document) <= 1)
  }

  fewer_entries_end_no_later(manifest, few, many)
}

// The index doesn't depend on where a document is split, but only on how often.
proof fn same_splits_make_same_index(manifest: Manifest, sealed: Bool, one: [Part], other: [Part]) {
  require covers_series(manifest, sealed, one), covers_series(manifest, sealed, other)
  require splits_no_more(one, other), splits_no_more(other, one)
  claim one.size == other.size and layout(manifest, one) == layout(manifest, other)

  fewer_parts_end_no_later(manifest, sealed, one, other)
  fewer_parts_end_no_later(manifest, sealed, other, one)
}

proof fn no_more_parts_than_pages(parts: [Part]) {
  require every part in parts { part.span.start < part.span.end }
  claim parts.size <= pages_of_parts(parts).size

  if parts.size > 0 { no_more_parts_than_pages(parts[..parts.size - 1]) }
}
