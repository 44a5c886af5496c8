// Lemmas for the claims in paging.stet.
part of paging

proof fn one_item_for_each_page(parts: [Part]) {
  require every part in parts { part.span.start < part.span.end }
  claim pages_of_parts(parts).size == page_count(parts)
}

proof fn part_follows_earlier_ones(parts: [Part], at: Int) {
  require 0 <= at < parts.size, every part in parts { part.span.start < part.span.end }

  spec offset = page_count(parts[..at])
  claim 0 <= offset < pages_of_parts(parts).size
  claim pages_of_parts(parts)[offset].0 == parts[at].document
  claim pages_of_parts(parts)[offset].1 == parts[at].span.start

  one_item_for_each_page(parts[..at])
  prove pages_of_parts(parts)
    == pages_of_parts(parts[..at]) + pages_of_parts([parts[at]]) + pages_of_parts(parts[at + 1..])
}

// The document of each first page among these.
spec fn begun_in(pages: [(Int, Int)]) -> [Int] {
  pages.filter(page => page.1 == 0).map(page => page.0)
}

proof fn only_first_part_begins(document: Int, start: Int, end: Int) {
  require 0 <= start < end
  decreases end - start
  claim begun_in(pages_between(document, start, end)) == if start == 0 { [document] } else { [] }

  if start < end - 1 { only_first_part_begins(document, start, end - 1) }
}

proof fn each_document_begins_once(manifest: Manifest, sealed: Bool, count: Int) {
  require 0 <= count <= manifest.documents.size
  claim begun_in(listed_pages(manifest.documents, sealed, count))
    == listed_documents(manifest, sealed, count)

  if count > 0 {
    each_document_begins_once(manifest, sealed, count - 1)
    only_first_part_begins(count - 1, 0, manifest.documents[count - 1].page_bytes.size)
  }
}
