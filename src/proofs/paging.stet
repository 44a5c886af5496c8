// Lemmas for the claims in paging.stet.
part of paging

proof fn one_item_for_each_page(parts: [Part]) {
  require every part in parts { part.span.start < part.span.end }
  claim pages_of_parts(parts).size == page_count(parts)
}

proof fn part_follows_earlier_ones(parts: [Part], at: Int) {
  require 0 <= at < parts.size, every part in parts { part.span.start < part.span.end }

  spec offset = page_count(parts[..at])
  claim 0 <= offset < pages_of_parts(parts).size
  claim pages_of_parts(parts)[offset].0 == parts[at].document
  claim pages_of_parts(parts)[offset].1 == parts[at].span.start

  one_item_for_each_page(parts[..at])
  prove pages_of_parts(parts)
    == pages_of_parts(parts[..at]) + pages_of_parts([parts[at]]) + pages_of_parts(parts[at + 1..])
}
