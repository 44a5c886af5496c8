import ./samples { by_lines, document, record, titled }
import ./splitting { Span }

// The pages of an index with 5 lines to a page, for whole documents with titles of these lengths.
fn pages_for(titles: [Size]) -> Size {
  given = by_lines(5, record(titles.map(lines => titled(lines, document(1)))))
  span = Span { start: 0, end: 1, bytes: 10 }
  measure(given, List.filled_by(titles.size, at => Part { document: at, span })).pages
}

test "an entry that doesn't fit in what's left of a page goes whole to the next" {
  expect pages_for([2, 3]) == 1
  expect pages_for([2, 3, 1]) == 2
  expect pages_for([3, 3, 3]) == 3
  expect pages_for([2, 4, 3, 1]) == 3
}
