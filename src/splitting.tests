const front = Extent { pages: 2, bytes: 100 }

fn exhibit(breaks: [Int]) -> Document {
  Document {
    title: "Exhibit",
    sealed: false,
    page_bytes: [10, 20, 30, 40, 50, 60],
    break_after: Set.of(breaks),
  }
}

fn ends(document: Document, limit: Limit) -> List<Int> {
  split(document, 0, front, limit).map(span => Int(span.end))
}

test "a document that just fits beside the front matter stays whole" {
  expect ends(exhibit([3]), Limit { pages: 8, bytes: 310 }) == [6]
  expect ends(exhibit([3]), Limit { pages: 7, bytes: 310 }) == [3, 6]
  expect ends(exhibit([3]), Limit { pages: 8, bytes: 309 }) == [3, 6]
}

test "each span ends at the last permitted break that fits" {
  expect ends(exhibit([4, 1, 2, 5]), Limit { pages: 5 }) == [2, 5, 6]
  expect ends(Document { ..exhibit([]), break_anywhere: true }, Limit { bytes: 160 })
    == [3, 4, 5, 6]
}

test "pages that can't be split and don't fit are named" {
  expect ends(exhibit([1, 5]), Limit { pages: 5 }) fails Unbreakable {
    span: Span { start: 1, end: 5, bytes: 140 },
  }

  expect ends(
    Document { ..exhibit([]), break_anywhere: true },
    Limit { bytes: 159 },
  ) fails Unbreakable { span: Span { start: 5, end: 6, bytes: 60 } }
}
