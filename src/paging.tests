import ./samples { document, record, transcript }
import ./volumes { pack }

test "a document begins after the cover, the index and the parts before it" {
  packed = pack(record([document(4), transcript(5), transcript(9), document(1)]), :public)
  expect beginnings(packed) == [
    Beginning { document: 0, volume: 1, page: 3 },
    Beginning { document: 1, volume: 2, page: 3 },
    Beginning { document: 2, volume: 2, page: 8 },
    Beginning { document: 3, volume: 3, page: 9 },
  ]
}

test "a second index page moves every document along" {
  packed = pack(record([document(1), document(2), document(1)]), :public)
  expect first_pages(packed[0]) == [4, 5, 7]
}
