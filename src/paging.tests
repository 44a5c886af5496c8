import ./samples { document, record, transcript }
import ./volumes { pack }

test "a document begins after the cover, the index and the parts before it" {
  given = record([document(4), transcript(5), transcript(9), document(1)])
  found = beginnings(given, pack(given, :public))
  expect found.map(entry => (entry.part.document, entry.place)) == [
    (0, Place { volume: 1, page: 3 }),
    (1, Place { volume: 2, page: 3 }),
    (2, Place { volume: 2, page: 8 }),
    (3, Place { volume: 3, page: 9 }),
  ]
}

test "a second index page moves every document along" {
  packed = pack(record([document(1), document(2), document(1)]), :public)
  expect first_pages(packed[0], 1) == [4, 5, 7]
}

test "running numbers go on from a volume's last page, even if it isn't full" {
  var given = record([document(4), transcript(5), transcript(9), document(1)])
  packed = pack(given, :public)
  expect cover_pages(given, packed) == [1, 1, 1]
  given.page_numbers = :series
  expect cover_pages(given, packed) == [1, 7, 17]
  expect beginnings(given, packed).map(entry => entry.place.page) == [3, 9, 14, 25]
}
