import ./manifest { SubmissionLimit }
import ./samples { by_lines, document, record, sealed, titled, transcript }
import ./sizes { Limit }

// Writes each part as its document's letter and its pages, with a bar between volumes.
fn outline(manifest: Manifest, series: Series = :public) -> Text {
  pack(manifest, series).map(volume => volume.parts.map(label).join(" ")).join(" | ")
}

fn label(part: Part) -> Text {
  "{Char(u8('A' + part.document))}{part.span.start + 1}-{part.span.end}"
}

test "documents share a volume until it's full" {
  expect outline(record([document(3), document(5), document(1)])) == "A1-3 B1-5 | C1-1"
}

test "a document that fits in a volume isn't split to fill the one before" {
  expect outline(record([document(1), transcript(8)])) == "A1-1 | B1-8"
}

test "a long document begins in the room that's left, unless that costs an extra part" {
  expect outline(record([document(4), transcript(12)])) == "A1-4 B1-4 | B5-12"
  expect outline(record([document(4), transcript(13)])) == "A1-4 | B1-8 | B9-13"
  expect outline(record([document(4), document(12, [5])])) == "A1-4 | B1-5 | B6-12"
}

test "the end of a split document takes an index entry in its volume" {
  expect outline(record([transcript(9), document(3), document(3)])) == "A1-8 | A9-9 B1-3 C1-3"
  expect outline(record([transcript(9), document(3), document(4)])) == "A1-8 | A9-9 B1-3 | C1-4"
}

test "the bytes of the cover and of each index page count" {
  three = record([document(1), document(1), document(1)])
  expect outline(Manifest { ..three, volume_limit: Limit { bytes: 230 } }) == "A1-1 B1-1 C1-1"
  expect outline(Manifest { ..three, volume_limit: Limit { bytes: 229 } }) == "A1-1 B1-1 | C1-1"
}

test "a volume is never larger than a submission may be" {
  long = record([transcript(8)])
  expect outline(Manifest { ..long, submission_limit: SubmissionLimit { pages: 7 } })
    == "A1-5 | A6-8"
  expect outline(Manifest { ..long, submission_limit: SubmissionLimit { bytes: 210 } })
    == "A1-6 | A7-8"
}

test "sealed documents have their own volumes" {
  mixed = record([sealed(1), document(2), sealed(3), document(4)])
  expect outline(mixed, :public) == "B1-2 D1-4"
  expect outline(mixed, :sealed) == "A1-1 C1-3"
  expect pack(record([document(1)]), :sealed).is_empty()
}

test "a document that can't be split to fit is named" {
  expect pack(record([document(1), document(11, [2])]), :public) fails TooLarge {
    part: Part { document: 1, span: Span { start: 2, end: 11, bytes: 90 } },
    front: FrontMatter {
      index: IndexSize { entries: 1, pages: 1, last_page_lines: 1 },
      size: Extent { pages: 2, bytes: 150 },
    },
  }
}

test "a split lengthens an index of the series, which can force another split" {
  documents = [transcript(9), transcript(8)]
  expect outline(record(documents, :volume)) == "A1-8 | A9-9 | B1-8"
  expect outline(record(documents, :series)) == "A1-7 | A8-9 B1-5 | B6-8"
  expect pack(record(documents, :series), :public).all(volume => volume.front.index.entries == 4)
}

// Each entry takes a page, so 30 of them leave room for 100. The first 29 documents have 101, 100,
// 99 … 73 pages, and each one's split takes the page that the next one needed.
fn chain_ending_with(last: Document) -> Manifest {
  var chain = record(List.filled_by(29, at => transcript(101 - at)) + [last], :series)
  chain.volume_limit = Limit { pages: 131 }
  chain.index.room = :by_entries(1)
  chain
}

test "a long chain of splits goes just as far as it has to" {
  expect pack(chain_ending_with(transcript(71)), :public)[0].front.index.entries == 59
  expect pack(chain_ending_with(document(71)), :public)[0].front.index.entries == 59
  expect pack(chain_ending_with(transcript(72)), :public)[0].front.index.entries == 60
  expect pack(chain_ending_with(document(72)), :public) fails TooLarge {
    part: Part { document: 29, span: Span { start: 0, end: 72, bytes: 720 } },
    front: FrontMatter {
      index: IndexSize { entries: 59, pages: 59, last_page_lines: 1 },
      size: Extent { pages: 60, bytes: 3050 },
    },
  }
}

test "a document isn't split to make room for the entry that its own split would need" {
  expect outline(record([transcript(8), transcript(8)], :series)) == "A1-8 | B1-8"
}

test "a public index has no entries for sealed documents" {
  mixed = record([sealed(1), document(8), sealed(1)], :series)
  expect pack(mixed, :public).map(volume => volume.front.index.entries) == [1]
}

test "an index that outgrows the volumes is a failure" {
  expect pack(record([transcript(60)], :series), :public) fails TooLarge { .. }
}

test "a long title's entry can take the page that its document needed" {
  expect outline(by_lines(4, record([titled(2, document(4)), titled(2, document(4))])))
    == "A1-4 B1-4"
  expect outline(by_lines(4, record([titled(2, document(4)), titled(3, document(4))])))
    == "A1-4 | B1-4"
}

test "only a split document's entries have the extra line" {
  expect outline(by_lines(2, record([document(4), transcript(4)]))) == "A1-4 B1-4"
  expect outline(by_lines(2, record([document(4), transcript(9)]))) == "A1-4 B1-3 | B4-9"
  expect outline(by_lines(2, record([transcript(12), document(4)]))) == "A1-8 | A9-12 | B1-4"
}

test "a document isn't split to make room for the lines that its own split would need" {
  expect outline(by_lines(2, record([transcript(8), transcript(8)], :series))) == "A1-8 | B1-8"
}
