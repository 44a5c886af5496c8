// Small manifests for the tests.
import random
import ./manifest { Cover, Document, Index, IndexScope, Manifest, SubmissionLimit }
import ./reading { wrap_titles }
import ./sizes { Limit, Positive }

// A public document whose pages are 10 bytes each.
pub fn document(pages: Size, break_after: [Int] = []) -> Document {
  Document {
    title: "Exhibit",
    sealed: false,
    page_bytes: List.filled(pages, 10),
    break_after: Set.of(break_after),
  }
}

pub fn transcript(pages: Size) -> Document { Document { ..document(pages), break_anywhere: true } }

pub fn sealed(pages: Size) -> Document { Document { ..document(pages), sealed: true } }

// A volume has 10 pages, of which the cover takes one, and the index one for every two entries.
pub fn record(documents: [Document], lists: IndexScope = :volume) -> Manifest {
  Manifest {
    volume_limit: Limit { pages: 10 },
    cover: Cover { pages: 1, bytes: 100 },
    index: Index { lists, room: :by_entries(2), bytes_per_page: 50 },
    documents,
  }
}

// The document with a title that takes this many lines in a record from by_lines.
pub fn titled(lines: Size, plain: Document) -> Document {
  Document { ..plain, title: "Exhibit ".repeat(lines) }
}

pub fn by_lines(lines_per_page: Positive, plain: Manifest) -> Manifest {
  index = Index { ..plain.index, room: :by_lines(lines_per_page, title_width: 10) }
  wrap_titles(Manifest { ..plain, index })
}

// The record with room by lines, and titles of any lengths that are permitted.
pub fn by_random_lines(edit rng: random.Rng, take plain: Manifest) -> Manifest {
  lines_per_page = 2 + rng.below(5)
  for edit listed in plain.documents { listed = titled(1 + rng.below(lines_per_page - 1), listed) }
  by_lines(lines_per_page, plain)
}

// Attaches most documents to earlier ones of either series, if their titles leave room for that.
pub fn with_attachments(edit rng: random.Rng, take plain: Manifest) -> Manifest {
  for at in 1..plain.documents.size {
    lines = plain.documents[at].title_line_count()
    is_longest = plain.index.room is :by_lines(per_page, _) and lines == per_page - 1
    if not is_longest and rng.below(3) > 0 { plain.documents[at].attached_to = 1 + rng.below(at) }
  }

  plain
}

// The record with room by entries and by lines, and then one of those with attachments.
pub fn with_each_index(edit rng: random.Rng, plain: Manifest) -> List<Manifest> {
  lined = by_random_lines(edit rng, plain)
  either = if rng.below(4) == 0 { plain } else { lined }
  [plain, lined, with_attachments(edit rng, either)]
}

fn random_limit(edit rng: random.Rng, low: Int, choices: Int) -> Int? {
  if rng.below(3) == 0 { none } else { low + rng.below(choices) }
}

// The sizes are close to the limits, so that most records need several volumes, and some can't be
// filed. There are at most 9 pages, since the model's work doubles with each.
pub fn random_record(edit rng: random.Rng) -> Manifest {
  var documents = List<Document>(), left = 1 + rng.below(9)
  while left > 0 {
    pages = 1 + rng.below(min(left, 7))
    break_anywhere = rng.below(3) == 0
    var break_after = Set<Int>()
    for page in 1..=pages {
      if not break_anywhere and rng.below(3) > 0 { break_after.add(page) }
    }

    documents.push(Document {
      title: "Exhibit",
      sealed: rng.below(5) == 0,
      page_bytes: List.filled_by(pages, _ => 1 + rng.below(5)),
      break_after,
      break_anywhere,
    })

    left -= pages
  }

  var volume_limit = Limit {
    pages: random_limit(edit rng, 4, 6),
    bytes: random_limit(edit rng, 9, 14),
  }

  if volume_limit == Limit {} { volume_limit.pages = 6 }
  Manifest {
    volume_limit,
    submission_limit: SubmissionLimit {
      pages: random_limit(edit rng, 4, 20),
      bytes: random_limit(edit rng, 10, 50),
      volumes: random_limit(edit rng, 1, 3),
    },
    cover: Cover { pages: 1 + rng.below(2), bytes: 1 + rng.below(2) },
    index: Index {
      lists: if rng.below(2) == 0 { :volume } else { :series },
      room: :by_entries(1 + rng.below(3)),
      bytes_per_page: 1 + rng.below(2),
    },
    page_numbers: if rng.below(2) == 0 { :volume } else { :series },
    documents,
  }
}

// Its pages have about 10 bytes, and most are followed by a permitted break.
fn uneven_document(edit rng: random.Rng, pages: Size) -> Document {
  breaks = List.filled_by(pages, page => page + 1).filter(_ => rng.below(3) > 0)
  page_bytes: List<Positive> = List.filled_by(pages, _ => 9 + rng.below(3))
  Document { ..document(pages, breaks), page_bytes }
}

// A public record of up to 21 documents, where each volume has an index of its own. Many short
// documents lie between long ones, so a volume's index often grows as it's filled.
pub fn mixed_record(edit rng: random.Rng) -> Manifest {
  var documents = List<Document>()
  for _ in 0..2 + rng.below(20) {
    pages = 1 + rng.below(if rng.below(4) == 0 { 30 } else { 3 })
    documents.push(uneven_document(edit rng, pages))
  }

  Manifest {
    volume_limit: Limit { pages: 8 + rng.below(12), bytes: random_limit(edit rng, 100, 100) },
    cover: Cover { pages: 1, bytes: 10 },
    index: Index { lists: :volume, room: :by_entries(1 + rng.below(3)), bytes_per_page: 15 },
    documents,
  }
}

// A public record with an index of the series, and up to 10 documents that each nearly fill a
// volume. Their lengths fall about as fast as the index grows, so one split often forces the next.
pub fn crowded_record(edit rng: random.Rng) -> Manifest {
  count = 2 + rng.below(9)
  entries_per_page = 1 + rng.below(2)
  room = 12 + rng.below(8)
  var documents = List<Document>()
  for at in 0..count {
    pages = if rng.below(8) == 0 {
      1 + rng.below(40)
    } else {
      room + rng.below(3) - at / entries_per_page
    }

    documents.push(uneven_document(edit rng, pages))
  }

  rng.shuffle(edit documents)
  most = 1 + count.ceil_div(entries_per_page) + room
  Manifest {
    volume_limit: match rng.below(3) {
      0 => Limit { pages: most }
      1 => Limit { bytes: most * 10 }
      else => Limit { pages: most, bytes: most * 10 }
    },
    submission_limit: SubmissionLimit { volumes: random_limit(edit rng, 1, 4) },
    cover: Cover { pages: 1, bytes: 10 },
    index: Index { lists: :series, room: :by_entries(entries_per_page), bytes_per_page: 10 },
    documents,
  }
}

// The same with room by lines. A page holds about as many entries as before, so splits still chain.
pub fn crowded_record_by_lines(edit rng: random.Rng) -> Manifest {
  var plain = crowded_record(edit rng)
  for edit listed in plain.documents { listed = titled(2 + rng.below(3), listed) }
  by_lines(4 * plain.index.page_length() + 1, plain)
}
