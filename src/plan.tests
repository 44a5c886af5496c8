// Compares the planner with a model that tries every way to divide a small record. The model is
// written from SPEC.md, and calls none of the planner's code.
import random
import ./manifest { Cover, Document, Index, SubmissionLimit }
import ./paging { Beginning, beginnings }
import ./sizes { Limit }

data Page { document: Size, number: Int, bytes: Int }

// A division has the pages of each volume.
type Division = List<List<Page>>

fn pages_of(record: Manifest, document: Size) -> List<Page> {
  page_bytes = record.documents[document].page_bytes
  List.filled_by(page_bytes.size, at => Page { document, number: at + 1, bytes: page_bytes[at] })
}

fn series_pages(record: Manifest, sealed: Bool) -> List<Page> {
  var pages = List<Page>()
  for at, document in record.documents {
    if document.sealed == sealed { pages.extend(pages_of(record, at)) }
  }

  pages
}

// Each bit of `cuts` says whether a new volume starts at one of the pages after the first.
fn divide(pages: [Page], cuts: Int) -> Division {
  var division = List<List<Page>>()
  for at, page in pages {
    if at == 0 or ((cuts >> (at - 1)) & 1) == 1 { division.push([]) }
    division[division.size - 1].push(page)
  }

  division
}

fn part_count(volume: [Page]) -> Int { Set.of(volume.map(page => page.document)).size }

fn index_pages(record: Manifest, division: Division, volume: [Page]) -> Int {
  entries = match record.index.lists {
    :volume => part_count(volume)
    :series => division.sum(each => part_count(each))
  }

  (entries + record.index.entries_per_page - 1) / record.index.entries_per_page
}

// Returns the pages and the bytes.
fn measure(record: Manifest, division: Division, volume: [Page]) -> (Int, Int) {
  index = index_pages(record, division, volume)
  content = volume.sum(page => page.bytes)
  (
    record.cover.pages + index + volume.size,
    record.cover.bytes + index * record.index.bytes_per_page + content,
  )
}

fn is_under(amount: Int, limit: Int?) -> Bool { amount <= (limit else amount) }

fn can_submit(record: Manifest, division: Division, volumes: [List<Page>]) -> Bool {
  sizes = volumes.map(volume => measure(record, division, volume))
  is_under(volumes.size, record.submission_limit.volumes)
    and is_under(sizes.sum(size => size.0), record.submission_limit.pages)
    and is_under(sizes.sum(size => size.1), record.submission_limit.bytes)
}

fn can_file(record: Manifest, division: Division) -> Bool {
  for at, volume in division {
    first = volume[0]
    document = record.documents[first.document]
    is_permitted = document.break_anywhere or document.break_after.has(first.number - 1)
    if first.number > 1 and not is_permitted { return false }

    (pages, bytes) = measure(record, division, volume)
    if not is_under(pages, record.volume_limit.pages) { return false }
    if not is_under(bytes, record.volume_limit.bytes) { return false }
    if not can_submit(record, division, division[at..at + 1]) { return false }
  }

  true
}

fn every_fileable_division(record: Manifest, sealed: Bool) -> List<Division> {
  pages = series_pages(record, sealed)
  List
    .filled_by(1 << max(pages.size - 1, 0), cuts => divide(pages, cuts))
    .filter(division => can_file(record, division))
}

fn parts_of(division: Division, document: Size) -> Int {
  division.count(volume => volume.any(page => page.document == document))
}

fn expect_best_plan(record: Manifest, plan: SeriesPlan, options: [Division]) {
  chosen: Division = plan.volumes.map(volume => volume.parts.flat_map(part => {
    copy pages_of(record, part.document)[part.span.start..part.span.end]
  }))

  expect options.has(chosen)

  // No other way has fewer parts of any document, or as few of each in fewer volumes.
  parts = List.filled_by(record.documents.size, document => parts_of(chosen, document))
  for other in options {
    other_parts = List.filled_by(record.documents.size, document => parts_of(other, document))
    for at, count in parts { expect count <= other_parts[at] }
    if other_parts == parts { expect chosen.size <= other.size }
  }

  var starts = List<Beginning>()
  for at, volume in chosen {
    size = plan.volumes[at].size()
    expect (Int(size.pages), Int(size.bytes)) == measure(record, chosen, volume)
    front = record.cover.pages + index_pages(record, chosen, volume)
    for offset, page in volume {
      if page.number == 1 {
        starts.push(Beginning { document: page.document, volume: at + 1, page: front + offset + 1 })
      }
    }
  }

  expect beginnings(plan.volumes) == starts

  var next = 0
  for submission in plan.submissions {
    expect submission.start == next < submission.end
    expect can_submit(record, chosen, chosen[next..submission.end])
    if submission.end < chosen.size {
      expect not can_submit(record, chosen, chosen[next..submission.end + 1])
    }

    next = submission.end
  }

  expect next == chosen.size
}

fn random_limit(edit rng: random.Rng, low: Int, choices: Int) -> Int? {
  if rng.below(3) == 0 { none } else { low + rng.below(choices) }
}

// The sizes are close to the limits, so that most records need several volumes, and some can't be
// filed. There are at most 9 pages, since the model's work doubles with each.
fn random_record(edit rng: random.Rng) -> Manifest {
  var documents = List<Document>(), left = 1 + rng.below(9)
  while left > 0 {
    pages = 1 + rng.below(min(left, 7))
    break_anywhere = rng.below(3) == 0
    var break_after = Set<Int>()
    for page in 1..=pages {
      if not break_anywhere and rng.below(3) > 0 { break_after.add(page) }
    }

    documents.push(Document {
      title: "Exhibit",
      sealed: rng.below(5) == 0,
      page_bytes: List.filled_by(pages, _ => 1 + rng.below(5)),
      break_after,
      break_anywhere,
    })

    left -= pages
  }

  var volume_limit = Limit {
    pages: random_limit(edit rng, 4, 6),
    bytes: random_limit(edit rng, 9, 14),
  }

  if volume_limit == Limit {} { volume_limit.pages = 6 }
  Manifest {
    volume_limit,
    submission_limit: SubmissionLimit {
      pages: random_limit(edit rng, 4, 20),
      bytes: random_limit(edit rng, 10, 50),
      volumes: random_limit(edit rng, 1, 3),
    },
    cover: Cover { pages: 1 + rng.below(2), bytes: 1 + rng.below(2) },
    index: Index {
      lists: if rng.below(2) == 0 { :volume } else { :series },
      entries_per_page: 1 + rng.below(3),
      bytes_per_page: 1 + rng.below(2),
    },
    documents,
  }
}

test "the plan is the best of all the ways to divide a record, if there's any" (seed: u32) {
  set_time_limit(120s)
  var rng = random.new(seed)
  for _ in 0..20 {
    record = random_record(edit rng)
    public = every_fileable_division(record, false)
    sealed = every_fileable_division(record, true)
    if public.is_empty() or sealed.is_empty() {
      expect make_plan(record) fails TooLarge { .. }
    } else {
      plan = make_plan(record)
      expect_best_plan(record, plan.public, public)
      expect_best_plan(record, plan.sealed, sealed)
    }
  }
}
