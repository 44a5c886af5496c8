// Compares the planner with two models. One tries every way to divide a small record, and the other
// finds the best cost for a longer one. They're written from SPEC.md, and call none of the planner.
import random
import ./paging { Place, beginnings }
import ./samples {
  crowded_record, crowded_record_by_lines, mixed_record, random_record, with_attachments,
  with_each_index,
}

data Page { document: Size, number: Int, bytes: Int }

// A division has the pages of each volume.
type Division = List<List<Page>>

fn pages_of(record: Manifest, document: Size) -> List<Page> {
  page_bytes = record.documents[document].page_bytes
  List.filled_by(page_bytes.size, at => Page { document, number: at + 1, bytes: page_bytes[at] })
}

fn series_pages(record: Manifest, sealed: Bool) -> List<Page> {
  var pages = List<Page>()
  for at, document in record.documents {
    if document.sealed == sealed { pages.extend(pages_of(record, at)) }
  }

  pages
}

// Each bit of `cuts` says whether a new volume starts at one of the pages after the first.
fn divide(pages: [Page], cuts: Int) -> Division {
  var division = List<List<Page>>()
  for at, page in pages {
    if at == 0 or ((cuts >> (at - 1)) & 1) == 1 { division.push([]) }
    division[division.size - 1].push(page)
  }

  division
}

// The lines of a whole document's entry. In the samples, each word of a title takes a line.
fn whole_lines(record: Manifest, at: Size) -> Int {
  document = record.documents[at]
  words = document.title.words().count()
  paper = record.documents[(document.attached_to else return words) - 1]
  if paper.sealed and not document.sealed { words } else { words + 1 }
}

// The lines of each part's entry.
fn entries_of(record: Manifest, volume: [Page]) -> List<Int> {
  volume.chunks_by(page => page.document).map(part => {
    document = record.documents[part[0].document]
    whole_lines(record, part[0].document) + if part.size < document.page_bytes.size { 1 } else { 0 }
  })
}

fn pages_of_lines(entries: [Int], lines_per_page: Int) -> Int {
  var pages = 1, first = 0
  for at in 0..entries.size {
    if entries[first..at + 1].sum() > lines_per_page {
      pages += 1
      first = at
    }
  }

  pages
}

fn pages_for(record: Manifest, entries: [Int]) -> Int {
  match record.index.room {
    :by_entries(per_page) => entries.size.ceil_div(per_page)
    :by_lines(per_page, _) => pages_of_lines(entries, per_page)
  }
}

fn index_pages(record: Manifest, division: Division, volume: [Page]) -> Int {
  pages_for(record, match record.index.lists {
    :volume => entries_of(record, volume)
    :series => division.flat_map(each => entries_of(record, each))
  })
}

// Returns the pages and the bytes.
fn measure(record: Manifest, division: Division, volume: [Page]) -> (Int, Int) {
  index = index_pages(record, division, volume)
  content = volume.sum(page => page.bytes)
  (
    record.cover.pages + index + volume.size,
    record.cover.bytes + index * record.index.bytes_per_page + content,
  )
}

fn is_under(amount: Int, limit: Int?) -> Bool { amount <= (limit else amount) }

fn can_submit(record: Manifest, division: Division, volumes: [List<Page>]) -> Bool {
  sizes = volumes.map(volume => measure(record, division, volume))
  is_under(volumes.size, record.submission_limit.volumes)
    and is_under(sizes.sum(size => size.0), record.submission_limit.pages)
    and is_under(sizes.sum(size => size.1), record.submission_limit.bytes)
}

fn can_start_volume(record: Manifest, page: Page) -> Bool {
  document = record.documents[page.document]
  page.number == 1 or document.break_anywhere or document.break_after.has(page.number - 1)
}

// Whether the court takes a volume of this size, in a submission of its own.
fn is_accepted(record: Manifest, pages: Int, bytes: Int) -> Bool {
  is_under(pages, record.volume_limit.pages)
    and is_under(bytes, record.volume_limit.bytes)
    and is_under(pages, record.submission_limit.pages)
    and is_under(bytes, record.submission_limit.bytes)
}

fn can_file(record: Manifest, division: Division) -> Bool {
  for volume in division {
    (pages, bytes) = measure(record, division, volume)
    if not (can_start_volume(record, volume[0]) and is_accepted(record, pages, bytes)) {
      return false
    }
  }

  true
}

fn every_fileable_division(record: Manifest, sealed: Bool) -> List<Division> {
  pages = series_pages(record, sealed)
  List
    .filled_by(1 << max(pages.size - 1, 0), cuts => divide(pages, cuts))
    .filter(division => can_file(record, division))
}

fn parts_of(division: Division, document: Size) -> Int {
  division.count(volume => volume.any(page => page.document == document))
}

fn expect_best_plan(record: Manifest, plan: SeriesPlan, options: [Division]) {
  chosen: Division = plan.volumes.map(volume => volume.parts.flat_map(part => {
    copy pages_of(record, part.document)[part.span.start..part.span.end]
  }))

  expect options.has(chosen)

  // No other way has fewer parts of any document, or as few of each in fewer volumes.
  parts = List.filled_by(record.documents.size, document => parts_of(chosen, document))
  for other in options {
    other_parts = List.filled_by(record.documents.size, document => parts_of(other, document))
    for at, count in parts { expect count <= other_parts[at] }
    if other_parts == parts { expect chosen.size <= other.size }
  }

  var starts = List<(Size, Place)>(), earlier = 0
  for at, volume in chosen {
    size = plan.volumes[at].size()
    expect (Int(size.pages), Int(size.bytes)) == measure(record, chosen, volume)
    front = earlier + record.cover.pages + index_pages(record, chosen, volume)
    for offset, page in volume {
      if page.number == 1 {
        starts.push((page.document, Place { volume: at + 1, page: front + offset + 1 }))
      }
    }

    if record.page_numbers is :series { earlier = front + volume.size }
  }

  expect beginnings(record, plan.volumes).map(entry => (entry.part.document, entry.place)) == starts

  var next = 0
  for submission in plan.submissions {
    expect submission.start == next < submission.end
    expect can_submit(record, chosen, chosen[next..submission.end])
    if submission.end < chosen.size {
      expect not can_submit(record, chosen, chosen[next..submission.end + 1])
    }

    next = submission.end
  }

  expect next == chosen.size
}

test "the plan is the best of all the ways to divide a record, if there's any" (seed: u32) {
  set_time_limit(120s)
  var rng = random.new(seed)
  plain = List.filled_by(20, _ => random_record(edit rng))
  for record in plain.flat_map(each => with_each_index(edit rng, each)) {
    public = every_fileable_division(record, false)
    sealed = every_fileable_division(record, true)
    if public.is_empty() or sealed.is_empty() {
      expect make_plan(record) fails TooLarge { .. }
    } else {
      plan = make_plan(record)
      expect_best_plan(record, plan.public, public)
      expect_best_plan(record, plan.sealed, sealed)
    }
  }
}

// The fewest parts, and then volumes, if every index has this many pages, or else just enough for
// its own volume. For each page in turn, it tries every volume that could start there.
fn best_beside_index(record: Manifest, pages: [Page], fixed_index: Int?) -> (Int, Int)? {
  var best: List<(Int, Int)?> = List.filled(pages.size + 1, none)
  best[0] = (0, 0)
  for start, first in pages {
    (parts, volumes) = best[start] else continue
    if not can_start_volume(record, first) { continue }

    var content = 0, own_parts = 0
    for at in start..pages.size {
      content += pages[at].bytes
      if at == start or pages[at].number == 1 { own_parts += 1 }
      if not is_accepted(record, at + 1 - start, content) { break }

      // A volume that's too large may fit with more pages, if they make its last document whole.
      index = fixed_index else pages_for(record, entries_of(record, pages[start..at + 1]))
      bytes = record.cover.bytes + index * record.index.bytes_per_page + content
      if not is_accepted(record, record.cover.pages + index + at + 1 - start, bytes) { continue }
      cost = (parts + own_parts, volumes + 1)
      if cost <= (best[at + 1] else cost) { best[at + 1] = cost }
    }
  }

  best[pages.size]
}

fn expect_cost(record: Manifest, best: (Int, Int)?) {
  if best is some(cost) {
    packed = make_plan(record).public.volumes
    expect (packed.sum(volume => Int(volume.parts.size)), Int(packed.size)) == cost
  } else {
    expect make_plan(record) fails TooLarge { .. }
  }
}

test "with an index of each volume, a longer record gets the best plan, if there's any" (
  seed: u32,
) {
  set_time_limit(120s)
  var rng = random.new(seed)
  plain = List.filled_by(5, _ => mixed_record(edit rng))
  for record in plain.flat_map(each => with_each_index(edit rng, each)) {
    expect_cost(record, best_beside_index(record, series_pages(record, false), none))
  }
}

// The entries of the series, if each document is in its fewest parts beside this many index pages.
fn fewest_entries(record: Manifest, index: Int) -> List<Int>? {
  var entries = List<Int>()
  for at, document in record.documents {
    (parts, _) = try best_beside_index(record, pages_of(record, at), index)
    entries.grow_by(parts, whole_lines(record, at) + if parts > 1 { 1 } else { 0 })
  }

  entries
}

// Tries every length of a public index of the series, until one leaves no way to file it.
fn best_with_series_index(record: Manifest) -> (Int, Int)? {
  pages = series_pages(record, false)
  var costs = List<(Int, Int)>()
  for index in 1..=pages.size {
    cost = best_beside_index(record, pages, index) else break
    if pages_for(record, fewest_entries(record, index) else break) <= index { costs.push(cost) }
  }

  costs.min()
}

test "with an index of the series, a longer record gets the best plan, if there's any" (seed: u32) {
  set_time_limit(120s)
  var rng = random.new(seed)
  plain = List.filled_by(5, _ => crowded_record(edit rng))
  lined = List.filled_by(5, _ => crowded_record_by_lines(edit rng))
  for record in plain + lined + lined.map(each => with_attachments(edit rng, each)) {
    expect_cost(record, best_with_series_index(record))
  }
}

// How many times the splits so far lengthen the index enough to force more.
fn chain_length(record: Manifest) -> Int {
  var entries: List<Int> = List.filled_by(record.documents.size, at => whole_lines(record, at))
  var rounds = 0
  loop {
    needed = fewest_entries(record, pages_for(record, entries)) else return rounds
    if needed == entries { return rounds }
    entries = needed
    rounds += 1
  }
}

test "the longer records often have a chain of splits, which may end in a plan or a refusal" {
  var rng = random.new(1)
  plain = List.filled_by(300, _ => crowded_record(edit rng))
  for records in [plain, List.filled_by(300, _ => crowded_record_by_lines(edit rng))] {
    chained = records.filter(each => chain_length(each) >= 4)
    refused = chained.count(record => best_with_series_index(record) is none)
    expect refused >= 10 and chained.size - refused >= 10
  }
}
