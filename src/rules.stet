// The terms in which the plan's claims are stated. None of this runs, and it calls none of the
// planner's code.
import ./indexing { IndexSize }
import ./manifest { Document, Manifest, SubmissionLimit }
import ./sizes { Limit, is_within }
import ./splitting { is_span_of, is_unbreakable }
import ./submissions { Submission }
import ./volumes { FrontMatter, Part, Volume }

pub spec fn is_in_series(manifest: Manifest, sealed: Bool, document: Int) -> Bool {
  0 <= document < manifest.documents.size and manifest.documents[document].sealed == sealed
}

// A page is known by its document's position in the manifest, and its own in that document.
pub spec fn pages_between(document: Int, start: Int, end: Int) -> [(Int, Int)] {
  range_list(start, end).map(page => (document, page))
}

// The public or the sealed pages of the first `count` documents, in the manifest's order.
pub spec fn listed_pages(documents: [Document], sealed: Bool, count: Int) -> [(Int, Int)] {
  if count <= 0 or count > documents.size { return [] }
  last = documents[count - 1]
  own = if last.sealed == sealed { pages_between(count - 1, 0, last.page_bytes.size) } else { [] }
  listed_pages(documents, sealed, count - 1) + own
}

pub spec fn pages_of_parts(parts: [Part]) -> [(Int, Int)] {
  parts.flat_map(part => pages_between(part.document, part.span.start, part.span.end))
}

// The pages that a reader finds in these volumes, from first to last.
pub spec fn bound_pages(volumes: [Volume]) -> [(Int, Int)] {
  volumes.flat_map(volume => pages_of_parts(volume.parts))
}

// The volumes hold each page of the series exactly once, in order, and no other page.
pub spec fn has_every_page(manifest: Manifest, sealed: Bool, volumes: [Volume]) -> Bool {
  bound_pages(volumes) == listed_pages(manifest.documents, sealed, manifest.documents.size)
}

// The part has real pages and their true size, and ends at a permitted break or its document's end.
pub spec fn is_true_part(manifest: Manifest, part: Part) -> Bool {
  part.document < manifest.documents.size
    and is_span_of(manifest.documents[part.document], part.span)
}

pub spec fn is_whole(manifest: Manifest, part: Part) -> Bool {
  document = manifest.documents.get(part.document) else return false
  part.span.end - part.span.start == document.page_bytes.size
}

// The position of the paper that the document's entries point to. That's the one it's attached to,
// unless a public index would then show a sealed paper.
pub spec fn cited_paper(manifest: Manifest, document: Int) -> Int? {
  listed = manifest.documents.get(document) else return none
  number = listed.attached_to else return none
  if listed.sealed or is_in_series(manifest, false, number - 1) { number - 1 } else { none }
}

pub spec fn attachment_lines(manifest: Manifest, document: Int) -> Int {
  if cited_paper(manifest, document) is none { 0 } else { 1 }
}

// The room that a part's entry takes on an index page. With entries_per_page, it's always 1.
pub spec fn entry_lines(manifest: Manifest, part: Part) -> Int {
  if manifest.index.room is :by_entries(_) { return 1 }
  document = manifest.documents.get(part.document) else return 0
  (document.title_lines?.size else 1)
    + (if is_whole(manifest, part) { 0 } else { 1 })
    + attachment_lines(manifest, part.document)
}

pub spec fn page_room(manifest: Manifest) -> Int {
  match manifest.index.room {
    :by_entries(per_page) | :by_lines(per_page, _) => per_page
  }
}

pub spec data Layout { pages: Int, last_page_lines: Int }

// Entries fill the pages in order. One that doesn't fit in what's left goes whole to the next.
pub spec fn layout(manifest: Manifest, parts: [Part]) -> Layout {
  claim min(parts.size, 1) <= result.pages <= parts.size and result.last_page_lines >= 0

  last = parts.last() else return Layout { pages: 0, last_page_lines: 0 }
  before = layout(manifest, parts[..parts.size - 1])
  lines = entry_lines(manifest, last)
  if before.pages == 0 or before.last_page_lines + lines > page_room(manifest) {
    Layout { pages: before.pages + 1, last_page_lines: lines }
  } else {
    Layout { pages: before.pages, last_page_lines: before.last_page_lines + lines }
  }
}

// With entries_per_page, that comes to the fewest pages that hold the entries.
pub proof fn entries_fill_each_page(manifest: Manifest, parts: [Part]) {
  require manifest.index.room is :by_entries(_)

  spec filled = layout(manifest, parts)
  claim if parts.size > 0 {
    parts.size == (filled.pages - 1) * page_room(manifest) + filled.last_page_lines
      and 1 <= filled.last_page_lines <= page_room(manifest)
  }

  if parts.size > 0 { entries_fill_each_page(manifest, parts[..parts.size - 1]) }
}

pub spec fn is_index_of(manifest: Manifest, index: IndexSize, parts: [Part]) -> Bool {
  index.entries == parts.size
    and index.pages == layout(manifest, parts).pages
    and index.last_page_lines == layout(manifest, parts).last_page_lines
}

// The front matter's size is that of a cover and its index's pages.
pub spec fn is_true_front(manifest: Manifest, front: FrontMatter) -> Bool {
  front.size.pages == front_pages(manifest, front.index.pages)
    and front.size.bytes == front_bytes(manifest, front.index.pages)
}

pub spec fn front_pages(manifest: Manifest, index_pages: Int) -> Int {
  manifest.cover.pages + index_pages
}

pub spec fn front_bytes(manifest: Manifest, index_pages: Int) -> Int {
  manifest.cover.bytes + index_pages * manifest.index.bytes_per_page
}

pub spec fn page_count(parts: [Part]) -> Int { parts.sum(part => part.span.end - part.span.start) }

pub spec fn byte_count(parts: [Part]) -> Int { parts.sum(part => part.span.bytes) }

// Whether the court takes a volume that has this many index pages, and this much after its index.
pub spec fn volume_fits(manifest: Manifest, index_pages: Int, pages: Int, bytes: Int) -> Bool {
  all_pages = front_pages(manifest, index_pages) + pages
  all_bytes = front_bytes(manifest, index_pages) + bytes
  is_within(manifest.volume_limit, all_pages, all_bytes)
    and submission_fits(manifest.submission_limit, 1, all_pages, all_bytes)
}

pub spec fn submission_fits(limit: SubmissionLimit, volumes: Int, pages: Int, bytes: Int) -> Bool {
  is_within(Limit { pages: limit.pages, bytes: limit.bytes }, pages, bytes)
    and (if limit.volumes is some(most) { volumes <= most })
}

// The volume's stated sizes are true, and it fits with its cover and its stated index.
pub spec fn is_fileable(manifest: Manifest, volume: Volume) -> Bool {
  volume.parts.size > 0
    and (every part in volume.parts { is_true_part(manifest, part) })
    and is_true_front(manifest, volume.front)
    and volume.content.pages == page_count(volume.parts)
    and volume.content.bytes == byte_count(volume.parts)
    and volume_fits(
      manifest,
      volume.front.index.pages,
      page_count(volume.parts),
      byte_count(volume.parts),
    )
}

// If the part's document fits in a volume with an index of this many pages, the part is all of it.
pub spec fn is_whole_if_it_fits(manifest: Manifest, part: Part, index_pages: Int) -> Bool {
  if part.document >= manifest.documents.size { return false }
  page_bytes = manifest.documents[part.document].page_bytes
  if volume_fits(manifest, index_pages, page_bytes.size, page_bytes.sum()) {
    part.span.start == 0 and part.span.end == page_bytes.size
  } else {
    true
  }
}

pub spec fn part_count(volumes: [Volume]) -> Int { volumes.sum(volume => Int(volume.parts.size)) }

pub spec fn all_parts(volumes: [Volume]) -> [Part] { volumes.flat_map(volume => volume.parts) }

// The parts that the index of one of these volumes covers.
pub spec fn listed_parts(manifest: Manifest, volumes: [Volume], volume: Volume) -> [Part] {
  match manifest.index.lists {
    :volume => volume.parts
    :series => all_parts(volumes)
  }
}

pub spec fn all_are_fileable(manifest: Manifest, volumes: [Volume]) -> Bool {
  every volume in volumes {
    is_fileable(manifest, volume)
      and is_index_of(manifest, volume.front.index, listed_parts(manifest, volumes, volume))
  }
}

// How many pages the index would have in a volume with just one part.
pub spec fn index_pages_alone(manifest: Manifest, volumes: [Volume]) -> Int {
  match manifest.index.lists {
    :volume => 1
    :series => layout(manifest, all_parts(volumes)).pages
  }
}

pub spec fn has_no_needless_split(manifest: Manifest, volumes: [Volume]) -> Bool {
  every volume in volumes {
    every part in volume.parts {
      is_whole_if_it_fits(manifest, part, index_pages_alone(manifest, volumes))
    }
  }
}

pub spec fn holds_only(manifest: Manifest, sealed: Bool, volumes: [Volume]) -> Bool {
  every volume in volumes {
    every part in volume.parts { is_in_series(manifest, sealed, part.document) }
  }
}

// Any way to file the series that the court would take, however it splits the documents.
pub spec fn is_filing(manifest: Manifest, sealed: Bool, volumes: [Volume]) -> Bool {
  has_every_page(manifest, sealed, volumes) and all_are_fileable(manifest, volumes)
}

pub spec fn cannot_be_filed(manifest: Manifest, sealed: Bool) -> Bool {
  every volumes: List<Volume> { not is_filing(manifest, sealed, volumes) }
}

pub spec fn parts_of(volumes: [Volume], document: Int) -> Int {
  volumes.sum(volume => volume.parts.count(part => part.document == document))
}

// No way to file the series has any document in fewer parts, fewer parts in all, or a shorter index
// of the series. Each other way is measured with its own index, so a split can't be excused by the
// lines that it adds.
pub spec fn has_fewest_parts(manifest: Manifest, sealed: Bool, volumes: [Volume]) -> Bool {
  every other: List<Volume> {
    if is_filing(manifest, sealed, other) { has_no_more_parts(manifest, volumes, other) }
  }
}

pub spec fn has_no_more_parts(manifest: Manifest, volumes: [Volume], other: [Volume]) -> Bool {
  part_count(volumes) <= part_count(other)
    and index_pages_alone(manifest, volumes) <= index_pages_alone(manifest, other)
    and every document in 0..manifest.documents.size {
      parts_of(volumes, document) <= parts_of(other, document)
    }
}

// All that SPEC.md asks of the volumes of one series.
pub spec fn is_valid_series(manifest: Manifest, sealed: Bool, volumes: [Volume]) -> Bool {
  has_every_page(manifest, sealed, volumes)
    and holds_only(manifest, sealed, volumes)
    and all_are_fileable(manifest, volumes)
    and has_no_needless_split(manifest, volumes)
    and has_fewest_parts(manifest, sealed, volumes)
}

// The part lies between two neighboring permitted breaks, and is too large for a volume that has
// this front matter. The sizes of both are true.
pub spec fn is_obstacle(manifest: Manifest, part: Part, front: FrontMatter) -> Bool {
  is_true_part(manifest, part)
    and is_true_front(manifest, front)
    and is_unbreakable(manifest.documents[part.document], part.span)
    and not volume_fits(
      manifest,
      front.index.pages,
      part.span.end - part.span.start,
      part.span.bytes,
    )
}

// Whether the smallest document there could be, one page of one byte, fits beside the front matter.
pub spec fn leaves_room(manifest: Manifest, front: FrontMatter) -> Bool {
  volume_fits(manifest, front.index.pages, 1, 1)
}

// The parts have all the series' pages, and each either fits beside an index of them all or can't
// be split any further. Even a series that can't be filed can be divided like this.
pub spec fn is_attempt(manifest: Manifest, sealed: Bool, parts: [Part]) -> Bool {
  index_pages = layout(manifest, parts).pages
  pages_of_parts(parts) == listed_pages(manifest.documents, sealed, manifest.documents.size)
    and every part in parts {
      is_true_part(manifest, part)
        and (volume_fits(manifest, index_pages, part.span.end - part.span.start, part.span.bytes)
          or is_unbreakable(manifest.documents[part.document], part.span))
    }
}

// Unlike a list in the code, this has no greatest length.
pub spec data Attempt { parts: List<Part> }

// However the clerk tries to divide the series, every index has at least this many entries and
// pages. For an index of its own volume, that's one of each.
pub spec fn is_unavoidable(manifest: Manifest, sealed: Bool, entries: Int, pages: Int) -> Bool {
  if manifest.index.lists is :volume { return entries == 1 and pages == 1 }
  entries >= 0 and pages >= 0 and every attempt: Attempt {
    if is_attempt(manifest, sealed, attempt.parts) {
      entries <= attempt.parts.size and pages <= layout(manifest, attempt.parts).pages
    }
  }
}

// There's no way to file the series of the pages that are named, and the reason given is true.
pub spec fn is_fair_refusal(manifest: Manifest, part: Part, front: FrontMatter) -> Bool {
  is_obstacle(manifest, part, front)
    and is_unavoidable(
      manifest,
      manifest.documents[part.document].sealed,
      front.index.entries,
      front.index.pages,
    )
    and cannot_be_filed(manifest, manifest.documents[part.document].sealed)
}

pub spec fn total_pages(volumes: [Volume]) -> Int {
  volumes.sum(volume => volume.front.size.pages + volume.content.pages)
}

pub spec fn total_bytes(volumes: [Volume]) -> Int {
  volumes.sum(volume => volume.front.size.bytes + volume.content.bytes)
}

// The submission's stated size is true, and the court takes it.
pub spec fn is_submittable(
  limit: SubmissionLimit,
  volumes: [Volume],
  submission: Submission,
) -> Bool {
  submission.start < submission.end <= volumes.size
    and submission.size.pages == total_pages(volumes[submission.start..submission.end])
    and submission.size.bytes == total_bytes(volumes[submission.start..submission.end])
    and submission_fits(
      limit,
      submission.end - submission.start,
      submission.size.pages,
      submission.size.bytes,
    )
}

// The submissions hold the first `count` volumes, each once and in order, and each is submittable.
pub spec fn are_submitted(
  limit: SubmissionLimit,
  volumes: [Volume],
  count: Int,
  submissions: [Submission],
) -> Bool {
  if submissions.size == 0 { return count == 0 }
  submissions[0].start == 0
    and submissions[submissions.size - 1].end == count
    and (every at in 1..submissions.size { submissions[at].start == submissions[at - 1].end })
    and every submission in submissions { is_submittable(limit, volumes, submission) }
}

// The court wouldn't take the submission if the next volume were added to it.
pub spec fn is_full(limit: SubmissionLimit, volumes: [Volume], submission: Submission) -> Bool {
  next = volumes.get(submission.end) else return false
  not submission_fits(
    limit,
    submission.end - submission.start + 1,
    submission.size.pages + next.front.size.pages + next.content.pages,
    submission.size.bytes + next.front.size.bytes + next.content.bytes,
  )
}

// Every submission but the last is full.
pub spec fn are_full_submissions(
  limit: SubmissionLimit,
  volumes: [Volume],
  submissions: [Submission],
) -> Bool {
  every at in 1..submissions.size { is_full(limit, volumes, submissions[at - 1]) }
}
