// The terms in which the plan's claims are stated. None of this runs, and it calls none of the
// planner's code.
import ./manifest { Document, Manifest, SubmissionLimit }
import ./sizes { Limit, is_within }
import ./splitting { is_span_of, is_unbreakable }
import ./submissions { Submission }
import ./volumes { FrontMatter, Part, Volume }

pub spec fn is_in_series(manifest: Manifest, sealed: Bool, document: Int) -> Bool {
  0 <= document < manifest.documents.size and manifest.documents[document].sealed == sealed
}

// A page is known by its document's position in the manifest, and its own in that document.
pub spec fn pages_between(document: Int, start: Int, end: Int) -> [(Int, Int)] {
  range_list(start, end).map(page => (document, page))
}

// The public or the sealed pages of the first `count` documents, in the manifest's order.
pub spec fn listed_pages(documents: [Document], sealed: Bool, count: Int) -> [(Int, Int)] {
  if count <= 0 or count > documents.size { return [] }
  last = documents[count - 1]
  own = if last.sealed == sealed { pages_between(count - 1, 0, last.page_bytes.size) } else { [] }
  listed_pages(documents, sealed, count - 1) + own
}

pub spec fn pages_of_parts(parts: [Part]) -> [(Int, Int)] {
  parts.flat_map(part => pages_between(part.document, part.span.start, part.span.end))
}

// The pages that a reader finds in these volumes, from first to last.
pub spec fn bound_pages(volumes: [Volume]) -> [(Int, Int)] {
  volumes.flat_map(volume => pages_of_parts(volume.parts))
}

// The volumes hold each page of the series exactly once, in order, and no other page.
pub spec fn has_every_page(manifest: Manifest, sealed: Bool, volumes: [Volume]) -> Bool {
  bound_pages(volumes) == listed_pages(manifest.documents, sealed, manifest.documents.size)
}

// The part has real pages and their true size, and ends at a permitted break or its document's end.
pub spec fn is_true_part(manifest: Manifest, part: Part) -> Bool {
  part.document < manifest.documents.size
    and is_span_of(manifest.documents[part.document], part.span)
}

// The front matter is a cover, and the fewest index pages that hold its entries.
pub spec fn is_true_front(manifest: Manifest, front: FrontMatter) -> Bool {
  front.size.pages == front_pages(manifest, front.entries)
    and front.size.bytes == front_bytes(manifest, front.entries)
}

pub spec fn index_pages(manifest: Manifest, entries: Int) -> Int {
  (entries + manifest.index.entries_per_page - 1) / manifest.index.entries_per_page
}

pub spec fn front_pages(manifest: Manifest, entries: Int) -> Int {
  manifest.cover.pages + index_pages(manifest, entries)
}

pub spec fn front_bytes(manifest: Manifest, entries: Int) -> Int {
  manifest.cover.bytes + index_pages(manifest, entries) * manifest.index.bytes_per_page
}

pub spec fn page_count(parts: [Part]) -> Int { parts.sum(part => part.span.end - part.span.start) }

pub spec fn byte_count(parts: [Part]) -> Int { parts.sum(part => part.span.bytes) }

// Whether the court takes a volume that has this many index entries, and this much after its index.
pub spec fn volume_fits(manifest: Manifest, entries: Int, pages: Int, bytes: Int) -> Bool {
  all_pages = front_pages(manifest, entries) + pages
  all_bytes = front_bytes(manifest, entries) + bytes
  is_within(manifest.volume_limit, all_pages, all_bytes)
    and submission_fits(manifest.submission_limit, 1, all_pages, all_bytes)
}

pub spec fn submission_fits(limit: SubmissionLimit, volumes: Int, pages: Int, bytes: Int) -> Bool {
  is_within(Limit { pages: limit.pages, bytes: limit.bytes }, pages, bytes)
    and (if limit.volumes is some(most) { volumes <= most })
}

// The volume's stated sizes are true, and it fits with its cover and an index of this many entries.
pub spec fn is_fileable(manifest: Manifest, volume: Volume, entries: Int) -> Bool {
  volume.parts.size > 0
    and (every part in volume.parts { is_true_part(manifest, part) })
    and volume.front.entries == entries
    and is_true_front(manifest, volume.front)
    and volume.content.pages == page_count(volume.parts)
    and volume.content.bytes == byte_count(volume.parts)
    and volume_fits(manifest, entries, page_count(volume.parts), byte_count(volume.parts))
}

// If the part's document fits in a volume with an index of this many entries, the part is all of
// it.
pub spec fn is_whole_if_it_fits(manifest: Manifest, part: Part, entries: Int) -> Bool {
  if part.document >= manifest.documents.size { return false }
  page_bytes = manifest.documents[part.document].page_bytes
  if volume_fits(manifest, entries, page_bytes.size, page_bytes.sum()) {
    part.span.start == 0 and part.span.end == page_bytes.size
  } else {
    true
  }
}

pub spec fn part_count(volumes: [Volume]) -> Int { volumes.sum(volume => Int(volume.parts.size)) }

// How many entries a volume's index needs, if it has this many of the parts in these volumes.
pub spec fn entries_needed(manifest: Manifest, volumes: [Volume], own_parts: Int) -> Int {
  match manifest.index.lists {
    :volume => own_parts
    :series => part_count(volumes)
  }
}

pub spec fn all_are_fileable(manifest: Manifest, volumes: [Volume]) -> Bool {
  every volume in volumes {
    is_fileable(manifest, volume, entries_needed(manifest, volumes, volume.parts.size))
  }
}

pub spec fn has_no_needless_split(manifest: Manifest, volumes: [Volume]) -> Bool {
  every volume in volumes {
    every part in volume.parts {
      is_whole_if_it_fits(manifest, part, entries_needed(manifest, volumes, 1))
    }
  }
}

pub spec fn holds_only(manifest: Manifest, sealed: Bool, volumes: [Volume]) -> Bool {
  every volume in volumes {
    every part in volume.parts { is_in_series(manifest, sealed, part.document) }
  }
}

// Any way to file the series that the court would take, however it splits the documents.
pub spec fn is_filing(manifest: Manifest, sealed: Bool, volumes: [Volume]) -> Bool {
  has_every_page(manifest, sealed, volumes) and all_are_fileable(manifest, volumes)
}

pub spec fn cannot_be_filed(manifest: Manifest, sealed: Bool) -> Bool {
  every volumes: List<Volume> { not is_filing(manifest, sealed, volumes) }
}

pub spec fn parts_of(volumes: [Volume], document: Int) -> Int {
  volumes.sum(volume => volume.parts.count(part => part.document == document))
}

// No way to file the series has any document in fewer parts, or fewer parts in all. Each other way
// is measured with its own index, so a split can't be excused by the entries that it adds.
pub spec fn has_fewest_parts(manifest: Manifest, sealed: Bool, volumes: [Volume]) -> Bool {
  every other: List<Volume> {
    if is_filing(manifest, sealed, other) { has_no_more_parts(manifest, volumes, other) }
  }
}

pub spec fn has_no_more_parts(manifest: Manifest, volumes: [Volume], other: [Volume]) -> Bool {
  part_count(volumes) <= part_count(other) and every document in 0..manifest.documents.size {
    parts_of(volumes, document) <= parts_of(other, document)
  }
}

// All that SPEC.md asks of the volumes of one series.
pub spec fn is_valid_series(manifest: Manifest, sealed: Bool, volumes: [Volume]) -> Bool {
  has_every_page(manifest, sealed, volumes)
    and holds_only(manifest, sealed, volumes)
    and all_are_fileable(manifest, volumes)
    and has_no_needless_split(manifest, volumes)
    and has_fewest_parts(manifest, sealed, volumes)
}

// The part lies between two neighboring permitted breaks, and is too large for a volume that has
// this front matter. The sizes of both are true.
pub spec fn is_obstacle(manifest: Manifest, part: Part, front: FrontMatter) -> Bool {
  is_true_part(manifest, part)
    and is_true_front(manifest, front)
    and is_unbreakable(manifest.documents[part.document], part.span)
    and not volume_fits(manifest, front.entries, part.span.end - part.span.start, part.span.bytes)
}

// The parts have all the series' pages, and each either fits beside an index of them all or can't
// be split any further. Even a series that can't be filed can be divided like this.
pub spec fn is_attempt(manifest: Manifest, sealed: Bool, parts: [Part]) -> Bool {
  pages_of_parts(parts) == listed_pages(manifest.documents, sealed, manifest.documents.size)
    and every part in parts {
      is_true_part(manifest, part)
        and (volume_fits(manifest, parts.size, part.span.end - part.span.start, part.span.bytes)
          or is_unbreakable(manifest.documents[part.document], part.span))
    }
}

// Unlike a list in the code, this has no greatest length.
pub spec data Attempt { parts: List<Part> }

// However the clerk tries to divide the series, every index has at least this many entries. For an
// index of its own volume, that's one.
pub spec fn is_unavoidable(manifest: Manifest, sealed: Bool, entries: Int) -> Bool {
  if manifest.index.lists is :volume { return entries == 1 }
  entries >= 0 and every attempt: Attempt {
    if is_attempt(manifest, sealed, attempt.parts) { entries <= attempt.parts.size }
  }
}

// There's no way to file the series of the pages that are named, and the reason given is true.
pub spec fn is_fair_refusal(manifest: Manifest, part: Part, front: FrontMatter) -> Bool {
  is_obstacle(manifest, part, front)
    and is_unavoidable(manifest, manifest.documents[part.document].sealed, front.entries)
    and cannot_be_filed(manifest, manifest.documents[part.document].sealed)
}

pub spec fn total_pages(volumes: [Volume]) -> Int {
  volumes.sum(volume => volume.front.size.pages + volume.content.pages)
}

pub spec fn total_bytes(volumes: [Volume]) -> Int {
  volumes.sum(volume => volume.front.size.bytes + volume.content.bytes)
}

// The submission's stated size is true, and the court takes it.
pub spec fn is_submittable(
  limit: SubmissionLimit,
  volumes: [Volume],
  submission: Submission,
) -> Bool {
  submission.start < submission.end <= volumes.size
    and submission.size.pages == total_pages(volumes[submission.start..submission.end])
    and submission.size.bytes == total_bytes(volumes[submission.start..submission.end])
    and submission_fits(
      limit,
      submission.end - submission.start,
      submission.size.pages,
      submission.size.bytes,
    )
}

// The submissions hold the first `count` volumes, each once and in order, and each is submittable.
pub spec fn are_submitted(
  limit: SubmissionLimit,
  volumes: [Volume],
  count: Int,
  submissions: [Submission],
) -> Bool {
  if submissions.size == 0 { return count == 0 }
  submissions[0].start == 0
    and submissions[submissions.size - 1].end == count
    and (every at in 1..submissions.size { submissions[at].start == submissions[at - 1].end })
    and every submission in submissions { is_submittable(limit, volumes, submission) }
}

// The court wouldn't take the submission if the next volume were added to it.
pub spec fn is_full(limit: SubmissionLimit, volumes: [Volume], submission: Submission) -> Bool {
  next = volumes.get(submission.end) else return false
  not submission_fits(
    limit,
    submission.end - submission.start + 1,
    submission.size.pages + next.front.size.pages + next.content.pages,
    submission.size.bytes + next.front.size.bytes + next.content.bytes,
  )
}

// Every submission but the last is full.
pub spec fn are_filled(
  limit: SubmissionLimit,
  volumes: [Volume],
  submissions: [Submission],
) -> Bool {
  every at in 1..submissions.size { is_full(limit, volumes, submissions[at - 1]) }
}
