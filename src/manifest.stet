// The manifest: what the clerk says about her record and the court's limits.
part manifest_json

import json { Json }
import unicode
import ./rules
import ./sizes { Limit, Positive }

pub type Title = Text where is_visible(it), "can't be blank"
pub type PageSizes = List<Positive> where it.size > 0, "must have the size of at least one page"
pub type Documents = List<Document> where it.size > 0, "must have at least one document"

pub data Manifest {
  volume_limit: VolumeLimit,
  submission_limit: SubmissionLimit = SubmissionLimit {},
  cover: Cover,
  index: Index,
  page_numbers: PageNumbers = :volume,
  documents: Documents,
}

pub type VolumeLimit = Limit
  where it.pages is not none or it.bytes is not none, "must give pages, bytes or both"

pub data SubmissionLimit {
  pages: Positive? = none,
  bytes: Positive? = none,
  volumes: Positive? = none,
}

pub data Cover { pages: Positive, bytes: Positive }

// Whether page numbers start again in each volume, or run on through its series.
pub type PageNumbers = volume | series

// Whether each volume's index lists that volume's own parts, or those of its whole series.
pub type IndexScope = volume | series

// How an index page is filled. Either every entry takes the same room, whatever its title, or each
// takes the lines that are printed for it. Only an index of the second kind can be printed.
pub type IndexRoom =
  | by_entries(per_page: Positive)
  | by_lines(per_page: Positive, title_width: Positive)

pub data Index { lists: IndexScope, room: IndexRoom, bytes_per_page: Positive }

pub data Document {
  title: Title,
  // This has no default, so that leaving it out can't make a sealed document public.
  sealed: Bool,
  page_bytes: PageSizes,
  // The pages after which it may be split, counted from 1.
  break_after: Set<Int> = Set(),
  break_anywhere: Bool = false,
  // The number of the paper that it came with, counted from 1.
  attached_to: Positive? = none,
  // The title as wrap_titles wrapped it. It's none if room goes by entries.
  title_lines: List<Text>? = none,
}
  where break_after.all(page => 1 <= page <= page_bytes.size),
    "has a break_after that isn't one of its pages",
    break_after.is_empty() or not break_anywhere, "can't have both break_after and break_anywhere"

// Unlike is_blank, this also looks past direction marks, soft hyphens and the like.
fn is_visible(text: Str) -> Bool {
  text.chars.any(char => not (char.is_space() or unicode.is_default_ignorable(char)))
}

// How many lines an index page holds, or else how many entries.
pub fn Index.page_length(self) -> Positive {
  match @room {
    :by_entries(entries) => entries
    :by_lines(lines, _) => lines
  }
}

// A title that isn't wrapped is on one line.
pub fn Document.title_line_count(self) -> Size { @title_lines?.size else 1 }

pub fn SubmissionLimit.size(self) -> Limit { Limit { pages: @pages, bytes: @bytes } }

// A volume has to fit in a submission too, or it couldn't be filed.
pub fn Manifest.max_volume(self) -> Limit { @volume_limit.combined_with(@submission_limit.size()) }

// The position of the paper that a document's index entries point to, in an "attached to" line.
// Public indexes are published, so they have no such line for a sealed paper, and no room for one.
pub fn Manifest.cited_paper(self, document: Size) -> Int? {
  require document < @documents.size
  claim result == rules.cited_paper(self, document)

  paper = (try @documents[document].attached_to) - 1
  if @documents[document].sealed or @documents.get(paper)?.sealed == false { paper } else { none }
}

// What the plan and every message call the document at this position, such as "#3 Exhibit B". The
// number tells apart documents that have the same title.
pub fn document_name(document: Size, title: Str) -> Text { "#{document + 1} {title}" }

pub spec fn has_earlier_papers(manifest: Manifest) -> Bool {
  every document, listed in manifest.documents {
    if listed.attached_to is some(number) { 1 <= number < document + 1 }
  }
}

// The index has room by lines, and any entry fits on a page by itself, even with a split's line.
pub spec fn has_wrapped_titles(manifest: Manifest) -> Bool {
  :by_lines(most, _) = manifest.index.room else return false
  every document, listed in manifest.documents {
    listed.title_lines is some(lines)
      and 1 <= lines.size < most - rules.attachment_lines(manifest, document)
  }
}
