// The manifest: what the clerk says about her record and the court's limits.
import json { Json }
import unicode
import ./sizes { Limit, Positive }

pub type Title = Text where is_visible(it), "can't be blank"
pub type PageSizes = List<Positive> where it.size > 0, "must have the size of at least one page"
pub type Documents = List<Document> where it.size > 0, "must have at least one document"

pub data Manifest {
  volume_limit: VolumeLimit,
  submission_limit: SubmissionLimit = SubmissionLimit {},
  cover: Cover,
  index: Index,
  page_numbers: PageNumbers = :volume,
  documents: Documents,
}

pub type VolumeLimit = Limit
  where it.pages is not none or it.bytes is not none, "must give pages, bytes or both"

pub data SubmissionLimit {
  pages: Positive? = none,
  bytes: Positive? = none,
  volumes: Positive? = none,
}

pub data Cover { pages: Positive, bytes: Positive }

// Whether page numbers start again in each volume, or run on through its series.
pub type PageNumbers = volume | series

// Whether each volume's index lists that volume's own parts, or those of its whole series.
pub type IndexScope = volume | series

pub data Index { lists: IndexScope, entries_per_page: Positive, bytes_per_page: Positive }

pub data Document {
  title: Title,
  // This has no default, so that leaving it out can't make a sealed document public.
  sealed: Bool,
  page_bytes: PageSizes,
  // The pages after which it may be split, counted from 1.
  break_after: Set<Int> = Set(),
  break_anywhere: Bool = false,
}
  where break_after.all(page => 1 <= page <= page_bytes.size),
    "has a break_after that isn't one of its pages",
    break_after.is_empty() or not break_anywhere, "can't have both break_after and break_anywhere"

pub Manifest is Json

// Unlike is_blank, this also looks past direction marks, soft hyphens and the like.
fn is_visible(text: Str) -> Bool {
  text.chars.any(char => not (char.is_space() or unicode.is_default_ignorable(char)))
}

pub fn SubmissionLimit.size(self) -> Limit { Limit { pages: @pages, bytes: @bytes } }

// A volume has to fit in a submission too, or it couldn't be filed.
pub fn Manifest.max_volume(self) -> Limit { @volume_limit.combined_with(@submission_limit.size()) }

// An unknown or repeated name is refused, since a misspelled limit would otherwise be no limit.
pub fn parse(source: [u8]) -> Manifest { json.decode_strict<Manifest>(source) }
