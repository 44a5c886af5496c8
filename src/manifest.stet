// The manifest: what the clerk says about her record and the court's limits.
import json { Json }
import unicode
import ./rules
import ./sizes { Limit, Positive }
import ./wrapping { wrap }

pub type Title = Text where is_visible(it), "can't be blank"
pub type PageSizes = List<Positive> where it.size > 0, "must have the size of at least one page"
pub type Documents = List<Document> where it.size > 0, "must have at least one document"

pub data Manifest {
  volume_limit: VolumeLimit,
  submission_limit: SubmissionLimit = SubmissionLimit {},
  cover: Cover,
  index: Index,
  page_numbers: PageNumbers = :volume,
  documents: Documents,
}

pub type VolumeLimit = Limit
  where it.pages is not none or it.bytes is not none, "must give pages, bytes or both"

pub data SubmissionLimit {
  pages: Positive? = none,
  bytes: Positive? = none,
  volumes: Positive? = none,
}

pub data Cover { pages: Positive, bytes: Positive }

// Whether page numbers start again in each volume, or run on through its series.
pub type PageNumbers = volume | series

// Whether each volume's index lists that volume's own parts, or those of its whole series.
pub type IndexScope = volume | series

// How an index page is filled. Either every entry takes the same room, whatever its title, or each
// takes the lines that are printed for it. Only an index of the second kind can be printed.
pub type IndexRoom =
  | by_entries(per_page: Positive)
  | by_lines(per_page: Positive, title_width: Positive)

pub data Index { lists: IndexScope, room: IndexRoom, bytes_per_page: Positive }

pub data Document {
  title: Title,
  // This has no default, so that leaving it out can't make a sealed document public.
  sealed: Bool,
  page_bytes: PageSizes,
  // The pages after which it may be split, counted from 1.
  break_after: Set<Int> = Set(),
  break_anywhere: Bool = false,
  // The number of the paper that it came with, counted from 1.
  attached_to: Positive? = none,
  // The title as wrap_titles wrapped it. It's none if room goes by entries.
  title_lines: List<Text>? = none,
}
  where break_after.all(page => 1 <= page <= page_bytes.size),
    "has a break_after that isn't one of its pages",
    break_after.is_empty() or not break_anywhere, "can't have both break_after and break_anywhere"

pub Manifest is Json

pub Document is Json {
  skip title_lines
  null_is_none = false
}

// An index as the clerk writes it, where her choice of room shows in which names she gives.
pub data WrittenIndex {
  lists: IndexScope,
  entries_per_page: Positive? = none,
  lines_per_page: Positive? = none,
  title_width: Positive? = none,
  bytes_per_page: Positive,
}

pub WrittenIndex is Json { null_is_none = false }

pub Index is StandIn {
  rejection = "must give either entries_per_page, or both lines_per_page and title_width"

  fn from_stand_in(take written: WrittenIndex) -> Index? {
    room: IndexRoom = match (
      written.entries_per_page,
      written.lines_per_page,
      written.title_width,
    ) {
      (some(entries), none, none) => :by_entries(entries)
      (none, some(lines), some(width)) => :by_lines(lines, width)
      else => return none
    }

    Index { lists: written.lists, room, bytes_per_page: written.bytes_per_page }
  }

  fn stand_in(self) -> WrittenIndex {
    common = WrittenIndex { lists: @lists, bytes_per_page: @bytes_per_page }
    match @room {
      :by_entries(entries_per_page) => WrittenIndex { ..common, entries_per_page }
      :by_lines(lines_per_page, title_width) => WrittenIndex {
        ..common,
        lines_per_page,
        title_width,
      }
    }
  }
}

// Just the titles, which can still be read if the manifest has a mistake elsewhere.
data Titles is Json { documents: List<Titled> }
data Titled { title: Title }

// A mistake in the JSON of an attached_to.
pub data UnreadableAttachment { document: Size, title: Title, cause: json.Error }

// An attachment whose paper isn't an earlier document.
pub data NoEarlierPaper { document: Size, title: Title, attached_to: Positive }

// A title that leaves no room on an index page for the line that a split would add.
pub data TitleTooLong {
  document: Size,
  title: Title,
  lines: Size,
  cites_paper: Bool,
  lines_per_page: Positive,
}

// Unlike is_blank, this also looks past direction marks, soft hyphens and the like.
fn is_visible(text: Str) -> Bool {
  text.chars.any(char => not (char.is_space() or unicode.is_default_ignorable(char)))
}

// A pasted title may have tabs, line feeds and carriage returns. Each counts as one space.
fn with_plain_spaces(title: Title) -> Title {
  // Most titles have no control characters, and looking is much faster than replacing.
  if title.bytes.all(byte => byte >= ' ') { return title }
  title.replace("\t", " ").replace("\n", " ").replace("\r", " ")
}

// How many lines an index page holds, or else how many entries.
pub fn Index.page_length(self) -> Positive {
  match @room {
    :by_entries(entries) => entries
    :by_lines(lines, _) => lines
  }
}

// A title that isn't wrapped is on one line.
pub fn Document.title_line_count(self) -> Size { @title_lines?.size else 1 }

pub fn SubmissionLimit.size(self) -> Limit { Limit { pages: @pages, bytes: @bytes } }

// A volume has to fit in a submission too, or it couldn't be filed.
pub fn Manifest.max_volume(self) -> Limit { @volume_limit.combined_with(@submission_limit.size()) }

pub spec fn has_earlier_papers(manifest: Manifest) -> Bool {
  every document, listed in manifest.documents {
    if listed.attached_to is some(number) { 1 <= number < document + 1 }
  }
}

fn check_attachments(manifest: Manifest) {
  claim succeeds == has_earlier_papers(manifest)

  for document, listed in manifest.documents {
    if listed.attached_to is some(attached_to) and attached_to > document {
      fail NoEarlierPaper { document, title: listed.title, attached_to }
    }
  }
}

// The position of the paper that a document's index entries point to, in an "attached to" line.
// Public indexes are published, so they have no such line for a sealed paper, and no room for one.
pub fn Manifest.cited_paper(self, document: Size) -> Int? {
  require document < @documents.size
  claim result == rules.cited_paper(self, document)

  paper = (try @documents[document].attached_to) - 1
  if @documents[document].sealed or @documents.get(paper)?.sealed == false { paper } else { none }
}

// The index has room by lines, and any entry fits on a page by itself, even with a split's line.
pub spec fn has_wrapped_titles(manifest: Manifest) -> Bool {
  :by_lines(most, _) = manifest.index.room else return false
  every document, listed in manifest.documents {
    listed.title_lines is some(lines)
      and 1 <= lines.size < most - rules.attachment_lines(manifest, document)
  }
}

// Titles are wrapped just once, so the lines that are printed are those that were given room.
pub fn wrap_titles(take manifest: Manifest) -> Manifest {
  claim if succeeds {
    result.index.room is :by_entries(_) or has_wrapped_titles(result)
  }

  :by_lines(lines_per_page, width) = manifest.index.room else return manifest
  for document in 0..manifest.documents.size {
    title = manifest.documents[document].title
    lines = wrap(title, width)
    cites_paper = manifest.cited_paper(document) is not none
    if lines.size + (if cites_paper { 1 } else { 0 }) >= lines_per_page {
      fail TitleTooLong { document, title, lines: lines.size, cites_paper, lines_per_page }
    }

    manifest.documents[document].title_lines = lines
  }

  manifest
}

// The position of the document, if this JSON path leads to its attached_to.
fn attachment_at(path: Str) -> Size? {
  unescaped = try json.unquote("\"{path}\"")  // A path has each name as it was written.
  rest = try unescaped.strip_prefix("documents[")
  digits = try rest.strip_suffix("].attached_to")
  Size.of(try digits.to_int())
}

// An unknown or repeated name is refused, since a misspelled limit would otherwise be no limit.
fn decode(source: [u8]) -> Manifest {
  json.decode_strict<Manifest>(source) catch cause {
    document = attachment_at(cause.path) else fail cause

    // If the titles can't be read either, this fails with that mistake instead.
    titles = json.decode<Titles>(source)
    listed = titles.documents.get(document) else fail cause
    fail UnreadableAttachment { document, title: with_plain_spaces(listed.title), cause }
  }
}

pub fn parse(source: [u8]) -> Manifest {
  claim if succeeds { has_earlier_papers(result) }
  claim if succeeds {
    result.index.room is :by_entries(_) or has_wrapped_titles(result)
  }

  var manifest = decode(source)
  for edit listed in manifest.documents { listed.title = with_plain_spaces(listed.title) }
  check_attachments(manifest)
  wrap_titles(manifest)
}
