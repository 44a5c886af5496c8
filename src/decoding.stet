// Turns JSON into a manifest, or finds where its first mistake is.
import json { Json }
import ./manifest { Manifest, Title }
import ./mistakes { Mistake }

// Just the titles, which can still be read if the manifest has a mistake elsewhere.
data Titles is Json { documents: List<Titled> }
data Titled { title: Title }

// A pasted title may have tabs, line feeds and carriage returns. Each counts as one space.
fn use_plain_spaces(edit title: Title) {
  // Most titles have no control characters, and looking is much faster than replacing.
  if title.bytes.all(byte => byte >= ' ') { return }
  title = title.replace("\t", " ").replace("\n", " ").replace("\r", " ")
}

// The position of the document, if this JSON path leads to its attached_to.
fn attachment_at(path: Str) -> Size? {
  unescaped = try json.unquote("\"{path}\"")  // A path has each name as it was written.
  rest = try unescaped.strip_prefix("documents[")
  digits = try rest.strip_suffix("].attached_to")
  Size.of(try digits.to_int())
}

// A mistake in an attached_to is reported with its document's title, which may come later in the
// text. So the titles are read again, and if they can't be, that's the mistake instead.
fn mistake_for(source: [u8], cause: json.Error) -> Mistake {
  document = attachment_at(cause.path) else return :unreadable(cause)
  titles = json.decode<Titles>(source) catch other { return :unreadable(other) }
  var title: Title = titles.documents.get(document)?.title else return :unreadable(cause)
  use_plain_spaces(edit title)
  :in_document(document, title, :attached_to_unreadable(cause))
}

// An unknown or repeated name is a mistake, since a misspelled limit would otherwise be no limit.
pub fn decode(source: [u8]) -> Manifest {
  var manifest = json.decode_strict<Manifest>(source) catch e { fail mistake_for(source, e) }
  for edit listed in manifest.documents { use_plain_spaces(edit listed.title) }
  manifest
}
