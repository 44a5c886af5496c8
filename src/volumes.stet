// Packs the public or the sealed documents into volumes.
import ./manifest { Manifest }
import ./sizes { Extent }
import ./splitting { Span, Unbreakable, longest_span, split }

pub table Series | is_sealed: Bool {
  public         | false
  sealed         | true
}

// A whole document or a piece of one. It takes one entry in an index. The document is given by its
// position in the manifest.
pub data Part { document: Size, span: Span }

// The front matter is the cover and the index, and the content is the parts' total size.
pub data Volume { front: Extent, content: Extent, parts: List<Part> }

pub fn Volume.size(self) -> Extent { @front.plus(@content) }

// Pages that can't be split, and don't fit even in a volume that has only this front matter.
pub data TooLarge { part: Part, front: Extent }

fn front_matter(manifest: Manifest, entries: Size) -> Extent {
  index_pages = i128(entries.ceil_div(manifest.index.entries_per_page))
  Extent {
    pages: manifest.cover.pages + index_pages,
    bytes: manifest.cover.bytes + index_pages * manifest.index.bytes_per_page,
  }
}

// Splits a document from this page on, into spans that will each begin a volume.
fn split_from(manifest: Manifest, document: Size, start: Size) -> List<Span> {
  front = front_matter(manifest, 1)
  split(
    manifest.documents[document],
    start,
    front,
    manifest.max_volume(),
  ) catch Unbreakable(pages) {
    fail TooLarge { part: Part { document, span: pages.span }, front }
  }
}

// Returns as much of the document's beginning as this volume has room for, with its index entry.
fn opening_span(manifest: Manifest, volume: Volume, document: Size) -> Span? {
  taken = front_matter(manifest, volume.parts.size + 1).plus(volume.content)
  longest_span(manifest.documents[document], 0, taken, manifest.max_volume())
}

fn add_part(manifest: Manifest, edit volume: Volume, part: Part) {
  volume.parts.push(part)
  volume.front = front_matter(manifest, volume.parts.size)
  volume.content = volume.content.plus(part.span.size())
}

fn add_volumes(manifest: Manifest, edit volumes: List<Volume>, document: Size, spans: [Span]) {
  front = front_matter(manifest, 1)
  for span in spans {
    volumes.push(Volume { front, content: span.size(), parts: [Part { document, span }] })
  }
}

// A document begins in the last volume unless that would cost it an extra part. So one that fits in
// a volume stays whole, and a longer one uses the room that's left whenever that does it no harm.
fn add_document(manifest: Manifest, edit volumes: List<Volume>, document: Size) {
  alone = split_from(manifest, document, 0)
  last = volumes.size - 1
  if last >= 0 and opening_span(manifest, volumes[last], document) is some(opening) {
    rest = split_from(manifest, document, opening.end)
    if 1 + rest.size <= alone.size {
      add_part(manifest, edit volumes[last], Part { document, span: opening })
      add_volumes(manifest, edit volumes, document, rest)
      return
    }
  }

  add_volumes(manifest, edit volumes, document, alone)
}

// Returns the series in as few parts as possible, and among such plans, in the fewest volumes.
pub fn pack(manifest: Manifest, series: Series) -> List<Volume> {
  var volumes = List<Volume>()
  for document in 0..manifest.documents.size {
    if manifest.documents[document].sealed == series.is_sealed {
      add_document(manifest, edit volumes, document)
    }
  }

  volumes
}
