// Reads a manifest: decodes it, checks the rules that its types don't state, and wraps its titles.
import ./decoding { decode }
import ./manifest { Manifest, has_earlier_papers, has_wrapped_titles }
import ./mistakes { Fault, Mistake }
import ./wrapping { wrap }

fn check_attachments(manifest: Manifest) {
  claim succeeds == has_earlier_papers(manifest)

  for document, listed in manifest.documents {
    if listed.attached_to is some(attached_to) and attached_to > document {
      fail Mistake.in_document(document, listed.title, :paper_not_earlier(attached_to))
    }
  }
}

// Titles are wrapped just once, so the lines that are printed are those that were given room.
pub fn wrap_titles(take manifest: Manifest) -> Manifest {
  claim if succeeds {
    result.index.room is :by_entries(_) or has_wrapped_titles(result)
  }

  :by_lines(lines_per_page, width) = manifest.index.room else return manifest
  for document in 0..manifest.documents.size {
    title = manifest.documents[document].title
    lines = wrap(title, width)
    cites_paper = manifest.cited_paper(document) is not none
    if lines.size + (if cites_paper { 1 } else { 0 }) >= lines_per_page {
      fault = Fault.title_too_long(lines.size, cites_paper, lines_per_page)
      fail Mistake.in_document(document, title, fault)
    }

    manifest.documents[document].title_lines = lines
  }

  manifest
}

pub fn parse(source: [u8]) -> Manifest {
  claim if succeeds { has_earlier_papers(result) }
  claim if succeeds {
    result.index.room is :by_entries(_) or has_wrapped_titles(result)
  }

  manifest = decode(source)
  check_attachments(manifest)
  wrap_titles(manifest)
}
