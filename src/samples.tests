// Small manifests for the tests.
import ./manifest { Cover, Document, Index, IndexScope, Manifest }
import ./sizes { Limit }

// A public document whose pages are 10 bytes each.
pub fn document(pages: Size, break_after: [Int] = []) -> Document {
  Document {
    title: "Exhibit",
    sealed: false,
    page_bytes: List.filled(pages, 10),
    break_after: Set.of(break_after),
  }
}

pub fn transcript(pages: Size) -> Document { Document { ..document(pages), break_anywhere: true } }

pub fn sealed(pages: Size) -> Document { Document { ..document(pages), sealed: true } }

// A volume has 10 pages, of which the cover takes one, and the index one for every two entries.
pub fn record(documents: [Document], lists: IndexScope = :volume) -> Manifest {
  Manifest {
    volume_limit: Limit { pages: 10 },
    cover: Cover { pages: 1, bytes: 100 },
    index: Index { lists, entries_per_page: 2, bytes_per_page: 50 },
    documents,
  }
}
