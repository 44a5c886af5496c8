// Finds the papers that "attached to" lines point to. They may be in either series.
import ./manifest { Manifest, has_earlier_papers }
import ./paging { Place, beginnings, begins_at, listed_documents }
import ./plan { Plan, is_valid_plan }

// Where each paper begins in its own series. The list goes by position in the manifest, and stops
// at the last paper.
pub type PaperPlaces { by_document: List<Place> }

// Returns the place of the paper at this position in the manifest.
pub fn PaperPlaces.get(self, paper: Int) -> Place? { @by_document.get(paper) }

// Every attachment's paper has a place, and its first page is there.
pub spec fn locates_papers(manifest: Manifest, plan: Plan, papers: PaperPlaces) -> Bool {
  every listed in manifest.documents {
    if listed.attached_to is some(number) {
      papers.get(number - 1) is some(place) and begins_in_plan(manifest, plan, number - 1, place)
    }
  }
}

// Whether the document's first page is at that place in its own series.
spec fn begins_in_plan(manifest: Manifest, plan: Plan, document: Int, place: Place) -> Bool {
  listed = manifest.documents.get(document) else return false
  series = if listed.sealed { plan.sealed } else { plan.public }
  begins_at(manifest, series.volumes, document, place)
}

proof fn document_follows_earlier_ones(manifest: Manifest, document: Int, count: Int) {
  require 0 <= document < count <= manifest.documents.size

  spec sealed = manifest.documents[document].sealed
  spec earlier = listed_documents(manifest, sealed, document).size
  claim listed_documents(manifest, sealed, count).get(earlier) == document

  if document < count - 1 { document_follows_earlier_ones(manifest, document, count - 1) }
}

// Returns the highest attached_to, or 0 if there's none.
fn last_paper_number(manifest: Manifest) -> Int {
  proved require has_earlier_papers(manifest)
  claim 0 <= result <= manifest.documents.size
  claim every listed in manifest.documents { (listed.attached_to else 0) <= result }

  var last = 0
  for listed in manifest.documents {
    if listed.attached_to is some(number) { last = max(last, number) }
  }

  last
}

pub fn locate_papers(manifest: Manifest, plan: Plan) -> PaperPlaces {
  proved require is_valid_plan(manifest, false, plan.public),
    is_valid_plan(manifest, true, plan.sealed)
  proved require has_earlier_papers(manifest)
  claim locates_papers(manifest, plan, result)

  count = last_paper_number(manifest)
  if count == 0 { return PaperPlaces { by_document: [] } }  // This only saves time.
  public = beginnings(manifest, plan.public.volumes)
  sealed = beginnings(manifest, plan.sealed.volumes)
  var by_document = List<Place>(), next_public = 0, next_sealed = 0
  by_document.reserve(count)
  for document in 0..count {
    invariant next_public == listed_documents(manifest, false, document).size
    invariant next_sealed == listed_documents(manifest, true, document).size
    invariant by_document.size == document
    invariant every at, place in by_document { begins_in_plan(manifest, plan, at, place) }

    proof document_follows_earlier_ones(manifest, document, manifest.documents.size)
    if manifest.documents[document].sealed {
      by_document.push(sealed[next_sealed].place)
      next_sealed += 1
    } else {
      by_document.push(public[next_public].place)
      next_public += 1
    }
  }

  PaperPlaces { by_document }
}
