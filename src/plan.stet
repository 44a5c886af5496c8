// The plan for a whole record.
import ./manifest { Manifest, has_earlier_papers }
import ./paging { Beginning, beginnings, is_found, listed_documents }
import ./rules { are_filled, are_submitted, is_fair_refusal, is_valid_series }
import ./sizes { Extent }
import ./submissions { Submission, group }
import ./volumes { Series, TooLarge, Volume, pack }

pub data SeriesPlan { volumes: List<Volume>, submissions: List<Submission> }
pub data Plan { public: SeriesPlan, sealed: SeriesPlan }

pub fn Plan.volumes_of(self, series: Series) -> [Volume] {
  match series {
    :public => @public.volumes
    :sealed => @sealed.volumes
  }
}

pub spec fn is_valid_plan(manifest: Manifest, sealed: Bool, plan: SeriesPlan) -> Bool {
  is_valid_series(manifest, sealed, plan.volumes)
    and are_submitted(manifest.submission_limit, plan.volumes, plan.volumes.size, plan.submissions)
    and are_filled(manifest.submission_limit, plan.volumes, plan.submissions)
}

fn plan_series(manifest: Manifest, series: Series) -> SeriesPlan {
  volumes = pack(manifest, series)
  SeriesPlan { volumes, submissions: group(volumes, manifest.submission_limit) }
}

pub fn make_plan(manifest: Manifest) -> Plan {
  claim terminates

  // These only add, and can't overflow on a record of fewer than a billion pages.
  claim never panics except [Extent.plus, prelude.Slice.sum]
  claim if succeeds { is_valid_plan(manifest, false, result.public) }
  claim if succeeds { is_valid_plan(manifest, true, result.sealed) }
  claim if fails TooLarge { part, front } { is_fair_refusal(manifest, part, front) }

  Plan { public: plan_series(manifest, :public), sealed: plan_series(manifest, :sealed) }
}

// Whether the document's first page is at that volume and page of its own series.
spec fn begins_at(manifest: Manifest, plan: Plan, document: Int, beginning: Beginning) -> Bool {
  listed = manifest.documents.get(document) else return false
  series = if listed.sealed { plan.sealed } else { plan.public }
  beginning.document == document and is_found(manifest, series.volumes, beginning)
}

// The list says where each attachment's paper begins, at that paper's position in the manifest.
pub spec fn locates_papers(manifest: Manifest, plan: Plan, found: [Beginning]) -> Bool {
  every listed in manifest.documents {
    if listed.attached_to is some(number) {
      found.get(number - 1) is some(beginning) and begins_at(manifest, plan, number - 1, beginning)
    }
  }
}

proof fn document_follows_earlier_ones(manifest: Manifest, document: Int, count: Int) {
  require 0 <= document < count <= manifest.documents.size

  spec sealed = manifest.documents[document].sealed
  spec earlier = listed_documents(manifest, sealed, document).size
  claim listed_documents(manifest, sealed, count).get(earlier) == document

  if document < count - 1 { document_follows_earlier_ones(manifest, document, count - 1) }
}

// Returns where each document of either series begins, in the manifest's order. The list is empty
// if the record has no attachments, and so no papers to point to.
pub fn locate_papers(manifest: Manifest, plan: Plan) -> List<Beginning> {
  proved require is_valid_plan(manifest, false, plan.public),
    is_valid_plan(manifest, true, plan.sealed)
  proved require has_earlier_papers(manifest)
  claim locates_papers(manifest, plan, result)

  if manifest.documents.all(listed => listed.attached_to is none) { return [] }
  public = beginnings(manifest, plan.public.volumes)
  sealed = beginnings(manifest, plan.sealed.volumes)
  var found = List<Beginning>(), next_public = 0, next_sealed = 0
  for document, listed in manifest.documents {
    invariant next_public == listed_documents(manifest, false, document).size
    invariant next_sealed == listed_documents(manifest, true, document).size
    invariant found.size == document
    invariant every at, beginning in found { begins_at(manifest, plan, at, beginning) }

    proof document_follows_earlier_ones(manifest, document, manifest.documents.size)
    if listed.sealed {
      found.push(sealed[next_sealed])
      next_sealed += 1
    } else {
      found.push(public[next_public])
      next_public += 1
    }
  }

  found
}
