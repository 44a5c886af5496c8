// The plan for a whole record.
import ./manifest { Manifest }
import ./rules { are_full_submissions, are_submitted, is_fair_refusal, is_valid_series }
import ./sizes { Extent }
import ./submissions { Submission, group }
import ./volumes { Series, TooLarge, Volume, pack }

pub data SeriesPlan { volumes: List<Volume>, submissions: List<Submission> }
pub data Plan { public: SeriesPlan, sealed: SeriesPlan }

pub fn Plan.volumes_of(self, series: Series) -> [Volume] {
  match series {
    :public => @public.volumes
    :sealed => @sealed.volumes
  }
}

pub spec fn is_valid_plan(manifest: Manifest, sealed: Bool, plan: SeriesPlan) -> Bool {
  is_valid_series(manifest, sealed, plan.volumes)
    and are_submitted(manifest.submission_limit, plan.volumes, plan.volumes.size, plan.submissions)
    and are_full_submissions(manifest.submission_limit, plan.volumes, plan.submissions)
}

fn plan_series(manifest: Manifest, series: Series) -> SeriesPlan {
  volumes = pack(manifest, series)
  SeriesPlan { volumes, submissions: group(volumes, manifest.submission_limit) }
}

pub fn make_plan(manifest: Manifest) -> Plan {
  claim terminates

  // These only add, and can't overflow on a record of fewer than a billion pages.
  claim never panics except [Extent.plus, prelude.Slice.sum]
  claim if succeeds { is_valid_plan(manifest, false, result.public) }
  claim if succeeds { is_valid_plan(manifest, true, result.sealed) }
  claim if fails TooLarge { part, front } { is_fair_refusal(manifest, part, front) }

  Plan { public: plan_series(manifest, :public), sealed: plan_series(manifest, :sealed) }
}
