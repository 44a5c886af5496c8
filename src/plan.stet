// The plan for a whole record.
import ./manifest { Manifest }
import ./rules { is_valid_series }
import ./submissions { Submission, group }
import ./volumes { Series, Volume, pack }

pub data SeriesPlan { volumes: List<Volume>, submissions: List<Submission> }
pub data Plan { public: SeriesPlan, sealed: SeriesPlan }

fn plan_series(manifest: Manifest, series: Series) -> SeriesPlan {
  volumes = pack(manifest, series)
  SeriesPlan { volumes, submissions: group(volumes, manifest.submission_limit) }
}

pub fn make_plan(manifest: Manifest) -> Plan {
  claim if succeeds { is_valid_series(manifest, false, result.public.volumes) }
  claim if succeeds { is_valid_series(manifest, true, result.sealed.volumes) }

  Plan { public: plan_series(manifest, :public), sealed: plan_series(manifest, :sealed) }
}
