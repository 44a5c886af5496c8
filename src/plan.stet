// The plan for a whole record.
import ./manifest { Manifest }
import ./volumes { Series, Volume, pack }

pub data SeriesPlan { volumes: List<Volume> }
pub data Plan { public: SeriesPlan, sealed: SeriesPlan }

fn plan_series(manifest: Manifest, series: Series) -> SeriesPlan {
  SeriesPlan { volumes: pack(manifest, series) }
}

pub fn make_plan(manifest: Manifest) -> Plan {
  Plan { public: plan_series(manifest, :public), sealed: plan_series(manifest, :sealed) }
}
