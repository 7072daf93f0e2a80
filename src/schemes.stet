// A fee scheme has the funder's figures for one type of case. It never changes, so a case keeps the
// terms that it was opened under. New rates are a new scheme.
import error
import json { Json }
import sql { Row }
import server/db { Page, Tx }
import server/http { Created }
import server/row_ids { Id }
import server/verbs { Verbs }
import ./access { Manager, Schemes, Stages, User }
import ./fields { Name, Paging }
import ./rules/money { Amount, HourlyRate }
import ./rules/pricing

pub fn add_routes(edit router: access.Router) {
  // Its 51 names can take 120 KB once they're escaped.
  router.with(
    http.Options { max_body: 256 << 10 },
    large => large.change("POST /schemes", add_scheme),
  )
  router.read("GET /schemes", list_schemes)
  router.query("GET /schemes/:id", show_scheme)
}

data NewStage is Json { name: Name, fixed_fee: Amount, hourly_rate: HourlyRate }
type NewStages = List<NewStage> where 1 <= it.size <= 50
data NewScheme is Json { name: Name, threshold: Amount, stages: NewStages }

data Stage is Json, Row { id: Id<Stages>, name: Text, fixed_fee: Amount, hourly_rate: HourlyRate }
data Summary is Json, Row { id: Id<Schemes>, name: Text, threshold: Amount }
data Scheme is Json { id: Id<Schemes>, name: Text, threshold: Amount, stages: List<Stage> }

fn add_scheme(manager: Manager, edit tx: Tx, new: NewScheme) -> Created<Scheme> {
  if not pricing.is_fair_threshold(new.threshold, new.stages.map(stage => stage.fixed_fee)) {
    fail error.bad_request("the threshold is below the fixed fees' sum", code: "threshold_too_low")
  }

  summary = tx.execute_one<Summary>("""
    insert into {access.schemes_to_add(manager)} (name, threshold)
    values ({new.name}, {new.threshold})
    on conflict (name) do nothing returning *
    """)
    else fail error.conflict("another scheme has that name", code: "name_taken")

  for stage in new.stages {
    tx.execute("""
      insert into {access.stages_to_add(manager)} (scheme_id, name, fixed_fee, hourly_rate)
      values ({summary.id}, {stage.name}, {stage.fixed_fee}, {stage.hourly_rate})
      """)
  }

  Created(with_stages(edit tx, summary))
}

fn list_schemes(_: User, paging: Paging) -> Page<Summary> {
  db.page<Summary>(access.schemes(), "id", paging.page())
}

fn show_scheme(_: User, edit tx: Tx, id: Int) -> Scheme {
  summary = error.found(tx.find<Summary>(access.schemes(), id))
  with_stages(edit tx, summary)
}

fn with_stages(edit tx: Tx, summary: Summary) -> Scheme {
  stages = tx.all<Stage>("select * from {access.stages(summary.id.value)} order by id")
  Scheme { id: summary.id, name: summary.name, threshold: summary.threshold, stages }
}
