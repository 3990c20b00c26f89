// Finds the past flights that were once where a live delay is now.
import ./model/comparison { Comparison, Postponement, Stage, comparisons }
import ./model/delay { Delay }
import ./state { State }

pub fn at_stage(db: State, reason_id: Str, postponement: Postponement) -> List<Comparison> {
  survivor = db.surviving_reason(reason_id)
  reason_ids = db.reasons.all().keys().filter(id => db.surviving_reason(id) == survivor)
  stage = Stage { postponement, reason_ids }
  var reached = Map<Text, Delay>()
  for id in stage.reason_ids {
    for row in db.delays.all_with_key(it => it.stage, (id, postponement)) {
      reached[row.key()] = row.value()
    }
  }

  comparisons(reached, stage)
}

pub fn for_delay(db: State, delay: Delay) -> List<Comparison> {
  if delay.finish is not none { return [] }
  at_stage(db, delay.latest().reason_id, delay.steps.size)
}
