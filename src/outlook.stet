// Finds the past flights that were once where a live delay is now.
import ./model/comparison { Comparison, Postponement, Stage, comparisons, ended_so, has_reached }
import ./model/delay { Delay }
import ./model/reason { count_as_one }
import ./state { State }

// Whether a delay is finished, and had this postponement for a reason that counts as this one.
spec fn is_like(db: State, past: Delay, reason_id: Str, postponement: Postponement) -> Bool {
  past.finish is not none
    and past.steps.get(postponement - 1) is some(step)
    and db.reasons.row(step.reason_id) is not none
    and count_as_one(db.reasons.contents(), step.reason_id, reason_id)
}

// Whether `all` has every such delay in the log once, with its real ending, and nothing else.
spec fn are_all_like(
  db: State,
  all: [Comparison],
  reason_id: Str,
  postponement: Postponement,
) -> Bool {
  (every found in all {
    db.delays.row(found.id) is some(past)
      and is_like(db, past, reason_id, postponement)
      and ended_so(past, postponement, found.ending)
  })
    and (every later in 0..all.size {
      every earlier in 0..later { all[earlier].id != all[later].id }
    })
    and (every id: Text {
      if db.delays.row(id) is some(past) and is_like(db, past, reason_id, postponement) {
        any found in all { found.id == id }
      }
    })
}

pub fn at_stage(db: State, reason_id: Str, postponement: Postponement) -> List<Comparison> {
  claim are_all_like(db, result, reason_id, postponement)

  stage = Stage { postponement, reason_ids: synonyms(db, reason_id) }
  comparisons(reached(db, stage), stage)
}

// The ids of the reasons that count as this one, including its own.
fn synonyms(db: State, reason_id: Str) -> List<Text> {
  claim every id: Text {
    result.has(id)
      == (db.reasons.row(id) is not none and count_as_one(db.reasons.contents(), id, reason_id))
  }

  survivor = db.surviving_reason(reason_id)
  db.reasons.all().keys().filter(id => db.surviving_reason(id) == survivor)
}

fn reached(db: State, stage: Stage) -> Map<Text, Delay> {
  claim every id, past in result { db.delays.row(id) == past }
  claim every id: Text {
    if db.delays.row(id) is some(past) and has_reached(past, stage) { result.has(id) }
  }

  var found = Map<Text, Delay>()
  for reason_id in stage.reason_ids {
    for row in db.delays.all_with_key(it => it.stage, (reason_id, stage.postponement)) {
      found[row.key()] = row.value()
    }
  }

  found
}

pub spec fn is_outlook(db: State, delay: Delay, all: [Comparison]) -> Bool {
  if delay.finish is not none { return all.is_empty() }
  are_all_like(db, all, delay.steps[delay.steps.size - 1].reason_id, delay.steps.size)
}

pub fn for_delay(db: State, delay: Delay) -> List<Comparison> {
  claim is_outlook(db, delay, result)

  if delay.finish is not none { return [] }
  at_stage(db, delay.latest().reason_id, delay.steps.size)
}
