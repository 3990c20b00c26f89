// How delays have gone on from each stage, for an agent who wants the whole picture.
import fields
import server/backend { User }
import ../share/odds { Ending }
import ./outlook
import ./shown { ShownReason }
import ./state { State }

// Few delays get further than this. Those that do still have comparisons on their own screen.
const stages_shown = 5

// `stages` has the endings of the flights that had this reason at their first postponement, then
// those at their second, and so on.
pub data Pattern { reason: ShownReason, stages: List<List<Ending>> }

pub Pattern is fields.Fields

export query list(_: User, db: State) -> List<Pattern> {
  ids = db.reasons.all().keys().filter(id => db.surviving_reason(id) == id)
  all = ids.map(id => Pattern {
    reason: shown.reason(db, id),
    stages: List.filled_by(stages_shown, i => outlook.at_stage(db, id, i + 1).map(it => it.ending)),
  })

  all.filter(pattern => pattern.stages.any(endings => not endings.is_empty()))
}
