// What the board and a delay's own screen show.
import server/backend { User }
import ./access
import ./model/comparison { Comparison }
import ./outlook
import ./shown { ShownDelay }
import ./state { State }

// The live delays, with the promise that runs out first at the top.
export query board(_: User, db: State) -> List<ShownDelay> {
  var rows = db.delays.all_with_key(it => it.is_live, true).to_list()
  rows.sort_by(((_, delay)) => delay.latest().promised)
  rows.map(((id, delay)) => shown.delay(db, id, delay))
}

export query one(_: User, db: State, id: Text) -> ShownDelay {
  found = access.delay(db, id)
  shown.delay(db, found.id, found.delay)
}

export query comparisons(_: User, db: State, id: Text) -> List<Comparison> {
  outlook.for_delay(db, access.delay(db, id).delay)
}
