// What the board and a delay's own screen show.
import server/backend { User }
import ../share/airport_time { hour, minute_of }
import ../share/odds { Tally, spare_minutes, tally }
import ./access { ListedTraveler }
import ./model/comparison { Comparison }
import ./model/delay { Delay }
import ./outlook
import ./shown { ShownDelay }
import ./state { State }

pub data TravelerOdds { listed: ListedTraveler, odds: Tally }

pub data BoardRow { delay: ShownDelay, within_an_hour: Tally, travelers: List<TravelerOdds> }

// The live delays, with the promise that runs out first at the top.
export query board(user: User, db: State) -> List<BoardRow> {
  var rows = db.delays.all_with_key(it => it.is_live, true).to_list()
  rows.sort_by(((_, delay)) => delay.latest().promised)
  rows.map(((id, delay)) => board_row(db, user, id, delay))
}

fn board_row(db: State, user: User, id: Str, delay: Delay) -> BoardRow {
  endings = outlook.for_delay(db, delay).map(it => it.ending)
  travelers = access.travelers(db, user, id).map(listed => TravelerOdds {
    listed,
    odds: tally(endings, spare_minutes(delay.latest().promised, listed.deadline)),
  })

  BoardRow { delay: shown.delay(db, id, delay), within_an_hour: tally(endings, hour), travelers }
}

export query one(_: User, db: State, id: Text) -> ShownDelay {
  found = access.delay(db, id)
  shown.delay(db, found.id, found.delay)
}

export query comparisons(_: User, db: State, id: Text) -> List<Comparison> {
  outlook.for_delay(db, access.delay(db, id).delay)
}
