// What the board and a delay's own screen show.
import server/backend { User }
import ../share/airport_time { hour, minute_of }
import ../share/odds { Tally, spare_minutes, tally }
import ./access { ListedTraveler }
import ./model/comparison { Comparison }
import ./model/delay { Delay }
import ./outlook
import ./outlook { is_outlook }
import ./shown { ShownDelay }
import ./state { State }

pub data TravelerOdds { listed: ListedTraveler, odds: Tally }

pub data BoardRow { delay: ShownDelay, within_an_hour: Tally, travelers: List<TravelerOdds> }

// Each count is over all the flights that are like this one. Those in time would have left by the
// deadline, if they'd been given this delay's latest promise.
spec fn has_true_odds(db: State, delay: Delay, row: BoardRow) -> Bool {
  promised = delay.steps[delay.steps.size - 1].promised
  any all: List<Comparison> {
    is_outlook(db, delay, all)
      and counts_by(row.within_an_hour, all, promised, promised + 60)
      and every traveler in row.travelers {
        counts_by(traveler.odds, all, promised, traveler.listed.deadline)
      }
  }
}

spec fn counts_by(odds: Tally, all: [Comparison], promised: Int, deadline: Int) -> Bool {
  odds.total == all.size
    and odds.in_time
      == all.count(past => past.ending is :left(slip) and promised + slip <= deadline)
    and odds.canceled == all.count(past => past.ending is :canceled)
    and odds.in_time + odds.too_late + odds.canceled == odds.total
}

// The live delays, with the promise that runs out first at the top.
export query board(user: User, db: State) -> List<BoardRow> {
  claim if succeeds {
    every row in result {
      db.delays.row(row.delay.id) is some(saved)
        and saved.finish is none
        and has_true_odds(db, saved, row)
    }
  }

  claim every id: Text {
    if succeeds and db.delays.row(id) is some(saved) and saved.finish is none {
      any row in result { row.delay.id == id }
    }
  }

  live_delays(db).map(((id, delay)) => board_row(db, user, id, delay))
}

fn live_delays(db: State) -> List<(Text, Delay)> {
  claim every (id, delay) in result {
    identical(db.delays.row(id), some(delay)) and delay.finish is none
  }

  claim every id: Text {
    if db.delays.row(id) is some(saved) and saved.finish is none {
      any row in result { row.0 == id }
    }
  }

  var rows = db.delays.all_with_key(it => it.is_live, true).to_list()
  rows.sort_by(((_, delay)) => delay.latest().promised)
  rows
}

fn board_row(db: State, user: User, id: Str, delay: Delay) -> BoardRow {
  claim if succeeds { result.delay.id == id and has_true_odds(db, delay, result) }

  endings = outlook.for_delay(db, delay).map(it => it.ending)
  travelers = access.travelers(db, user, id).map(listed => TravelerOdds {
    listed,
    odds: tally(endings, spare_minutes(delay.latest().promised, listed.deadline)),
  })

  BoardRow { delay: shown.delay(db, id, delay), within_an_hour: tally(endings, hour), travelers }
}

export query one(_: User, db: State, id: Text) -> ShownDelay {
  found = access.delay(db, id)
  shown.delay(db, found.id, found.delay)
}

export query comparisons(_: User, db: State, id: Text) -> List<Comparison> {
  claim if db.delays.row(id) is not none { succeeds }
  claim if succeeds {
    any saved_id: Text {
      access.leads_to(db, id, saved_id)
        and db.delays.row(saved_id) is some(saved)
        and is_outlook(db, saved, result)
    }
  }

  outlook.for_delay(db, access.delay(db, id).delay)
}
