// What the board and a delay's own screen show.
import server/backend { User }
import ../share/odds { Ending }
import ./access
import ./model/comparison { Comparison }
import ./model/delay { Delay }
import ./outlook
import ./outlook { is_outlook }
import ./shown { ListedTraveler, ShownDelay }
import ./state { State }

// The page counts the `endings` itself, since the odds change with the clock. Settled travelers are
// left out.
pub data BoardRow { delay: ShownDelay, endings: List<Ending>, travelers: List<ListedTraveler> }

// A row has the ending of each flight that's like this one, and the promise to count them from.
spec fn has_true_endings(db: State, delay: Delay, row: BoardRow) -> Bool {
  row.delay.steps.last()?.promised == delay.steps[delay.steps.size - 1].promised
    and any all: List<Comparison> {
      is_outlook(db, delay, all) and row.endings == all.map(past => past.ending)
    }
}

// The live delays, with the promise that runs out first at the top.
export query board(user: User, db: State) -> List<BoardRow> {
  claim if succeeds {
    every row in result {
      db.delays.row(row.delay.id) is some(saved)
        and saved.finish is none
        and has_true_endings(db, saved, row)
    }
  }

  claim every id: Text {
    if succeeds and db.delays.row(id) is some(saved) and saved.finish is none {
      any row in result { row.delay.id == id }
    }
  }

  live_delays(db).map(((id, delay)) => board_row(db, user, id, delay))
}

fn live_delays(db: State) -> List<(Text, Delay)> {
  claim every (id, delay) in result {
    identical(db.delays.row(id), some(delay)) and delay.finish is none
  }

  claim every id: Text {
    if db.delays.row(id) is some(saved) and saved.finish is none {
      any row in result { row.0 == id }
    }
  }

  var rows = db.delays.all_with_key(it => it.is_live, true).to_list()
  rows.sort_by(((_, delay)) => delay.latest().promised)
  rows
}

fn board_row(db: State, user: User, id: Str, delay: Delay) -> BoardRow {
  claim if succeeds {
    result.delay.id == id and has_true_endings(db, delay, result)
  }

  endings = outlook.for_delay(db, delay).map(it => it.ending)
  travelers = shown.travelers(db, user, id).filter(it => it.settlement is none)
  BoardRow { delay: shown.delay(db, id, delay), endings, travelers }
}

export query one(_: User, db: State, id: Text) -> ShownDelay {
  found = access.delay(db, id)
  shown.delay(db, found.id, found.delay)
}

export query comparisons(_: User, db: State, id: Text) -> List<Comparison> {
  claim if db.delays.row(id) is not none { succeeds }
  claim if succeeds {
    any saved_id: Text {
      access.leads_to(db, id, saved_id)
        and db.delays.row(saved_id) is some(saved)
        and is_outlook(db, saved, result)
    }
  }

  outlook.for_delay(db, access.delay(db, id).delay)
}
