// The travelers who may need a call, across all flights. The page groups them, since that changes
// with the clock.
import fields
import server/backend { User }
import ../share/airport_time { Minute }
import ../share/flight { Outcome }
import ./access { FoundTraveler, ListedTraveler }
import ./model/traveler { Traveler }
import ./shown { ShownDelay }
import ./state { State }

pub data Call { delay: ShownDelay, traveler: ListedTraveler }

pub Call is fields.Fields

export query list(user: User, db: State) -> List<Call> {
  waiting(db, user).map(found => call_for(db, user, found))
}

// An open form catches up with its traveler by this, even once they're off the list.
export query one(user: User, db: State, id: Text) -> Call? {
  call_for(db, user, try access.find_traveler(db, user, id))
}

fn call_for(db: State, user: User, found: FoundTraveler) -> Call {
  (delay_id, id) = found.key
  Call {
    delay: shown.delay(db, delay_id, access.delay(db, delay_id).delay),
    traveler: access.listed(db, user, id, found.traveler),
  }
}

pub data Stake { deadline: Minute, outcome: Outcome? }

// The least that the board needs, to count those who are stranded.
export query stakes(user: User, db: State) -> List<Stake> {
  waiting(db, user)
    .map(it => Stake { deadline: it.traveler.deadline, outcome: outcome_of(db, it.key.0) })
}

fn outcome_of(db: State, delay_id: Str) -> Outcome? { db.delays.get(delay_id)?.finish?.outcome }

fn waiting(db: State, user: User) -> List<FoundTraveler> {
  var found = List<FoundTraveler>()
  for row in db.travelers.all() {
    (key, traveler) = (row.key(), access.open_row(user, row.value()) else continue)
    if traveler.settlement is not none { continue }
    if departure_of(db, key.0) is some(minute) and minute <= traveler.deadline { continue }
    found.push(FoundTraveler { key, traveler })
  }

  found
}

// Reading every past delay would make the list four times as slow, so this asks their index. A
// proof can't follow that walk, but can follow the count that confirms it.
fn departure_of(db: State, id: Text) -> Int? {
  spec outcome = db.delays.row(id)?.finish?.outcome
  claim if outcome is some(:departed(minute)) {
    result == some(Int(minute))
  } else {
    result is none
  }

  indexed = db.delays.all_by(it => it.departure).under(id).map(row => row.walk_key().1)
  if indexed.first() is some(minute) and db.delays.count_by(it => it.departure, (id, minute)) > 0 {
    return minute
  }

  if outcome_of(db, id) is some(:departed(minute)) { minute } else { none }
}
