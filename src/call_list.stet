// The travelers who may need a call, across all flights. The page groups them, since that changes
// with the clock.
import fields
import server/backend { User }
import ../share/airport_time { Minute }
import ../share/flight { Outcome }
import ./access { FoundTraveler }
import ./model/traveler { Traveler }
import ./shown { ListedTraveler, ShownDelay }
import ./state { State }
import ./traveler_rules { saved_at }

pub data Call { delay: ShownDelay, traveler: ListedTraveler }

pub Call is fields.Fields

spec fn needs_a_call(db: State, user: User, key: (Text, Text)) -> Bool {
  traveler = saved_at(db, user, key) else return false
  traveler.settlement is none
    and not (db.delays.row(key.0)?.finish?.outcome is some(:departed(minute))
      and minute <= traveler.deadline)
}

spec fn key_of(call: Call) -> (Text, Text) { (call.delay.id, call.traveler.id) }

export query list(user: User, db: State) -> List<Call> {
  // Everyone who's listed needs a call, and has their real deadline and their flight's outcome.
  claim if succeeds {
    every call in result {
      needs_a_call(db, user, key_of(call))
        and saved_at(db, user, key_of(call))?.deadline == call.traveler.deadline
        and db.delays.row(call.delay.id)?.finish?.outcome == call.delay.outcome
    }
  }

  // Nobody is left out, and nobody is listed twice.
  claim every key: (Text, Text) {
    if succeeds and needs_a_call(db, user, key) {
      any call in result { key_of(call) == key }
    }
  }

  claim if succeeds {
    every later in 0..result.size {
      every earlier in 0..later { key_of(result[earlier]) != key_of(result[later]) }
    }
  }

  // However the list is made quick, a canceled flight's travelers stay on it until they're settled.
  claim every key: (Text, Text) {
    if succeeds
        and db.delays.row(key.0)?.finish?.outcome is some(:canceled)
        and saved_at(db, user, key) is some(traveler)
        and traveler.settlement is none {
      any call in result { key_of(call) == key }
    }
  }

  waiting(db, user).map(found => call_for(db, user, found))
}

// An open form catches up with its traveler by this, even once they're off the list.
export query one(user: User, db: State, id: Text) -> Call? {
  call_for(db, user, try access.find_traveler(db, user, id))
}

fn call_for(db: State, user: User, found: FoundTraveler) -> Call {
  claim if succeeds {
    key_of(result) == found.key
      and result.traveler.deadline == found.traveler.deadline
      and result.delay.outcome == db.delays.row(found.key.0)?.finish?.outcome
  }

  (delay_id, id) = found.key
  Call {
    delay: shown.delay(
      db,
      delay_id,
      db.delays.get(delay_id) else panic("a traveler's delay is in the log"),
    ),
    traveler: shown.traveler(db, user, id, found.traveler),
  }
}

pub data Stake { deadline: Minute, outcome: Outcome? }

// The least that the board needs, to count those who are stranded.
export query stakes(user: User, db: State) -> List<Stake> {
  waiting(db, user)
    .map(it => Stake { deadline: it.traveler.deadline, outcome: outcome_of(db, it.key.0) })
}

fn outcome_of(db: State, delay_id: Str) -> Outcome? { db.delays.get(delay_id)?.finish?.outcome }

fn waiting(db: State, user: User) -> List<FoundTraveler> {
  claim every found in result {
    needs_a_call(db, user, found.key) and saved_at(db, user, found.key) == found.traveler
  }

  claim every key: (Text, Text) {
    if needs_a_call(db, user, key) {
      any found in result { found.key == key }
    }
  }

  claim every later in 0..result.size {
    every earlier in 0..later { result[earlier].key != result[later].key }
  }

  var all = List<FoundTraveler>()
  for row in db.travelers.all() {
    invariant every found in all { not _rest.rows_left().has(found.key) }
    invariant every key: (Text, Text) {
      if needs_a_call(db, user, key) and not _rest.rows_left().has(key) {
        any found in all { found.key == key }
      }
    }

    (key, traveler) = (row.key(), access.open_row(user, row.value()) else continue)
    if traveler.settlement is not none { continue }
    if departure_of(db, key.0) is some(minute) and minute <= traveler.deadline { continue }
    all.push(FoundTraveler { key, traveler })
  }

  all
}

// Reading every past delay would make the list four times as slow, so this asks their index. A
// proof can't follow that walk, but can follow the count that confirms it.
fn departure_of(db: State, id: Text) -> Int? {
  spec outcome = db.delays.row(id)?.finish?.outcome
  claim if outcome is some(:departed(minute)) {
    result == some(Int(minute))
  } else {
    result is none
  }

  indexed = db.delays.all_by(it => it.departure).under(id).map(row => row.walk_key().1)
  if indexed.first() is some(minute) and db.delays.count_by(it => it.departure, (id, minute)) > 0 {
    return minute
  }

  if outcome_of(db, id) is some(:departed(minute)) { minute } else { none }
}
