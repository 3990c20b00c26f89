// The travelers who may need a call, across all flights. The page groups them, since that changes
// with the clock.
import fields
import server/backend { User }
import ./access { ListedTraveler }
import ./model/traveler { Traveler }
import ./shown { ShownDelay }
import ./state { State }

pub data Call { delay: ShownDelay, traveler: ListedTraveler }

pub Call is fields.Fields

export query list(user: User, db: State) -> List<Call> {
  waiting(db, user).map(((key, traveler)) => Call {
    delay: shown.delay(db, key.0, access.delay(db, key.0).delay),
    traveler: access.listed(key.1, traveler),
  })
}

fn waiting(db: State, user: User) -> List<((Text, Text), Traveler)> {
  var found = List<((Text, Text), Traveler)>()
  for row in db.travelers.all() {
    (key, traveler) = (row.key(), access.open_row(user, row.value()) else continue)
    outcome = db.delays.read(key.0, delay => delay.finish?.outcome)
    if outcome is some(some(:departed(minute))) and minute <= traveler.deadline { continue }
    found.push((key, traveler))
  }

  found
}
