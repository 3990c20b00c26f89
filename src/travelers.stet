// The travelers whom the desk is looking after on each delay.
import calls { Edit, Seen }
import unicode
import server/backend { Tx, User }
import ../share/airport_time { WallTime }
import ../share/flight { Flight }
import ./access { FoundTraveler, ListedTraveler, Version }
import ./entries
import ./model/traveler { Traveler, TravelerName, TravelerNote }
import ./state { State }
import ./trail

export query list(user: User, db: State, delay_id: Text) -> List<ListedTraveler> {
  access.travelers(db, user, access.delay(db, delay_id).id)
}

export mutation add(
  user: User,
  edit db: State,
  edit tx: Tx,
  delay_id: Text,
  name: TravelerName,
  note: TravelerNote,
  deadline: WallTime,
) {
  found = access.delay(db, delay_id)

  // Many travelers only phone once their flight is canceled.
  if found.delay.finish?.outcome is not some(:canceled) { access.check_is_live(found.delay) }
  if is_listed(db, user, found.id, name) { fail name_is_taken() }
  traveler = Traveler {
    name,
    note,
    deadline: entries.flight_time(found.delay.flight, deadline, "deadline"),
  }

  key = (Text(found.id), tx.new_id())
  _ = trail.save(edit db, tx, key, traveler, "added them to {found.delay.flight.number}")
}

fn is_listed(db: State, user: User, delay_id: Str, name: Str) -> Bool {
  access.travelers(db, user, delay_id)
    .any(it => unicode.name_key(it.name) == unicode.name_key(name))
}

fn name_is_taken() -> calls.CallError {
  calls.invalid("That traveler is already listed on this flight.", field: "name")
}

// Finds a traveler whom this user has seen as they are, and may change.
pub fn to_change(db: State, user: User, seen: Seen<Version>) -> FoundTraveler {
  found = access.traveler(db, user, seen.value.id)
  trail.check_unchanged(db, found, seen)
  access.check_may_change(db, user, found.traveler)
  found
}

pub data Details { name: TravelerName, note: TravelerNote, deadline: WallTime }

fn details_of(traveler: Traveler, flight: Flight) -> Details {
  deadline = flight.clock().wall_time(traveler.deadline)
  Details { name: traveler.name, note: traveler.note, deadline }
}

// Only what's changed is checked, since a merge can leave a name listed twice, and a corrected
// schedule can leave a deadline outside its week.
export mutation update(
  user: User,
  edit db: State,
  edit tx: Tx,
  seen: Seen<Version>,
  change: Edit<Details>,
) -> Details {
  FoundTraveler { key, traveler: was } = to_change(db, user, seen)
  access.check_is_unsettled(was)
  flight = copy access.delay(db, key.0).delay.flight
  Details { name, note, deadline } = change.over(details_of(was, flight))
  if unicode.name_key(name) != unicode.name_key(was.name) and is_listed(db, user, key.0, name) {
    fail name_is_taken()
  }

  var traveler = Traveler { ..was, name, note }, changes = List<Text>()
  if name != was.name { changes.push("the name") }
  if note != was.note { changes.push("the note") }
  if flight.clock().minute_at(deadline) != was.deadline {
    traveler.deadline = entries.flight_time(flight, deadline, "deadline")
    changes.push("the deadline, which was {deadline_text(flight, was)}")
  }

  if not changes.is_empty() {
    _ = trail.save(edit db, tx, key, traveler, "changed {changes.join(" and ")}")
  }

  details_of(traveler, flight)
}

export mutation move(
  user: User,
  edit db: State,
  edit tx: Tx,
  seen: Seen<Version>,
  to_id: Text,
  deadline: WallTime,
) {
  FoundTraveler { key, traveler: was } = to_change(db, user, seen)
  access.check_is_unsettled(was)
  (left, joined) = (copy access.delay(db, key.0).delay.flight, access.live_delay(db, to_id))
  flight = joined.delay.flight
  if is_listed(db, user, joined.id, was.name) {
    fail calls.invalid("{was.name} is already listed on {flight.number}.")
  }

  traveler = Traveler { ..was, deadline: entries.flight_time(flight, deadline, "deadline") }
  deed = "moved them to {flight.number} from {left.number} {left.route()}, where the deadline was {deadline_text(left, was)}"
  db.travelers.remove(key)
  _ = trail.save(edit db, tx, (joined.id, key.1), traveler, deed)
}

// As in 04:14 CST on Mon 1 Mar, which still reads rightly once they're on another flight.
fn deadline_text(flight: Flight, traveler: Traveler) -> Text {
  (clock, minute) = (flight.clock(), traveler.deadline)
  "{clock.time_text(minute)} {clock.zone_text(minute)} on {clock.day_text(minute)}"
}

export mutation remove(user: User, edit db: State, seen: Seen<Version>) {
  if access.find_traveler(db, user, seen.value.id) is none { return }
  db.travelers.remove(to_change(db, user, seen).key)
}
