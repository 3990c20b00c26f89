// The travelers whom the desk is looking after on each delay.
import calls { Edit, Seen }
import unicode
import server/backend { Tx, User }
import ../share/airport_time { WallTime }
import ../share/flight { Flight }
import ./access { FoundTraveler }
import ./entries
import ./model/traveler { Traveler, TravelerName, TravelerNote }
import ./shown { ListedTraveler, Version }
import ./state { State }
import ./trail
import ./traveler_rules {
  changes_one, has_one_more_entry, is_as_seen, is_theirs_to_change, leaves_the_log, saved_at,
}

export query list(user: User, db: State, delay_id: Text) -> List<ListedTraveler> {
  shown.travelers(db, user, access.delay(db, delay_id).id)
}

export mutation add(
  user: User,
  edit db: State,
  edit tx: Tx,
  delay_id: Text,
  name: TravelerName,
  note: TravelerNote,
  deadline: WallTime,
) {
  found = access.delay(db, delay_id)

  // Many travelers only phone once their flight is canceled.
  if found.delay.finish?.outcome is not some(:canceled) { access.check_is_live(found.delay) }
  if is_listed(db, user, found.id, name) { fail name_is_taken() }
  traveler = Traveler {
    name,
    note,
    deadline: entries.flight_time(found.delay.flight, deadline, "deadline"),
  }

  key = (Text(found.id), tx.new_id())
  _ = trail.save(edit db, tx, key, traveler, "added them to {found.delay.flight.number}")
}

fn is_listed(db: State, user: User, delay_id: Str, name: Str) -> Bool {
  shown.travelers(db, user, delay_id).any(it => unicode.name_key(it.name) == unicode.name_key(name))
}

fn name_is_taken() -> calls.CallError {
  calls.invalid("That traveler is already listed on this flight.", field: "name")
}

// Finds a traveler whom this user has seen as they are, and may change.
pub fn to_change(db: State, user: User, seen: Seen<Version>) -> FoundTraveler {
  claim if succeeds {
    is_as_seen(db, user, result.key, seen.value)
      and saved_at(db, user, result.key) == result.traveler
      and is_theirs_to_change(user, result.traveler)
  }

  found = access.traveler(db, user, seen.value.id)
  trail.check_unchanged(db, found, seen)
  access.check_may_change(db, user, found.traveler)
  found
}

pub data Details { name: TravelerName, note: TravelerNote, deadline: WallTime }

fn details_of(traveler: Traveler, flight: Flight) -> Details {
  deadline = flight.clock().wall_time(traveler.deadline)
  Details { name: traveler.name, note: traveler.note, deadline }
}

// Only what's changed is checked, since a merge can leave a name listed twice, and a corrected
// schedule can leave a deadline outside its week.
export mutation update(
  user: User,
  edit db: State,
  edit tx: Tx,
  seen: Seen<Version>,
  change: Edit<Details>,
) -> Details {
  claim if succeeds and not identical(db, old db) {
    changes_one(old db, db, user, seen.value, (was, now) => {
      is_theirs_to_change(user, was)
        and was.settlement is none
        and (now.handler_id, now.settlement) == (was.handler_id, was.settlement)
    })
  }

  FoundTraveler { key, traveler: was } = to_change(db, user, seen)
  access.check_is_unsettled(was)
  flight = copy access.delay(db, key.0).delay.flight
  Details { name, note, deadline } = change.over(details_of(was, flight))
  if unicode.name_key(name) != unicode.name_key(was.name) and is_listed(db, user, key.0, name) {
    fail name_is_taken()
  }

  var traveler = Traveler { ..was, name, note }, changes = List<Text>()
  if name != was.name { changes.push("the name") }
  if note != was.note { changes.push("the note") }
  if flight.clock().minute_at(deadline) != was.deadline {
    traveler.deadline = entries.flight_time(flight, deadline, "deadline")
    changes.push("the deadline, which was {deadline_text(flight, was)}")
  }

  if not changes.is_empty() {
    _ = trail.save(edit db, tx, key, traveler, "changed {changes.join(" and ")}")

    // These show a proof which row has changed.
    prove is_as_seen(old db, user, key, seen.value)
      and db.travelers.differs_only_at(old db.travelers, key)
    prove saved_at(db, user, key) is some(now) and has_one_more_entry(was, now)
  }

  details_of(traveler, flight)
}

// Whether the traveler under `from` is now under `to` instead, with the deadline that was typed.
spec fn has_moved(
  before: State,
  after: State,
  user: User,
  from: (Text, Text),
  to: (Text, Text),
  typed: WallTime,
) -> Bool {
  was = saved_at(before, user, from) else return false
  now = saved_at(after, user, to) else return false
  joined = before.delays.row(to.0) else return false
  is_theirs_to_change(user, was)
    and was.settlement is none
    and joined.finish is none
    and joined.flight.clock().minute_at(typed) == now.deadline
    and has_one_more_entry(was, now)
    and Traveler { ..now, deadline: was.deadline, trail: was.trail } == was
    and every key: (Text, Text) {
      key == to
        or after.travelers.row(key) == if key == from { none } else { before.travelers.row(key) }
    }
}

export mutation move(
  user: User,
  edit db: State,
  edit tx: Tx,
  seen: Seen<Version>,
  to_id: Text,
  deadline: WallTime,
) {
  claim if succeeds { leaves_the_log(old db, db) }
  claim if succeeds {
    any from: (Text, Text), joined_id: Text {
      is_as_seen(old db, user, from, seen.value)
        and access.leads_to(old db, to_id, joined_id)
        and has_moved(old db, db, user, from, (joined_id, from.1), deadline)
    }
  }

  FoundTraveler { key, traveler: was } = to_change(db, user, seen)
  access.check_is_unsettled(was)
  (left, joined) = (copy access.delay(db, key.0).delay.flight, access.live_delay(db, to_id))
  flight = joined.delay.flight
  if is_listed(db, user, joined.id, was.name) {
    fail calls.invalid("{was.name} is already listed on {flight.number}.")
  }

  traveler = Traveler { ..was, deadline: entries.flight_time(flight, deadline, "deadline") }
  deed = "moved them to {flight.number} from {left.number} {left.route()}, where the deadline was {deadline_text(left, was)}"
  new_key = (copy joined.id, copy key.1)
  db.travelers.remove(key)
  _ = trail.save(edit db, tx, new_key, traveler, deed)

  // These show a proof where the traveler went.
  prove saved_at(db, user, new_key) is some(now)
    and has_one_more_entry(was, now)
    and Traveler { ..now, deadline: was.deadline, trail: was.trail } == was
  prove has_moved(old db, db, user, key, new_key, deadline)
}

// As in 04:14 CST on Mon 1 Mar, which still reads rightly once they're on another flight.
pub fn deadline_text(flight: Flight, traveler: Traveler) -> Text {
  (clock, minute) = (flight.clock(), traveler.deadline)
  "{clock.zoned_text(minute)} on {clock.day_text(minute)}"
}

export mutation remove(user: User, edit db: State, seen: Seen<Version>) {
  claim leaves_the_log(old db, db)
  claim every key: (Text, Text) {
    if db.travelers.row(key) != (old db).travelers.row(key) {
      is_as_seen(old db, user, key, seen.value)
        and saved_at(old db, user, key) is some(was)
        and is_theirs_to_change(user, was)
    }
  }

  if access.find_traveler(db, user, seen.value.id) is none { return }
  db.travelers.remove(to_change(db, user, seen).key)
}
