// The travelers whom the desk is looking after on each delay.
import calls { Seen }
import unicode
import server/backend { Tx, User }
import ../share/airport_time { WallTime }
import ./access { ListedTraveler, Version }
import ./entries
import ./model/traveler { Traveler, TravelerName, TravelerNote }
import ./state { State }
import ./trail

export query list(user: User, db: State, delay_id: Text) -> List<ListedTraveler> {
  access.travelers(db, user, access.delay(db, delay_id).id)
}

export mutation add(
  user: User,
  edit db: State,
  edit tx: Tx,
  delay_id: Text,
  name: TravelerName,
  note: TravelerNote,
  deadline: WallTime,
) {
  found = access.delay(db, delay_id)

  // Many travelers only phone once their flight is canceled.
  if found.delay.finish?.outcome is not some(:canceled) { access.check_is_live(found.delay) }
  listed = access.travelers(db, user, found.id)
  if listed.any(it => unicode.name_key(it.name) == unicode.name_key(name)) {
    fail calls.invalid("That traveler is already listed on this flight.", field: "name")
  }

  traveler = Traveler {
    name,
    note,
    deadline: entries.flight_time(found.delay.flight, deadline, "deadline"),
  }

  key = (Text(found.id), tx.new_id())
  trail.save(edit db, tx, key, traveler, "added them to {found.delay.flight.number}")
}

export mutation remove(user: User, edit db: State, seen: Seen<Version>) {
  found = access.find_traveler(db, user, seen.value.id) else return
  trail.check_unchanged(db, found, seen)
  access.check_may_change(db, user, found.traveler)
  db.travelers.remove(found.key)
}
