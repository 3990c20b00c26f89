// Who is calling each traveler.
import calls { Seen }
import server/backend { Tx, User }
import ./access { Version }
import ./account
import ./model/traveler { Traveler }
import ./state { State }
import ./trail

// `is_takeover` says that the agent has confirmed from whom, which is the handler that they saw.
export mutation take_charge(
  user: User,
  edit db: State,
  edit tx: Tx,
  seen: Seen<Version>,
  is_takeover: Bool = false,
) {
  found = access.traveler(db, user, seen.value.id)
  was = found.traveler
  access.check_is_unsettled(was)
  if was.handler_id == user.id { return }
  handler = was.handler_id.map(id => account.name_of(db, id))
  if handler is some(winner) and not is_takeover {
    fail calls.invalid("{winner} has already taken {was.name}.")
  }

  trail.check_unchanged(db, found, seen)
  deed = if handler is some(name) { "took them over from {name}" } else { "took them" }
  _ = trail.save(edit db, tx, found.key, Traveler { ..was, handler_id: user.id }, deed)
}

export mutation hand_back(user: User, edit db: State, edit tx: Tx, seen: Seen<Version>) {
  found = access.traveler(db, user, seen.value.id)
  trail.check_unchanged(db, found, seen)
  if found.traveler.handler_id != user.id {
    fail calls.forbidden("Only {found.traveler.name}'s handler can hand them back.")
  }

  _ = trail.save(
    edit db,
    tx,
    found.key,
    Traveler { ..found.traveler, handler_id: none },
    "handed them back",
  )
}

// For someone who's being disabled, and so won't be calling anyone.
pub fn hand_back_all(edit db: State, tx: Tx, user: User, handler_id: Str) {
  deed = "disabled {account.name_of(db, handler_id)}, which left them untaken"
  for (key, stored) in db.travelers.all().to_list() {
    if access.open_row(user, stored) is some(traveler) and traveler.handler_id == handler_id {
      _ = trail.save(edit db, tx, key, Traveler { ..traveler, handler_id: none }, deed)
    }
  }
}
