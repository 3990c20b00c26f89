// A traveler who needs no more calls.
import calls { Seen }
import server/backend { Tx, User }
import ./access { FoundTraveler, Version }
import ./model/traveler { Rebooking, Settlement, Traveler }
import ./state { State }
import ./trail
import ./travelers { to_change }

pub type SettlementKind = rebooked | not_traveling

// `how` is needed if they were rebooked. This returns what an Undo has to have seen.
export mutation settle(
  user: User,
  edit db: State,
  edit tx: Tx,
  seen: Seen<Version>,
  kind: SettlementKind,
  how: Rebooking? = none,
) -> Version {
  FoundTraveler { key, traveler: was } = to_change(db, user, seen)
  access.check_is_unsettled(was)
  rebooking = match kind {
    :rebooked => some(how else fail calls.invalid("Say how they were rebooked.", field: "how"))
    :not_traveling => none
  }

  settlement = Settlement { rebooking, agent_id: user.id, at: tx.now }
  deed = if rebooking is some(words) {
    "settled them as rebooked: {words}"
  } else {
    "settled them as not traveling"
  }

  trail.save(edit db, tx, key, Traveler { ..was, settlement }, deed)
}

// Any agent may, since whoever settled them may have gone home.
export mutation undo(user: User, edit db: State, edit tx: Tx, seen: Seen<Version>) {
  found = access.traveler(db, user, seen.value.id)
  trail.check_unchanged(db, found, seen)
  if found.traveler.settlement is none { return }
  unsettled = Traveler { ..found.traveler, settlement: none, handler_id: none }
  _ = trail.save(edit db, tx, found.key, unsettled, "undid the settling")
}
