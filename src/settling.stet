// A traveler who needs no more calls.
import calls { Seen }
import server/backend { Tx, User }
import ./access { FoundTraveler }
import ./model/traveler { Rebooking, Settlement, Traveler }
import ./shown { Version }
import ./state { State }
import ./trail
import ./traveler_rules { changes_one, is_theirs_to_change }
import ./travelers { to_change }

pub type SettlementKind = rebooked | not_traveling

// `how` is needed if they were rebooked. This returns what an Undo has to have seen.
export mutation settle(
  user: User,
  edit db: State,
  edit tx: Tx,
  seen: Seen<Version>,
  kind: SettlementKind,
  how: Rebooking? = none,
) -> Version {
  claim if succeeds {
    changes_one(old db, db, user, seen.value, (was, now) => {
      is_theirs_to_change(user, was)
        and was.settlement is none
        and now.settlement is some(settlement)
        and (settlement.rebooking is not none) == (kind is :rebooked)
        and Traveler { ..now, settlement: none } == was
    })
  }

  FoundTraveler { key, traveler: was } = to_change(db, user, seen)
  access.check_is_unsettled(was)
  rebooking = match kind {
    :rebooked => some(how else fail calls.invalid("Say how they were rebooked.", field: "how"))
    :not_traveling => none
  }

  settlement = Settlement { rebooking, agent_id: user.id, at: tx.now }
  deed = if rebooking is some(words) {
    "settled them as rebooked: {words}"
  } else {
    "settled them as not traveling"
  }

  trail.save(edit db, tx, key, Traveler { ..was, settlement }, deed)
}

// Any agent may, since whoever settled them may have gone home.
export mutation undo(user: User, edit db: State, edit tx: Tx, seen: Seen<Version>) {
  claim if succeeds and not identical(db, old db) {
    changes_one(old db, db, user, seen.value, (was, now) => {
      was.settlement is not none and now == Traveler { ..was, settlement: none, handler_id: none }
    })
  }

  found = access.traveler(db, user, seen.value.id)
  trail.check_unchanged(db, found, seen)
  if found.traveler.settlement is none { return }
  unsettled = Traveler { ..found.traveler, settlement: none, handler_id: none }
  _ = trail.save(edit db, tx, found.key, unsettled, "undid the settling")
}
