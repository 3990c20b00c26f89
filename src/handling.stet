// Who is calling each traveler.
import calls { Seen }
import server/backend { Tx, User }
import ./access
import ./account
import ./model/traveler { Traveler }
import ./shown { Version }
import ./state { State }
import ./trail
import ./traveler_rules { changes_one, saved_at }

// `is_takeover` says that the agent has confirmed from whom, which is the handler that they saw.
export mutation take_charge(
  user: User,
  edit db: State,
  edit tx: Tx,
  seen: Seen<Version>,
  is_takeover: Bool = false,
) {
  claim if succeeds and not identical(db, old db) {
    changes_one(old db, db, user, seen.value, (was, now) => {
      was.settlement is none
        and (was.handler_id is none or is_takeover)
        and now == Traveler { ..was, handler_id: user.id }
    })
  }

  // Nobody is told that they have a traveler whom they don't.
  claim if succeeds {
    any key: (Text, Text) {
      key.1 == seen.value.id and saved_at(db, user, key)?.handler_id == user.id
    }
  }

  found = access.traveler(db, user, seen.value.id)
  was = found.traveler
  access.check_is_unsettled(was)
  if was.handler_id == user.id { return }
  handler = was.handler_id.map(id => account.name_of(db, id))
  if handler is some(winner) and not is_takeover {
    fail calls.invalid("{winner} has already taken {was.name}.")
  }

  trail.check_unchanged(db, found, seen)
  deed = if handler is some(name) { "took them over from {name}" } else { "took them" }
  _ = trail.save(edit db, tx, found.key, Traveler { ..was, handler_id: user.id }, deed)
}

export mutation hand_back(user: User, edit db: State, edit tx: Tx, seen: Seen<Version>) {
  claim if succeeds {
    changes_one(old db, db, user, seen.value, (was, now) => {
      was.handler_id == user.id and now == Traveler { ..was, handler_id: none }
    })
  }

  found = access.traveler(db, user, seen.value.id)
  trail.check_unchanged(db, found, seen)
  if found.traveler.handler_id != user.id {
    fail calls.forbidden("Only {found.traveler.name}'s handler can hand them back.")
  }

  _ = trail.save(
    edit db,
    tx,
    found.key,
    Traveler { ..found.traveler, handler_id: none },
    "handed them back",
  )
}

// Whether the traveler under `key` is as they were, but no longer this handler's.
spec fn is_freed(
  before: State,
  after: State,
  user: User,
  key: (Text, Text),
  handler_id: Str,
) -> Bool {
  was = saved_at(before, user, key) else return true
  now = saved_at(after, user, key) else return false
  now.settlement == was.settlement
    and now.handler_id == (if was.handler_id == handler_id { none } else { was.handler_id })
}

// For someone who's being disabled, and so won't be calling anyone.
pub fn hand_back_all(edit db: State, tx: Tx, user: User, handler_id: Str) {
  claim every key: (Text, Text) { is_freed(old db, db, user, key, handler_id) }

  deed = "disabled {account.name_of(db, handler_id)}, which left them untaken"
  rows = db.travelers.all().to_list()
  for done, (key, stored) in rows {
    invariant every other: (Text, Text) {
      if any i in 0..done { rows[i].0 == other } {
        is_freed(old db, db, user, other, handler_id)
      } else {
        db.travelers.row(other) == (old db).travelers.row(other)
      }
    }

    if access.open_row(user, stored) is some(traveler) and traveler.handler_id == handler_id {
      _ = trail.save(edit db, tx, key, Traveler { ..traveler, handler_id: none }, deed)
    }
  }
}
