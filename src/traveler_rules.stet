// What the claims about travelers say. These are written from NOTES.md, apart from the code that
// they check.
import server/backend { User }
import ./access
import ./model/traveler { Traveler }
import ./roles { Role }
import ./shown { Version }
import ./state { State }

pub spec fn saved_at(db: State, user: User, key: (Text, Text)) -> Traveler? {
  access.open_row(user, try db.travelers.row(key))
}

// Whether the traveler under `key` is the one that was seen, and hasn't changed since.
pub spec fn is_as_seen(db: State, user: User, key: (Text, Text), seen: Version) -> Bool {
  key.1 == seen.id and saved_at(db, user, key)?.trail.size == seen.revision
}

pub spec fn is_theirs_to_change(user: User, traveler: Traveler) -> Bool {
  (traveler.handler_id else user.id) == user.id or user.role >= Role.supervisor.rank()
}

pub spec fn has_one_more_entry(was: Traveler, now: Traveler) -> Bool {
  now.trail.size == was.trail.size + 1 and now.trail[..was.trail.size] == was.trail
}

// Whether no delay has changed, and nor has its history.
pub spec fn leaves_the_log(before: State, after: State) -> Bool {
  identical(after.delays, before.delays) and identical(after.history, before.history)
}

// Whether just one traveler has changed, who was as they'd been seen. Their trail has grown by one
// entry, and the rest of the change `is_fair`.
pub spec fn changes_one(
  before: State,
  after: State,
  user: User,
  seen: Version,
  is_fair: fn(Traveler, Traveler) -> Bool,
) -> Bool {
  leaves_the_log(before, after) and any key: (Text, Text) {
    is_as_seen(before, user, key, seen)
      and after.travelers.differs_only_at(before.travelers, key)
      and saved_at(before, user, key) is some(was)
      and saved_at(after, user, key) is some(now)
      and has_one_more_entry(was, now)
      and is_fair(was, Traveler { ..now, trail: was.trail })
  }
}
