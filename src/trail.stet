// Who did what to each traveler. It's kept in their own row, so it follows them to another delay
// and goes when they do.
import calls { Seen }
import server/backend { Tx, User }
import ./access { FoundTraveler }
import ./account
import ./history { ListedEvent }
import ./model/traveler { TrailEntry, Traveler }
import ./shown { Version }
import ./state { State }

// Every change to a traveler is saved by this, which returns their new version.
pub fn save(
  edit db: State,
  tx: Tx,
  key: (Text, Text),
  take traveler: Traveler,
  deed: Str,
) -> Version {
  if not db.delays.has(key.0) { panic("a traveler's delay is in the log") }
  traveler.trail.push(TrailEntry { agent_id: tx.user_id, at: tx.now, deed })
  db.travelers.put(key, access.for_the_desk(traveler))
  shown.version(key.1, traveler)
}

// Refuses a save from a screen that's out of date, and says what it missed.
pub fn check_unchanged(db: State, found: FoundTraveler, seen: Seen<Version>) {
  message = found.traveler.trail.last().map(last => {
    "{found.traveler.name} has changed since you looked: {account.name_of(db, last.agent_id)} {last.deed}."
  })

  seen.check_unchanged(shown.version(found.key.1, found.traveler), message)
}

// The newest comes first. It's none if the traveler has been removed.
export query list(user: User, db: State, id: Text) -> List<ListedEvent>? {
  entries = (try access.find_traveler(db, user, id)).traveler.trail
  var events = List<ListedEvent>()
  for i, entry in reverse entries {
    agent = account.name_of(db, entry.agent_id)
    events.push(ListedEvent { id: "{i}", agent, at: entry.at, deed: entry.deed })
  }

  events
}
