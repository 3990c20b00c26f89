// Who may do what. Everyone who is signed in was invited to the desk, and sees all of its work. An
// export that's only for supervisors takes `Staff`.
import calls
import server/backend { User }
import server/private_rows { Private }
import ./account
import ./model/delay { Delay, Finish }
import ./model/reason { Reason }
import ./model/traveler { Traveler }
import ./roles { Role }
import ./state { State }

pub fn reason(db: State, id: Str) -> Reason {
  db.reasons.get(id) else fail calls.not_found("There's no such reason.")
}

// A delay, and the id that it's saved under.
pub data Found { id: Text, delay: Delay }

// Whether `id` is that saved delay's own, or was a duplicate's that has been merged into it.
pub spec fn leads_to(db: State, id: Str, saved_id: Text) -> Bool {
  db.delays.row(saved_id) is some(saved)
    and (id == saved_id or (db.delays.contents().get(id) is none and saved.has_absorbed(id)))
}

// A screen that was opened before a merge may ask for the duplicate, and gets the delay that was
// kept.
pub fn delay(db: State, id: Str) -> Found {
  claim if succeeds {
    identical(db.delays.row(result.id), some(result.delay)) and leads_to(db, id, result.id)
  }

  claim succeeds == any saved_id: Text { leads_to(db, id, saved_id) }

  if db.delays.get(id) is some(saved) { return Found { id, delay: saved } }
  (kept_id, kept) = db.delays.find(it => it.absorbed_id, id)
    else fail calls.not_found("That delay isn't in the log. A supervisor may have deleted it.")
  Found { id: kept_id, delay: kept }
}

pub fn live_delay(db: State, id: Str) -> Found {
  found = delay(db, id)
  check_is_live(found.delay)
  found
}

pub fn check_is_live(saved: Delay) {
  match saved.finish?.outcome {
    none => {}
    some(:departed(_)) => fail calls.invalid("This flight is already recorded as departed.")
    some(:canceled) => fail calls.invalid("This flight is already recorded as canceled.")
  }
}

// An agent can undo their own slip without waking a supervisor.
pub fn may_reopen(finish: Finish, user_id: Str, rank: Int, now: Moment) -> Bool {
  rank >= Role.supervisor.rank() or (finish.agent_id == user_id and now <= finish.at + 1h)
}

// ## Travelers
// Their rows are private, and the desk as a whole owns them.

const owner = "desk"

pub fn for_the_desk(row: Traveler) -> Private<Traveler> { Private(owner, row) }

// This is the only way into a traveler's row. It takes a User so that a visitor's query can't call
// it.
pub fn open_row(_: User, stored: Private<Traveler>) -> Traveler? {
  // The claims about travelers read them by this, and would miss any that it hid.
  claim (result is not none) == (stored.owner == owner)

  copy stored.read(private_rows.read_as(owner))
}

// A traveler, and the key that they're saved under.
pub data FoundTraveler { key: (Text, Text), traveler: Traveler }

pub fn find_traveler(db: State, user: User, id: Str) -> FoundTraveler? {
  (key, stored) = try db.travelers.find(it => it.id, id)
  FoundTraveler { key, traveler: try open_row(user, stored) }
}

pub fn traveler(db: State, user: User, id: Str) -> FoundTraveler {
  find_traveler(db, user, id) else fail calls.not_found("That traveler has been removed.")
}

pub fn is_handler(user: User, saved: Traveler) -> Bool { saved.handler_id == user.id }

// Whether this user may edit, move, settle or remove a traveler.
pub fn may_change(user: User, saved: Traveler) -> Bool {
  saved.handler_id is none or is_handler(user, saved) or user.role >= Role.supervisor.rank()
}

pub fn check_may_change(db: State, user: User, saved: Traveler) {
  if saved.handler_id is some(id) and not may_change(user, saved) {
    fail calls.forbidden("{account.name_of(db, id)} has {saved.name}. Take over first.")
  }
}

pub fn check_is_unsettled(saved: Traveler) {
  if saved.settlement is not none {
    fail calls.invalid("{saved.name} is settled. Undo that first.")
  }
}
