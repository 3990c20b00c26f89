// Finding and merging two delays of one flight, which would otherwise count twice.
import calls { Seen }
import server/backend { Staff, Tx }
import server/store
import ../share/flight { FlightKey }
import ./access { Found }
import ./history
import ./model/delay { Delay, has_happened }
import ./model/merging { NumberKind, Obstacle, brings_new_number, merged, obstacle, widest_gap }
import ./shown { ShownDelay }
import ./state { Event, State, Travelers }

const most_groups = 50

// Codeshares have the same route and schedule. So may two airlines' own flights, and a supervisor
// has to tell which it is. The newest groups come first.
export query likely(_: Staff, db: State) -> List<List<ShownDelay>> {
  slots = db.delays.all_by(it => it.slot).reversed().map(row => row.walk_key())
  var shared = Set<(Int, Text, Text)>()
  for i in 1..slots.size {
    if slots[i] == slots[i - 1] { shared.add(slots[i]) }
    if shared.size == most_groups { break }
  }

  var groups = List<List<ShownDelay>>()
  for slot in shared {
    rows = db.delays.all_with_key(it => it.slot, slot).to_list()
    groups.push(rows.map(((id, delay)) => shown.delay(db, id, delay)))
  }

  groups
}

// `preview` is what the merge would give, or else why it would be refused.
pub type Preview = merged(ShownDelay) | refused(Text)
pub data Candidate { duplicate: ShownDelay, preview: Preview, has_new_number: Bool }

// The delays from the same airport at about the same time, with the nearest first.
export query candidates(_: Staff, db: State, kept_id: Text) -> List<Candidate> {
  kept = access.delay(db, kept_id)
  (origin, scheduled) = (Text(kept.delay.flight.origin), Int(kept.delay.flight.scheduled))
  var rows = db.delays
    .all_by(it => it.airport)
    .from((origin, scheduled - widest_gap))
    .through((origin, scheduled + widest_gap))
    .to_list()
  rows.retain(((id, _)) => id != kept.id)
  rows.sort_by(((_, delay)) => (delay.flight.scheduled - scheduled).abs())
  rows.map(((id, delay)) => Candidate {
    duplicate: shown.delay(db, id, delay),
    preview: preview(db, kept, id, delay),
    has_new_number: brings_new_number(kept.delay, delay),
  })
}

// The supervisor hasn't yet said what the number is, so this only refuses what neither answer would
// allow. Both give the same staircase.
fn preview(db: State, kept: Found, id: Str, duplicate: Delay) -> Preview {
  if refusal(db, kept, Found { id, delay: duplicate }, :mistyped) is some(why) {
    return :refused(why)
  }

  :merged(shown.delay(db, kept.id, merged(kept.delay, id, duplicate, :mistyped)))
}

// Whether a supervisor could merge either into the other. As in a preview, one answer about the
// number is enough.
pub fn can_be_merged(db: State, one: Found, other: Found) -> Bool {
  refusal(db, one, other, :mistyped) is none or refusal(db, other, one, :mistyped) is none
}

// Says why two delays can't be merged, if they can't.
fn refusal(db: State, kept: Found, duplicate: Found, kind: NumberKind) -> Text? {
  claim if result is none { obstacle(kept.delay, duplicate.delay) is none }

  if obstacle(kept.delay, duplicate.delay) is some(found) { return explain(found) }
  for key in merged(kept.delay, duplicate.id, duplicate.delay, kind).flight_keys() {
    (id, _) = db.delays.find(it => it.flight, key) else continue
    if id != kept.id and id != duplicate.id {
      return "{key.0} has another delay on this one's day. Check the schedules, or merge that one first."
    }
  }

  none
}

table explain(found: Obstacle) -> Str {
  :other_flight    => "These aren't from the same airport and time zone within twelve hours of each other."
  :other_outcome   => "These ended differently. Reopen the one that's wrong, and then merge them."
  :before_schedule => "The other delay starts before this one's schedule. Merge this one into it instead."
  :past_horizon    => "The other delay has a time that's more than a week after this one's schedule."
}

pub data Pair { kept: ShownDelay, duplicate: ShownDelay }

// The duplicate is gone, the other is what `merged` makes of the two, and the rest are untouched.
spec fn are_joined(
  before: State,
  after: State,
  kept_id: Text,
  duplicate_id: Text,
  kind: NumberKind,
) -> Bool {
  kept = before.delays.row(kept_id) else return false
  duplicate = before.delays.row(duplicate_id) else return false
  obstacle(kept, duplicate) is none
    and after.delays.row(kept_id) == merged(kept, duplicate_id, duplicate, kind)
    and after.delays.row(duplicate_id) is none
    and every id: Text {
      id == kept_id or id == duplicate_id or after.delays.row(id) == before.delays.row(id)
    }
}

// Whether the kept delay stands for no new flight, apart from the duplicate's own codeshares.
spec fn keeps_its_numbers(before: State, after: State, kept_id: Text, duplicate_id: Text) -> Bool {
  kept = before.delays.row(kept_id) else return false
  duplicate = before.delays.row(duplicate_id) else return false
  joined = after.delays.row(kept_id) else return false
  every key: FlightKey {
    if joined.is_flight(key) {
      kept.has_number(key.0) or (duplicate.has_number(key.0) and key.0 != duplicate.flight.number)
    }
  }
}

// `number_kind` is needed if the kept delay doesn't have the duplicate's number.
export mutation merge(
  _: Staff,
  edit db: State,
  edit tx: Tx,
  seen: Seen<Pair>,
  number_kind: NumberKind? = none,
) {
  spec kept_id = seen.value.kept.id
  spec duplicate_id = seen.value.duplicate.id
  claim if succeeds {
    are_joined(old db, db, kept_id, duplicate_id, number_kind else :codeshare)
  }

  // A delay doesn't take another flight's announcements on a guess.
  claim if succeeds and number_kind is not some(:codeshare) {
    keeps_its_numbers(old db, db, kept_id, duplicate_id)
  }

  // Nor is a number freed on one.
  claim if succeeds and number_kind is none {
    (old db).delays.row(kept_id) is some(was)
      and (old db).delays.row(duplicate_id) is some(other)
      and was.has_number(other.flight.number)
  }

  claim if succeeds {
    are_moved(old db.travelers, db.travelers, duplicate_id, kept_id)
  }

  claim if succeeds {
    are_copied(old db.history, db.history, duplicate_id, kept_id)
  }

  kept = access.delay(db, seen.value.kept.id)
  duplicate = access.delay(db, seen.value.duplicate.id)
  if kept.id == duplicate.id { fail calls.invalid("These are already one delay.") }
  seen.check_unchanged(Pair {
    kept: shown.delay(db, kept.id, kept.delay),
    duplicate: shown.delay(db, duplicate.id, duplicate.delay),
  })

  (number, is_new) = (duplicate.delay.flight.number, brings_new_number(kept.delay, duplicate.delay))
  if is_new and number_kind is none {
    fail calls.invalid("Say whether {number} is a codeshare or was mistyped.", field: "number_kind")
  }

  kind = number_kind else :codeshare  // If the number isn't new, it stays either way.
  if refusal(db, kept, duplicate, kind) is some(why) { fail calls.invalid(why) }
  joined = merged(kept.delay, duplicate.id, duplicate.delay, kind)

  // This can only happen if the server's clock has been set back since the departure was recorded.
  if joined.finish is some(finish) and not has_happened(finish.outcome, tx.now) {
    fail calls.invalid("The recorded departure is in the future. Reopen that delay first.")
  }

  db.delays.remove(duplicate.id)
  db.delays.put(kept.id, joined)
  move_travelers(edit db.travelers, duplicate.id, kept.id)
  copy_history(edit db.history, duplicate.id, kept.id)
  var deed = "merged {number} into {kept.delay.flight.number}"
  if is_new and kind is :mistyped { deed.add(", and freed {number} as mistyped") }
  history.record(edit db, edit tx, kept.id, deed)
}

type Events = store.Table<(Text, Text), Event>

// Every traveler is still listed, on the other delay if theirs was `from_id`, and nobody is added.
spec fn are_moved(before: Travelers, after: Travelers, from_id: Text, to_id: Text) -> Bool {
  every key: (Text, Text) {
    if key.0 == from_id {
      after.row(key) is none
    } else if key.0 == to_id and before.row((from_id, key.1)) is some(traveler) {
      before.row(key) is none and after.row(key) == traveler
    } else {
      after.row(key) == before.row(key)
    }
  }
}

fn move_travelers(edit travelers: Travelers, from_id: Text, to_id: Text) {
  proved require from_id != to_id
  claim are_moved(old travelers, travelers, from_id, to_id)

  rows = travelers.all().under(from_id).to_list()
  for done, (key, traveler) in rows {
    invariant every other: (Text, Text) {
      is_done = any i in 0..done { rows[i].0.1 == other.1 }
      if is_done and other.0 == from_id {
        travelers.row(other) is none
      } else if is_done and other.0 == to_id {
        (old travelers).row(other) is none
          and travelers.row(other) == (old travelers).row((from_id, other.1))
      } else {
        travelers.row(other) == (old travelers).row(other)
      }
    }

    travelers.remove(key)
    travelers.insert((to_id, key.1), traveler)
  }
}

spec fn are_copied(before: Events, after: Events, from_id: Text, to_id: Text) -> Bool {
  every id: Text {
    if before.row((from_id, id)) is some(event) { after.row((to_id, id)) == event }
  }
}

fn copy_history(edit events: Events, from_id: Text, to_id: Text) {
  claim are_copied(old events, events, from_id, to_id)

  for (key, event) in events.all().under(from_id).to_list() { events.insert((to_id, key.1), event) }
}
