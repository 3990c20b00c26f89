// Finding and merging two delays of one flight, which would otherwise count twice.
import calls { Seen }
import server/backend { Staff, Tx }
import ./access { Found }
import ./history
import ./model/delay { Delay, has_happened }
import ./model/merging { Obstacle, merged, obstacle, widest_gap }
import ./shown { ShownDelay }
import ./state { State }

const most_groups = 50

// Codeshares have the same route and schedule. So may two airlines' own flights, and a supervisor
// has to tell which it is. The newest groups come first.
export query likely(_: Staff, db: State) -> List<List<ShownDelay>> {
  slots = db.delays.all_by(it => it.slot).reversed().map(row => row.walk_key())
  var shared = Set<(Int, Text, Text)>()
  for i in 1..slots.size {
    if slots[i] == slots[i - 1] { shared.add(slots[i]) }
    if shared.size == most_groups { break }
  }

  var groups = List<List<ShownDelay>>()
  for slot in shared {
    rows = db.delays.all_with_key(it => it.slot, slot).to_list()
    groups.push(rows.map(((id, delay)) => shown.delay(db, id, delay)))
  }

  groups
}

// `preview` is what the merge would give, or else why it would be refused.
pub type Preview = merged(ShownDelay) | refused(Text)
pub data Candidate { duplicate: ShownDelay, preview: Preview }

// The delays from the same airport at about the same time, with the nearest first.
export query candidates(_: Staff, db: State, kept_id: Text) -> List<Candidate> {
  kept = access.delay(db, kept_id)
  (origin, scheduled) = (Text(kept.delay.flight.origin), Int(kept.delay.flight.scheduled))
  var rows = db.delays
    .all_by(it => it.airport)
    .from((origin, scheduled - widest_gap))
    .through((origin, scheduled + widest_gap))
    .to_list()
  rows.retain(((id, _)) => id != kept.id)
  rows.sort_by(((_, delay)) => (delay.flight.scheduled - scheduled).abs())
  rows.map(((id, delay)) => Candidate {
    duplicate: shown.delay(db, id, delay),
    preview: preview(db, kept, id, delay),
  })
}

fn preview(db: State, kept: Found, id: Str, duplicate: Delay) -> Preview {
  if obstacle(kept.delay, duplicate) is some(found) { return :refused(explain(found)) }
  :merged(shown.delay(db, kept.id, merged(kept.delay, id, duplicate)))
}

table explain(found: Obstacle) -> Str {
  :other_flight    => "These aren't from the same airport and time zone within twelve hours of each other."
  :other_outcome   => "These ended differently. Reopen the one that's wrong, and then merge them."
  :before_schedule => "The other delay starts before this one's schedule. Merge this one into it instead."
  :past_horizon    => "The other delay has a time that's more than a week after this one's schedule."
}

pub data Pair { kept: ShownDelay, duplicate: ShownDelay }

export mutation merge(_: Staff, edit db: State, edit tx: Tx, seen: Seen<Pair>) {
  kept = access.delay(db, seen.value.kept.id)
  duplicate = access.delay(db, seen.value.duplicate.id)
  if kept.id == duplicate.id { fail calls.invalid("These are already one delay.") }
  seen.check_unchanged(Pair {
    kept: shown.delay(db, kept.id, kept.delay),
    duplicate: shown.delay(db, duplicate.id, duplicate.delay),
  })

  if obstacle(kept.delay, duplicate.delay) is some(found) { fail calls.invalid(explain(found)) }
  joined = merged(kept.delay, duplicate.id, duplicate.delay)

  // This can only happen if the server's clock has been set back since the departure was recorded.
  if joined.finish is some(finish) and not has_happened(finish.outcome, tx.now) {
    fail calls.invalid("The recorded departure is in the future. Reopen that delay first.")
  }

  db.delays.remove(duplicate.id)
  db.delays.put(kept.id, joined)
  bring_along(edit db, duplicate.id, kept.id)
  history.record(
    edit db,
    edit tx,
    kept.id,
    "merged {duplicate.delay.flight.number} into {kept.delay.flight.number}",
  )
}

// Moves a delay's travelers to another, and copies its history there.
fn bring_along(edit db: State, from_id: Str, to_id: Str) {
  for (key, traveler) in db.travelers.all().under(from_id).to_list() {
    db.travelers.remove(key)
    db.travelers.insert((to_id, key.1), traveler)
  }

  for (key, event) in db.history.all().under(from_id).to_list() {
    db.history.insert((to_id, key.1), event)
  }
}
