// Deleting a delay that never happened, which only a supervisor may.
part of corrections

// All that deleting a delay would take away. The travelers are in the order that it lists them.
pub data Deletion { delay: ShownDelay, travelers: List<Version> }

// Its travelers go with it.
export mutation delete(staff: Staff, edit db: State, seen: Seen<Deletion>) {
  // No other delay loses a traveler.
  claim every key: (Text, Text) {
    if succeeds and db.delays.row(key.0) is not none {
      db.travelers.row(key) == (old db).travelers.row(key)
    }
  }

  Found { id, delay } = access.delay(db, seen.value.delay.id)
  travelers = shown.travelers(db, User.of_staff(staff), id).map(it => it.version)
  seen.check_unchanged(Deletion { delay: shown.delay(db, id, delay), travelers })
  _ = db.travelers.remove_range(:under(id))
  db.delays.remove(id)
}
