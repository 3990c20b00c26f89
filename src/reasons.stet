// The list of reasons, which supervisors keep and agents choose from.
import calls { Edit }
import fields
import unicode
import server/backend { Staff, Tx, User }
import ./access
import ./model/reason { Hue, Reason, Wording }
import ./shown
import ./state { State }

// `step_count` is how many steps count under this reason. If it's merged, that's those that were
// logged with it, and `counts_as` names the one that they're compared under.
pub data ListedReason {
  key id: Text,
  wording: Wording,
  hue: Hue,
  is_retired: Bool,
  step_count: Int,
  counts_as: Text?,
}

pub ListedReason is fields.Fields

fn step_counts(db: State) -> Map<Text, Int> {
  var counts = Map<Text, Int>()
  for id in db.reasons.all().keys() {
    logged = db.delays.all_by(it => it.stage).under(id).count()
    survivor = db.surviving_reason(id)
    counts.get_or_insert(id, 0) += logged
    if survivor != id { counts.get_or_insert(survivor, 0) += logged }
  }

  counts
}

fn listed(db: State) -> List<ListedReason> {
  counts = step_counts(db)
  rows = db.reasons.all().to_list().map(((id, reason)) => ListedReason {
    id,
    wording: reason.wording,
    hue: reason.hue,
    is_retired: reason.is_retired,
    step_count: counts.get(id) else panic("every reason is counted"),
    counts_as: reason.merged_into.map(target => shown.reason(db, target).name),
  })

  rows.sorted_by(row => unicode.name_key(row.wording.name))
}

export query list(_: Staff, db: State) -> List<ListedReason> { listed(db) }

// The reasons that a new step may be given, or `with_retired`, all that a step may be shown under.
export query choices(_: User, db: State, with_retired: Bool = false) -> List<ListedReason> {
  listed(db).filter(reason => (with_retired or not reason.is_retired) and reason.counts_as is none)
}

export mutation add(_: Staff, edit db: State, edit tx: Tx, wording: Wording) -> Text {
  id = tx.new_id()
  check_name_is_free(db, wording.name, id)
  insert(edit db, id, wording)
  id
}

const usual: List<Wording> = [
  Wording { name: "Air traffic control", hint: "Ground stop or slot" },
  Wording { name: "Crew", hint: "Missing, late or out of hours" },
  Wording { name: "Ground handling", hint: "Fuel, bags or gate" },
  Wording { name: "Late aircraft", hint: "Still on its way in" },
  Wording { name: "Maintenance", hint: "Fault or inspection" },
  Wording { name: "Weather", hint: "Storm, fog or de-icing" },
]

// Gives a new desk a list to start from.
export mutation add_usual(_: Staff, edit db: State, edit tx: Tx) {
  for wording in usual {
    if id_named(db, wording.name) is none { insert(edit db, tx.new_id(), wording) }
  }
}

export mutation reword(_: Staff, edit db: State, id: Text, change: Edit<Wording>) -> Wording {
  reason = access.reason(db, id)
  wording = change.over(reason.wording)
  check_name_is_free(db, wording.name, id)
  db.reasons.put(id, Reason { ..reason, wording })
  wording
}

export mutation set_retired(_: Staff, edit db: State, id: Text, is_retired: Bool) {
  db.reasons.put(id, Reason { ..access.reason(db, id), is_retired })
}

export mutation merge(_: Staff, edit db: State, id: Text, into_id: Text) {
  (duplicate, kept) = (access.reason(db, id), access.reason(db, into_id))
  if id == into_id { fail calls.invalid("A reason can't be merged into itself.") }
  if duplicate.merged_into is not none or kept.merged_into is not none {
    fail calls.invalid("One of those reasons has already been merged. Look at the list again.")
  }

  db.reasons.put(id, Reason { ..duplicate, merged_into: into_id })
}

export mutation unmerge(_: Staff, edit db: State, id: Text) {
  db.reasons.put(id, Reason { ..access.reason(db, id), merged_into: none })
}

fn insert(edit db: State, id: Str, wording: Wording) {
  db.reasons.insert(id, Reason { wording, hue: db.reasons.size() % 6 + 1 })
}

fn id_named(db: State, name: Str) -> Text? {
  db.reasons.find(it => it.name, unicode.name_key(name)).map(found => copy found.0)
}

fn check_name_is_free(db: State, name: Str, own_id: Str) {
  if id_named(db, name) is some(id) and id != own_id {
    fail calls.invalid("There's already a reason with that name.", field: "name")
  }
}
