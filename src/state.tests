// These tests break each rule in `State.rules` on purpose. The mutations never do, so nothing else
// would notice if a rule were weakened or removed.
import ./model/reason { Wording }

const crew = Reason { wording: Wording { name: "Crew", hint: "" }, hue: 1 }

fn sample_state() -> State {
  var sample = State {}
  sample.reasons.insert("crew", crew)
  sample
}

// Returns whether the rules let this user make an edit to the sample.
fn is_allowed(user_id: Str, role: Role, make_edit: fn(edit State)) -> Bool {
  before = sample_state()
  var after = copy before, tx = saved_state.fake_tx(user_id, Moment.epoch(), role.rank())
  make_edit(edit after)
  saved_state.run_rules(before, after, edit tx)
  tx.broken_rule is none
}

test "only a supervisor sets someone else's name" {
  expect is_allowed("ann", :agent, db => db.names.put("ann", "Ann"))
  expect not is_allowed("bo", :agent, db => db.names.put("ann", "Ann"))
  expect is_allowed("sue", :supervisor, db => db.names.put("ann", "Ann"))
}

test "only a supervisor changes the reasons" {
  retired = Reason { ..crew, is_retired: true }
  expect is_allowed("sue", :supervisor, db => db.reasons.put("crew", retired))
  expect not is_allowed("ann", :agent, db => db.reasons.put("crew", retired))
}
