// The departure times that an airline has promised for one flight. An announcement is known by the
// time that it promises, so it has one step however many agents hear it.
import /share/airport_time { Minute }

// `heard_by` has the ids of the agents who logged it.
pub data Step { promised: Minute, reason_id: Text, heard_by: List<Text> }

pub type Steps = List<Step>
  where it.size > 0 and every later in 0..it.size {
    every earlier in 0..later { it[earlier].promised < it[later].promised }
  }

pub fn position_of(steps: [Step], promised: Int) -> Size? {
  steps.find_where(step => step.promised == promised)
}

pub spec fn promises(steps: [Step], minute: Int) -> Bool {
  any step in steps { step.promised == minute }
}

// Whether there's a step with this one's time and reason.
pub spec fn records(steps: [Step], heard: Step) -> Bool {
  any step in steps {
    step.promised == heard.promised and step.reason_id == heard.reason_id
  }
}

spec fn credits(steps: [Step], minute: Int, agent_id: Str) -> Bool {
  any step in steps { step.promised == minute and step.heard_by.has(agent_id) }
}

spec fn credits_all(steps: [Step], heard: [Step]) -> Bool {
  every step in heard {
    every id in step.heard_by { credits(steps, step.promised, id) }
  }
}

// No announcement is lost, and none is made up. Each keeps its reason, which is ours if both have
// its time, and everyone who heard it.
pub spec fn is_union(all: [Step], ours: [Step], theirs: [Step]) -> Bool {
  (every step in ours { records(all, step) })
    and (every step in theirs { promises(ours, step.promised) or records(all, step) })
    and (every step in all { records(ours, step) or records(theirs, step) })
    and credits_all(all, ours)
    and credits_all(all, theirs)
}

// An announcement that's already there keeps its reason, and gains those who heard it. A new one
// goes in by its time, so it makes no difference which is logged first.
pub fn with_step(steps: Steps, heard: Step) -> Steps {
  claim promises(result, heard.promised)
  claim result.size == steps.size + (if promises(steps, heard.promised) { 0 } else { 1 })
  claim every step in steps { records(result, step) }

  // A new step has the reason that was heard, and no other is made up.
  claim promises(steps, heard.promised) or records(result, heard)
  claim every step in result {
    records(steps, step) or (step.promised == heard.promised and step.reason_id == heard.reason_id)
  }

  // Everyone who has heard an announcement is listed for it.
  claim every id in heard.heard_by { credits(result, heard.promised, id) }
  claim credits_all(result, steps)

  var all: List<Step> = copy steps
  at = steps.find_where(step => step.promised >= heard.promised) else steps.size
  if at < steps.size and steps[at].promised == heard.promised {
    all[at].heard_by += heard.heard_by.filter(id => not steps[at].heard_by.has(id))
  } else {
    all.insert(at, heard)
  }

  all
}

// Returns none if that's the only step.
pub fn without_step(steps: Steps, at: Size) -> Steps? { Steps.of(steps[..at] + steps[at + 1..]) }

// `step` is the corrected one as it now stands among the `steps`. If it was the latest, `overtaken`
// has those whose times are now after its own.
pub data Corrected { steps: Steps, step: Step, overtaken: List<Step> }

// Replaces the step that's `at` this place. The new one goes in by its time, or joins another that
// has it. The overtaken steps go if it was brought forward, and otherwise stay.
pub fn with_correction(steps: Steps, at: Size, step: Step, is_brought_forward: Bool) -> Corrected {
  require at < steps.size

  claim if at == steps.size - 1 and (is_brought_forward or result.overtaken.is_empty()) {
    result.steps[result.steps.size - 1].promised == step.promised
  }

  claim every other in steps {
    other.promised == steps[at].promised
      or records(result.steps, other)
      or (is_brought_forward and promises(result.overtaken, other.promised))
  }

  var all: Steps = if without_step(steps, at) is some(others) {
    with_step(others, step)
  } else {
    [step]
  }

  place = position_of(all, step.promised) else panic("it has just been added")
  overtaken: List<Step> = if at == steps.size - 1 { all[place + 1..] } else { [] }
  if is_brought_forward and not overtaken.is_empty() { all.truncate(place + 1) }
  Corrected { step: all[place], steps: all, overtaken }
}
