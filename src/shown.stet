// A delay as the page gets it, with names in place of the ids that are saved.
import fields
import ../share/airport_time { Minute }
import ../share/flight { Flight, Outcome }
import ./access
import ./account
import ./model/delay { Delay }
import ./model/reason { Hue }
import ./model/staircase { Step }
import ./state { State }

pub data ShownReason { key id: Text, name: Text, hue: Hue }
pub data ShownStep { key promised: Minute, reason: ShownReason, heard_by: List<Text> }

pub data ShownDelay {
  key id: Text,
  flight: Flight,
  steps: List<ShownStep>,
  outcome: Outcome?,
  other_numbers: List<Text>,
}

pub ShownDelay is fields.Fields

pub fn reason(db: State, stated_id: Str) -> ShownReason {
  id = db.surviving_reason(stated_id)
  saved = access.reason(db, id)
  ShownReason { id, name: saved.wording.name, hue: saved.hue }
}

pub fn delay(db: State, id: Str, saved: Delay) -> ShownDelay {
  steps = saved.steps.map(step => ShownStep {
    promised: step.promised,
    reason: reason(db, step.reason_id),
    heard_by: step.heard_by.map(agent_id => account.name_of(db, agent_id)),
  })

  var other_numbers = List<Text>()
  for duplicate in saved.absorbed {
    number = duplicate.flight.number
    if number != saved.flight.number and not other_numbers.has(number) {
      other_numbers.push(number)
    }
  }

  ShownDelay { id, flight: saved.flight, steps, outcome: saved.finish?.outcome, other_numbers }
}

// As in "23:15 for Crew".
pub fn step_text(db: State, flight: Flight, step: Step) -> Text {
  "{flight.time_text(step.promised)} for {reason(db, step.reason_id).name}"
}
