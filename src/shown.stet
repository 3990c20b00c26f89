// Delays and travelers as the page gets them, with names in place of the ids that are saved.
import fields
import server/backend { User }
import ../share/airport_time { Minute }
import ../share/flight { Flight, Outcome }
import ./access
import ./account
import ./model/delay { Delay }
import ./model/reason { Hue }
import ./model/staircase { Step }
import ./model/traveler { Traveler }
import ./state { State }

pub data ShownReason { key id: Text, name: Text, hue: Hue }
pub data ShownStep { key promised: Minute, reason: ShownReason, heard_by: List<Text> }

pub data ShownDelay {
  key id: Text,
  flight: Flight,
  steps: List<ShownStep>,
  outcome: Outcome?,
  other_numbers: List<Text>,
}

pub ShownDelay is fields.Fields

pub fn reason(db: State, stated_id: Str) -> ShownReason {
  id = db.surviving_reason(stated_id)
  saved = access.reason(db, id)
  ShownReason { id, name: saved.wording.name, hue: saved.hue }
}

pub fn delay(db: State, id: Str, saved: Delay) -> ShownDelay {
  steps = saved.steps.map(step => ShownStep {
    promised: step.promised,
    reason: reason(db, step.reason_id),
    heard_by: step.heard_by.map(agent_id => account.name_of(db, agent_id)),
  })

  var other_numbers = List<Text>()
  for duplicate in saved.absorbed {
    number = duplicate.flight.number
    if number != saved.flight.number and not other_numbers.has(number) {
      other_numbers.push(number)
    }
  }

  ShownDelay { id, flight: saved.flight, steps, outcome: saved.finish?.outcome, other_numbers }
}

// As in "23:15 for Crew".
pub fn step_text(db: State, flight: Flight, step: Step) -> Text {
  "{flight.time_text(step.promised)} for {reason(db, step.reason_id).name}"
}

// ## Travelers

// Each change adds to a traveler's trail, so its length tells even one that was changed back.
pub data Version { id: Text, revision: Int }

pub fn version(id: Str, saved: Traveler) -> Version { Version { id, revision: saved.trail.size } }

pub data ListedSettlement { rebooking: Text?, agent: Text, at: Moment }

pub data ListedTraveler {
  key id: Text,
  version: Version,
  name: Text,
  note: Text,
  deadline: Minute,
  handler: Text?,
  settlement: ListedSettlement?,
  is_mine: Bool,
  may_change: Bool,
}

pub fn traveler(db: State, user: User, id: Str, saved: Traveler) -> ListedTraveler {
  ListedTraveler {
    id,
    version: version(id, saved),
    name: saved.name,
    note: saved.note,
    deadline: saved.deadline,
    handler: saved.handler_id.map(handler_id => account.name_of(db, handler_id)),
    settlement: saved.settlement.map(it => ListedSettlement {
      rebooking: it.rebooking.map(words => Text(words)),
      agent: account.name_of(db, it.agent_id),
      at: it.at,
    }),
    is_mine: access.is_handler(user, saved),
    may_change: access.may_change(user, saved),
  }
}

// The earliest deadline comes first.
pub fn travelers(db: State, user: User, delay_id: Str) -> List<ListedTraveler> {
  rows = db.travelers.all().under(delay_id).to_list()
  all = rows.filter_map(
    ((key, stored)) => traveler(db, user, key.1, try access.open_row(user, stored))
  )
  all.sorted_by(it => it.deadline)
}
