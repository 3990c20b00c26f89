// Someone who is waiting for a delayed flight.
import /share/airport_time { Minute }

pub type TravelerName = Text
  where not it.is_blank() and it.char_count() <= 60,
    "Enter a name or booking code of up to 60 characters."

pub type TravelerNote = Text where it.char_count() <= 200, "Keep this to 200 characters."

pub type Rebooking = Text
  where not it.is_blank() and it.char_count() <= 200,
    "Say how they were rebooked, in up to 200 characters."

// With no `rebooking`, they aren't traveling.
pub data Settlement { rebooking: Rebooking?, agent_id: Text, at: Moment }

// `deed` follows the agent's name, as in "handed them back".
pub data TrailEntry { agent_id: Text, at: Moment, deed: Text }

// `deadline` is the latest departure that's any use to them. Saving that, and not their spare
// minutes, is what makes those shrink with each postponement.
pub data Traveler {
  name: TravelerName,
  note: TravelerNote,
  deadline: Minute,
  handler_id: Text? = none,
  settlement: Settlement? = none,
  trail: List<TrailEntry> = [],
}
