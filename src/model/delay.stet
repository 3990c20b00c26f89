// One flight's delay, from its first postponement until it leaves or is canceled.
import /share/flight { Flight, Outcome }
import ./staircase { Step, Steps }

// Who recorded the outcome, and when they did.
pub data Finish { outcome: Outcome, agent_id: Text, at: Moment }

// A delay is live until it has a `finish`.
pub data Delay { flight: Flight, steps: Steps, finish: Finish? = none }
  where flight.scheduled < steps[0].promised

pub fn Delay.latest(self) -> read Step { @steps[@steps.size - 1] }
