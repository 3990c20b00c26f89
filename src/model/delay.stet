// One flight's delay, from its first postponement until it leaves or is canceled.
import /share/airport_time { minute_of }
import /share/flight { Flight, Outcome }
import ./staircase { Step, Steps }

// Who recorded the outcome, and when they did.
pub data Finish { outcome: Outcome, agent_id: Text, at: Moment }

// A delay is live until it has a `finish`.
pub data Delay { flight: Flight, steps: Steps, finish: Finish? = none }
  where flight.scheduled < steps[0].promised

pub fn Delay.latest(self) -> read Step { @steps[@steps.size - 1] }

// This allows for a clock at the gate that's a little ahead of the server's.
pub fn has_happened(outcome: Outcome, now: Moment) -> Bool {
  match outcome {
    :departed(minute) => minute <= minute_of(now) + 2
    :canceled => true
  }
}
