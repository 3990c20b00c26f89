// The top of a delay's staircase. The server never has a delay with no step, so no view allows for
// one.
import ../../share/airport_time { Minute }
import ../../src/shown { ShownDelay, ShownStep }

pub fn latest_step(delay: ShownDelay) -> read ShownStep {
  delay.steps.last() else panic("a delay has a step")
}

pub fn latest_promise(delay: ShownDelay) -> Minute { latest_step(delay).promised }
