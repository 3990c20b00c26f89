// The time, for the parts of a screen that count down.
import ../../share/airport_time { minute_of, span_text }

pub var now = minute_of(Clock.now())

// This wakes as each minute turns, so that nobody is shown one that has gone. It also wakes in
// between, in case the device has slept or its clock has been set.
task tick {
  loop {
    await sleep(Duration.from_ms(10_000 - Clock.now().ms().floor_mod(10_000)))
    @now = minute_of(Clock.now())
  }
}

pub view Countdown(promised: Int) {
  live left = promised - @now

  if @left < 0 {
    <span class="status danger countdown">"Overdue by {span_text(@left)}"</span>
  } else if @left == 0 {
    <span class="status warning countdown">"Due now"</span>
  } else {
    <span class="status countdown" class.warning={@left <= 15}>"Due in {span_text(@left)}"</span>
  }
}
