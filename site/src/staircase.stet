// Draws a delay as a staircase. Each promise is a tread, as high as it is later than the schedule.
import ../../share/airport_time { hour, slip_text }
import ../../src/shown { ShownDelay }
import ./latest { latest_promise }
import ./parts { ReasonBadge }

// The minutes between two lines of the scale, chosen so that there are at most five.
fn scale_gap(highest: Int) -> Int {
  gaps = [15, 30, hour, 2 * hour, 3 * hour, 6 * hour, 12 * hour, 24 * hour]
  gaps.first_where(gap => highest <= 5 * gap) else (48 * hour)
}

// How many minutes after the schedule the latest promise or the departure is.
fn highest_point(delay: ShownDelay) -> Int {
  promised = latest_promise(delay)
  left = if delay.outcome is some(:departed(minute)) { minute } else { promised }
  max(promised, left) - delay.flight.scheduled
}

pub fn percent(part: Int, whole: Int) -> F64 {
  (F64(part) * 1000.0 / F64(max(whole, 1))).round() / 10.0
}

// `typical_slip` adds a dashed tread, for the time by which half of the comparable flights had
// left.
pub view Staircase(delay: ShownDelay, typical_slip: Int? = none) {
  live flight = delay.flight
  live highest = highest_point(delay) + max(typical_slip else 0, 0)
  live gap = scale_gap(@highest)
  live top = @highest.ceil_div(@gap) * @gap

  fn height(minute: Int) -> F64 { percent(minute - @flight.scheduled, @top) }

  <div class="staircase">
    <Scale top={@top} gap={@gap}/>
    <ol aria-label="Promised departures" tabindex="0">
      <Tread kind="scheduled" height={0.0} label={@flight.time_text(@flight.scheduled)}>
        "Scheduled"
      </Tread>
      for i, step in delay.steps {
        previous = if i == 0 { @flight.scheduled } else { delay.steps[i - 1].promised }
        <Tread
          kind="tone-{step.reason.hue}"
          height={height(step.promised)}
          label={@flight.time_text(step.promised)}
          rise={step.promised - previous}
        >
          <ReasonBadge name={step.reason.name} hue={step.reason.hue}/>
        </Tread>
      }
      latest = latest_promise(delay)
      match delay.outcome {
        some(:departed(minute)) => <Tread
          kind="departed"
          height={height(minute)}
          label={@flight.time_text(minute)}
          rise={minute - latest}
        >
          "Departed"
        </Tread>
        some(:canceled) => <Tread kind="canceled" height={100.0} label="Never">"Canceled"</Tread>
        none => if typical_slip is some(slip) {
          <Tread
            kind="typical"
            height={height(latest + slip)}
            label={@flight.time_text(latest + slip)}
            rise={slip}
          >
            "If it's typical"
          </Tread>
        }
      }
    </ol>
  </div>
}

view Scale(top: Int, gap: Int) {
  <div class="scale" aria-hidden="true">
    for line in 1..=top / gap {
      <span style.bottom="{percent(line * gap, top)}%">{slip_text(line * gap)}</span>
    }
  </div>
}

view Tread(kind: HtmlName, height: F64, label: Str, rise: Int? = none, children: view()) {
  <li class={kind}>
    <div class="plot">
      <strong class="clock">{label}</strong>
      if rise is some(minutes) { <small class="rise">{slip_text(minutes)}</small> }
      <div class="tread" style.height="{height}%"></div>
    </div>
    <div class="caption">children()</div>
  </li>
}

// The same shape with no words, for a card or a row. Those up to four hours high share a scale, so
// that they can be compared at a glance.
pub view SmallStaircase(delay: ShownDelay) {
  live top = max(highest_point(delay), 4 * hour)

  fn height(minute: Int) -> F64 { percent(minute - delay.flight.scheduled, @top) }

  <div
    class="small-staircase"
    role="img"
    aria-label={delay.steps.size.with_noun("postponement", "postponements")}
  >
    for step in delay.steps {
      <span class="tread tone-{step.reason.hue}" style.height="{height(step.promised)}%"></span>
    }
    match delay.outcome {
      some(:departed(minute)) => <span
        class="tread departed"
        style.height="{height(minute)}%"
      ></span>
      some(:canceled) => <span class="tread canceled" style.height="100%"></span>
      none => {}
    }
  </div>
}
