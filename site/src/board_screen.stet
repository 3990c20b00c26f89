// The first screen, which has the delays that are still going on.
import icons { Icon }
import ../../share/airport_time { span_text }
import ../../src/delays
import ../../src/reasons
import ../../src/shown { ShownDelay }
import ./announcement_forms { NewDelayDialog }
import ./clock { Countdown }
import ./layout { Desk }
import ./parts { ReasonBadge }
import ./staircase { SmallStaircase }
import ./words { ordinal }

view BoardScreen() at "/" in Desk {
  live board = await Server.delays.board()
  live choices = await Server.reasons.choices()
  var is_adding = false

  <title>"Live delays"</title>
  <header>
    <hgroup>
      <h1>"Live delays"</h1>
      <p>
        "The promise that runs out first is first. Times are by each departure airport's clock."
      </p>
    </hgroup>
    <button class="primary" on.click={@is_adding = true}>
      <Icon name={icons.plus}/>"Log a delay"
    </button>
  </header>
  if @board.is_empty() {
    <p class="empty">"A quiet night. When an airline postpones a flight, log it here."</p>
  }
  <ul class="board">
    for delay in @board { <DelayCard delay={delay}/> }
  </ul>
  if @is_adding {
    <NewDelayDialog reasons={@choices} on.close={@is_adding = false}/>
  }
}

view DelayCard(delay: ShownDelay) {
  live flight = delay.flight

  latest = delay.steps.last() else return

  <li class="card">
    <div class="row">
      <h2><a href="/delays/{delay.id}">{@flight.number}</a></h2>
      <span class="muted">{@flight.route()}</span>
      <span class="end"><Countdown promised={latest.promised}/></span>
    </div>
    <div class="promise">
      <div>
        <strong class="clock">{@flight.time_text(latest.promised)}</strong>
        <p class="muted lateness">
          <s>{@flight.time_text(@flight.scheduled)}</s>
          " · {span_text(latest.promised - @flight.scheduled)} late"
        </p>
      </div>
      <SmallStaircase delay={delay}/>
    </div>
    <p class="row stage">
      <ReasonBadge name={latest.reason.name} hue={latest.reason.hue}/>
      <span>"{ordinal(delay.steps.size)} postponement"</span>
    </p>
  </li>
}
