// One flight's delay.
import ../../src/delays
import ../../src/reasons
import ../../src/shown { ShownDelay }
import ./announcement_forms { NewStepForm }
import ./clock { Countdown }
import ./layout { Desk }
import ./outcome_forms { OutcomeBanner, OutcomeButtons }
import ./outlook_panel { OutlookPanel }
import ./staircase { Staircase }

view DelayScreen(id: Text) at "/delays/{id}" in Desk {
  live delay = await Server.delays.one(id)
  live choices = await Server.reasons.choices()
  live comparisons = await Server.delays.comparisons(id)
  var spare = 60

  <title>{@delay.flight.number}</title>
  <header>
    <FlightHeading delay={@delay}/>
    <div class="row">
      if @delay.outcome is none { <OutcomeButtons delay={@delay}/> }
    </div>
  </header>
  if @delay.outcome is some(outcome) { <OutcomeBanner delay={@delay} outcome={outcome}/> }
  <div class="workspace">
    <div class="main-column">
      <Promises delay={@delay}/>
      if @delay.outcome is none {
        <OutlookPanel
          delay={@delay}
          comparisons={@comparisons}
          spare={@spare}
          on.spare={@spare = value}
        />
      }
    </div>
    <div class="side-column">
      if @delay.outcome is none { <NewStepForm delay={@delay} reasons={@choices}/> }
    </div>
  </div>
}

view Promises(delay: ShownDelay) {
  <section class="card stack promises">
    <div class="row">
      <h2>"The promises"</h2>
      if delay.outcome is none and delay.steps.last() is some(latest) {
        <span class="end"><Countdown promised={latest.promised}/></span>
      }
    </div>
    <Staircase delay={delay}/>
  </section>
}

view FlightHeading(delay: ShownDelay) {
  live flight = delay.flight

  <hgroup>
    <h1>{@flight.number} " " <span class="muted">{@flight.route()}</span></h1>
    <p>
      "Scheduled for {@flight.schedule_text()} {@flight.date.year}. "
      "Times are {@flight.origin}'s ({@flight.clock().zone_text(@flight.scheduled)})."
    </p>
  </hgroup>
}
