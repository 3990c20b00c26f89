// One flight's delay.
import ../../share/airport_time { Minute, hour }
import ../../share/odds { had_left, minutes_overdue, spare_minutes, spare_needed }
import ../../src/account
import ../../src/delays
import ../../src/history
import ../../src/reasons { ListedReason }
import ../../src/shown { ListedTraveler, ShownDelay }
import ../../src/travelers
import ./announcement_forms { NewStepForm }
import ./clock
import ./clock { Countdown }
import ./correction_forms { StepList }
import ./delay_menu { DelayMenu }
import ./history_panel { HistoryPanel }
import ./latest { latest_promise }
import ./layout { Desk }
import ./outcome_forms { OutcomeBanner, OutcomeButtons }
import ./outlook_panel { OutlookPanel }
import ./staircase { Staircase }
import ./traveler_forms { OpenForm, TravelerForm }
import ./travelers_panel { TravelersPanel }

view DelayScreen(id: Text) at "/delays/{id}" in Desk {
  live delay = await Server.delays.one(id)
  live choices = await Server.reasons.choices()
  live comparisons = await Server.delays.comparisons(id)
  live endings = @comparisons.map(it => it.ending)
  live listed = await Server.travelers.list(id)
  live events = await Server.history.list(id)
  live is_supervisor = await Server.account.is_supervisor()
  live overdue = minutes_overdue(latest_promise(@delay), clock.now)
  live remaining = @comparisons.filter(it => not had_left(it.ending, @overdue))
  live typical_slip = spare_needed(@remaining.map(it => it.ending), 50)

  // The outlook is for the minutes that were typed, or else for a traveler, whose minutes shrink as
  // new times come in. That's the one whose deadline comes next, until the agent picks another.
  var typed_spare: Int? = none
  var picked_id = ""
  live traveler = if @typed_spare is none and @delay.outcome is none {
    followed_traveler(@listed, @picked_id, clock.now)
  } else {
    none
  }

  live spare = @typed_spare else spare_until(@delay, @traveler?.deadline, clock.now) else hour
  var opened: OpenForm? = none

  <title>{@delay.flight.number}</title>
  <header>
    <FlightHeading delay={@delay}/>
    <div class="row">
      if @delay.outcome is none { <OutcomeButtons delay={@delay}/> }
      <DelayMenu delay={@delay} listed={@listed} is_supervisor={@is_supervisor}/>
    </div>
  </header>
  if @delay.outcome is some(outcome) { <OutcomeBanner delay={@delay} outcome={outcome}/> }
  <div class="workspace">
    <div class="main-column">
      <Promises delay={@delay} choices={@choices} typical_slip={@typical_slip}/>
      if @delay.outcome is none {
        <OutlookPanel
          delay={@delay}
          comparisons={@remaining}
          left_out={@comparisons.size - @remaining.size}
          overdue={@overdue}
          spare={@spare}
          on.spare={@typed_spare = value}
        />
      }
    </div>
    <div class="side-column">
      if @delay.outcome is none { <NewStepForm delay={@delay} reasons={@choices}/> }
      if @delay.outcome is not some(:departed(_)) or not @listed.is_empty() {
        <TravelersPanel
          delay={@delay}
          listed={@listed}
          endings={@endings}
          chosen_id={@traveler?.id}
          on.choose={(@picked_id, @typed_spare) = (value, none)}
          on.open={@opened = value}
        />
      }
      <HistoryPanel events={@events}/>
    </div>
  </div>
  if @opened is some(opened) {
    <TravelerForm opened={opened} on.close={@opened = none}/>
  }
}

fn followed_traveler(listed: [ListedTraveler], picked_id: Str, now: Int) -> ListedTraveler? {
  // Nobody is given odds on a deadline that has gone by, or once they're settled.
  claim if result is some(traveler) { traveler.deadline >= now and traveler.settlement is none }
  claim (result is none)
    == every traveler in listed { traveler.deadline < now or traveler.settlement is not none }
  claim if any traveler in listed {
    traveler.id == picked_id and traveler.deadline >= now and traveler.settlement is none
  } {
    result?.id == picked_id
  }

  waiting = listed.filter(it => it.deadline >= now and it.settlement is none)
  waiting.first_where(it => it.id == picked_id) else waiting.first()
}

fn spare_until(delay: ShownDelay, deadline: Minute?, now: Int) -> Int? {
  spare_minutes(latest_promise(delay), try deadline, now)
}

view Promises(delay: ShownDelay, choices: List<ListedReason>, typical_slip: Int?) {
  <section class="card stack promises">
    <div class="row">
      <h2>"The promises"</h2>
      if delay.outcome is none {
        <span class="end"><Countdown promised={latest_promise(delay)}/></span>
      }
    </div>
    <Staircase delay={delay} typical_slip={typical_slip}/>
    <details>
      <summary>
        if delay.outcome is none { "Steps and corrections" } else { "Steps" }
      </summary>
      <StepList delay={delay} reasons={choices}/>
    </details>
  </section>
}

view FlightHeading(delay: ShownDelay) {
  live flight = delay.flight

  <hgroup>
    <h1>{@flight.number} " " <span class="muted">{@flight.route()}</span></h1>
    <p>
      "Scheduled for {@flight.schedule_text()} {@flight.date.year}. "
      "Times are {@flight.origin}'s ({@flight.clock().zone_text(@flight.scheduled)})."
      if not delay.other_numbers.is_empty() { " Also logged as {delay.other_numbers.join(", ")}." }
    </p>
  </hgroup>
}
