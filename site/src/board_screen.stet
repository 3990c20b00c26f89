// The first screen, which has the delays that are still going on.
import icons { Icon }
import ../../share/airport_time { span_text }
import ../../share/odds { odds_by, spare_minutes }
import ../../share/urgency { is_stranded }
import ../../src/call_list
import ../../src/delays { BoardRow }
import ../../src/reasons
import ../../src/shown { ShownDelay }
import ./announcement_forms { NewDelayDialog }
import ./clock { Countdown }
import ./latest { latest_promise, latest_step }
import ./layout { Desk }
import ./parts { ReasonBadge, TallyBar }
import ./staircase { SmallStaircase }
import ./words { all_left_text, ordinal, spare_text }

view BoardScreen() at "/" in Desk {
  live board = await Server.delays.board()
  live choices = await Server.reasons.choices()
  live stakes = await Server.call_list.stakes()
  live stranded = @stakes.count(it => is_stranded(it.outcome, it.deadline, clock.now))
  var is_adding = false

  <title>"Live delays"</title>
  <header>
    <hgroup>
      <h1>"Live delays"</h1>
      <p>"The soonest promise comes first. Times are by each departure airport's clock."</p>
    </hgroup>
    <button class="primary" on.click={@is_adding = true}>
      <Icon name={icons.plus}/>"Log a delay"
    </button>
  </header>
  if @stranded > 0 {
    <div class="alert danger stranded">
      <a href="/calls">"{@stranded.with_noun("traveler is", "travelers are")} stranded"</a>
    </div>
  }
  if @board.is_empty() {
    <p class="empty">
      if @stranded > 0 { "No delay is live. " } else { "A quiet night. " }
      "When an airline postpones a flight, log it here."
    </p>
  }
  <ul class="board">
    for row in @board key row.delay.id {
      <DelayCard delay={row.delay}><Odds row={row}/></DelayCard>
    }
  </ul>
  if @is_adding {
    <NewDelayDialog
      on_board={@board.map(it => it.delay)}
      reasons={@choices}
      on.close={@is_adding = false}
    />
  }
}

view DelayCard(delay: ShownDelay, children: view()) {
  live flight = delay.flight

  latest = latest_step(delay)

  <li class="card">
    <div class="row">
      <h2><a href="/delays/{delay.id}">{@flight.number}</a></h2>
      <span class="muted">{@flight.route()}</span>
      <span class="end"><Countdown promised={latest.promised}/></span>
    </div>
    <div class="promise">
      <div>
        <strong class="clock">{@flight.time_text(latest.promised)}</strong>
        <p class="muted lateness">
          <s>{@flight.time_text(@flight.scheduled)}</s>
          " · {span_text(latest.promised - @flight.scheduled)} late"
        </p>
      </div>
      <SmallStaircase delay={delay}/>
    </div>
    <p class="row stage">
      <ReasonBadge name={latest.reason.name} hue={latest.reason.hue}/>
      <span>"{ordinal(delay.steps.size)} postponement"</span>
    </p>
    children()
  </li>
}

// The odds are for the traveler whose deadline comes next, or else for an hour.
view Odds(row: BoardRow) {
  live waiting = row.travelers.filter(it => it.deadline >= clock.now)
  live past_deadline = row.travelers.size - @waiting.size

  promised = latest_promise(row.delay)
  counts = odds_by(row.endings, promised, @waiting.first()?.deadline, clock.now)

  <div class="odds">
    if @past_deadline > 0 {
      <p class="danger">
        "{@past_deadline.with_noun("traveler", "travelers")} past their deadline"
      </p>
    }
    if @waiting.first() is some(next) {
      spare = spare_minutes(promised, next.deadline, clock.now)
      <p class.danger={spare < 0}>
        <strong>{next.name}</strong>
        if @waiting.size > 1 { " and {(@waiting.size - 1).with_noun("other", "others")}" }
        ": {spare_text(spare)}"
      </p>
    }
    <TallyBar counts={counts}/>
    <p class="muted">
      if row.endings.is_empty() {
        "No past flight like it yet"
      } else if counts.total == 0 {
        {all_left_text(row.endings.size)}
      } else {
        "{counts.in_time} of {counts.total} like it left "
        if not @waiting.is_empty() {
          "in time"
        } else if promised < clock.now {
          "within the next hour"
        } else {
          "within 1 h of the promise"
        }
      }
    </p>
  </div>
}
