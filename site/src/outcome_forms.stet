// Recording how a delay ended, and taking that back.
import calls
import icons { Icon }
import widgets/dialog
import ../../share/airport_time { slip_text, span_text }
import ../../share/flight { Outcome }
import ../../share/questions { is_early_departure }
import ../../src/outcomes
import ../../src/shown { ShownDelay }
import ./latest { latest_promise }
import ./parts { Confirmation, FormButtons, TitledDialog }
import ./time_field { TimeEntry, TimeField }
import ./time_guess { TimeGuess }

pub view OutcomeButtons(delay: ShownDelay) {
  var is_departing = false

  <button on.click={@is_departing = true}><Icon name={icons.plane_takeoff}/>"It departed"</button>
  <button
    on.click={
      detail = "It will leave the board, and count as a missed deadline from now on."
      if await dialog.confirm(
        "Was {delay.flight.number} canceled?",
        detail: detail,
        accept: "Record the cancellation",
        decline: "No",
        is_destructive: true,
      ) {
        await Server.outcomes.record_cancellation(delay.id)
      }
    }
  >
    <Icon name={icons.ban}/>"It was canceled"
  </button>
  if @is_departing {
    <DepartureDialog delay={delay} on.close={@is_departing = false}/>
  }
}

view DepartureDialog(delay: ShownDelay, on.close) {
  var departed = TimeEntry {}
  live guess = TimeGuess.for_departure(delay)

  <TitledDialog title="When did {delay.flight.number} leave?" on.close={on.close()}>
    // allow(unchecked-edit): The date is only a suggestion, and an outcome is never replaced.
    <form on.submit={await Server.outcomes.record_departure(delay.id, form)}>
      <TimeField
        label="Real departure"
        name="departed"
        guess={@guess}
        entry={edit @departed}
        autofocus
      />
      if @departed.minute(@guess) is some(minute) {
        latest = latest_promise(delay)
        <p class="muted">"{slip_text(minute - latest)} from the latest promise"</p>
        if is_early_departure(minute, latest) {
          <Confirmation name="is_confirmed" key={minute}>"It really left that early"</Confirmation>
        }
      }
      <FormButtons submit="Record the departure" on.cancel={on.close()}/>
    </form>
  </TitledDialog>
}

pub view OutcomeBanner(delay: ShownDelay, outcome: Outcome) {
  live may_reopen = Server.outcomes.may_reopen(delay.id)
  live decision = calls.deciding_on(delay)
  live postponements = delay.steps.size.with_noun("postponement", "postponements")

  <div
    class="alert outcome"
    class.success={outcome is not :canceled}
    class.danger={outcome is :canceled}
  >
    <p>
      match outcome {
        :departed(
          minute
        ) => "Departed at {delay.flight.time_text(minute)}, {span_text(minute - delay.flight.scheduled)} late, after {@postponements}."
        :canceled => "Canceled after {@postponements}."
      }
    </p>
    if @may_reopen == true {
      <button class="small" on.click={await Server.outcomes.reopen(@decision.seen)}>
        "Reopen"
      </button>
    }
  </div>
}
