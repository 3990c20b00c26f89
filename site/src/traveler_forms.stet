// The dialogs about one traveler. A screen draws them outside its rows, so that one stays open when
// its traveler changes group or leaves the list.
import calls { CallError, Seen }
import editing { Draft }
import widgets/toasts
import ../../src/call_list { Call }
import ../../src/delays
import ../../src/settling { SettlementKind }
import ../../src/shown { ListedTraveler, ShownDelay, Version }
import ../../src/trail
import ../../src/travelers { Details }
import ./clock
import ./history_panel { EventList }
import ./latest { latest_promise }
import ./layout { Field }
import ./parts { FormButtons, TitledDialog }
import ./prospects { Prospects }
import ./time_field { SavedTimeField, TimeEntry, TimeField }
import ./time_guess { TimeGuess }

pub table FormKind | label: Str {
  details          | "Edit"
  move             | "Move to another flight"
  settle           | "Settle"
  trail            | "Trail"
}

// `call` is the traveler as they were when it was opened.
pub data OpenForm { kind: FormKind, call: Call }

// Give this only a traveler as they were when the agent began, and not one who follows a query.
pub fn as_shown(traveler: ListedTraveler) -> Seen<Version> {
  // allow(unchecked-edit): A row's own decision would start over whenever the row changed group.
  Seen.of(traveler.version)
}

// A form goes on showing the traveler as they were, until a save is refused because they've
// changed. It then catches up, so that the agent can look and save again.
pub view TravelerForm(opened: OpenForm, on.close) {
  var call = opened.call

  fn catch_up_and_show(refusal: CallError) {
    if refusal.code == "changed_elsewhere" {
      if await Server.call_list.one(@call.traveler.id) is some(current) { @call = current }
    }

    fail refusal
  }

  match opened.kind {
    :details => <DetailsDialog
      call={@call}
      on.refusal={await catch_up_and_show(value)}
      on.close={on.close()}
    />
    :move => <MoveDialog
      call={@call}
      on.refusal={await catch_up_and_show(value)}
      on.close={on.close()}
    />
    :settle => <SettleDialog
      traveler={@call.traveler}
      on.refusal={await catch_up_and_show(value)}
      on.close={on.close()}
    />
    :trail => <TrailDialog traveler={@call.traveler} on.close={on.close()}/>
  }
}

view DetailsDialog(call: Call, on.refusal: CallError, on.close) {
  live traveler = call.traveler
  var draft = Draft.of(Details {
    name: @traveler.name,
    note: @traveler.note,
    deadline: call.delay.flight.clock().wall_time(@traveler.deadline),
  })

  <TitledDialog title="{@traveler.name} on {call.delay.flight.number}" on.close={on.close()}>
    <form
      edits={edit @draft}
      key={@traveler.id}
      on.submit={
        await Server.travelers.update(as_shown(@traveler), form) catch e { await on.refusal(e) }
        await on.close()
      }
    >
      <Field
        label="Name or booking code"
        value={edit @draft.name}
        required
        autofocus
        autocomplete="off"
      />
      <SavedTimeField
        label="Must leave by"
        guess={TimeGuess.for_saved_deadline(call.delay, @traveler.deadline, clock.now)}
        wall={edit @draft.deadline}
      />
      <Field label="What's at stake" value={edit @draft.note} autocomplete="off"/>
      <FormButtons submit="Save" on.cancel={on.close()}/>
    </form>
  </TitledDialog>
}

view MoveDialog(call: Call, on.refusal: CallError, on.close) {
  live board = Server.delays.board()
  live others = (@board else []).map(row => row.delay).filter(it => it.id != call.delay.id)

  // The chosen flight stays in the form if it leaves the board, and the server says what became of
  // it.
  var chosen: ShownDelay? = none
  live target = (@board else []).first_where(row => row.delay.id == @chosen?.id)
  live choices = if @chosen is some(delay) and not @others.any(it => it.id == delay.id) {
    @others + [delay]
  } else {
    @others
  }

  var deadline = TimeEntry {}

  <TitledDialog
    title="Move {call.traveler.name} from {call.delay.flight.number}"
    on.close={on.close()}
  >
    <form
      on.submit={
        await Server.travelers.move(as_shown(call.traveler), form) catch e { await on.refusal(e) }
        await on.close()
      }
    >
      <label>
        "Rebooked onto"
        <select
          name="to_id"
          required
          autofocus
          on.change={@chosen = @choices.first_where(it => it.id == value)}
        >
          <option value="">"Choose…"</option>
          for delay in @choices {
            <option value={delay.id}>
              "{delay.flight.number} {delay.flight.route()}, {delay.flight.schedule_text()}"
            </option>
          }
        </select>
      </label>
      if @board is not none and @choices.is_empty() {
        <p class="empty">
          "No other delay is live. If their new flight is on time, settle them as rebooked."
        </p>
      }
      if (@target?.delay else @chosen) is some(delay) {
        guess = TimeGuess.for_deadline(delay, clock.now)
        <TimeField label="Must leave by" name="deadline" guess={guess} entry={edit @deadline}/>
        <p class="muted">
          "That's by {delay.flight.origin}'s clock. It's promised for {delay.flight.time_text(latest_promise(delay))}."
        </p>
        if @target is none {
          <p class="alert warning">"{delay.flight.number} has just left the board."</p>
        }
        if @target is some(row) and @deadline.minute(guess) is some(minute) {
          <div class="stack" style.gap="0.3rem" role="status">
            <Prospects delay={row.delay} deadline={minute} endings={row.endings}/>
          </div>
        }
      }
      <FormButtons submit="Move" on.cancel={on.close()}/>
    </form>
  </TitledDialog>
}

view SettleDialog(traveler: ListedTraveler, on.refusal: CallError, on.close) {
  var kind = SettlementKind.rebooked

  <TitledDialog title="Settle {traveler.name}" on.close={on.close()}>
    <form
      on.submit={
        settled = await Server.settling.settle(as_shown(traveler), form) catch e {
          return await on.refusal(e)
        }
        offer_undo(traveler.name, settled)
        await on.close()
      }
    >
      <fieldset>
        <legend>"Why do they need no more calls?"</legend>
        <label>
          <input
            type="radio"
            name="kind"
            value="rebooked"
            checked={@kind is :rebooked}
            on.change={@kind = :rebooked}
          />
          "Rebooked"
        </label>
        <label>
          <input
            type="radio"
            name="kind"
            value="not_traveling"
            checked={@kind is :not_traveling}
            on.change={@kind = :not_traveling}
          />
          "Not traveling"
        </label>
      </fieldset>
      <Field
        label="How"
        name="how"
        placeholder="On the 06:10 through DEN"
        disabled={@kind is :not_traveling}
        autofocus
        autocomplete="off"
      />
      <FormButtons submit="Save" on.cancel={on.close()}/>
    </form>
  </TitledDialog>
}

// Their row has left Calls, so a slip is put right from here.
action offer_undo(name: Text, settled: Version) {
  overlap if running

  if await toasts.show_with_button("{name} is settled.", "Undo") {
    // allow(unchecked-edit): This is the traveler as the agent has just saved them.
    await Server.settling.undo(Seen.of(settled))
  }
}

view TrailDialog(traveler: ListedTraveler, on.close) {
  live events = Server.trail.list(traveler.id)

  <TitledDialog title="{traveler.name}'s trail" on.close={on.close()}>
    match @events {
      none => <p class="muted">"Looking…"</p>
      some(none) => <p class="empty">"They've been removed, along with their trail."</p>
      some(some([])) => <p class="empty">"They were added before the desk kept trails."</p>
      some(some(found)) => <EventList events={found} label="Trail"/>
    }
    <footer><button on.click={on.close()}>"Close"</button></footer>
  </TitledDialog>
}
