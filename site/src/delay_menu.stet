// The rarer things that can be done to a delay.
import calls
import router
import widgets/dialog
import widgets/menus
import ../../src/corrections { Deletion }
import ../../src/shown { ListedTraveler, ShownDelay }
import ./correction_forms { FlightDialog }
import ./merge_dialog { MergeDialog }
import ./parts { MoreMenu }

pub view DelayMenu(delay: ShownDelay, listed: List<ListedTraveler>, is_supervisor: Bool) {
  live decision = calls.deciding_on(Deletion { delay, travelers: listed.map(it => it.version) })
  var is_correcting = false
  var is_merging = false

  action delete() {
    skip if running

    detail = "Its steps and travelers go too, and this can't be undone."
    if await dialog.confirm(
      "Delete the delay of {delay.flight.number}?",
      detail: detail,
      accept: "Delete",
      is_destructive: true,
    ) {
      await Server.corrections.delete(@decision.seen)
      router.replace("/")
    }
  }

  if delay.outcome is none or is_supervisor {
    <MoreMenu name="More">
      if delay.outcome is none {
        <menus.MenuItem on.click={@is_correcting = true}>"Correct the flight"</menus.MenuItem>
      }
      if is_supervisor {
        <menus.MenuItem on.click={@is_merging = true}>"Merge a duplicate into this"</menus.MenuItem>
        <menus.MenuItem on.click={delete()}>"Delete this delay"</menus.MenuItem>
      }
    </MoreMenu>
  }
  if @is_merging {
    <MergeDialog kept={delay} on.close={@is_merging = false}/>
  }

  // This stays if the delay ends, so that the agent is told why it can't be saved.
  if @is_correcting {
    <FlightDialog
      delay={delay}
      deadlines={listed.map(it => it.deadline)}
      key={delay.id}
      on.close={@is_correcting = false}
    />
  }
}
