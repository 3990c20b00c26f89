// Where a supervisor keeps the list of reasons.
import icons { Icon }
import extra/data_table
import widgets/menus
import ../../src/reasons { ListedReason }
import ./layout { Desk }
import ./parts { MoreMenu, ReasonBadge }
import ./reason_dialogs { AddReasonDialog, EditReasonDialog, MergeReasonDialog }

view ReasonsScreen() at "/reasons" in Desk {
  live all = await Server.reasons.list()
  live columns = [
    data_table.column("wording.name", "Reason"),
    data_table.column("wording.hint", "What it covers", sortable: false, cell_class: "wrap"),
    data_table.column("is_retired", "Status", sortable: false),
    data_table.column("step_count", "Steps"),
    data_table.actions_column("Actions"),
  ]
  live table = data_table.table(@all, reason => reason.id, @columns)
  var is_adding = false

  <title>"Reasons"</title>
  <header>
    <hgroup>
      <h1>"Reasons"</h1>
      <p>"Delays are compared within a reason, so a short list gives agents more to go on."</p>
    </hgroup>
    <button class="primary" on.click={@is_adding = true}>
      <Icon name={icons.plus}/>"Add a reason"
    </button>
  </header>
  if @all.is_empty() {
    <div class="empty">
      <p>"Agents can't log a delay until there's a reason to choose."</p>
      <button on.click={await Server.reasons.add_usual()}>"Start with the usual six"</button>
    </div>
  } else {
    <data_table.DataTable table={@table} label="Reasons">
      view cell(reason, field) {
        match field {
          "wording.name" => <div><ReasonBadge name={reason.wording.name} hue={reason.hue}/></div>
          "is_retired" => <ReasonStatus reason={reason}/>
          "actions" => <ReasonMenu reason={reason} all={@all}/>
          else => "{@table.cell_text(reason, field)}"
        }
      }
    </data_table.DataTable>
  }
  if @is_adding { <AddReasonDialog on.close={@is_adding = false}/> }
}

view ReasonStatus(reason: ListedReason) {
  if reason.counts_as is some(name) {
    <span class="status">"Counts as {name}"</span>
  } else if reason.is_retired {
    <span class="status">"Retired"</span>
  } else {
    <span class="status success">"In use"</span>
  }
}

view ReasonMenu(reason: ListedReason, all: List<ListedReason>) {
  var is_editing = false
  var is_merging = false

  <MoreMenu name="Change {reason.wording.name}">
    <menus.MenuItem on.click={@is_editing = true}>"Edit"</menus.MenuItem>
    if reason.counts_as is none {
      <menus.MenuItem on.click={@is_merging = true}>"Merge into another"</menus.MenuItem>
      <menus.MenuItem on.click={await Server.reasons.set_retired(reason.id, not reason.is_retired)}>
        if reason.is_retired { "Bring back" } else { "Retire" }
      </menus.MenuItem>
    } else {
      <menus.MenuItem on.click={await Server.reasons.unmerge(reason.id)}>
        "Undo the merge"
      </menus.MenuItem>
    }
  </MoreMenu>
  if @is_editing {
    <EditReasonDialog reason={reason} on.close={@is_editing = false}/>
  }
  if @is_merging {
    <MergeReasonDialog reason={reason} all={all} on.close={@is_merging = false}/>
  }
}
