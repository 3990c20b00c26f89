// Every reason against every number of postponements.
import extra/data_table
import ../../share/airport_time { slip_text }
import ../../share/odds { Ending, spare_needed, tally }
import ../../src/patterns
import ./layout { Desk }
import ./parts { ReasonBadge, SpareMinutes, TallyBar }
import ./words { ordinal }

view PatternsScreen(edit spare: Int = 60) at "/patterns" in Desk {
  live rows = await Server.patterns.list()
  live stage_columns = List.filled_by(@rows.first()?.stages.size else 0, i => {
    data_table.column("{i}", "{ordinal(i + 1)} postponement", has_data: false)
  })

  live columns = [data_table.column("reason.name", "Reason")] + @stage_columns
  live table = data_table.table(@rows, row => row.reason.id, @columns, default_sort: "reason.name")

  <title>"Patterns"</title>
  <hgroup>
    <h1>"Patterns"</h1>
    <p>
      "How many past flights left within the spare minutes of each promise. Gray ones left too late, and hatched ones were canceled."
    </p>
  </hgroup>
  <div class="short-form"><SpareMinutes minutes={@spare} on.change={@spare = value}/></div>
  <data_table.Table table={@table} label="Patterns" empty="Patterns appear as delays finish.">
    view cell(row, field) {
      if field.to_int() is some(stage) {
        <StageCell endings={row.stages[stage]} spare={@spare}/>
      } else {
        <div><ReasonBadge name={row.reason.name} hue={row.reason.hue}/></div>
      }
    }
  </data_table.Table>
  if @table.page_count > 1 { <data_table.Footer table={@table}/> }
}

view StageCell(endings: List<Ending>, spare: Int) {
  live counts = tally(endings, spare, 0)  // No flight is waiting here, so none is overdue.
  live typical = spare_needed(endings, 50)

  if endings.is_empty() {
    <span class="muted">"None yet"</span>
  } else {
    <div class="stage">
      <strong>"{@counts.in_time} of {@counts.total}"</strong>
      <TallyBar counts={@counts}/>
      <small class="muted">
        if @typical is some(slip) { "Half left by {slip_text(slip)}" } else { "Most were canceled" }
      </small>
    </div>
  }
}
