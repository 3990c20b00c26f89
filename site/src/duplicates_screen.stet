// The delays that look like one flight under two numbers, for a supervisor to check.
import ../../src/duplicates
import ../../src/shown { ShownDelay }
import ./layout { Desk }
import ./merge_dialog { MergeDialog }

view DuplicatesScreen() at "/duplicates" in Desk {
  live groups = await Server.duplicates.likely()

  <title>"Possible duplicates"</title>
  <hgroup>
    <h1>"Possible duplicates"</h1>
    <p>
      "These are the latest delays that share a route and a schedule, as codeshares do. To merge any other two, use the menu on the delay to keep."
    </p>
  </hgroup>
  if @groups.is_empty() {
    <p class="empty">"No two delays look like the same flight."</p>
  }
  for group in @groups key group.first()?.id {
    first = group.first() else continue
    <section class="card stack">
      <h2>"{first.flight.route()}, {first.flight.schedule_text()}"</h2>
      <ul class="list">
        for delay in group { <Suspect delay={delay}/> }
      </ul>
    </section>
  }
}

view Suspect(delay: ShownDelay) {
  var is_merging = false
  live promises = delay.steps.map(step => delay.flight.time_text(step.promised)).join(", ")

  <li>
    <div>
      <a href="/delays/{delay.id}">{delay.flight.number}</a>
      <small>
        "Promised {@promises} · "
        match delay.outcome {
          some(:departed(minute)) => "departed at {delay.flight.time_text(minute)}"
          some(:canceled) => "canceled"
          none => "still live"
        }
      </small>
    </div>
    <button on.click={@is_merging = true}>"Merge into {delay.flight.number}"</button>
    if @is_merging {
      <MergeDialog kept={delay} on.close={@is_merging = false}/>
    }
  </li>
}
