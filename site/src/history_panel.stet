// Who did what to a delay.
import widgets/relative_time { RelativeTime }
import ../../src/history { ListedEvent }

pub view HistoryPanel(events: List<ListedEvent>) {
  <section class="card stack">
    <h2>"History"</h2>
    <EventList events={events} label="History"/>
  </section>
}

pub view EventList(events: List<ListedEvent>, label: Str) {
  <ol class="history" tabindex="0" aria-label={label}>
    for entry in events {
      <li>
        <p><strong>{entry.agent}</strong> " {entry.deed}"</p>
        <small class="muted"><RelativeTime at={entry.at} is_past={true}/></small>
      </li>
    }
  </ol>
}
