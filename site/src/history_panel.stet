// Who did what to a delay.
import widgets/relative_time { RelativeTime }
import ../../src/history { ListedEvent }

pub view HistoryPanel(events: List<ListedEvent>) {
  <section class="card stack">
    <h2>"History"</h2>
    <ol class="history" tabindex="0" aria-label="History">
      for entry in events {
        <li>
          <p><strong>{entry.agent}</strong> " {entry.deed}"</p>
          <small class="muted"><RelativeTime at={entry.at} is_past={true}/></small>
        </li>
      }
    </ol>
  </section>
}
