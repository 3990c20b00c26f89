// A traveler's spare minutes and count, which every screen gives by this.
import ../../share/airport_time { Minute, span_text }
import ../../share/odds { Ending, standing }
import ../../src/shown { ShownDelay }
import ./clock
import ./latest { latest_promise }
import ./parts { TallyBar }
import ./words { spare_text }

pub view Prospects(delay: ShownDelay, deadline: Minute, endings: List<Ending>) {
  match standing(delay.outcome, latest_promise(delay), deadline, clock.now, endings) {
    :left_in_time => <p class="prospects success">"Left in time"</p>
    :missed => <p class="prospects danger">"Missed the deadline"</p>
    :needs_flight(minutes_left) => <p class="prospects danger">
      "Needs another flight · {span_text(minutes_left)} left"
    </p>
    :deadline_passed => <p class="prospects danger">"The deadline has passed"</p>
    :waiting(spare, counts) => {
      <p class="prospects" class.danger={spare < 0}>
        {spare_text(spare)}
        if counts.total > 0 { " · {counts.in_time} of {counts.total} in time" }
      </p>
      <TallyBar counts={counts}/>
    }
  }
}
