// Where a supervisor picks a delay's duplicate, and sees the staircase that merging would give.
import calls
import ../../src/duplicates { Candidate, Pair }
import ../../src/shown { ShownDelay }
import ./parts { FormButtons, TitledDialog }
import ./staircase { Staircase }

pub view MergeDialog(kept: ShownDelay, on.close) {
  live candidates = Server.duplicates.candidates(kept.id)
  var chosen_id = ""

  <TitledDialog title="Merge a duplicate into {kept.flight.number}" on.close={on.close()}>
    match @candidates {
      none => <p class="muted">"Looking…"</p>
      some([]) => <p class="empty">
        "No other delay from {kept.flight.origin} is within twelve hours of this one."
      </p>
      some(found) => <div class="stack">
        <label>
          "The duplicate"
          <select value={edit @chosen_id}>
            <option value="">"Choose…"</option>
            for candidate in found key candidate.duplicate.id {
              flight = candidate.duplicate.flight
              <option value={candidate.duplicate.id}>
                "{flight.number} to {flight.destination}, {flight.schedule_text()}"
              </option>
            }
          </select>
        </label>
        if found.first_where(it => it.duplicate.id == @chosen_id) is some(chosen) {
          <MergePreview kept={kept} candidate={chosen} key={@chosen_id} on.close={on.close()}/>
        }
      </div>
    }
  </TitledDialog>
}

view MergePreview(kept: ShownDelay, candidate: Candidate, on.close) {
  live decision = calls.deciding_on(Pair { kept, duplicate: candidate.duplicate })

  match candidate.preview {
    :refused(why) => <p class="alert warning">{why}</p>
    :merged(result) => <form
      on.submit={
        await Server.duplicates.merge(@decision.seen, form)
        await on.close()
      }
    >
      <Staircase delay={result}/>
      if candidate.has_new_number {
        <fieldset name="number_kind">
          <legend>"What is {candidate.duplicate.flight.number}?"</legend>
          <label>
            <input type="radio" name="number_kind" value="codeshare"/>
            "A codeshare, so whatever is logged for it goes to this delay"
          </label>
          <label>
            <input type="radio" name="number_kind" value="mistyped"/>
            "Mistyped, so free it for its real flight"
          </label>
        </fieldset>
      }
      <p class="muted">
        "They'll be one delay, with these steps and the travelers of both. This can't be undone."
      </p>
      <FormButtons submit="Merge them" on.cancel={on.close()}/>
    </form>
  }
}
