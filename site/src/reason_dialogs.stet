// The forms that change the list of reasons.
import editing { Draft }
import ../../src/reasons { ListedReason }
import ./layout { Field }
import ./parts { FormButtons, TitledDialog }

pub view AddReasonDialog(on.close) {
  <TitledDialog title="New reason" on.close={on.close()}>
    <form
      on.submit={
        _ = await Server.reasons.add(form)
        on.close()
      }
    >
      <Field label="Name" name="name" required autofocus autocomplete="off"/>
      <Field label="What it covers" name="hint" autocomplete="off"/>
      <FormButtons submit="Add" on.cancel={on.close()}/>
    </form>
  </TitledDialog>
}

pub view EditReasonDialog(reason: ListedReason, on.close) {
  var draft = Draft.of(reason.wording)

  <TitledDialog title="Edit this reason" on.close={on.close()}>
    <form
      edits={edit @draft}
      key={reason.id}
      on.submit={
        await Server.reasons.reword(reason.id, form)
        on.close()
      }
    >
      <Field label="Name" value={edit @draft.name} required autofocus/>
      <Field label="What it covers" value={edit @draft.hint}/>
      <FormButtons submit="Save" on.cancel={on.close()}/>
    </form>
  </TitledDialog>
}

pub view MergeReasonDialog(reason: ListedReason, all: List<ListedReason>, on.close) {
  live others = all.filter(it => it.id != reason.id and it.counts_as is none and not it.is_retired)

  <TitledDialog title="Merge “{reason.wording.name}”" on.close={on.close()}>
    <form
      on.submit={
        await Server.reasons.merge(reason.id, form)
        on.close()
      }
    >
      <label>
        "It means the same as"
        <select name="into_id" required>
          <option value="">"Choose…"</option>
          for other in @others { <option value={other.id}>{other.wording.name}</option> }
        </select>
      </label>
      <p class="muted">
        "Its {reason.step_count.with_noun("step", "steps")} will be shown and compared under that reason. You can undo this."
      </p>
      <FormButtons submit="Merge" on.cancel={on.close()}/>
    </form>
  </TitledDialog>
}
