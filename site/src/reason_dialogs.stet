// The forms that change the list of reasons.
import editing { Draft }
import ../../src/reasons { ListedReason }
import ./layout { Field }
import ./parts { FormButtons, TitledDialog }

pub view AddReasonDialog(on.close) {
  <TitledDialog title="New reason" on.close={on.close()}>
    <form
      on.submit={
        _ = await Server.reasons.add(form)
        on.close()
      }
    >
      <Field label="Name" name="name" required autofocus autocomplete="off"/>
      <Field label="What it covers" name="hint" autocomplete="off"/>
      <FormButtons submit="Add" on.cancel={on.close()}/>
    </form>
  </TitledDialog>
}

pub view EditReasonDialog(reason: ListedReason, on.close) {
  var draft = Draft.of(reason.wording)

  <TitledDialog title="Edit this reason" on.close={on.close()}>
    <form
      edits={edit @draft}
      key={reason.id}
      on.submit={
        await Server.reasons.reword(reason.id, form)
        on.close()
      }
    >
      <Field label="Name" value={edit @draft.name} required autofocus/>
      <Field label="What it covers" value={edit @draft.hint}/>
      <FormButtons submit="Save" on.cancel={on.close()}/>
    </form>
  </TitledDialog>
}
