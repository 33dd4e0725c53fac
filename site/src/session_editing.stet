// The organizer's buttons for changing a session or calling it off.
import editing { Draft }
import router
import widgets/dialog
import ../../src/sessions { SessionDay }
import ./parts { Field, FormButtons, FormDialog }

pub view SessionButtons(session: SessionDay, may_call_off: Bool) {
  var is_editing = false

  fn call_off() {
    if await dialog.confirm(
      "Call off this session?",
      "Its invitations go too. Anyone who was emailed one will be told. Tell the others yourself, and the menders.",
      accept: "Call it off",
      decline: "Keep it",
      is_destructive: true,
    ) {
      await Server.sessions.cancel(session.day)
      router.replace("/sessions")
    }
  }

  <button on.click={@is_editing = true}>"Change time or place"</button>
  if may_call_off {
    <button class="ghost" on.click={await call_off()}>"Call off"</button>
  }
  if @is_editing {
    <EditSessionDialog session={session} on.close={@is_editing = false}/>
  }
}

view EditSessionDialog(session: SessionDay, on.close) {
  var draft = Draft.of(session.arrangements)

  <FormDialog title="Time and place" on.close={on.close()}>
    <form
      edits={edit @draft}
      key={session.day}
      on.submit={
        await Server.sessions.update(session.day, form)
        on.close()
      }
    >
      <Field label="Starts at" type="time" value={edit @draft.starts} required/>
      <Field label="Place" value={edit @draft.place}/>
      <small class="muted">"Anyone who was emailed an invitation will be told of a change."</small>
      <FormButtons submit="Save" on.cancel={on.close()}/>
    </form>
  </FormDialog>
}
