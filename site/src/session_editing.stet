// The organizer's buttons for changing a session or calling it off.
import editing { Draft }
import router
import time { Date }
import ../../src/letters
import ../../src/sessions { SessionDay }
import ./parts { ConfirmButtons, Field, FormButtons, FormDialog }
import ./telling { WhoToTell, ids_named }

pub view SessionButtons(session: SessionDay, may_call_off: Bool) {
  var is_editing = false
  var is_calling_off = false

  <button on.click={@is_editing = true}>"Change day, time or place"</button>
  if may_call_off {
    <button class="ghost" on.click={@is_calling_off = true}>"Call off"</button>
  }
  if @is_editing {
    <EditSessionDialog session={session} on.close={@is_editing = false}/>
  }
  if @is_calling_off {
    <CallOffDialog day={session.day} on.close={@is_calling_off = false}/>
  }
}

view CallOffDialog(day: Date, on.close) {
  live guests = Server.letters.addressees(day)

  fn call_off() {
    await Server.sessions.cancel(day, named: ids_named(@guests))
    router.replace("/sessions")
  }

  <FormDialog title="Call off this session?" on.close={on.close()}>
    <div class="stack">
      <p>"Its invitations go too. You'll have to let the menders know."</p>
      <WhoToTell found={@guests}/>
    </div>
    <ConfirmButtons
      accept="Call it off"
      decline="Keep it"
      is_ready={@guests is not none}
      on.accept={await call_off()}
      on.decline={on.close()}
    />
  </FormDialog>
}

view EditSessionDialog(session: SessionDay, on.close) {
  var draft = Draft.of(session.arrangements)
  var new_day: Date? = session.day
  live is_moving = @new_day is some(day) and day != session.day
  live guests = Server.letters.addressees(session.day)

  <FormDialog title="Day, time and place" on.close={on.close()}>
    <form
      edits={edit @draft}
      key={session.day}
      on.submit={
        moved_to = if @is_moving { @new_day } else { none }
        await Server.sessions.update(session.day, form, named: ids_named(@guests))
        if moved_to is some(day) { router.replace("/sessions/{day}") } else { on.close() }
      }
    >
      <div class="pair">
        <Field label="Day" name="new_day" type="date" value={edit @new_day} required/>
        <Field label="Starts at" type="time" value={edit @draft.starts} required/>
      </div>
      <Field label="Place" value={edit @draft.place}/>
      if @is_moving and session.timing is not :past {
        <div class="alert" role="status">
          "Every yes and no will be cleared, the menders' too. You'll have to tell the menders about the new day."
        </div>
      }
      <WhoToTell found={@guests}/>
      <FormButtons submit="Save" is_ready={@guests is not none} on.cancel={on.close()}/>
    </form>
  </FormDialog>
}
