// Where an organizer invites learners back, and notes their answers.
import calls
import icons { Icon }
import locale
import router
import time { Date }
import ../../src/invitations { Invited }
import ../../src/letters
import ../../src/seating { Mender }
import ../../src/sessions
import ./fill_dialog { FillButton }
import ./guests { AnswerButtons }
import ./layout { Shell }
import ./parts { ConfirmButtons, FormDialog, PersonLink }
import ./seat_parts { MenderList, SeatLine }
import ./suggestions { NoLaterSession, SuggestionList }
import ./telling { HowTheyWillHear }

view InvitationsScreen(day: Date? = none) at "/invitations" in Shell {
  live found = await Server.invitations.desk(day)
  live calendar = await Server.sessions.calendar()
  live upcoming = @calendar.sessions.filter(it => it.timing is not :past).map(it => it.day)

  <title>"Invitations"</title>
  <header>
    <hgroup>
      <h1>"Invitations"</h1>
      <p>"Skills with the fewest menders come first, and then whoever is nearest the last step."</p>
    </hgroup>
    if not @upcoming.is_empty() {
      <SessionPicker upcoming={@upcoming} chosen={@found?.session.day}/>
    }
  </header>
  if @found is some(desk) {
    <div class="with-aside" key={desk.session.day}>
      <div class="card">
        <div class="row"><h2>"Who to ask next"</h2><FillButton day={desk.session.day}/></div>
        <SuggestionList day={desk.session.day} suggestions={desk.suggestions}/>
      </div>
      <aside class="stack">
        <MenderList menders={desk.menders}/>
        <InvitedList day={desk.session.day} invited={desk.invited} menders={desk.menders}/>
      </aside>
    </div>
  } else {
    <NoLaterSession/>
  }
}

view SessionPicker(upcoming: [Date], chosen: Date?) {
  <select
    class="session-picker"
    aria-label="Session"
    value={chosen}
    on.change={if value is some(day) { router.replace("/invitations?day={day}") }}
  >
    if chosen is none { <option value="">"Choose a session"</option> }
    for day in upcoming key day {
      <option value={day}>{locale.date(day, :full)}</option>
    }
  </select>
}

view InvitedList(day: Date, invited: [Invited], menders: [Mender]) {
  <div id="invited" class="card">
    <h2>"Invited"</h2>
    if invited.is_empty() { <p class="empty">"Nobody yet."</p> }
    <ul class="roll">
      for guest in invited {
        <InvitedRow day={day} guest={guest} menders={menders}/>
      }
    </ul>
  </div>
}

view InvitedRow(day: Date, guest: Invited, menders: [Mender]) {
  live decision = calls.deciding_on(guest.answer)
  var is_withdrawing = false

  action withdraw() {
    skip if running

    @is_withdrawing = false
    await Server.invitations.withdraw(day, guest.id, @decision.seen)
  }

  <li>
    <PersonLink id={guest.id} name={guest.name} detail={guest.skill else "No step to take now"}/>
    <button
      class="ghost icon small"
      aria-label="Withdraw {guest.name}"
      data-tip="Withdraw the invitation"
      on.click={@is_withdrawing = true}
    >
      <Icon name={icons.x}/>
    </button>
    <SeatLine day={day} guest={guest} menders={menders}/>
    <div class="row second-line">
      <small class="muted">"Coming?"</small>
      <AnswerButtons day={day} person_id={guest.id} name={guest.name} given={guest.answer}/>
      <small class="muted end delivery">{delivery_of(guest)}</small>
    </div>
    if @is_withdrawing {
      <WithdrawDialog
        day={day}
        guest={guest}
        on.accept={withdraw()}
        on.close={@is_withdrawing = false}
      />
    }
  </li>
}

view WithdrawDialog(day: Date, guest: Invited, on.accept, on.close) {
  live guests = Server.letters.addressees(day)

  <FormDialog title="Withdraw the invitation to {guest.name}?" on.close={on.close()}>
    <HowTheyWillHear found={@guests} person_id={guest.id}/>
    <ConfirmButtons
      accept="Withdraw it"
      decline="Cancel"
      is_ready={@guests is not none}
      on.accept={on.accept()}
      on.decline={on.close()}
    />
  </FormDialog>
}

fn delivery_of(guest: Invited) -> Text {
  if guest.is_emailed { return "Emailed" }
  if guest.answer is not none { return "Not emailed" }
  if guest.phone.is_blank() {
    "Not emailed, so ask them yourself"
  } else {
    "Not emailed, so call {guest.phone}"
  }
}
