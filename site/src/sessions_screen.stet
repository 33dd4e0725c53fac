// The list of sessions, where an organizer adds one.
import icons { Icon }
import locale
import ../../src/account
import ../../src/sessions { Calendar, SessionDay }
import ./layout { Shell }
import ./parts { Field, FormButtons, FormDialog }
import ./session_parts { DayTile, time_and_place }

view SessionsScreen() at "/sessions" in Shell {
  live me = await Server.account.me()
  live calendar = await Server.sessions.calendar()
  live upcoming = @calendar.sessions.filter(session => session.timing is not :past)
  live past = @calendar.sessions.filter(session => session.timing is :past).reversed()
  var is_adding = false

  <title>"Sessions"</title>
  <header>
    <hgroup><h1>"Sessions"</h1><p>"Open one to see who's coming, and to record steps."</p></hgroup>
    if @me.standing is :organizer {
      <button class="primary" on.click={@is_adding = true}>
        <Icon name={icons.calendar_plus}/>"Add a session"
      </button>
    }
  </header>
  if @me.standing is :organizer { <TimeZoneNotice current={@calendar.time_zone}/> }
  <div class="columns">
    <SessionList id="upcoming" title="Coming up" days={@upcoming} empty="No session is planned."/>
    <SessionList id="past" title="Past" days={@past} empty="None has been held yet."/>
  </div>
  if @is_adding {
    <NewSessionDialog calendar={@calendar} on.close={@is_adding = false}/>
  }
}

view SessionList(title: Str, days: [SessionDay], empty: Str, ...div) {
  <div class="card" ...>
    <h2>{title}</h2>
    if days.is_empty() { <p class="empty">{empty}</p> }
    <ul class="list">
      for session in days {
        <li>
          <DayTile day={session.day}/>
          <div>
            <a href="/sessions/{session.day}">{locale.date(session.day, :full)}</a>
            <small>{time_and_place(session)}</small>
          </div>
          if session.timing is :today { <span class="badge success">"Today"</span> }
        </li>
      }
    </ul>
  </div>
}

view TimeZoneNotice(current: Str) {
  if locale.zone_name() is some(here) and here != current {
    <div class="alert row">
      <p>"The book's days follow {current} time, but this device is on {here} time."</p>
      <button class="small end" on.click={await Server.sessions.set_time_zone(here)}>
        "Use {here}"
      </button>
    </div>
  }
}

view NewSessionDialog(calendar: Calendar, on.close) {
  live usual = calendar.sessions.last()?.arrangements

  <FormDialog title="A new session" on.close={on.close()}>
    // allow(unchecked-edit): The last session only suggests values for a new one.
    <form
      on.submit={
        await Server.sessions.add(form)
        on.close()
      }
    >
      <div class="pair">
        <Field label="Day" name="day" type="date" value={calendar.suggested_day} required/>
        <Field label="Starts at" name="starts" type="time" value={@usual?.starts} required/>
      </div>
      <Field
        label="Place"
        name="place"
        value={@usual?.place else ""}
        placeholder="The library's reading room"
      />
      <FormButtons submit="Add the session" on.cancel={on.close()}/>
    </form>
  </FormDialog>
}
