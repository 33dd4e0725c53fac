// One session's sheet.
import locale
import time { Date }
import ../../src/account
import ../../src/attendance
import ../../src/sheet { Recorded }
import ./guests { GuestLists }
import ./layout { Shell }
import ./learner_list { LearnerList }
import ./parts { PersonLink }
import ./session_editing { SessionButtons }
import ./session_parts { time_and_place }

view SessionScreen(day: Date) at "/sessions/{day}" in Shell {
  live me = await Server.account.me()
  live shown = await Server.sheet.for_day(day)
  live expected = await Server.attendance.for_day(day)

  <title>{locale.date(day, :long)}</title>
  <header>
    <hgroup><h1>{locale.date(day, :full)}</h1><p>{time_and_place(@shown.session)}</p></hgroup>
    if @me.standing is :organizer {
      <SessionButtons key={day} session={@shown.session} may_call_off={@shown.recorded.is_empty()}/>
    }
  </header>
  <div class="with-aside">
    <div class="stack roomy">
      <section>
        <h2>"Ready for a step"</h2>
        <p class="muted">"A mender in the skill can record it here, on the day or afterward."</p>
        <LearnerList
          learners={@shown.learners.sorted_by(card => card.may_record_at is none)}
          empty="Nobody has a step to take at this session."
        />
      </section>
      if @shown.session.timing is not :future { <RecordedList recorded={@shown.recorded}/> }
    </div>
    <GuestLists day={day} shown={@expected}/>
  </div>
}

view RecordedList(recorded: [Recorded]) {
  <section id="recorded">
    <h2>"Recorded here"</h2>
    if recorded.is_empty() { <p class="empty">"No step has been recorded yet."</p> }
    <ul class="roll">
      for it in recorded key (it.person_id, it.skill) {
        <li>
          <PersonLink
            id={it.person_id}
            name={it.person}
            detail="{it.skill}: {it.stage.done.lower_ascii()}, with {it.step.mender}"
          />
          if not it.step.note.is_blank() {
            <small class="note muted end">"“{it.step.note}”"</small>
          }
        </li>
      }
    </ul>
  </section>
}
