// Who is coming to a session, and the buttons for saying so.
import locale
import time { Date }
import ../../src/attendance { Answer, Attendance, Guest }
import ./parts { PersonLink }

pub view GuestLists(day: Date, shown: Attendance) {
  <aside class="stack">
    <GuestList
      id="learners"
      title="Learners"
      day={day}
      guests={shown.learners}
      empty="Nobody has been invited."
    />
    <GuestList
      id="menders"
      title="Menders"
      day={day}
      guests={shown.menders}
      empty="No mender has answered."
    />
  </aside>
}

view GuestList(title: Str, day: Date, guests: [Guest], empty: Str, ...div) {
  <div class="card guests" ...>
    <div class="row">
      <h2>{title}</h2>
      if not guests.is_empty() {
        <span class="muted end tally">
          "{guests.count(guest => guest.answer == :coming)} of {guests.size} said yes"
        </span>
      }
    </div>
    if guests.is_empty() { <p class="muted">{empty}</p> }
    <ul class="roll">
      for guest in guests { <GuestRow day={day} guest={guest}/> }
    </ul>
  </div>
}

view GuestRow(day: Date, guest: Guest) {
  live with_whom = if guest.mender is some(name) { ", with {name}" } else { "" }

  <li>
    <PersonLink id={guest.id} name={guest.name} detail="{guest.skills.join(", ")}{@with_whom}"/>
    if guest.may_answer {
      <AnswerButtons day={day} person_id={guest.id} name={guest.name} given={guest.answer}/>
    } else {
      <AnswerBadge given={guest.answer}/>
    }
  </li>
}

pub view AnswerBadge(given: Answer?) {
  match given {
    some(:coming) => <span class="badge success">"Yes"</span>
    some(:not_coming) => <span class="badge warning">"No"</span>
    none => <span class="badge">"No answer"</span>
  }
}

// Pressing the chosen answer again takes it back. `names_day` is for a screen that asks one person
// about several sessions, where a screen reader has to tell the buttons apart.
pub view AnswerButtons(
  day: Date,
  person_id: Str,
  name: Str,
  given: Answer?,
  names_day: Bool = false,
) {
  live when = if names_day { " on {locale.date(day)}" } else { "" }

  <div class="segmented answers" role="group" aria-label="Is {name} coming{@when}?">
    for choice in Answer.all {
      word = if choice is :coming { "Yes" } else { "No" }
      <button
        class={choice.name}
        aria-label="{word} from {name}{@when}"
        aria-pressed={given == choice}
        on.click={
          await Server.attendance.answer(
            day,
            person_id,
            if given == choice { none } else { some(choice) },
          )
        }
      >
        {word}
      </button>
    }
  </div>
}
