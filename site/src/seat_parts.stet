// The menders' places and the learners' seats, on the Invitations screen.
import icons { Icon }
import time { Date }
import widgets/menus
import ../../src/invitations { Invited }
import ../../src/seating { Mender }
import ./guests { AnswerBadge }
import ./parts { PersonLink }

pub view MenderList(menders: [Mender]) {
  <div id="menders" class="card">
    <h2>"Menders"</h2>
    if menders.is_empty() { <p class="empty">"Nobody covers a skill just now."</p> }
    <ul class="roll">
      for mender in menders {
        <li>
          <PersonLink id={mender.id} name={mender.name} detail={mender.skills.join(", ")}/>
          <div class="availability">
            <AnswerBadge given={mender.answer}/>
            <small class="muted places-left">
              if mender.places_left == 0 {
                "No place left"
              } else {
                "{mender.places_left.with_noun("place", "places")} left"
              }
            </small>
          </div>
        </li>
      }
    </ul>
  </div>
}

// Whom an invited learner sits with, or that they need a mender, and a menu of those who are free.
pub view SeatLine(day: Date, guest: Invited, menders: [Mender]) {
  live current = menders.first_where(it => it.id == guest.mender_id)?.name
  live free = menders.filter(
    it => it.free_in.has(guest.skill_id) and it.id != guest.id and it.id != guest.mender_id
  )
  live verb = if guest.needs_mender { "Seat" } else { "Move" }

  if @current is none and not guest.needs_mender { return }
  <div class="row second-line">
    if @current is some(name) {
      <span class="seat">"With {name}"</span>
    } else {
      <span class="seat badge warning">"Needs a mender"</span>
    }
    if not @free.is_empty() {
      <menus.Menu class="small end" aria-label="{@verb} {guest.name}">
        view label() { {@verb} <Icon name={icons.chevron_down}/> }
        for mender in @free {
          <menus.MenuItem on.click={await Server.seating.seat(day, guest.id, mender.id)}>
            "With {mender.name}"
          </menus.MenuItem>
        }
      </menus.Menu>
    }
  </div>
}
