// The ranked list of learners to invite back.
import icons { Icon }
import time { Date }
import widgets/dialog
import widgets/toasts
import ../../src/cards { Card }
import ../../src/invitations { Suggestion }
import ./parts { PersonLink }
import ./patch { HoldBadge }
import ./trail { status_of }

pub view SuggestionList(day: Date, suggestions: [Suggestion]) {
  if suggestions.is_empty() {
    <p class="empty">"There's nobody left to invite to this session."</p>
  }
  <ol class="roll suggestions">
    for i, suggestion in suggestions key suggestion.card.id {
      <SuggestionRow day={day} place={i + 1} suggestion={suggestion}/>
    }
  </ol>
  <small class="muted">
    "Inviting emails them, if the book has an address. Otherwise, ask them yourself."
  </small>
}

// Stands in for the list when there's no session to ask anyone back to.
pub view NoLaterSession() {
  <div class="empty">
    <p>"No later session is planned."</p>
    <a class="button primary" href="/sessions">"Plan one"</a>
  </div>
}

// The server says whether there's a place, since the last may have gone since the row was drawn.
fn invite(day: Date, card: Card) {
  await Server.invitations.invite(day, card.person_id, card.skill_id) catch refusal {
    if refusal.code != "no_place" { fail refusal }
    question = "Invite {card.person} without a seat?"
    if not await dialog.confirm(question, refusal.message, accept: "Invite anyway") { return }
    await Server.invitations.invite(day, card.person_id, card.skill_id, even_without_seat: true)
  }

  toasts.show("{card.person} is invited to practice {card.skill}.", kind: :success)
}

view SuggestionRow(day: Date, place: Int, suggestion: Suggestion) {
  live card = suggestion.card

  <li>
    <span class="place">{place}</span>
    <PersonLink
      id={@card.person_id}
      name={@card.person}
      detail="{@card.skill} · {status_of(@card)}"
    />
    <div class="row end">
      <HoldBadge mender_count={suggestion.mender_count}/>
      <button
        aria-label="Invite {@card.person} for {@card.skill}"
        on.click={await invite(day, @card)}
      >
        "Invite"
      </button>
    </div>
    <small class="choice" class.warning={suggestion.choice is none}>
      if suggestion.choice is some(mender) { "Would sit with {mender}" } else { "There's no place" }
    </small>
    if not suggestion.has_teacher {
      <small class="warning caution">
        <Icon name={icons.triangle_alert}/>
        "Nobody will be there to teach {@card.skill}."
      </small>
    }
  </li>
}
