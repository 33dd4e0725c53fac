// The ranked list of learners to invite back.
import icons { Icon }
import time { Date }
import widgets/toasts
import ../../src/invitations { Suggestion }
import ./parts { PersonLink }
import ./patch { HoldBadge }
import ./trail { status_of }

pub view SuggestionList(day: Date, suggestions: [Suggestion]) {
  if suggestions.is_empty() {
    <p class="empty">"There's nobody left to invite to this session."</p>
  }
  <ol class="roll suggestions">
    for i, suggestion in suggestions key suggestion.card.id {
      <SuggestionRow day={day} place={i + 1} suggestion={suggestion}/>
    }
  </ol>
  <small class="muted">
    "Inviting emails them, if the book has an address. Otherwise, ask them yourself."
  </small>
}

// Stands in for the list when there's no session to ask anyone back to.
pub view NoLaterSession() {
  <div class="empty">
    <p>"No later session is planned."</p>
    <a class="button primary" href="/sessions">"Plan one"</a>
  </div>
}

view SuggestionRow(day: Date, place: Int, suggestion: Suggestion) {
  live card = suggestion.card

  fn invite() {
    news = "{@card.person} is invited to practice {@card.skill}."
    await Server.invitations.invite(day, @card.person_id, @card.skill_id)
    toasts.show(news, kind: :success)
  }

  <li>
    <span class="place">{place}</span>
    <PersonLink
      id={@card.person_id}
      name={@card.person}
      detail="{@card.skill} · {status_of(@card)}"
    />
    <div class="row end">
      <HoldBadge mender_count={suggestion.mender_count}/>
      <button aria-label="Invite {@card.person} for {@card.skill}" on.click={await invite()}>
        "Invite"
      </button>
    </div>
    if not suggestion.has_teacher {
      <small class="warning caution">
        <Icon name={icons.triangle_alert}/>
        "Nobody will be there to teach {@card.skill}."
      </small>
    }
  </li>
}
