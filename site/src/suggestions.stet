// The ranked list of learners to invite back.
import icons { Icon }
import time { Date }
import ../../src/invitations { Suggestion }
import ./parts { PersonLink }
import ./patch { HoldBadge }
import ./trail { status_of }

pub view SuggestionList(day: Date, suggestions: [Suggestion]) {
  if suggestions.is_empty() {
    <p class="empty">"There's nobody left to invite to this session."</p>
  }
  <ol class="roll suggestions">
    for i, suggestion in suggestions key suggestion.card.id {
      <SuggestionRow day={day} place={i + 1} suggestion={suggestion}/>
    }
  </ol>
}

view SuggestionRow(day: Date, place: Int, suggestion: Suggestion) {
  live card = suggestion.card

  <li>
    <span class="place">{place}</span>
    <PersonLink
      id={@card.person_id}
      name={@card.person}
      detail="{@card.skill} · {status_of(@card)}"
    />
    <div class="row end">
      <HoldBadge mender_count={suggestion.mender_count}/>
      <button
        aria-label="Invite {@card.person} for {@card.skill}"
        on.click={await Server.invitations.invite(day, @card.person_id, @card.skill_id)}
      >
        "Invite"
      </button>
    </div>
    if not suggestion.has_teacher {
      <small class="warning caution">
        <Icon name={icons.triangle_alert}/>
        "Nobody will be there to teach {@card.skill}."
      </small>
    }
  </li>
}
