// The three steps, drawn as buttons that are sewn on one after another.
import locale
import ../../share/stages { Stage }
import ../../src/cards { Card }

pub fn status_of(card: Card) -> Text {
  if card.is_put_aside { return "Put aside" }
  if card.is_away { return "Away" }
  if card.next is some(stage) { "Next: {stage.to_do.lower_ascii()}" } else { "Mender" }
}

pub view StatusBadge(card: Card) {
  live is_active = not (card.is_away or card.is_put_aside)

  <span
    class="badge"
    class.success={@is_active and card.next is none}
    class.primary={@is_active and card.next is not none}
  >
    {status_of(card)}
  </span>
}

pub view Trail(card: Card) {
  <ol class="trail">
    for stage in Stage.all {
      taken = card.steps.get(Int(stage))
      <li class.done={taken is not none} aria-current={if card.next == stage { "step" }}>
        <span class="stud"></span>
        if taken is some(step) {
          <b>{stage.done}</b>
          <small>"{locale.date(step.session)}, with {step.mender}"</small>
          if not step.note.is_blank() { <small class="note">"“{step.note}”"</small> }
        } else {
          <b>{stage.to_do}</b>
          <small>{stage.meaning}</small>
        }
      </li>
    }
  </ol>
}

pub view SmallTrail(card: Card) {
  <span class="small-trail" role="img" aria-label="{card.steps.size} of 3 steps">
    for stage in Stage.all {
      <span class="stud" class.done={Int(stage) < card.steps.size}></span>
    }
  </span>
}
