// One skill on a person's page.
import calls
import icons { Icon }
import locale
import widgets/dialog
import widgets/menus
import ../../src/cards { Card }
import ../../src/learning
import ../../src/steps
import ./recording { RecordButton }
import ./trail { StatusBadge, Trail }

pub view TrainingCard(card: Card) {
  <article class="card stack training">
    <div class="row">
      <h3>{card.skill}</h3>
      <StatusBadge card={card}/>
      <div class="row end">
        <RecordButton card={card}/>
        if card.may_choose or card.may_take_back { <CardMenu card={card}/> }
      </div>
    </div>
    if card.vouched_by is some(name) {
      <p class="muted">
        "Came with this skill. Vouched for by {name} on {locale.date(card.since)}."
      </p>
    } else {
      <Trail card={card}/>
    }
  </article>
}

view CardMenu(card: Card) {
  live decision = calls.deciding_on(card.steps)

  fn take_back() {
    question = "Take back {card.person}'s latest step in {card.skill}?"
    detail = "This is for a step that was recorded by mistake. Only a mender can record it again."
    if await dialog.confirm(question, detail, accept: "Take it back", is_destructive: true) {
      await Server.steps.take_back(card.person_id, card.skill_id, @decision.seen)
    }
  }

  <menus.Menu class="ghost icon small" aria-label="More for {card.skill}">
    view label() { <Icon name={icons.ellipsis}/> }
    if card.may_take_back {
      <menus.MenuItem on.click={await take_back()}>"Take back the latest step"</menus.MenuItem>
    }
    if card.may_choose {
      <menus.MenuItem
        on.click={
          await Server.learning.put_aside(card.person_id, card.skill_id, not card.is_put_aside)
        }
      >
        if card.is_put_aside { "Pick it up again" } else { "Put it aside for now" }
      </menus.MenuItem>
    }
    if card.may_remove {
      <menus.MenuItem on.click={await Server.learning.remove(card.person_id, card.skill_id)}>
        "Remove from this page"
      </menus.MenuItem>
    }
  </menus.Menu>
}
