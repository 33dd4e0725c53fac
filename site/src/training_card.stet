// One skill on a person's page.
import icons { Icon }
import locale
import widgets/menus
import ../../src/cards { Card }
import ../../src/learning
import ./trail { StatusBadge, Trail }

pub view TrainingCard(card: Card) {
  <article class="card stack training">
    <div class="row">
      <h3>{card.skill}</h3>
      <StatusBadge card={card}/>
      <div class="row end">
        if card.may_choose { <CardMenu card={card}/> }
      </div>
    </div>
    if card.vouched_by is some(name) {
      <p class="muted">
        "Came with this skill. Vouched for by {name} on {locale.date(card.since)}."
      </p>
    } else {
      <Trail card={card}/>
    }
  </article>
}

view CardMenu(card: Card) {
  <menus.Menu class="ghost icon small" aria-label="More for {card.skill}">
    view label() { <Icon name={icons.ellipsis}/> }
    <menus.MenuItem
      on.click={
        await Server.learning.put_aside(card.person_id, card.skill_id, not card.is_put_aside)
      }
    >
      if card.is_put_aside { "Pick it up again" } else { "Put it aside for now" }
    </menus.MenuItem>
    if card.may_remove {
      <menus.MenuItem on.click={await Server.learning.remove(card.person_id, card.skill_id)}>
        "Remove from this page"
      </menus.MenuItem>
    }
  </menus.Menu>
}
