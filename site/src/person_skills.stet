// A person's skills, and the buttons that add one.
import icons { Icon }
import widgets/dialog
import widgets/menus
import ../../src/cards { Card }
import ../../src/learning
import ../../src/people { Profile }
import ../../src/skills { ListedSkill }
import ./training_card { TrainingCard }

pub view PersonSkills(
  profile: Profile,
  held: [Card],
  offered: [ListedSkill],
  may_vouch: Bool = false,
) {
  live others = offered.filter(skill => not held.any(card => card.skill_id == skill.id))

  fn vouch(skill: ListedSkill) {
    question = "Did {profile.name} come to the café already skilled in {skill.details.name}?"
    detail = "They'll count as a mender at once, and can record other people's steps. The book will show that you vouched."
    if await dialog.confirm(question, detail, accept: "Yes, I vouch for that") {
      await Server.learning.vouch(profile.id, skill.id)
    }
  }

  <div class="stack">
    if held.is_empty() { <p class="empty">"No skills here yet."</p> }
    for card in held.sorted_by(it => (it.is_put_aside, it.next is none)) {
      <TrainingCard card={card}/>
    }
    if profile.may_change and not @others.is_empty() {
      <div class="row">
        <SkillMenu
          title="Add a skill to learn"
          choices={@others}
          on.pick={await Server.learning.take_up(profile.id, value.id)}
        />
        if may_vouch {
          <SkillMenu title="Vouch for a skill" choices={@others} on.pick={await vouch(value)}/>
        }
      </div>
    }
  </div>
}

view SkillMenu(title: Str, choices: [ListedSkill], on.pick: ListedSkill) {
  <menus.Menu>
    view label() { {title} <Icon name={icons.chevron_down}/> }
    for skill in choices {
      <menus.MenuItem on.click={await on.pick(skill)}>{skill.details.name}</menus.MenuItem>
    }
  </menus.Menu>
}
