// Each skill, with the menders that it rests on and the learners who are on their way.
import icons { Icon }
import locale
import ../../src/account
import ../../src/coverage { Coverage }
import ./layout { Shell }
import ./parts { PersonLink }
import ./patch { HoldBadge, Patch }
import ./skill_forms { EditSkillDialog, NewSkillDialog }
import ./trail { SmallTrail, status_of }

view SkillsScreen() at "/skills" in Shell {
  live me = await Server.account.me()
  live all = await Server.coverage.of_skills()
  var is_adding = false

  <title>"Skills"</title>
  <header>
    <hgroup>
      <h1>"Skills"</h1>
      <p>
        "Each hangs by one thread for every mender. A learner's thread holds only after the last step."
      </p>
    </hgroup>
    if @me.standing is :organizer {
      <button class="primary" on.click={@is_adding = true}>
        <Icon name={icons.plus}/>"Add a skill"
      </button>
    }
  </header>
  if @all.is_empty() {
    <p class="empty">"No skills yet. Begin with what visitors ask for most, such as darning."</p>
  }
  <div class="skills">
    for it in @all key it.skill.id {
      <SkillCard shown={it} may_edit={@me.standing is :organizer}/>
    }
  </div>
  if @is_adding { <NewSkillDialog on.close={@is_adding = false}/> }
}

view SkillCard(shown: Coverage, may_edit: Bool) {
  live details = shown.skill.details
  live is_unused =
    shown.menders.is_empty() and shown.learners.is_empty() and shown.resting.is_empty()
  var is_editing = false

  <article class="card stack skill">
    <div class="top">
      <Patch
        mender_count={shown.menders.size}
        learners={shown.learners.map(card => card.steps.size)}
      />
      <div>
        <h2>{@details.name}</h2>
        <HoldBadge mender_count={shown.menders.size}/>
        <small class="muted">{@details.description}</small>
      </div>
    </div>
    <SkillPeople shown={shown}/>
    if may_edit {
      <button
        class="ghost icon small edit"
        aria-label="Edit {@details.name}"
        on.click={@is_editing = true}
      >
        <Icon name={icons.pencil}/>
      </button>
    }
  </article>
  if @is_editing {
    <EditSkillDialog skill={shown.skill} may_remove={@is_unused} on.close={@is_editing = false}/>
  }
}

view SkillPeople(shown: Coverage) {
  <ul>
    for card in shown.menders {
      <li class="mender"><PersonLink id={card.person_id} name={card.person} detail="Mender"/></li>
    }
    for card in shown.learners {
      <li class="learner">
        <PersonLink id={card.person_id} name={card.person} detail={status_of(card)}/>
        <SmallTrail card={card}/>
      </li>
    }
  </ul>
  if not shown.resting.is_empty() {
    <small class="muted resting">
      "Taking a break: {locale.list(shown.resting.map(card => card.person))}"
    </small>
  }
}
