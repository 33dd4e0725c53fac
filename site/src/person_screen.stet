// One person's page in the book.
import avatar { Avatar }
import calls
import icons { Icon }
import router
import widgets/dialog
import ../../src/cards
import ../../src/erasing { Erasure }
import ../../src/people { Details, Profile }
import ../../src/skills
import ./layout { Shell }
import ./person_forms { EditPersonDialog }
import ./person_skills { PersonSkills }
import ./places_card { PlacesCard }
import ./sign_in_card { SignInCard }

view PersonScreen(id: Text) at "/people/{id}" in Shell {
  live profile = await Server.people.profile(id)
  live held = await Server.cards.of_person(id)
  live offered = await Server.skills.list()

  <title>{@profile.name}</title>
  <header>
    <h1 class="person"><Avatar name={@profile.name}/><span class="name">{@profile.name}</span></h1>
    if @profile.may_change and not @profile.is_away {
      <button
        data-tip="For a long break. To miss one session, answer No to it."
        on.click={await Server.people.set_away(id, true)}
      >
        "Mark as away"
      </button>
    }
  </header>
  if @profile.is_away { <AwayNotice profile={@profile}/> }
  <div class="with-aside">
    <PersonSkills
      profile={@profile}
      held={@held}
      offered={@offered}
      may_vouch={@profile.details is not none}
    />
    if @profile.places is not none or @profile.details is not none {
      <aside class="stack">
        if @profile.places is some(count) { <PlacesCard id={id} count={count}/> }
        if @profile.details is some(details) {
          <ContactCard id={id} details={details}/>
          <SignInCard id={id} details={details}/>
          <EraseOffer id={id}/>
        }
      </aside>
    }
  </div>
}

pub view AwayNotice(profile: Profile) {
  <div class="alert warning row">
    <p>"{profile.name} is away, so isn't counted as a mender or invited to sessions."</p>
    if profile.may_change {
      <button class="small end" on.click={await Server.people.set_away(profile.id, false)}>
        "Mark as back"
      </button>
    }
  </div>
}

view ContactCard(id: Str, details: Details) {
  var is_editing = false

  <div class="card stack contact">
    <div class="row">
      <h2>"Contact"</h2>
      <button class="small end" on.click={@is_editing = true}>"Edit details"</button>
    </div>
    if not details.email.is_empty() {
      <p><Icon name={icons.mail}/><a href="mailto:{details.email}">{details.email}</a></p>
    }
    if not details.phone.is_blank() { <p><Icon name={icons.phone}/>{details.phone}</p> }
    if details.email.is_empty() and details.phone.is_blank() {
      <p class="muted">"No email address or phone number yet."</p>
    }
    if not details.note.is_blank() { <p class="note">{details.note}</p> }
    <small class="muted"><Icon name={icons.lock}/>" Only organizers see this."</small>
  </div>
  if @is_editing {
    <EditPersonDialog id={id} details={details} on.close={@is_editing = false}/>
  }
}

view EraseOffer(id: Str) {
  live preview = Server.erasing.preview(id)

  if @preview is some(some(erasure)) { <EraseButton erasure={erasure}/> }
}

view EraseButton(erasure: Erasure) {
  live decision = calls.deciding_on(erasure)

  fn erase() {
    steps = erasure.step_count.with_noun("recorded step", "recorded steps")
    detail = "Their details, skills, sign-in and {steps} go too. This can't be undone."
    if await dialog.confirm(
      "Erase {erasure.name}?",
      detail,
      accept: "Erase them",
      is_destructive: true,
    ) {
      await Server.erasing.erase(@decision.seen)
      router.replace("/people")
    }
  }

  <button class="ghost" on.click={await erase()}>
    <Icon name={icons.eraser}/>"Erase from the book"
  </button>
}
