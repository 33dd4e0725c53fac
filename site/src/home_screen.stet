// The first screen. A learner gets their own steps, and menders and organizers get more.
import icons { Icon }
import locale
import ../../src/account
import ../../src/cards
import ../../src/home { Plan }
import ../../src/people { Profile }
import ../../src/skills
import ./guests { AnswerButtons }
import ./home_panels {
  BestInvitations, GettingStarted, InNeed, MissingSignIns, Pupils, SeatedWithYou, WashingLine,
}
import ./layout { Shell }
import ./people_screen { NoteVisitorButton }
import ./person_screen { AwayNotice }
import ./person_skills { PersonSkills }
import ./session_parts { DayTile, time_and_place }
import ./suggestions { NoLaterSession }

view HomeScreen() at "/" in Shell {
  live me = await Server.account.me()
  live shown = await Server.home.mine()
  live offered = await Server.skills.list()
  live is_mender = @shown.held.any(card => card.next is none)

  <header>
    <h1>"Hello, {@me.name}"</h1>
    if @me.standing is :organizer { <NoteVisitorButton/> }
  </header>
  if @shown.profile.is_away { <AwayNotice profile={@shown.profile}/> }
  for i, plan in @shown.plans key plan.session.day {
    <PlanCard plan={plan} me={@me} is_next={i == 0} has_skills={not @shown.held.is_empty()}/>
  }
  if @shown.plans.is_empty() and @me.standing is not :organizer {
    <p class="alert">"The next session hasn't been planned yet."</p>
  }
  if @shown.for_menders is some(book) {
    if @me.standing is :organizer {
      <GettingStarted me={@me} skills={book.skills} has_session={not @shown.plans.is_empty()}/>
    }
    if @shown.for_organizers is some(office) { <InNeed rosters={office.in_need}/> }
    <SeatedWithYou rosters={book.seated}/>
    if @is_mender { <Pupils book={book}/> }
    <WashingLine skills={book.skills}/>
    if @shown.for_organizers is some(office) {
      <MissingSignIns/>
      if office.day is some(day) {
        <BestInvitations day={day} best={office.best}/>
      } else {
        <NoLaterSession/>
      }
    }
  }
  if @me.standing is :learner or @shown.held.any(card => card.vouched_by is none) {
    <div class="stack">
      <h2>"Your skills"</h2>
      <PersonSkills profile={@shown.profile} held={@shown.held} offered={@offered}/>
    </div>
  }
}

view PlanCard(plan: Plan, me: account.Me, is_next: Bool, has_skills: Bool) {
  live day = plan.session.day

  <div class="card row plan">
    <DayTile day={@day}/>
    <div class="when">
      <h2>
        if plan.session.timing is :today {
          "The café is open today"
        } else if is_next {
          "Next café: {locale.date(@day, :full)}"
        } else {
          {locale.date(@day, :full)}
        }
      </h2>
      <p class="muted">{time_and_place(plan.session)}</p>
      if plan.skill is some(skill) {
        <p class="success">"You're invited to practice {skill}."</p>
      } else if plan.is_invited {
        <p class="success">"You're invited."</p>
      }
    </div>
    if has_skills or plan.is_invited {
      <div class="row">
        "Are you coming?"
        <AnswerButtons
          day={@day}
          person_id={me.id}
          name={me.name}
          names_day={not is_next}
          given={plan.answer}
        />
      </div>
    }
    if me.standing is not :learner {
      <a class="button" href="/sessions/{@day}">"Open the sheet"<Icon name={icons.arrow_right}/></a>
    }
  </div>
}
