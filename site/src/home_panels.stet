// The parts of the first screen that are for menders and organizers.
import locale
import time { Date }
import ../../src/account { Me }
import ../../src/coverage { Coverage }
import ../../src/home { ForMenders }
import ../../src/invitations { Suggestion }
import ../../src/rosters { Roster }
import ../../src/sign_ins { Obstacle }
import ./learner_list { LearnerList }
import ./patch { HoldBadge, Patch }
import ./suggestions { SuggestionList }

// Every skill's patch, side by side.
pub view WashingLine(skills: [Coverage]) {
  if skills.is_empty() { return }
  <div class="washing-line">
    for it in skills key it.skill.id {
      <a href="/skills">
        <Patch mender_count={it.menders.size} learners={it.learners.map(card => card.steps.size)}/>
        <h3>{it.skill.details.name}</h3>
        <HoldBadge mender_count={it.menders.size}/>
      </a>
    }
  </div>
}

pub view BestInvitations(day: Date, best: [Suggestion]) {
  <div class="card">
    <div class="row">
      <h2>"Who to ask back on {locale.date(day, :month_and_day)}"</h2>
      <a class="end" href="/invitations">"See the whole list"</a>
    </div>
    <SuggestionList day={day} suggestions={best}/>
  </div>
}

pub view Pupils(book: ForMenders) {
  <div class="card">
    <div class="row">
      <h2>"Learning from you"</h2>
      if book.latest_held is some(day) {
        <a class="end" href="/sessions/{day}">
          "Record steps from {locale.date(day, :month_and_day)}"
        </a>
      }
    </div>
    <LearnerList learners={book.pupils} empty="Nobody is learning your skills just now."/>
  </div>
}

pub view SeatedWithYou(rosters: [Roster]) {
  if rosters.is_empty() { return }
  <div id="seated" class="card stack">
    <h2>"Seated with you"</h2>
    for roster in rosters {
      <RosterList roster={roster}>
        <a class="end" href="/sessions/{roster.day}">"See the sheet"</a>
      </RosterList>
    }
  </div>
}

pub view InNeed(rosters: [Roster]) {
  if rosters.is_empty() { return }
  <div id="in-need" class="card stack">
    <h2 class="warning">"These learners need a mender"</h2>
    for roster in rosters {
      <RosterList roster={roster}>
        <a class="end" href="/invitations?day={roster.day}">"Find them one"</a>
      </RosterList>
    }
  </div>
}

view RosterList(roster: Roster, children: view()) {
  <div class="roster">
    <div class="row"><h3>{locale.date(roster.day, :full)}</h3>children()</div>
    <LearnerList learners={roster.cards} empty=""/>
  </div>
}

table describe(reason: Obstacle) -> Str {
  :no_sign_in  => "no sign-in"
  :link_unused => "link not used"
  :turned_off  => "turned off"
}

pub view MissingSignIns() {
  live found = Server.sign_ins.locked_out()

  menders = @found else return

  if menders.is_empty() { return }
  <div class="alert row missing-sign-ins">
    <span>"These menders can't record steps until they can sign in:"</span>
    for mender in menders {
      <span>
        <a class="button small" href="/people/{mender.id}">{mender.name}</a>
        " "
        <small>{describe(mender.reason)}</small>
      </span>
    }
  </div>
}

// Lists whatever the book still needs before it can rank anyone.
pub view GettingStarted(me: Me, skills: [Coverage], has_session: Bool) {
  live has_name = not me.name.starts_with("Organizer")
  live has_menders = skills.any(it => not it.menders.is_empty())
  live has_learners = skills.any(it => not it.learners.is_empty())

  if @has_menders and @has_learners and has_session { return }
  <div class="card stack">
    <h2>"What the book needs"</h2>
    <ol class="to-do">
      if not @has_name {
        <li><a href="/people/{me.id}">"Put in your own name"</a>", under Edit details."</li>
      }
      if skills.is_empty() {
        <li>
          <a href="/skills">"List the café's skills"</a>", such as darning and replacing zippers."
        </li>
      }
      if not @has_menders {
        <li>
          <a href="/people">"Add the menders you already have"</a>
          ". Note each like a visitor, then vouch for their skills on their page."
        </li>
      }
      if not has_session { <li><a href="/sessions">"Plan the next session"</a>"."</li> }
      if not @has_learners {
        <li><a href="/people">"Note a visitor who would like to learn"</a>"."</li>
      }
    </ol>
  </div>
}
