// Signing people in, and the things that they usually do in any café.
import calls { Edit, ExportCall }
import test_tabs { BrowserTab }
import time { Date }
import server/scenarios { TestClient, anonymous, as_user, checkpoint }
import ../share/stages { Stage }
import ./account
import ./dates { usual }
import ./inbox { mailed_code }
import ./learning
import ./people { Details }
import ./reset
import ./sessions { Arrangements }
import ./sign_ins
import ./skills
import ./steps

// Someone who is signed in, with the id of their page in the book.
pub data Actor { client: TestClient, id: Text }

pub fn signed_in(name: Str) -> Actor {
  signing_in = Server.account.sign_in("{name}@example.com", "a-password")
  client = as_user(name).with_login(anonymous().post_call(signing_in))
  Actor { id: client.send(Server.account.me()).id, client }
}

// The settings in `play` add her.
pub fn organizer() -> Actor { signed_in("olive") }

// Notes a visitor, and returns their id.
pub fn Actor.note(self, name: Str, wants: List<Text> = []) -> Text {
  @client.send(Server.people.add(Details { name }, wants))
}

pub fn Actor.set_email(self, person_id: Str, email: Str) {
  @edit_details(person_id, was => Details { ..was, email })
}

pub fn Actor.set_phone(self, person_id: Str, phone: Str) {
  @edit_details(person_id, was => Details { ..was, phone })
}

fn Actor.edit_details(self, person_id: Str, change: fn(Details) -> Details) {
  was = @client.send(Server.people.profile(person_id)).details else panic("only organizers can")
  _ = @client.send(Server.people.update(person_id, Edit.of(was, change(was))))
}

pub fn Actor.add_skill(self, name: Str) -> Text {
  @client.send(Server.skills.add(skills.SkillDetails { name }))
}

pub fn Actor.enroll(self, person_id: Str, skill_id: Str) {
  @client.send(Server.learning.take_up(person_id, skill_id))
}

pub fn Actor.vouch(self, person_id: Str, skill_id: Str) {
  @client.send(Server.learning.vouch(person_id, skill_id))
}

// Records someone's steps from the first one on, with one at each of these sessions.
pub fn Actor.teach(self, person_id: Str, skill_id: Str, days: [Date]) {
  for i, session in days {
    @client.send(
      Server.steps.record(steps.NewStep { person_id, skill_id, stage: Stage.all[i], session }, "")
    )
  }
}

// Sends a call, and returns the words that it's refused with, or "" if it's accepted.
pub fn Actor.refusal(self, call: ExportCall<()>) -> Text {
  @client.send(call) catch error { return error.message }
  ""
}

pub fn Actor.plan(self, day: Date) { @client.send(Server.sessions.add(day, usual)) }

// Notes a visitor, and gives them a sign-in.
pub fn member(olive: Actor, name: Str) -> Actor {
  (login, since) = (name.cut(' ').0.lower_ascii(), checkpoint())
  olive.client.send(Server.sign_ins.give(olive.note(name), "{login}@example.com"))
  anonymous().send(Server.reset.set_password(mailed_code(login, since), "a-password"))
  signed_in(login)
}

pub fn sign_in_by_form(tab: BrowserTab, login: Str, password: Str) {
  tab.type("Email", "{login}@example.com")
  tab.type("Password", password)
  tab.click("Sign in")
}

// The call that moves a session whose time and place are the usual ones.
pub fn moving(
  from: Date,
  to: Date,
  arrangements: Arrangements = usual,
) -> ExportCall<Arrangements> {
  Server.sessions.update(from, Edit.of(usual, arrangements), new_day: to)
}
