// A café whose people and skills a test calls by name, and what Olive does and sees there.
// seating_cafe, booked_cafe and quiet_cafe each set one up.
import calls { Edit, ExportCall, Seen }
import test_tabs { css }
import time { Date }
import ./actors { Actor, member, moving, organizer, signed_in }
import ./attendance { Answer }
import ./dates { february, set_clock, usual }
import ./filling { Placement }
import ./home
import ./invitations { Desk }
import ./people { Details }
import ./places
import ./seating
import ./sessions { Arrangements }
import ./state { Places }

pub data Cafe {
  olive: Actor,
  meg: Actor,
  priya: Actor,
  tom: Actor,
  lia: Actor,
  ids: Map<Text, Text>,  // of each person and skill, by name
}

// Opens a café on January 10, 2027. Each of `skills` has a skill's name, its menders' names and its
// learners', as in ("Darning", "Meg", "Ann Lia"). Meg, Priya, Tom and Lia sign in, and everyone
// else has a contact address.
pub fn Cafe.new(days: [Date], skills: [(Str, Str, Str)]) -> Cafe {
  set_clock("2027-01-10T12:00:00Z")
  olive = organizer()
  for day in days { olive.plan(day) }

  // Each lot is added against the order of its names, so that an order by id would show.
  var ids = Map<Text, Text>()
  for name in skills.map(it => it.0).sorted().reversed() { ids[name] = olive.add_skill(name) }
  names = ["Tom", "Priya", "Meg", "Lia"]
  members = names.map(name => member(olive, name))
  for i, name in names { ids[name] = members[i].id }
  for name in skills.flat_map(it => it.2.words().list()).sorted().reversed() {
    if ids.has(name) { continue }
    details = Details { name, email: "{name.lower_ascii()}@example.com" }
    ids[name] = olive.client.send(Server.people.add(details, []))
  }

  for (skill, menders, learners) in skills {
    for name in menders.words() { olive.vouch(ids[name], ids[skill]) }
    for name in learners.words() { olive.enroll(ids[name], ids[skill]) }
  }

  [tom, priya, meg, lia] = members else never
  Cafe { olive, meg, priya, tom, lia, ids }
}

// Moves the clock on to a time such as 2027-02-13T12:00:00Z. Everyone has to sign in again by then.
pub fn Cafe.skip_to(edit self, now: Str) {
  set_clock(now)
  (@olive, @meg, @priya) = (organizer(), signed_in("meg"), signed_in("priya"))
  (@tom, @lia) = (signed_in("tom"), signed_in("lia"))
}

pub fn Cafe.id(self, name: Str) -> Text { copy @ids[name] }

pub fn Cafe.places_of(self, mender: Str) -> Places? {
  @olive.client.send(Server.people.profile(@id(mender))).places
}

// The call that gives a mender this many places.
pub fn Cafe.giving_places(self, mender: Str, count: Places) -> ExportCall<Places> {
  Server.places.update(@id(mender), Edit.of(@places_of(mender) else 2, count))
}

pub fn Cafe.set_places(self, mender: Str, count: Places) {
  _ = @olive.client.send(@giving_places(mender, count))
}

// Olive invites someone, whether or not there's a place.
pub fn Cafe.invite(self, learner: Str, skill: Str, day: Date = february) {
  @olive.client.send(
    Server.invitations.invite(day, @id(learner), @id(skill), even_without_seat: true)
  )
}

// Olive withdraws an invitation, whatever its answer is.
pub fn Cafe.withdraw(self, name: Str, day: Date = february) {
  seen = Seen.of(@desk(day).invited.first_where(it => it.name == name)?.answer)
  @olive.client.send(Server.invitations.withdraw(day, @id(name), seen))
}

// Olive seats or moves someone. This returns the words that it's refused with, or "".
pub fn Cafe.seat(self, learner: Str, mender: Str, day: Date = february) -> Text {
  @olive.refusal(Server.seating.seat(day, @id(learner), @id(mender)))
}

// Olive confirms the plan that she's shown, which this returns.
pub fn Cafe.fill(self, day: Date = february) -> List<Placement> {
  plan = @olive.client.send(Server.filling.plan(day))
  @olive.client.send(Server.filling.carry_out(day, Seen.of(plan)))
  plan
}

pub fn Cafe.answer(self, name: Str, given: Answer?, day: Date = february) {
  @olive.client.send(Server.attendance.answer(day, @id(name), given))
}

// Olive moves a session. This returns the words that it's refused with, or "".
pub fn Cafe.move(self, from: Date, to: Date, arrangements: Arrangements = usual) -> Text {
  _ = @olive.client.send(moving(from, to, arrangements)) catch error { return error.message }
  ""
}

// Olive changes the February session's time or place.
pub fn Cafe.rearrange(self, arrangements: Arrangements) {
  change = Edit.of(@desk().session.arrangements, arrangements)
  _ = @olive.client.send(Server.sessions.update(february, change))
}

// What Invitations is sent.
pub fn Cafe.desk(self, day: Date = february) -> Desk {
  @olive.client.send(Server.invitations.desk(day)) else panic("that session is over")
}

// What Invitations says of each invited person's letter, by name.
pub fn Cafe.deliveries(self) -> List<Text> {
  tab = @olive.client.open_tab("/invitations")
  shown = tab.texts(css(".delivery"))
  tab.close()
  shown
}

// Who sits with whom, as the session's sheet has it.
pub fn Cafe.seats(self, day: Date = february) -> Text {
  @olive.client.send(Server.attendance.for_day(day)).learners
    .filter_map(guest => guest.mender.map(mender => "{guest.name}:{mender}"))
    .join(" ")
}

// Each row of the ranking, with the mender that it names, or "-" if there's no place.
pub fn Cafe.ranking(self, day: Date = february) -> List<Text> {
  @desk(day).suggestions.map(it => "{it.card.person} {it.card.skill} {it.choice else "-"}")
}

// Who needs a mender, as Olive's Home has it.
pub fn Cafe.in_need(self, day: Date = february) -> Text {
  office = @olive.client.send(Server.home.mine()).for_organizers else never
  office.in_need
    .filter(it => it.day == day)
    .flat_map(it => it.cards.map(card => copy card.person))
    .join(" ")
}
