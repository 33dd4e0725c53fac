// A café whose people and skills a test calls by name, and what Olive does and sees there.
// seating_cafe, booked_cafe and quiet_cafe each set one up.
import calls { Edit, ExportCall, Seen }
import time { Date }
import ./actors { Actor, moving, organizer, signed_in }
import ./attendance { Answer }
import ./dates { february, set_clock, usual }
import ./filling { Placement }
import ./home
import ./invitations
import ./people
import ./places
import ./seating
import ./sessions { Arrangements }
import ./state { Places }

pub data Cafe {
  olive: Actor,
  meg: Actor,
  priya: Actor,
  tom: Actor,
  lia: Actor,
  ids: Map<Text, Text>,  // of each person and skill, by name
}

// Moves the clock on to a time such as 2027-02-13T12:00:00Z. Everyone has to sign in again by then.
pub fn Cafe.skip_to(edit self, now: Str) {
  set_clock(now)
  (@olive, @meg, @priya) = (organizer(), signed_in("meg"), signed_in("priya"))
  (@tom, @lia) = (signed_in("tom"), signed_in("lia"))
}

pub fn Cafe.id(self, name: Str) -> Text { copy @ids[name] }

pub fn Cafe.places_of(self, mender: Str) -> Places? {
  @olive.client.send(Server.people.profile(@id(mender))).places
}

// The call that gives a mender this many places.
pub fn Cafe.giving_places(self, mender: Str, count: Places) -> ExportCall<Places> {
  Server.places.update(@id(mender), Edit.of(@places_of(mender) else 2, count))
}

pub fn Cafe.set_places(self, mender: Str, count: Places) {
  _ = @olive.client.send(@giving_places(mender, count))
}

// Olive invites someone, whether or not there's a place.
pub fn Cafe.invite(self, learner: Str, skill: Str, day: Date = february) {
  @olive.client.send(
    Server.invitations.invite(day, @id(learner), @id(skill), even_without_seat: true)
  )
}

// Olive seats or moves someone. This returns the words that it's refused with, or "".
pub fn Cafe.seat(self, learner: Str, mender: Str, day: Date = february) -> Text {
  @olive.refusal(Server.seating.seat(day, @id(learner), @id(mender)))
}

// Olive confirms the plan that she's shown, which this returns.
pub fn Cafe.fill(self, day: Date = february) -> List<Placement> {
  plan = @olive.client.send(Server.filling.plan(day))
  @olive.client.send(Server.filling.carry_out(day, Seen.of(plan)))
  plan
}

pub fn Cafe.answer(self, name: Str, given: Answer?, day: Date = february) {
  @olive.client.send(Server.attendance.answer(day, @id(name), given))
}

// Olive moves a session. This returns the words that it's refused with, or "".
pub fn Cafe.move(self, from: Date, to: Date, arrangements: Arrangements = usual) -> Text {
  _ = @olive.client.send(moving(from, to, arrangements)) catch error { return error.message }
  ""
}

// Who sits with whom, as the session's sheet has it.
pub fn Cafe.seats(self, day: Date = february) -> Text {
  @olive.client.send(Server.attendance.for_day(day)).learners
    .filter_map(guest => guest.mender.map(mender => "{guest.name}:{mender}"))
    .join(" ")
}

// Each row of the ranking, with the mender that it names, or "-" if there's no place.
pub fn Cafe.ranking(self, day: Date = february) -> List<Text> {
  desk = @olive.client.send(Server.invitations.desk(day)) else panic("that session is over")
  desk.suggestions.map(it => "{it.card.person} {it.card.skill} {it.choice else "-"}")
}

// Who needs a mender, as Olive's Home has it.
pub fn Cafe.in_need(self, day: Date = february) -> Text {
  office = @olive.client.send(Server.home.mine()).for_organizers else never
  office.in_need
    .filter(it => it.day == day)
    .flat_map(it => it.cards.map(card => copy card.person))
    .join(" ")
}
