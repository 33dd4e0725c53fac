// A café with more learners than places, for the tests of seats. It's January 10, 2027, and there
// are sessions on December 12, January 9, February 13 and March 13.
//
//   Skill    Menders          Learners, with their steps so far
//   Darning  Meg              Lia 2, Ann 1, Joe 0
//   Zippers  Priya, Tom       Ben 1, Dev 0
//   Hems     Meg, Priya, Tom  Joe 1, Eva 0, Finn 0
//
// The menders and Lia sign in, and every learner has an address.
import calls { Edit, ExportCall, Seen }
import time { Date }
import ./attendance { Answer }
import ./cafe { Actor, member, organizer, signed_in }
import ./dates { december, february, january, march, set_clock }
import ./filling { Placement }
import ./home
import ./invitations
import ./people { Details }
import ./places
import ./seating
import ./state { Places }

pub data SeatingCafe {
  olive: Actor,
  meg: Actor,
  priya: Actor,
  tom: Actor,
  lia: Actor,
  ids: Map<Text, Text>,  // of each person and skill, by name
}

pub fn SeatingCafe.new() -> SeatingCafe {
  set_clock("2027-01-10T12:00:00Z")
  olive = organizer()
  for day in [december, january, february, march(13)] { olive.plan(day) }

  // Everything is added against the order of the names, so that an order by id would show.
  var ids = Map<Text, Text>()
  for name in ["Zippers", "Hems", "Darning"] { ids[name] = olive.add_skill(name) }
  [tom, priya, meg, lia] =
    ["Tom", "Priya", "Meg", "Lia"].map(name => member(olive, name)) else never
  for (name, id) in [("Tom", tom.id), ("Priya", priya.id), ("Meg", meg.id), ("Lia", lia.id)] {
    ids[name] = id
  }

  for name in ["Joe", "Finn", "Eva", "Dev", "Ben", "Ann"] {
    details = Details { name, email: "{name.lower_ascii()}@example.com" }
    ids[name] = olive.client.send(Server.people.add(details, []))
  }

  for (skill, menders, learners) in [
    ("Darning", "Meg", "Lia Ann Joe"),
    ("Zippers", "Priya Tom", "Ben Dev"),
    ("Hems", "Meg Priya Tom", "Joe Eva Finn"),
  ] {
    for name in menders.words() { olive.vouch(ids[name], ids[skill]) }
    for name in learners.words() { olive.enroll(ids[name], ids[skill]) }
  }

  meg.teach(lia.id, ids["Darning"], [december, january])
  meg.teach(ids["Ann"], ids["Darning"], [january])
  meg.teach(ids["Joe"], ids["Hems"], [january])
  tom.teach(ids["Ben"], ids["Zippers"], [january])
  SeatingCafe { olive, meg, priya, tom, lia, ids }
}

// Moves the clock on to a time such as 2027-02-13T12:00:00Z. Everyone has to sign in again by then.
pub fn SeatingCafe.skip_to(edit self, now: Str) {
  set_clock(now)
  (@olive, @meg, @priya) = (organizer(), signed_in("meg"), signed_in("priya"))
  (@tom, @lia) = (signed_in("tom"), signed_in("lia"))
}

pub fn SeatingCafe.id(self, name: Str) -> Text { copy @ids[name] }

pub fn SeatingCafe.places_of(self, mender: Str) -> Places? {
  @olive.client.send(Server.people.profile(@id(mender))).places
}

// The call that gives a mender this many places.
pub fn SeatingCafe.giving_places(self, mender: Str, count: Places) -> ExportCall<Places> {
  Server.places.update(@id(mender), Edit.of(@places_of(mender) else 2, count))
}

pub fn SeatingCafe.set_places(self, mender: Str, count: Places) {
  _ = @olive.client.send(@giving_places(mender, count))
}

// Olive invites someone, whether or not there's a place.
pub fn SeatingCafe.invite(self, learner: Str, skill: Str, day: Date = february) {
  @olive.client.send(
    Server.invitations.invite(day, @id(learner), @id(skill), even_without_seat: true)
  )
}

// Olive seats or moves someone. This returns the words that it's refused with, or "".
pub fn SeatingCafe.seat(self, learner: Str, mender: Str, day: Date = february) -> Text {
  @olive.refusal(Server.seating.seat(day, @id(learner), @id(mender)))
}

// Olive confirms the plan that she's shown, which this returns.
pub fn SeatingCafe.fill(self, day: Date = february) -> List<Placement> {
  plan = @olive.client.send(Server.filling.plan(day))
  @olive.client.send(Server.filling.carry_out(day, Seen.of(plan)))
  plan
}

pub fn SeatingCafe.answer(self, name: Str, given: Answer?, day: Date = february) {
  @olive.client.send(Server.attendance.answer(day, @id(name), given))
}

// Who sits with whom, as the session's sheet has it.
pub fn SeatingCafe.seats(self, day: Date = february) -> Text {
  @olive.client.send(Server.attendance.for_day(day)).learners
    .filter_map(guest => guest.mender.map(mender => "{guest.name}:{mender}"))
    .join(" ")
}

// Each row of the ranking, with the mender that it names, or "-" if there's no place.
pub fn SeatingCafe.ranking(self, day: Date = february) -> List<Text> {
  desk = @olive.client.send(Server.invitations.desk(day)) else panic("that session is over")
  desk.suggestions.map(it => "{it.card.person} {it.card.skill} {it.choice else "-"}")
}

// Who needs a mender, as Olive's Home has it.
pub fn SeatingCafe.in_need(self, day: Date = february) -> Text {
  office = @olive.client.send(Server.home.mine()).for_organizers else never
  office.in_need
    .filter(it => it.day == day)
    .flat_map(it => it.cards.map(card => copy card.person))
    .join(" ")
}
