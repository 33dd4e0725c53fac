// A café whose February session is booked, for the tests of moving it. It's January 10, 2027, and
// there are sessions on December 12, January 9, February 13 and March 13.
//
//   Skill    Mender  Learners, with their steps so far
//   Darning  Meg     Lia 2, Ann 1, Joe 0
//   Zippers  Tom     Ben 1, Dev 0, Eva 0
//
// On February 13, Lia and Ann sit with Meg, and Ben with Tom, and all three were emailed. Joe, who
// has a number but no address, needs a mender. Meg and Lia have said yes, and Eva has said no.
// Priya signs in, and has no skills.
import calls { Edit, ExportCall }
import time { Date }
import server/scenarios { wait }
import ./attendance
import ./cafe { member, organizer }
import ./dates { december, february, january, march, set_clock, usual }
import ./people { Details }
import ./seating_cafe { SeatingCafe }
import ./sessions { Arrangements }

pub fn booked_cafe() -> SeatingCafe {
  set_clock("2027-01-10T12:00:00Z")
  olive = organizer()
  for day in [december, january, february, march(13)] { olive.plan(day) }
  [tom, priya, meg, lia] =
    ["Tom", "Priya", "Meg", "Lia"].map(name => member(olive, name)) else never
  var ids = Map<Text, Text>()
  for (name, id) in [("Tom", tom.id), ("Meg", meg.id), ("Lia", lia.id)] { ids[name] = id }
  ids["Joe"] = olive.client.send(Server.people.add(Details { name: "Joe", phone: "555 0100" }, []))
  for name in ["Eva", "Dev", "Ben", "Ann"] {
    details = Details { name, email: "{name.lower_ascii()}@example.com" }
    ids[name] = olive.client.send(Server.people.add(details, []))
  }

  for (skill, mender, learners) in [
    ("Darning", "Meg", "Lia Ann Joe"),
    ("Zippers", "Tom", "Ben Dev Eva"),
  ] {
    ids[skill] = olive.add_skill(skill)
    olive.vouch(ids[mender], ids[skill])
    for name in learners.words() { olive.enroll(ids[name], ids[skill]) }
  }

  meg.teach(lia.id, ids["Darning"], [december, january])
  meg.teach(ids["Ann"], ids["Darning"], [january])
  tom.teach(ids["Ben"], ids["Zippers"], [january])

  cafe = SeatingCafe { olive, meg, priya, tom, lia, ids }
  for name in ["Lia", "Ann", "Joe"] { cafe.invite(name, "Darning") }
  cafe.invite("Ben", "Zippers")
  for name in ["Meg", "Lia"] { cafe.answer(name, :coming) }
  cafe.answer("Eva", :not_coming)
  wait(30s)
  cafe
}

// The call that moves a session whose time and place are the usual ones.
pub fn moving(
  from: Date,
  to: Date,
  arrangements: Arrangements = usual,
) -> ExportCall<Arrangements> {
  Server.sessions.update(from, Edit.of(usual, arrangements), new_day: to)
}

// Olive moves a session. This returns the words that it's refused with, or "".
pub fn try_moving(
  cafe: SeatingCafe,
  from: Date,
  to: Date,
  arrangements: Arrangements = usual,
) -> Text {
  _ = cafe.olive.client.send(moving(from, to, arrangements)) catch error { return error.message }
  ""
}

pub fn upcoming_days(cafe: SeatingCafe) -> List<Date> {
  all = cafe.olive.client.send(Server.sessions.calendar()).sessions
  all.filter(it => it.timing is not :past).map(it => it.day)
}

// Each answer on a session's sheet, with the menders' first.
pub fn answers_to(cafe: SeatingCafe, day: Date) -> Text {
  sheet = cafe.olive.client.send(Server.attendance.for_day(day))
  (sheet.menders + sheet.learners)
    .filter_map(guest => guest.answer.map(given => "{guest.name}:{given.name}"))
    .join(" ")
}
