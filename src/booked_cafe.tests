// A café whose February session is booked, for the tests of changing it. It's January 10, 2027, and
// there are sessions on December 12, January 9, February 13 and March 13.
//
//   Skill    Mender  Learners, with their steps so far
//   Darning  Meg     Lia 2, Ann 1, Joe 0
//   Zippers  Tom     Ben 1, Dev 0, Eva 0
//
// On February 13, Lia and Ann sit with Meg, and Ben with Tom, and all three were emailed. Joe, who
// has a number but no address, needs a mender. Meg and Lia have said yes, and Eva has said no.
// Priya signs in, and has no skills.
import server/scenarios { wait }
import ./actors { member, organizer }
import ./cafe { Cafe }
import ./dates { december, february, january, march, set_clock }
import ./people { Details }

pub fn booked_cafe() -> Cafe {
  set_clock("2027-01-10T12:00:00Z")
  olive = organizer()
  for day in [december, january, february, march(13)] { olive.plan(day) }
  [tom, priya, meg, lia] =
    ["Tom", "Priya", "Meg", "Lia"].map(name => member(olive, name)) else never
  var ids = Map<Text, Text>()
  for (name, id) in [("Tom", tom.id), ("Meg", meg.id), ("Lia", lia.id)] { ids[name] = id }
  ids["Joe"] = olive.client.send(Server.people.add(Details { name: "Joe", phone: "555 0100" }, []))
  for name in ["Eva", "Dev", "Ben", "Ann"] {
    details = Details { name, email: "{name.lower_ascii()}@example.com" }
    ids[name] = olive.client.send(Server.people.add(details, []))
  }

  for (skill, mender, learners) in [
    ("Darning", "Meg", "Lia Ann Joe"),
    ("Zippers", "Tom", "Ben Dev Eva"),
  ] {
    ids[skill] = olive.add_skill(skill)
    olive.vouch(ids[mender], ids[skill])
    for name in learners.words() { olive.enroll(ids[name], ids[skill]) }
  }

  meg.teach(lia.id, ids["Darning"], [december, january])
  meg.teach(ids["Ann"], ids["Darning"], [january])
  tom.teach(ids["Ben"], ids["Zippers"], [january])

  cafe = Cafe { olive, meg, priya, tom, lia, ids }
  for name in ["Lia", "Ann", "Joe"] { cafe.invite(name, "Darning") }
  cafe.invite("Ben", "Zippers")
  for name in ["Meg", "Lia"] { cafe.answer(name, :coming) }
  cafe.answer("Eva", :not_coming)
  wait(30s)
  cafe
}
