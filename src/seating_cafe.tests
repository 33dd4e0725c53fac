// A café with more learners than places, for the tests of seats. It's January 10, 2027, and there
// are sessions on December 12, January 9, February 13 and March 13.
//
//   Skill    Menders          Learners, with their steps so far
//   Darning  Meg              Lia 2, Ann 1, Joe 0
//   Zippers  Priya, Tom       Ben 1, Dev 0
//   Hems     Meg, Priya, Tom  Joe 1, Eva 0, Finn 0
//
// The menders and Lia sign in, and every learner has an address.
import ./actors { member, organizer }
import ./cafe { Cafe }
import ./dates { december, february, january, march, set_clock }
import ./people { Details }

pub fn seating_cafe() -> Cafe {
  set_clock("2027-01-10T12:00:00Z")
  olive = organizer()
  for day in [december, january, february, march(13)] { olive.plan(day) }

  // Everything is added against the order of the names, so that an order by id would show.
  var ids = Map<Text, Text>()
  for name in ["Zippers", "Hems", "Darning"] { ids[name] = olive.add_skill(name) }
  [tom, priya, meg, lia] =
    ["Tom", "Priya", "Meg", "Lia"].map(name => member(olive, name)) else never
  for (name, id) in [("Tom", tom.id), ("Priya", priya.id), ("Meg", meg.id), ("Lia", lia.id)] {
    ids[name] = id
  }

  for name in ["Joe", "Finn", "Eva", "Dev", "Ben", "Ann"] {
    details = Details { name, email: "{name.lower_ascii()}@example.com" }
    ids[name] = olive.client.send(Server.people.add(details, []))
  }

  for (skill, menders, learners) in [
    ("Darning", "Meg", "Lia Ann Joe"),
    ("Zippers", "Priya Tom", "Ben Dev"),
    ("Hems", "Meg Priya Tom", "Joe Eva Finn"),
  ] {
    for name in menders.words() { olive.vouch(ids[name], ids[skill]) }
    for name in learners.words() { olive.enroll(ids[name], ids[skill]) }
  }

  meg.teach(lia.id, ids["Darning"], [december, january])
  meg.teach(ids["Ann"], ids["Darning"], [january])
  meg.teach(ids["Joe"], ids["Hems"], [january])
  tom.teach(ids["Ben"], ids["Zippers"], [january])
  Cafe { olive, meg, priya, tom, lia, ids }
}
