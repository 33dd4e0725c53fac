// A café where little has happened yet, for the tests of who is told what. It's January 10, 2027,
// and there's one session, on February 13.
//
//   Skill    Mender          Learners
//   Darning  Meg (555 0110)  Ann (555 0101), Lia (555 0102)
//   Zippers  Tom             Ben
//   Hems     Priya
//
// Everyone has an address. Ann and Ben are invited and seated, and were emailed. Nobody has
// answered.
import calls { Edit }
import server/scenarios { wait }
import ./actors { member, organizer }
import ./cafe { Cafe }
import ./dates { february, set_clock }
import ./people { Details }

pub fn quiet_cafe() -> Cafe {
  set_clock("2027-01-10T12:00:00Z")
  olive = organizer()
  olive.plan(february)
  [tom, priya, meg, lia] =
    ["Tom", "Priya", "Meg", "Lia"].map(name => member(olive, name)) else never
  var ids = Map<Text, Text>()
  for (name, id) in [("Tom", tom.id), ("Priya", priya.id), ("Meg", meg.id), ("Lia", lia.id)] {
    ids[name] = id
  }

  for (name, phone) in [("Meg", "555 0110"), ("Lia", "555 0102")] {
    with_phone = Edit.of(Details { name }, Details { name, phone })
    _ = olive.client.send(Server.people.update(ids[name], with_phone))
  }

  for (name, phone) in [("Ben", ""), ("Ann", "555 0101")] {
    details = Details { name, phone, email: "{name.lower_ascii()}@example.com" }
    ids[name] = olive.client.send(Server.people.add(details, []))
  }

  for (skill, mender, learners) in [
    ("Zippers", "Tom", "Ben"),
    ("Hems", "Priya", ""),
    ("Darning", "Meg", "Ann Lia"),
  ] {
    ids[skill] = olive.add_skill(skill)
    olive.vouch(ids[mender], ids[skill])
    for name in learners.words() { olive.enroll(ids[name], ids[skill]) }
  }

  cafe = Cafe { olive, meg, priya, tom, lia, ids }
  cafe.invite("Ann", "Darning")
  cafe.invite("Ben", "Zippers")
  wait(30s)
  cafe
}
