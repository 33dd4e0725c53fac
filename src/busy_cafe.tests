// A café with a few months behind it, for the tests that read back lists and figures.
//
//   Skill        Menders                        Learners, with their steps so far
//   Darning      Meg                            Lia 2, Carla 0, and Gus 0, who is away
//   Hems         Meg, Priya, and Noor by steps  Lia 0
//   Leatherwork  Ingrid, who is away            Elsa 0
//   Patching     Priya, Tom                     Dev 2
//   Zippers      Tom, and Priya has put it by   Ben 1, and Finn 0, who has put it by
import ./actors { Actor, member, organizer }
import ./dates { april, december, february, january, march }
import ./learning
import ./people { Details }

pub data BusyCafe { olive: Actor, meg: Actor, tom: Actor, lia: Actor, darning: Text, carla: Text }

pub fn BusyCafe.new() -> BusyCafe {
  olive = organizer()
  for day in [december, january, february, march(13), april] { olive.plan(day) }
  [zippers, patching, leather, hems, darning] = [
    "Zippers", "Patching", "Leatherwork", "Hems", "Darning",
  ].map(name => olive.add_skill(name)) else never

  (meg, tom, lia) =
    (member(olive, "Meg Osei"), member(olive, "Tom Rivera"), member(olive, "Lia Chen"))
  (priya, ingrid) = (olive.note("Priya Nair"), olive.note("Ingrid Holm"))
  for skill in [darning, hems] { olive.vouch(meg.id, skill) }
  for skill in [zippers, patching] { olive.vouch(tom.id, skill) }
  for skill in [hems, patching, zippers] { olive.vouch(priya, skill) }
  olive.vouch(ingrid, leather)

  for skill in [darning, hems] { olive.enroll(lia.id, skill) }
  meg.teach(lia.id, darning, [december, january])
  meg.teach(olive.note("Noor Haddad", wants: [hems]), hems, [december, january, february])
  tom.teach(olive.note("Dev Patel", wants: [patching]), patching, [january, february])
  tom.teach(olive.note("Ben Okafor", wants: [zippers]), zippers, [february])
  _ = olive.note("Elsa Berg", wants: [leather])
  details = Details {
    name: "Carla Weiss",
    email: "carla@example.com",
    phone: "555 0142",
    note: "Knits, and brought her father's sweater.",
  }

  carla = olive.client.send(Server.people.add(details, [darning]))

  for id in [priya, olive.note("Finn Walsh", wants: [zippers])] {
    olive.client.send(Server.learning.put_aside(id, zippers, true))
  }

  for id in [ingrid, olive.note("Gus Amari", wants: [darning])] {
    olive.client.send(Server.people.set_away(id, true))
  }

  BusyCafe { olive, meg, tom, lia, darning, carla }
}
