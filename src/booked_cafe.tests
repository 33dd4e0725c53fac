// A café whose February session is booked, for the tests of changing it. It's January 10, 2027, and
// there are sessions on December 12, January 9, February 13 and March 13.
//
//   Skill    Mender  Learners, with their steps so far
//   Darning  Meg     Lia 2, Ann 1, Joe 0
//   Zippers  Tom     Ben 1, Dev 0, Eva 0
//
// On February 13, Lia and Ann sit with Meg, and Ben with Tom, and all three were emailed. Joe, who
// has a number but no address, needs a mender. Meg and Lia have said yes, and Eva has said no.
// Priya signs in, and has no skills.
import server/scenarios { wait }
import ./cafe { Cafe }
import ./dates { december, february, january, march }

pub fn booked_cafe() -> Cafe {
  cafe = Cafe(
    [december, january, february, march(13)],
    [
      ("Darning", "Meg", "Lia Ann Joe"),
      ("Zippers", "Tom", "Ben Dev Eva"),
    ],
  )

  cafe.olive.set_email(cafe.id("Joe"), "")
  cafe.olive.set_phone(cafe.id("Joe"), "555 0100")
  cafe.meg.teach(cafe.id("Lia"), cafe.id("Darning"), [december, january])
  cafe.meg.teach(cafe.id("Ann"), cafe.id("Darning"), [january])
  cafe.tom.teach(cafe.id("Ben"), cafe.id("Zippers"), [january])

  for name in ["Lia", "Ann", "Joe"] { cafe.invite(name, "Darning") }
  cafe.invite("Ben", "Zippers")
  for name in ["Meg", "Lia"] { cafe.answer(name, :coming) }
  cafe.answer("Eva", :not_coming)
  wait(30s)
  cafe
}
