// A café with more learners than places, for the tests of seats. It's January 10, 2027, and there
// are sessions on December 12, January 9, February 13 and March 13.
//
//   Skill    Menders          Learners, with their steps so far
//   Darning  Meg              Lia 2, Ann 1, Joe 0
//   Zippers  Priya, Tom       Ben 1, Dev 0
//   Hems     Meg, Priya, Tom  Joe 1, Eva 0, Finn 0
import ./cafe { Cafe }
import ./dates { december, february, january, march }

pub fn seating_cafe() -> Cafe {
  cafe = Cafe(
    [december, january, february, march(13)],
    [
      ("Darning", "Meg", "Lia Ann Joe"),
      ("Zippers", "Priya Tom", "Ben Dev"),
      ("Hems", "Meg Priya Tom", "Joe Eva Finn"),
    ],
  )

  cafe.meg.teach(cafe.id("Lia"), cafe.id("Darning"), [december, january])
  cafe.meg.teach(cafe.id("Ann"), cafe.id("Darning"), [january])
  cafe.meg.teach(cafe.id("Joe"), cafe.id("Hems"), [january])
  cafe.tom.teach(cafe.id("Ben"), cafe.id("Zippers"), [january])
  cafe
}
