// A café where little has happened yet, for the tests of who is told what. It's January 10, 2027,
// and there's one session, on February 13.
//
//   Skill    Mender          Learners
//   Darning  Meg (555 0110)  Ann (555 0101), Lia (555 0102)
//   Zippers  Tom             Ben
//   Hems     Priya
//
// Everyone has an address. Ann and Ben are invited and seated, and were emailed. Nobody has
// answered.
import server/scenarios { wait }
import ./cafe { Cafe }
import ./dates { february }

pub fn quiet_cafe() -> Cafe {
  cafe = Cafe(
    [february],
    [
      ("Darning", "Meg", "Ann Lia"),
      ("Zippers", "Tom", "Ben"),
      ("Hems", "Priya", ""),
    ],
  )

  for (name, phone) in [("Meg", "555 0110"), ("Ann", "555 0101"), ("Lia", "555 0102")] {
    cafe.olive.set_phone(cafe.id(name), phone)
  }

  cafe.invite("Ann", "Darning")
  cafe.invite("Ben", "Zippers")
  wait(30s)
  cafe
}
