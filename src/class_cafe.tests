// The smallest café, for the tests that follow one learner.
import ./actors { Actor, member, organizer }
import ./cards { SignedStep }
import ./dates { december, february, january, march }

// Meg darns, and Lia wants to. There were sessions in December, January and February, there's one
// today, and there's another tomorrow.
pub data Class { olive: Actor, meg: Actor, lia: Actor, darning: Text }

pub fn Class.new() -> Class {
  olive = organizer()
  (meg, lia, darning) = (member(olive, "Meg"), member(olive, "Lia"), olive.add_skill("Darning"))
  olive.vouch(meg.id, darning)
  olive.enroll(lia.id, darning)
  for day in [december, january, february, march(1), march(2)] { olive.plan(day) }
  Class { olive, meg, lia, darning }
}

// Lia's steps.
pub fn Class.taken(self) -> List<SignedStep> {
  copy @olive.client.send(Server.cards.of_person(@lia.id))[0].steps
}
