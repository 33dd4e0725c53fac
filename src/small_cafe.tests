// A café that has just begun, for the tests that depend on the day and the hour. Its sessions are
// on January 9, February 13 and March 13, 2027, at 10:30, and nobody has taken a step.
//
//   Meg  the only mender for Darning  signs in
//   Tom  the only mender for Zippers  has no sign-in
//   Lia  is learning Darning          signs in, and has a phone number but no contact address
//   Ann  is learning Darning          has a contact address but no sign-in
import time { Date }
import ./actors { Actor, member, organizer }
import ./dates { february, january, march, set_clock }
import ./invitations
import ./people { Details }

pub data SmallCafe { olive: Actor, meg: Actor, tom: Text, lia: Actor, ann: Text, darning: Text }

// `now` is written as 2027-01-09T13:00:00Z.
pub fn SmallCafe.new(now: Str) -> SmallCafe {
  set_clock(now)
  olive = organizer()
  for day in [january, february, march(13)] { olive.plan(day) }
  (darning, zippers) = (olive.add_skill("Darning"), olive.add_skill("Zippers"))
  (meg, tom, lia) = (member(olive, "Meg"), olive.note("Tom"), member(olive, "Lia"))
  olive.vouch(meg.id, darning)
  olive.vouch(tom, zippers)
  olive.enroll(lia.id, darning)
  olive.set_phone(lia.id, "555 0100")
  ann = olive.client.send(Server.people.add(Details { name: "Ann", email: "ann@example.com" }, [
    darning,
  ]))
  SmallCafe { olive, meg, tom, lia, ann, darning }
}

// Olive invites someone to practice Darning.
pub fn SmallCafe.invite(self, day: Date, person_id: Str) {
  @olive.client.send(Server.invitations.invite(day, person_id, @darning))
}
