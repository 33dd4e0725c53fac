// Whom an organizer has to tell of a change themselves, because no letter will. This is a part so
// that `addressees` keeps its address, which a page that's open during a deploy still calls.
part of letters

import calls
import server/backend { Now, Request, Staff, User }
import ./access
import ./access { Viewer }
import ./state { database }

// `gets_letter` says whether the book would try to email them about a change or a withdrawal.
pub data Addressee { key id: Text, name: Text, phone: Text, gets_letter: Bool }

// Everyone who is invited to this session or has said yes to it, by name. A query that takes `db`
// can't read the sign-ins.
export query addressees(staff: Staff, request: Request, now: Now, day: Date) -> List<Addressee> {
  sign_ins = database.members()
  database.read(
    request,
    db => addressees_in(db, access.viewer_for(db, User.of_staff(staff)), sign_ins, now, day),
  )
}

// Whether this person may turn up on that day.
spec fn is_expected(db: State, day: Date, person_id: Str) -> Bool {
  db.invitations.row((day, person_id)) is not none or db.answers.row((day, person_id)) == :coming
}

fn addressees_in(
  db: State,
  viewer: Viewer,
  sign_ins: Members,
  now: Moment,
  day: Date,
) -> List<Addressee> {
  // Nobody who may turn up is forgotten.
  claim if db.is_sound() and viewer.standing is :organizer {
    succeeds and every id: Text {
      is_expected(db, day, id) == any it in result { it.id == id }
    }
  }

  claim if succeeds { result.all_distinct(it => it.id) }

  // Nobody is left to a letter that `queue_for_guests` wouldn't queue.
  claim if succeeds {
    every it in result {
      not it.gets_letter or db.invitations.row((day, it.id))?.is_owed_news() == true
    }
  }

  is_over = day < db.today(now)
  expected = access.expected_at(db, viewer, day).map(id => {
    contact = access.contact(db, viewer, id)
    is_owed_news = db.invitations.get((day, id))?.is_owed_news() == true
    has_address = recipient_of(db, sign_ins, id, contact.email) is not none
    Addressee {
      id,
      name: access.person(db, viewer, id).name,
      phone: contact.phone,
      gets_letter: is_owed_news and has_address and not is_over,
    }
  })

  expected.sorted_by(it => state.name_order(it.name))
}

// Whether someone who may turn up is owed no letter, and isn't among those whom the organizer was
// asked to tell.
pub spec fn overlooks_someone(db: State, day: Date, named: [Text]) -> Bool {
  any id: Text {
    is_expected(db, day, id)
      and db.invitations.row((day, id))?.is_owed_news() != true
      and not named.has(id)
  }
}

// A yes can arrive after the organizer's dialog was drawn, and before their change does.
pub fn check_all_are_named(db: State, day: Date, named: [Text]) {
  claim fails == overlooks_someone(db, day, named)

  known = Set.of(named)
  guests = db.invitations.keys_in(:under(day)) + db.answers.keys_in(:under(day))
  if guests.any(key => needs_telling(db, day, key.1) and not known.has(key.1)) {
    fail calls.invalid("There's someone else to tell, so check the list and try again.")
  }
}

fn needs_telling(db: State, day: Date, person_id: Str) -> Bool {
  invitation =
    db.invitations.get((day, person_id)) else return db.answers.get((day, person_id)) == :coming
  not invitation.is_owed_news()
}
