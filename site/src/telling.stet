// Tells an organizer which guests a letter will reach, before they change a session's plans.
import ../../src/letters { Addressee }

// In each of these views, `found` is none until the server has answered.
pub view HowTheyWillHear(found: List<Addressee>?, person_id: Str) {
  guest = found?.first_where(it => it.id == person_id) else return

  <p>
    if guest.gets_letter {
      "They'll be told by email."
    } else {
      "They won't get an email, so tell them yourself."
      if not guest.phone.is_blank() { " Their number is {guest.phone}." }
    }
  </p>
}

// The ids of those whom WhoToTell names.
pub fn ids_named(found: List<Addressee>?) -> List<Text> {
  (found else []).filter(guest => not guest.gets_letter).map(guest => guest.id)
}

pub view WhoToTell(found: List<Addressee>?) {
  guests = found else return
  untold = guests.filter(guest => not guest.gets_letter)

  if not untold.is_empty() {
    <div class="alert untold">
      <p>"These people won't get an email, so tell them yourself:"</p>
      <ul>
        for guest in untold {
          <li>
            {guest.name} if not guest.phone.is_blank() { ": {guest.phone}" }
          </li>
        }
      </ul>
    </div>
  }
  if untold.size < guests.size {
    everyone = if untold.is_empty() { "Everyone" } else { "Everyone else" }
    <p>"{everyone} who is invited will be told by email."</p>
  }
}
