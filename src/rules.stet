// The rules that every change has to follow, whichever mutation or job made it. Each one is tested
// as a change is saved, and its `proved require` shows that no code can break it.
part of state

pub State is saved_state.Stored {
  keeps_members = true
  keeps_jobs = true
  staff_role = Role.organizer.rank()  // Only organizers can call an export that takes `Staff`.

  // "Today" is as it was before the change, so that a new time zone can't bring a seat back.
  fn add_to_change(before: State, edit after: State, edit tx: saved_state.Tx) {
    release_seats(before, edit after, before.today(tx.now))
  }

  fn rules(before: State, after: State, edit tx: saved_state.Tx) {
    // A new table won't compile until it's listed here.
    State {
      people,
      contacts,
      accounts,
      skills,
      trainings,
      sessions,
      moves,
      invitations,
      answers,
      seats,
      time_zone,
    } = after

    author = Author {
      person_id: before.accounts.get(tx.user_id),
      is_organizer: tx.role >= Role.organizer.rank(),
    }

    kept_book = tx.keeps_rule(
      "only organizers keep the people, sign-ins, skills and sessions",
      author.is_organizer
        or (people.all_changes(before.people, (id, was, now) => author.edits_own_page(id, was, now))
          and contacts.all_changes(before.contacts, (_, _, _) => false)
          and accounts.all_changes(before.accounts, (_, _, _) => false)
          and skills.all_changes(before.skills, (_, _, _) => false)
          and sessions.all_changes(before.sessions, (_, _, _) => false)
          and moves.all_changes(before.moves, (_, _, _) => false)
          and time_zone == before.time_zone),
    )
    proved require kept_book

    kept_accounts = tx.keeps_rule(
      "a sign-in stays with its person",
      accounts.all_changes(before.accounts, (_, was, now) => was is none or now is none),
    )
    proved require kept_accounts

    // This isn't an invariant, since an older book may have such a pair, and still has to open.
    kept_names = tx.keeps_rule(
      "no person or skill is given a name that looks like another's",
      people.all_changes(before.people, (id, was, now) => {
        name = now?.name else return true
        was?.name == name or not after.has_namesake(id, name)
      })
        and skills.all_changes(before.skills, (id, was, now) => {
          name = now?.name else return true
          was?.name == name or not after.has_other_skill_named(id, name)
        }),
    )
    proved require kept_names

    // Training's own `where` keeps the steps in order, at separate sessions.
    kept_history = tx.keeps_rule(
      "steps are added one at a time, and only the latest is taken back",
      trainings.all_changes(before.trainings, (key, was, now) => {
        is_erased = now is none and author.is_organizer and not people.has(key.0)
        is_erased or author.keeps_history(steps_in(was), steps_in(now))
      }),
    )
    proved require kept_history

    kept_apart = tx.keeps_rule(
      "nobody records a step for themselves",
      trainings.all_changes(before.trainings, (key, was, now) => {
        added_step(was, now) is none or author.person_id != key.0
      }),
    )
    proved require kept_apart

    kept_menders = tx.keeps_rule(
      "only someone qualified in the skill records a step, in their own name",
      trainings.all_changes(before.trainings, (key, was, now) => {
        step = added_step(was, now) else return true
        author.person_id == step.mender_id
          and before.trainings.get((step.mender_id, key.1)) is some(own)
          and own.could_teach_at(step.session)
      }),
    )
    proved require kept_menders

    kept_dates = tx.keeps_rule(
      "a step belongs to a session whose day has come",
      trainings.all_changes(before.trainings, (_, was, now) => {
        step = added_step(was, now) else return true
        sessions.has(step.session) and step.session <= before.today(tx.now)
      }),
    )
    proved require kept_dates

    kept_vouching = tx.keeps_rule(
      "only an organizer vouches: never for a learner, and for themselves only as the first mender",
      trainings.all_changes(before.trainings, (key, was, now) => {
        if voucher_in(now) is none or voucher_in(now) == voucher_in(was) { return true }
        was is none
          and author.is_organizer
          and voucher_in(now) == author.person_id
          and (author.person_id != key.0 or not before.has_mender_for(key.1))
      }),
    )
    proved require kept_vouching

    kept_choices = tx.keeps_rule(
      "only a person or an organizer chooses that person's skills",
      trainings.all_changes(before.trainings, (key, was, now) => {
        author.speaks_for(key.0)
          or (was?.since == now?.since and was?.is_put_aside == now?.is_put_aside)
      }),
    )
    proved require kept_choices

    kept_vouches = tx.keeps_rule(
      "only an organizer takes a vouch away",
      author.is_organizer or trainings.all_changes(before.trainings, (_, was, now) => {
        voucher_in(was) is none or voucher_in(now) == voucher_in(was)
      }),
    )
    proved require kept_vouches

    kept_invitations = tx.keeps_rule(
      "only organizers invite, and never to a session that's over",
      invitations.all_changes(before.invitations, (key, was, now) => {
        if was?.skill_id == now?.skill_id { return true }
        author.is_organizer
          and (now is none or (sessions.has(key.0) and key.0 >= before.today(tx.now)))
      }),
    )
    proved require kept_invitations

    kept_moves = moves.all_changes(before.moves, (_, was, now) => {
      was is none and now is some(move) and takes_everyone_along(before, after, move)
    })

    tx.guard_rule("a move stays in the book, and loses no invitation or seat", kept_moves)
    if not tx.skips_proof {
      proved require if before.has_sound_seats() { kept_moves }
    }

    kept_answers = tx.keeps_rule(
      "only a person or an organizer says whether that person is coming",
      answers.all_changes(before.answers, (key, _, _) => author.speaks_for(key.1)),
    )
    proved require kept_answers

    kept_past_answers = tx.keeps_rule(
      "once a session is over, an answer only goes with its person or its session",
      answers.all_changes(before.answers, (key, _, now) => {
        key.0 >= before.today(tx.now) or (now is none and not after.knows(key))
      }),
    )
    proved require kept_past_answers

    kept_seating = tx.keeps_rule(
      "only organizers give seats, and never at a session that's over",
      seats.all_changes(before.seats, (key, _, now) => {
        now is none or (author.is_organizer and key.0 >= before.today(tx.now))
      }),
    )
    proved require kept_seating

    kept_seats = tx.keeps_rule(
      "a seat only goes with its session, or with something that it rests on",
      seats.all_changes(before.seats, (key, was, now) => {
        seat = was else return true
        now is not none or key.0 < before.today(tx.now) or not after.bears_out_seat(key, seat)
      }),
    )
    proved require kept_seats

    kept_past_seats = tx.keeps_rule(
      "a new time zone brings back no seat",
      time_zone == before.time_zone or seats.all().keys().all(key => key.0 >= before.today(tx.now)),
    )
    proved require kept_past_seats

    // So the guards on seats in `invariants` never refuse a change, such as someone's answer.
    if not tx.skips_proof {
      proved require if before.has_sound_seats() { after.has_sound_seats() }
    }
  }

  // A release also tests these on the rows that it starts with.
  fn invariants(before: State, after: State, edit checks: saved_state.Checks) {
    State { people, contacts, accounts, skills, trainings, sessions, invitations, answers, .. } =
      after

    kept_trainings = checks.keeps_rule(
      "a training's person and skill are in the book",
      trainings.all_changes(before.trainings, (key, was, _) => {
        was is not none or (people.has(key.0) and skills.has(key.1))
      })
        and people.all_changes(
          before.people,
          (id, _, now) => now is not none or trainings.count_under(id) == 0,
        )
        and skills.all_changes(
          before.skills,
          (id, _, now) => now is not none or not after.is_skill_in_use(id),
        ),
    )
    proved require kept_trainings

    kept_steps = checks.keeps_rule(
      "a step has its session in the book, and someone else who was qualified by then",
      trainings.all_changes(before.trainings, (key, was, now) => {
        earlier = steps_in(was)
        steps_in(now).all(step => earlier.has(step) or after.bears_out(key, step))
      }),
    )
    proved require kept_steps

    kept_teachers = checks.keeps_rule(
      "someone whose name is on a step stays qualified",
      trainings.all_changes(before.trainings, (key, was, now) => {
        was?.is_qualified() != true
          or (now?.is_qualified() == true and steps_in(now) == steps_in(was))
          or not after.has_taught(key)
      }),
    )
    proved require kept_teachers

    kept_sessions = checks.keeps_rule(
      "a session that has steps stays in the book",
      sessions.all_changes(
        before.sessions,
        (day, _, now) => now is not none or not after.has_steps_at(day),
      ),
    )
    proved require kept_sessions

    kept_guests = checks.keeps_rule(
      "an invitation or an answer has its session and its person in the book",
      invitations.all_changes(
        before.invitations,
        (key, was, _) => was is not none or after.knows(key),
      )
        and answers.all_changes(
          before.answers,
          (key, was, _) => was is not none or after.knows(key),
        )
        and sessions.all_changes(before.sessions, (day, _, now) => {
          now is not none or (invitations.count_under(day) == 0 and answers.count_under(day) == 0)
        })
        and people.all_changes(
          before.people,
          (id, _, now) => now is not none or not after.is_on_a_guest_list(id),
        ),
    )
    proved require kept_guests

    kept_details = checks.keeps_rule(
      "contact details and sign-ins have their person in the book",
      contacts.all_changes(before.contacts, (id, was, _) => was is not none or people.has(id))
        and accounts.all_new_values(before.accounts, id => id, id => people.has(id))
        and people.all_changes(before.people, (id, _, now) => {
          now is not none or (not contacts.has(id) and after.account_of(id) is none)
        }),
    )
    proved require kept_details

    // `rules` proves that no change breaks these two, which rests on their having held before it.
    checks.guard_rule(
      "a seat has its invitation, and a learner and a mender who can both come to it",
      bears_out_every_seat(before, after),
    )

    checks.guard_rule(
      "no mender has more seated at a session than their places",
      has_places_for_every_seat(before, after),
    )

    // Those only look at the rows that changed. This shows that they're enough for all of the rows.
    proved require if before.is_sound() and checks.have_passed() { after.is_sound() }
    proved require if before.has_sound_seats() and checks.have_passed() { after.has_sound_seats() }
  }
}

fn State.bears_out(self, learner: TrainingKey, step: Step) -> Bool {
  @sessions.has(step.session)
    and step.mender_id != learner.0
    and @trainings.get((step.mender_id, learner.1))?.could_teach_at(step.session) == true
}

fn takes_everyone_along(before: State, after: State, move: Move) -> Bool {
  claim result == every id: Text {
    before.invitations.row((move.from, id)) is none
      or (after.invitations.row((move.to, id)) == before.invitations.row((move.from, id))
        and after.seats.row((move.to, id)) == before.seats.row((move.from, id)))
  }

  before.invitations.keys_in(:under(move.from)).all(key => {
    was: GuestKey = (move.from, key.1)
    now: GuestKey = (move.to, key.1)
    after.invitations.get(now) == before.invitations.get(was)
      and after.seats.get(now) == before.seats.get(was)
  })
}

fn State.knows(self, guest: GuestKey) -> Bool { @sessions.has(guest.0) and @people.has(guest.1) }

fn State.is_on_a_guest_list(self, person_id: Str) -> Bool {
  days = @sessions.all().keys()
  days.any(day => @invitations.has((day, person_id)) or @answers.has((day, person_id)))
}

// Whoever is making a change. A job has no person.
data Author { person_id: Text?, is_organizer: Bool }

fn Author.speaks_for(self, person_id: Str) -> Bool { @is_organizer or @person_id == person_id }

// Anyone may change whether they're away, and their places, but not their name.
fn Author.edits_own_page(self, id: Str, was: Person?, now: Person?) -> Bool {
  @person_id == id and was?.name == now?.name
}

fn Author.keeps_history(self, was: [Step], now: [Step]) -> Bool {
  if now.size == was.size + 1 { return now[..was.size] == was }
  if now.size + 1 != was.size { return now == was }
  was[..now.size] == now and @speaks_for(was[now.size].mender_id)
}

fn steps_in(row: Training?) -> List<Step> { row?.steps else [] }

fn voucher_in(row: Training?) -> Text? { (try row).vouched_by }

fn added_step(was: Training?, now: Training?) -> Step? {
  steps = steps_in(now)
  if steps.size > steps_in(was).size { steps.last() } else { none }
}
