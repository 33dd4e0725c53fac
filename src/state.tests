// These tests break each rule in rules.stet on purpose. The mutations never do, so nothing else
// would notice if a rule were weakened or removed.

import ./dates { march }
import ./training { taught_on, vouched }

// It's March 5, and there are sessions on the 1st to the 6th. Olive is the organizer. Meg darns,
// and Zed does zippers. Lia has watched Meg darn on the 1st, and Nia finished darning on the 4th.
// Each person's account has the same id as they do.
fn sample_book() -> State {
  var book = State {}
  for id in ["olive", "meg", "zed", "lia", "nia"] {
    book.people.insert(id, Person { name: "Someone" })
    book.accounts.insert(id, id)
  }

  for day in 1..=6 {
    book.sessions.insert(march(day), Session { starts: time.time_of_day(Moment.epoch()) })
  }

  for id in ["darning", "zippers", "hems"] { book.skills.insert(id, Skill { name: id }) }
  book.trainings.insert(("meg", "darning"), vouched())
  book.trainings.insert(("zed", "zippers"), vouched())
  book.trainings.insert(("lia", "darning"), taught_on([1]))
  book.trainings.insert(("nia", "darning"), taught_on([1, 2, 4]))
  book
}

// Replaces someone's steps in darning, each of which is given as its day and its mender.
fn set_steps(edit book: State, person_id: Str, given: [(Int, Str)]) {
  steps = given.map(((day, mender_id)) => Step { session: march(day), mender_id })
  book.trainings.put((person_id, "darning"), Training { since: march(1), steps })
}

// The rule that `user_id` would break by saying that `mender_id` saw Lia help on this day.
fn broken_by_step(user_id: Str, mender_id: Str, day: Int) -> Text {
  broken_by(user_id, book => set_steps(edit book, "lia", [(1, "meg"), (day, mender_id)]))
}

// Returns the name of the rule that `user_id` would break by this edit, or "" if there's none.
fn broken_by(user_id: Str, make_edit: fn(edit State)) -> Text {
  broken_in(sample_book(), user_id, make_edit)
}

fn broken_in(before: State, user_id: Str, make_edit: fn(edit State)) -> Text {
  role: Role = if user_id == "olive" { :organizer } else { :member }
  var after = copy before, tx = saved_state.fake_tx(user_id, march(5).start_of_day(), role.rank())
  make_edit(edit after)
  saved_state.run_rules(before, after, edit tx)
  if tx.broken_rule is some(rule) { "{rule.text()}" } else { "" }
}

test "only organizers keep the people, sign-ins, skills and sessions" {
  rule = "only organizers keep the people, sign-ins, skills and sessions"
  expect broken_by("olive", book => book.people.put("new", Person { name: "New" })) == ""
  expect broken_by("meg", book => book.people.put("new", Person { name: "New" })) == rule
  expect broken_by("meg", book => book.accounts.remove("lia")) == rule
  expect broken_by("meg", book => book.contacts.put("meg", Private("meg", Contact {}))) == rule
  expect broken_by("meg", book => book.skills.put("hems", Skill { name: "Hems" })) == rule
  expect broken_by("meg", book => book.sessions.remove(march(6))) == rule
  move = Move { from: march(6), to: march(7) }
  expect broken_by("meg", book => book.moves.put(0, move)) == rule
  expect broken_by("meg", book => { book.time_zone = "Asia/Tokyo" }) == rule

  away = Person { name: "Someone", is_away: true }
  expect broken_by("meg", book => book.people.put("meg", away)) == ""
  expect broken_by("meg", book => book.people.put("zed", away)) == rule
  expect broken_by("meg", book => book.people.put("meg", Person { name: "Zed" })) == rule

  roomy = Person { name: "Someone", places: 6 }
  expect broken_by(each("meg", "olive"), book => book.people.put("meg", roomy)) == ""
  expect broken_by(each("zed", "lia"), book => book.people.put("meg", roomy)) == rule
}

test "a sign-in stays with its person" {
  expect broken_by("olive", book => book.accounts.remove("meg")) == ""
  broken = broken_by("olive", book => {
    book.accounts.remove("meg")
    book.accounts.put("olive", "meg")
  })

  expect broken == "a sign-in stays with its person"
}

test "no person or skill is given a name that looks like another's" {
  rule = "no person or skill is given a name that looks like another's"
  id = each("new", "lia")
  expect broken_by("olive", book => book.people.put(id, Person { name: "Some one" })) == ""
  expect broken_by("olive", book => book.people.put(id, Person { name: "SOMEONE" })) == rule
  expect broken_by("olive", book => book.skills.put("hems", Skill { name: "Hems" })) == ""
  expect broken_by("olive", book => book.skills.put(id, Skill { name: "hems\u{200b}" })) == rule
}

// The rule and the routes share `look_of`, so no proof would notice a mistake in it.
test "a name looks the same whatever its case, its spacing and its invisible characters" {
  gap = each(" ", "  ", "\t", "\n", "\u{a0}", " \u{200b} ")
  unseen = each("", "\u{ad}", "\u{200b}", "\u{200e}", "\u{feff}")
  expect look_of("{gap}zoe\u{308}{gap}L{unseen}EE{unseen}") == look_of("Zoë Lee")
  expect look_of(each("Zoe Lee", "ZoëLee", "Zoë Lee B")) != look_of("Zoë Lee")
}

test "steps are added one at a time, and only the latest is taken back" {
  rule = "steps are added one at a time, and only the latest is taken back"
  expect broken_by("meg", book => set_steps(edit book, "lia", [(1, "meg"), (2, "meg"), (3, "meg")]))
    == rule
  expect broken_by("meg", book => set_steps(edit book, "lia", [(2, "meg")])) == rule
  expect broken_by("meg", book => set_steps(edit book, "lia", [(2, "meg"), (3, "meg")])) == rule
  expect broken_by("meg", book => set_steps(edit book, "nia", [(1, "meg"), (4, "meg")])) == rule
  expect broken_by("olive", book => book.trainings.remove(("nia", "darning"))) == rule

  expect broken_by(each("meg", "olive"), book => set_steps(edit book, "lia", [])) == ""
  expect broken_by(each("nia", "lia"), book => set_steps(edit book, "lia", [])) == rule
}

test "nobody records a step for themselves" {
  expect broken_by_step("lia", each("lia", "meg"), 2) == "nobody records a step for themselves"
}

test "only someone qualified in the skill records a step, in their own name" {
  rule = "only someone qualified in the skill records a step, in their own name"
  expect broken_by_step("meg", "meg", 2) == "" and broken_by_step("nia", "nia", 4) == ""
  for unqualified in ["olive", "zed"] { expect broken_by_step(unqualified, unqualified, 2) == rule }
  expect broken_by_step("olive", "meg", 2) == rule
  expect broken_by_step("nia", "nia", 3) == rule  // She was still learning then.
}

test "a step belongs to a session whose day has come" {
  rule = "a step belongs to a session whose day has come"
  expect broken_by_step("meg", "meg", 5) == "" and broken_by_step("meg", "meg", 6) == rule

  no_session = Step { session: Date { year: 2027, month: 2, day: 1 }, mender_id: "meg" }
  watched = Training { since: march(1), steps: [no_session] }
  expect broken_by("meg", book => book.trainings.put(("zed", "darning"), watched)) == rule
}

test "someone whose name is on a step stays qualified" {
  expect broken_by("olive", book => book.trainings.remove(("zed", "zippers"))) == ""
  expect broken_by("olive", book => book.trainings.remove(("meg", "darning")))
    == "someone whose name is on a step stays qualified"
}

test "a mender can't go in the change that puts their name on a step" {
  by_olive = Training { since: march(1), steps: [Step { session: march(1), mender_id: "olive" }] }
  var before = sample_book()
  before.trainings.put(("olive", "zippers"), vouched())
  before.trainings.put(("lia", "zippers"), taught_on([]))
  expect broken_in(before, "olive", book => {
    book.trainings.put(("lia", "zippers"), by_olive)
    book.trainings.remove(("olive", "zippers"))
  }) == "a step has its session in the book, and someone else who was qualified by then"
}

test "a session that has steps stays in the book" {
  expect broken_by("olive", book => book.sessions.remove(march(3))) == ""
  expect broken_by("olive", book => book.sessions.remove(march(2)))
    == "a session that has steps stays in the book"
}

test "vouching is no way around the steps" {
  rule =
    "only an organizer vouches: never for a learner, and for themselves only as the first mender"
  expect broken_by("olive", book => book.trainings.put(("zed", "darning"), vouched())) == ""
  expect broken_by("olive", book => book.trainings.put(("olive", "hems"), vouched())) == ""
  expect broken_by(
    "olive",
    book => book.trainings.put((each("lia", "olive"), "darning"), vouched()),
  ) == rule

  by_meg = Training { since: march(1), vouched_by: "meg" }
  expect broken_by(each("meg", "olive"), book => book.trainings.put(("zed", "darning"), by_meg))
    == rule
}

test "only an organizer takes a vouch away" {
  rule = "only an organizer takes a vouch away"
  key: TrainingKey = ("zed", "zippers")
  learning = Training { ..vouched(), vouched_by: none }
  expect broken_by(each("meg", "lia", "zed"), book => book.trainings.put(key, learning)) == rule
  expect broken_by("zed", book => book.trainings.remove(key)) == rule
  expect broken_by("olive", book => book.trainings.remove(key)) == ""
  expect broken_by("zed", book => book.trainings.put(key, Training {
    ..vouched(),
    is_put_aside: true,
  })) == ""
}

test "only a person or an organizer chooses that person's skills" {
  rule = "only a person or an organizer chooses that person's skills"
  aside = Training { ..taught_on([1]), is_put_aside: true }
  expect broken_by(each("lia", "olive"), book => book.trainings.put(("lia", "darning"), aside))
    == ""
  expect broken_by("meg", book => book.trainings.put(("lia", "darning"), aside)) == rule
  expect broken_by("meg", book => book.trainings.put(("lia", "hems"), taught_on([]))) == rule
  expect broken_by("meg", book => book.trainings.remove(("zed", "zippers"))) == rule
}

test "a training's person and skill are in the book" {
  rule = "a training's person and skill are in the book"
  expect broken_by("olive", book => book.trainings.put(("nobody", "hems"), taught_on([]))) == rule
  expect broken_by("olive", book => book.trainings.put(("lia", "nothing"), taught_on([]))) == rule
  expect broken_by("olive", book => book.people.remove("lia")) == rule
  expect broken_by("olive", book => book.skills.remove("zippers")) == rule
}

test "only organizers invite, and never to a session that's over" {
  rule = "only organizers invite, and never to a session that's over"
  invitation = Invitation { skill_id: "darning" }
  expect broken_by("olive", book => book.invitations.put((march(5), "lia"), invitation)) == ""
  expect broken_by("meg", book => book.invitations.put((march(5), "lia"), invitation)) == rule
  expect broken_by("olive", book => book.invitations.put((march(each(4, 7)), "lia"), invitation))
    == rule
}

test "only a person or an organizer says whether that person is coming" {
  expect broken_by(each("lia", "olive"), book => book.answers.put((march(6), "lia"), :coming)) == ""
  expect broken_by("meg", book => book.answers.put((march(6), "lia"), :coming))
    == "only a person or an organizer says whether that person is coming"
}

test "once a session is over, an answer only goes with its person or its session" {
  rule = "once a session is over, an answer only goes with its person or its session"
  var before = sample_book()
  before.people.put("vic", Person { name: "Vic" })
  for id in ["lia", "vic"] { before.answers.put((march(3), id), :coming) }

  for id in ["lia", "olive"] {
    expect broken_in(before, id, book => book.answers.put((march(5), "lia"), :coming)) == ""
    expect broken_in(before, id, book => book.answers.put((march(4), "lia"), :coming)) == rule
    expect broken_in(before, id, book => book.answers.put((march(3), "lia"), :not_coming)) == rule
    expect broken_in(before, id, book => book.answers.remove((march(3), "lia"))) == rule
  }

  expect broken_in(before, "olive", book => {
    book.answers.remove((march(3), "vic"))
    book.people.remove("vic")
  }) == ""

  expect broken_in(before, "olive", book => {
    _ = book.answers.remove_range(:under(march(3)))
    book.sessions.remove(march(3))
  }) == ""
}

test "an invitation or an answer has its session and its person in the book" {
  rule = "an invitation or an answer has its session and its person in the book"
  invitation = Invitation { skill_id: "darning" }
  expect broken_by("olive", book => book.invitations.put((march(6), "nobody"), invitation)) == rule
  expect broken_by("olive", book => book.answers.put((march(6), "nobody"), :coming)) == rule
  expect broken_by("olive", book => book.answers.put((march(7), "lia"), :coming)) == rule

  var before = sample_book()
  before.people.put("vic", Person { name: "Vic" })
  guest: GuestKey = (march(each(3, 6)), "vic")
  if each(true, false) {
    before.invitations.put(guest, invitation)
  } else {
    before.answers.put(guest, :coming)
  }

  expect broken_in(before, "olive", book => book.people.remove("vic")) == rule
  expect broken_in(before, "olive", book => book.sessions.remove(guest.0)) == rule
}

test "contact details and sign-ins have their person in the book" {
  rule = "contact details and sign-ins have their person in the book"
  details = Private("vic", Contact {})
  expect broken_by("olive", book => book.contacts.put("vic", details)) == rule
  expect broken_by("olive", book => book.accounts.put("vic", "vic")) == rule

  var before = sample_book()
  before.people.put("vic", Person { name: "Vic" })
  expect broken_in(before, "olive", book => book.people.remove("vic")) == ""
  if each(true, false) {
    before.contacts.put("vic", details)
  } else {
    before.accounts.put("vic", "vic")
  }

  expect broken_in(before, "olive", book => book.people.remove("vic")) == rule
}

// ## Seats

// The sample book, in which Lia and Zed are invited to darn on the 4th, 5th and 6th. Lia sits with
// Meg at each, and Meg has one place.
fn seated_book() -> State {
  var book = sample_book()
  book.people.put("meg", Person { name: "Someone", places: 1 })
  book.trainings.put(("zed", "darning"), taught_on([]))
  for day in 4..=6 {
    for id in ["lia", "zed"] {
      book.invitations.put((march(day), id), Invitation { skill_id: "darning" })
    }

    seat(edit book, day, "lia", "meg")
  }

  book
}

fn seat(edit book: State, day: Int, learner_id: Str, mender_id: Str) {
  book.seats.put((march(day), learner_id), Seat { mender_id })
}

test "only organizers give seats, and never at a session that's over" {
  rule = "only organizers give seats, and never at a session that's over"
  id = each("lia", "zed")
  expect broken_in(seated_book(), "olive", book => seat(edit book, 5, id, "nia")) == ""
  expect broken_in(seated_book(), "olive", book => seat(edit book, 4, id, "nia")) == rule
  expect broken_in(seated_book(), each("nia", id), book => seat(edit book, 5, id, "nia")) == rule
}

test "a seat only goes with its session, or with something that it rests on" {
  rule = "a seat only goes with its session, or with something that it rests on"
  expect broken_in(seated_book(), "zed", book => book.seats.remove((march(4), "lia"))) == ""
  expect broken_in(
    seated_book(),
    each("zed", "olive"),
    book => book.seats.remove((march(5), "lia")),
  ) == rule
  expect broken_in(seated_book(), "meg", book => {
    book.answers.put((march(5), "meg"), :not_coming)
    book.seats.remove((march(5), "lia"))
  }) == ""
}

// `run_rules` releases seats first, as a real change does. These would each break a rule otherwise.
test "a change that leaves a seat with nothing to rest on is saved all the same" {
  id = each("lia", "meg")
  expect broken_in(seated_book(), "olive", book => { book.time_zone = "America/Lima" }) == ""
  expect broken_in(seated_book(), "olive", book => book.invitations.remove((march(6), "lia"))) == ""
  expect broken_in(seated_book(), id, book => book.answers.put((march(6), id), :not_coming)) == ""
}

test "a seat has its invitation, and a learner and a mender who can both come to it" {
  rule = "a seat has its invitation, and a learner and a mender who can both come to it"
  var before = seated_book()
  expect broken_in(before, "olive", book => seat(edit book, 6, "zed", "nia")) == ""
  expect broken_in(before, "olive", book => seat(edit book, 6, "olive", "nia")) == rule
  for id in ["zed", "lia", "nobody"] {
    expect broken_in(before, "olive", book => seat(edit book, 6, "zed", id)) == rule
  }

  id = each("zed", "nia")
  match each(0..4) {
    0 => before.answers.put((march(6), id), :not_coming)
    1 => before.people.put(id, Person { name: "Someone", is_away: true })
    2 => _ = before.trainings.update((id, "darning"), it => { it.is_put_aside = true })
    else => before.trainings.put(("zed", "darning"), each(vouched(), taught_on([1, 2, 5])))
  }

  expect broken_in(before, "olive", book => seat(edit book, 6, "zed", "nia")) == rule
}

test "no mender has more seated at a session than their places" {
  rule = "no mender has more seated at a session than their places"
  expect broken_in(seated_book(), "olive", book => seat(edit book, 6, "zed", "meg")) == rule
  expect broken_in(seated_book(), "meg", book => book.people.put("meg", Person {
    name: "Someone",
    places: 0,
  })) == rule
}

// Moves the session on the 6th to the 7th, with these people's invitations and seats.
fn move_sixth(edit book: State, invited: [Str], seated: [Str]) {
  book.moves.put(0, Move { from: march(6), to: march(7) })
  book.sessions.put(march(7), book.sessions.get(march(6)) else never)
  book.sessions.remove(march(6))
  for id in ["lia", "zed"] { book.invitations.remove((march(6), id)) }
  for id in invited {
    book.invitations.put((march(7), id), Invitation { skill_id: "darning" })
  }

  for id in seated { seat(edit book, 7, id, "meg") }
}

test "a move stays in the book, and loses no invitation or seat" {
  rule = "a move stays in the book, and loses no invitation or seat"
  var before = seated_book()
  expect broken_in(before, "olive", book => move_sixth(edit book, ["lia", "zed"], ["lia"])) == ""
  expect broken_in(before, "olive", book => move_sixth(edit book, ["lia"], ["lia"])) == rule
  expect broken_in(before, "olive", book => move_sixth(edit book, ["lia", "zed"], [])) == rule

  before.moves.put(0, Move { from: march(8), to: march(6) })
  expect broken_in(before, "olive", book => book.moves.remove(0)) == rule
  expect broken_in(before, "olive", book => book.moves.put(0, Move {
    from: march(9),
    to: march(6),
  })) == rule
}
