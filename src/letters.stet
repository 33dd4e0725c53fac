// The emails about an invitation. Each is queued in the change that causes it, so none is lost in a
// crash, and it's written from the book as that is when it's sent.
import calls
import json { Json }
import logging
import smtp
import time { Date }
import zone
import server/backend { Now, Request, Staff, User }
import server/jobs
import server/mail
import server/members { Members }
import server/rules
import server/saved_state { Tx }
import ./access
import ./access { Viewer }
import ./mail_settings
import ./state { database, Session, State }

pub type News = invited | changed | withdrawn | moved

// Replies go to the account `reply_to`, which is the organizer who made the change. `day` is the
// one that the session had just before that change, when the book had `earlier_moves` moves.
data Letter { news: News, day: Date, person_id: Text, reply_to: Text, earlier_moves: Int = 0 }

Letter is Json { is_saved = true }

fn Letter.current_day(self, db: State) -> Date {
  db.moves_of(@day, @earlier_moves).last()?.1.to else @day
}

data Letters {}

Letters is jobs.Queue {
  name = "letters"
  Value = Letter
}

pub fn queue(db: State, edit tx: Tx, news: News, day: Date, person_id: Str) {
  letter = Letter { news, day, person_id, reply_to: tx.user_id, earlier_moves: db.moves.size() }
  Letters {}.add(edit tx, person_id, letter)
}

// Writes to everyone who may have been emailed an invitation to this session.
pub fn queue_for_guests(db: State, edit tx: Tx, news: News, day: Date) {
  for row in db.invitations.all().under(day) {
    if row.value().is_owed_news() { queue(db, edit tx, news, day, row.key().1) }
  }
}

// `gets_letter` says whether the book would try to email them about a change or a withdrawal.
pub data Addressee { key id: Text, name: Text, phone: Text, gets_letter: Bool }

// Everyone who is invited to this session or has said yes to it, by name. A query that takes `db`
// can't read the sign-ins.
export query addressees(staff: Staff, request: Request, now: Now, day: Date) -> List<Addressee> {
  sign_ins = database.members()
  database.read(
    request,
    db => addressees_in(db, access.viewer_for(db, User.of_staff(staff)), sign_ins, now, day),
  )
}

// Whether this person may turn up on that day.
spec fn is_expected(db: State, day: Date, person_id: Str) -> Bool {
  db.invitations.row((day, person_id)) is not none or db.answers.row((day, person_id)) == :coming
}

fn addressees_in(
  db: State,
  viewer: Viewer,
  sign_ins: Members,
  now: Moment,
  day: Date,
) -> List<Addressee> {
  // Nobody who may turn up is forgotten.
  claim if db.is_sound() and viewer.standing is :organizer {
    succeeds and every id: Text {
      is_expected(db, day, id) == any it in result { it.id == id }
    }
  }

  claim if succeeds { result.all_distinct(it => it.id) }

  // Nobody is left to a letter that `queue_for_guests` wouldn't queue.
  claim if succeeds {
    every it in result {
      not it.gets_letter or db.invitations.row((day, it.id))?.is_owed_news() == true
    }
  }

  is_over = day < db.today(now)
  expected = access.expected_at(db, viewer, day).map(id => {
    contact = access.contact(db, viewer, id)
    is_owed_news = db.invitations.get((day, id))?.is_owed_news() == true
    has_address = recipient_of(db, sign_ins, id, contact.email) is not none
    Addressee {
      id,
      name: access.person(db, viewer, id).name,
      phone: contact.phone,
      gets_letter: is_owed_news and has_address and not is_over,
    }
  })

  expected.sorted_by(it => state.name_order(it.name))
}

// Whether someone who may turn up is owed no letter, and isn't among those whom the organizer was
// asked to tell.
pub spec fn overlooks_someone(db: State, day: Date, named: [Text]) -> Bool {
  any id: Text {
    is_expected(db, day, id)
      and db.invitations.row((day, id))?.is_owed_news() != true
      and not named.has(id)
  }
}

// A yes can arrive after the organizer's dialog was drawn, and before their change does.
pub fn check_all_are_named(db: State, day: Date, named: [Text]) {
  claim fails == overlooks_someone(db, day, named)

  known = Set.of(named)
  guests = db.invitations.keys_in(:under(day)) + db.answers.keys_in(:under(day))
  if guests.any(key => needs_telling(db, day, key.1) and not known.has(key.1)) {
    fail calls.invalid("There's someone else to tell, so check the list and try again.")
  }
}

fn needs_telling(db: State, day: Date, person_id: Str) -> Bool {
  invitation =
    db.invitations.get((day, person_id)) else return db.answers.get((day, person_id)) == :coming
  not invitation.is_owed_news()
}

// Runs until the server stops. Each person's letters go one at a time, so that a slow one can't
// arrive after the one that corrects it.
pub fn send_queued() {
  one_at_a_time = jobs.Options { max_concurrent_per_owner: 1 }
  Letters {}.run(database, :one_peer, send, note_sent, options: one_at_a_time)
}

// Returns the session's revision that they've now been told of. That's none if they were told that
// it's off, if there's no way to send the letter, or if there's nothing left to say.
fn send(job: jobs.Job<Letter>) -> Text? {
  letter = job.value
  mailer = mail_settings.mailer() catch wrong_setting {
    // The page shows that an invitation wasn't emailed, but the organizer was promised any news.
    if letter.news is :invited { return none }
    fail wrong_setting
  }

  recipient = try current_recipient(letter.person_id)
  Attempt { subject, text, revision, is_first, earlier_moves } =
    try database.change(rules.no_caller(), (db, tx) => begin_attempt(edit db, letter, tx.now))

  var message = smtp.Mail {
    sender: smtp.Mailbox { name: "The mending café", address: mailer.sender },
    to: [recipient],
    subject,
    text,
  }

  if account_mailbox(database.members(), letter.reply_to) is some(organizer) {
    message.reply_to.push(organizer)
  }

  sent = mail.send(mailer.relay, message, mail.Options {})
  if is_first and sent is :rejected(_) | :retry(_) {
    database.change(rules.no_caller(), (db, _) => note_unheard(edit db, letter, earlier_moves))
  }

  require_accepted(sent, job.added_at)
  revision
}

// Any refusal may be a full mailbox or a wrong setting, so the letter is put off for up to three
// days. Left to itself, the queue would give up at some refusals, and slow everyone's letters at
// the rest. It still decides what to do about trouble with the relay as a whole.
fn require_accepted(take sent: mail.SendResult, queued_at: Moment) {
  is_refused = sent is :rejected(_)
    or (sent is :retry(receipt) and receipt.stage is :recipients | :data | :end_of_data)
  jobs.require_sent(mail.verdict(sent)) catch failure {
    if not is_refused { fail failure }
    if Clock.now() - queued_at >= 72h { fail jobs.give_up(failure) }
    logging.warn("a letter will be tried again: {failure}")
    fail jobs.again_in(5m)
  }
}

// `revision` is that of the session which the letter asks them to, if any. `is_first` says that no
// earlier letter about this invitation can have arrived. `earlier_moves` is how many moves the book
// had when this one was written.
data Attempt { subject: Text, text: Text, revision: Text?, is_first: Bool, earlier_moves: Int }

// Writes the letter and notes that it may arrive, in one change. So whatever happens to the
// invitation is either in this letter or queues another.
fn begin_attempt(edit db: State, letter: Letter, now: Moment) -> Attempt? {
  (news, day) = latest_news(db, letter, now)
  invitation = db.invitations.get((day, letter.person_id))
  if letter.news is :moved and invitation?.unheard_moves.has(letter.earlier_moves) == true {
    return none
  }

  is_first = news is :invited and invitation?.is_owed_news() == false
  words = wording(db, letter, news, day, now)

  // If a new invitation has overtaken a withdrawal, they still have the old one's letter.
  if words is not none or news is :withdrawn {
    _ = db.invitations.update((day, letter.person_id), it => { it.may_have_heard = true })
  }

  (subject, text) = try words
  revision = if news is :withdrawn { none } else { db.sessions.get(day)?.revision }
  Attempt { subject, text, revision, is_first, earlier_moves: db.moves.size() }
}

// What a letter has to say by now, and of which day. Someone who may be expecting the old day is
// told of the new one if they can come to it, and otherwise that the old one is off.
fn latest_news(db: State, letter: Letter, now: Moment) -> (News, Date) {
  day = letter.current_day(db)
  if letter.news is :invited | :changed { return (letter.news, day) }

  has_new_day =
    day != letter.day and day >= db.today(now) and db.invitations.has((day, letter.person_id))
  if has_new_day { (:moved, day) } else { (:withdrawn, letter.day) }
}

// A first attempt has certainly failed, so they aren't expecting any day that the session has left
// since it began.
fn note_unheard(edit db: State, letter: Letter, earlier_moves: Int) {
  numbers = db.moves_of(letter.day, letter.earlier_moves).map(((number, _)) => number)
  key = (letter.current_day(db), letter.person_id)
  _ = db.invitations.update(key, it => {
    it.may_have_heard = false
    it.unheard_moves.append(numbers.filter(number => number >= earlier_moves))
  })
}

fn current_recipient(person_id: Str) -> smtp.Mailbox? {
  db = database.state()
  recipient_of(db, database.members(), person_id, access.mail_address(db, person_id))
}

// Someone who has no contact address is written to at the one that they sign in with.
fn recipient_of(
  db: State,
  sign_ins: Members,
  person_id: Str,
  contact_address: Str,
) -> smtp.Mailbox? {
  if mailbox(contact_address) is some(found) { return found }
  account_mailbox(sign_ins, try db.account_of(person_id))
}

fn account_mailbox(sign_ins: Members, account_id: Str) -> smtp.Mailbox? {
  member = try sign_ins.get(account_id)
  if member.disabled { none } else { mailbox(member.name) }
}

fn mailbox(address: Str) -> smtp.Mailbox? {
  smtp.Mailbox { name: "", address: try smtp.Address.parse_international(address) }
}

fn note_sent(edit db: State, edit _tx: Tx, letter: Letter, told: Text?) {
  revision = told else return
  key = (letter.current_day(db), letter.person_id)
  _ = db.invitations.update(key, it => {
    it.is_emailed = true
    it.emailed_revision = revision
  })
}

// Gives the subject and the text, or none if events have overtaken the letter.
fn wording(db: State, letter: Letter, news: News, day: Date, now: Moment) -> (Text, Text)? {
  person_id = letter.person_id
  invitation = db.invitations.get((day, person_id))
  if day < db.today(now) or (news is :withdrawn) != (invitation is none) { return none }

  date = date_in_words(day)
  (subject, body) = match news {
    :invited => {
      plan = try next_step(db, person_id, (try invitation).skill_id)
      (
        "Come back to the mending café on {date}",
        "We'd love to see you again. {try when_and_where(db, day)}\n\n{plan}\n\nPlease reply to say whether you can come.",
      )
    }
    :changed => (
      "A change to the mending café on {date}",
      "Our plans have changed. {try when_and_where(db, day)}",
    )
    :withdrawn => (
      "Your practice on {date} is off",
      "We're sorry, but we can't offer you practice on {date} after all.",
    )
    :moved => (
      "The mending café has moved to {date}",
      "{about_old_day(db, letter)}\n\n{try when_and_where(db, day)}\n\nPlease reply to say whether you can come on the new day.",
    )
  }

  (subject, "Hello {(try db.people.get(person_id)).name},\n\n{body}\n")
}

fn date_in_words(day: Date) -> Text { zone.format("%A, %B %-d", day.start_of_day()) }

// A letter about another session on that day may have arrived first, and this mustn't undo it.
fn about_old_day(db: State, letter: Letter) -> Text {
  moved = "We've had to move the café that was planned for {date_in_words(letter.day)}."
  if db.invitations.get((letter.day, letter.person_id))?.is_owed_news() != true { return moved }
  "{moved} Another has taken its place, and you're invited to that one too."
}

fn when_and_where(db: State, day: Date) -> Text? {
  Session { starts, place, .. } = try db.sessions.get(day)
  start = zone.format("%A, %B %-d, at %H:%M", day.at(starts))
  if place.is_blank() { "We meet on {start}." } else { "We meet on {start} ({place})." }
}

fn next_step(db: State, person_id: Str, skill_id: Str) -> Text? {
  stage = try (try db.trainings.get((person_id, skill_id))).next_stage()
  "Your next step in {(try db.skills.get(skill_id)).name} is to {stage.to_do.lower_ascii()}. {stage.meaning}"
}
