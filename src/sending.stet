// Hands each queued letter to the mail relay, tries again if need be, and notes how that went.
import logging
import smtp
import server/jobs { Queue }
import server/mail
import server/rules
import server/saved_state { Tx }
import ./access
import ./letters { Letter, Letters }
import ./mail_settings
import ./state { database, State }
import ./wording

// Runs until the server stops. Each person's letters go one at a time, so that a slow one can't
// arrive after the one that corrects it.
pub fn send_queued() {
  one_at_a_time = jobs.Options { max_concurrent_per_owner: 1 }
  Letters {}.run(database, :one_peer, send, note_sent, options: one_at_a_time)
}

// Returns the session's revision that they've now been told of. That's none if they were told that
// it's off, if there's no way to send the letter, or if there's nothing left to say.
fn send(job: jobs.Job<Letter>) -> Text? {
  letter = job.value
  mailer = mail_settings.mailer() catch wrong_setting {
    // The page shows that an invitation wasn't emailed, but the organizer was promised any news.
    if letter.news is :invited { return none }
    fail wrong_setting
  }

  recipient = try current_recipient(letter.person_id)
  Attempt { subject, text, revision, is_first, next_move_when_written } =
    try database.change(rules.no_caller(), (db, tx) => begin_attempt(edit db, letter, tx.now))

  var message = smtp.Mail {
    sender: smtp.Mailbox { name: "The mending café", address: mailer.sender },
    to: [recipient],
    subject,
    text,
  }

  if letters.account_mailbox(database.members(), letter.reply_to) is some(organizer) {
    message.reply_to.push(organizer)
  }

  sent = mail.send(mailer.relay, message, mail.Options {})
  if is_first and sent is :rejected(_) | :retry(_) {
    database.change(
      rules.no_caller(),
      (db, _) => note_unheard(edit db, letter, next_move_when_written),
    )
  }

  require_accepted(sent, job.added_at)
  revision
}

// Any refusal may be a full mailbox or a wrong setting, so the letter is put off for up to three
// days. Left to itself, the queue would give up at some refusals, and slow everyone's letters at
// the rest. It still decides what to do about trouble with the relay as a whole.
fn require_accepted(take sent: mail.SendResult, queued_at: Moment) {
  is_refused = sent is :rejected(_)
    or (sent is :retry(receipt) and receipt.stage is :recipients | :data | :end_of_data)
  jobs.require_sent(mail.verdict(sent)) catch failure {
    if not is_refused { fail failure }
    if Clock.now() - queued_at >= 72h { fail jobs.give_up(failure) }
    logging.warn("a letter will be tried again: {failure}")
    fail jobs.again_in(5m)
  }
}

// `revision` is that of the session which the letter asks them to, if any. `is_first` says that no
// earlier letter about this invitation can have arrived. A move that's made while this one is on
// its way is numbered `next_move_when_written` or higher.
data Attempt {
  subject: Text,
  text: Text,
  revision: Text?,
  is_first: Bool,
  next_move_when_written: Int,
}

// Writes the letter and notes that it may arrive, in one change. So whatever happens to the
// invitation is either in this letter or queues another.
fn begin_attempt(edit db: State, letter: Letter, now: Moment) -> Attempt? {
  (news, day) = wording.latest_news(db, letter, now)
  invitation = db.invitations.get((day, letter.person_id))
  if letter.own_move() is some(number) and invitation?.was_unheard_at(number) == true {
    return none
  }

  is_first = news is :invited and invitation?.is_owed_news() == false
  words = wording.subject_and_text(db, letter, news, day, now)

  // If a new invitation has overtaken a withdrawal, they still have the old one's letter.
  if words is not none or news is :withdrawn {
    _ = db.invitations.update((day, letter.person_id), it => it.note_attempt())
  }

  (subject, text) = try words
  revision = if news is :withdrawn { none } else { db.sessions.get(day)?.revision }
  Attempt { subject, text, revision, is_first, next_move_when_written: db.next_move() }
}

// A first attempt has certainly failed, so they aren't expecting any day that the session has left
// since it began.
fn note_unheard(edit db: State, letter: Letter, next_move_when_written: Int) {
  numbers = letter.later_moves(db).map(((number, _)) => number)
  meanwhile = numbers.filter(number => number >= next_move_when_written)
  key = (letter.current_day(db), letter.person_id)
  _ = db.invitations.update(key, it => it.note_unheard(meanwhile))
}

fn note_sent(edit db: State, edit _tx: Tx, letter: Letter, told: Text?) {
  revision = told else return
  key = (letter.current_day(db), letter.person_id)
  _ = db.invitations.update(key, it => it.note_emailed(revision))
}

fn current_recipient(person_id: Str) -> smtp.Mailbox? {
  db = database.state()
  letters.recipient_of(db, database.members(), person_id, access.mail_address(db, person_id))
}
