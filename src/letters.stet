// The emails about an invitation. Each is queued in the change that causes it, so none is lost in a
// crash, and it's written from the book as that is when it's sent.
import json { Json }
import smtp
import time { Date }
import zone
import server/jobs
import server/mail
import server/saved_state { Tx }
import ./access
import ./mail_settings
import ./state { database, Session, State }

pub type News = invited | changed | withdrawn

// Replies go to the account `reply_to`, which is the organizer who made the change.
data Letter { news: News, day: Date, person_id: Text, reply_to: Text }

Letter is Json { is_saved = true }

data Letters {}

Letters is jobs.Queue {
  name = "letters"
  Value = Letter
}

pub fn queue(edit tx: Tx, news: News, day: Date, person_id: Str) {
  letter = Letter { news, day, person_id, reply_to: tx.user_id }
  Letters {}.add(edit tx, person_id, letter)
}

// Writes to everyone who was emailed an invitation to this session.
pub fn queue_for_guests(db: State, edit tx: Tx, news: News, day: Date) {
  for row in db.invitations.all().under(day) {
    if row.value().is_emailed { queue(edit tx, news, day, row.key().1) }
  }
}

// Runs until the server stops.
pub fn send_queued() { Letters {}.run(database, :one_peer, send, note_sent) }

// Returns false if there's no way to send it, or nothing left to say.
fn send(job: jobs.Job<Letter>) -> Bool {
  letter = job.value
  mailer = mail_settings.mailer() catch _ { return false }
  (subject, text) = wording(database.state(), letter, Clock.now()) else return false
  recipient = recipient_of(letter) else return false

  var message = smtp.Mail {
    sender: smtp.Mailbox { name: "The mending café", address: mailer.sender },
    to: [recipient],
    subject,
    text,
  }

  if account_mailbox(letter.reply_to) is some(organizer) { message.reply_to.push(organizer) }

  jobs.require_sent(mail.try_send_smtp(mailer.relay, "", message))
  true
}

// Someone who has no contact address is written to at the one that they sign in with.
fn recipient_of(letter: Letter) -> smtp.Mailbox? {
  if mailbox(access.mail_address(database.state(), letter.person_id)) is some(found) {
    return found
  }

  account_mailbox(try database.state().account_of(letter.person_id))
}

fn account_mailbox(account_id: Str) -> smtp.Mailbox? {
  member = try database.members().get(account_id)
  if member.disabled { none } else { mailbox(member.name) }
}

fn mailbox(address: Str) -> smtp.Mailbox? {
  smtp.Mailbox { name: "", address: try smtp.Address.parse_international(address) }
}

fn note_sent(edit db: State, edit tx: Tx, letter: Letter, is_sent: Bool) {
  if not is_sent or letter.news is not :invited { return }
  still_stands =
    db.invitations.update((letter.day, letter.person_id), it => { it.is_emailed = true })

  // It was withdrawn while this letter was on its way.
  if not still_stands {
    Letters {}.add(edit tx, letter.person_id, Letter { ..letter, news: :withdrawn })
  }
}

// Gives the subject and the text, or none if events have overtaken the letter.
fn wording(db: State, letter: Letter, now: Moment) -> (Text, Text)? {
  Letter { news, day, person_id, .. } = letter
  invitation = db.invitations.get((day, person_id))
  if day < db.today(now) or (news is :withdrawn) != (invitation is none) { return none }

  date = zone.format("%A, %B %-d", day.start_of_day())
  (subject, body) = match news {
    :invited => {
      plan = try next_step(db, person_id, (try invitation).skill_id)
      (
        "Come back to the mending café on {date}",
        "We'd love to see you again. {try when_and_where(db, day)}\n\n{plan}\n\nPlease reply to say whether you can come.",
      )
    }
    :changed => (
      "A change to the mending café on {date}",
      "Our plans have changed. {try when_and_where(db, day)}",
    )
    :withdrawn => (
      "Your practice on {date} is off",
      "We're sorry, but we can't offer you practice on {date} after all.",
    )
  }

  (subject, "Hello {(try db.people.get(person_id)).name},\n\n{body}\n")
}

fn when_and_where(db: State, day: Date) -> Text? {
  Session { starts, place } = try db.sessions.get(day)
  start = zone.format("%A, %B %-d, at %H:%M", day.at(starts))
  if place.is_blank() { "We meet on {start}." } else { "We meet on {start} ({place})." }
}

fn next_step(db: State, person_id: Str, skill_id: Str) -> Text? {
  stage = try (try db.trainings.get((person_id, skill_id))).next_stage()
  "Your next step in {(try db.skills.get(skill_id)).name} is to {stage.to_do.lower_ascii()}. {stage.meaning}"
}
