// What a letter says. That follows the book as it is when the letter is sent, and not as it was
// when the letter was queued.
import time { Date }
import zone
import ./letters { Letter, News }
import ./state { Session, State }

// What a letter has to say by now, and of which day. Someone who may be expecting the old day is
// told of the new one if they can come to it, and otherwise that the old one is off.
pub fn latest_news(db: State, letter: Letter, now: Moment) -> (News, Date) {
  day = letter.current_day(db)
  if letter.news is :invited | :changed { return (letter.news, day) }

  has_new_day =
    day != letter.day and day >= db.today(now) and db.invitations.has((day, letter.person_id))
  if has_new_day { (:moved, day) } else { (:withdrawn, letter.day) }
}

// This is none if events have overtaken the letter.
pub fn subject_and_text(
  db: State,
  letter: Letter,
  news: News,
  day: Date,
  now: Moment,
) -> (Text, Text)? {
  person_id = letter.person_id
  invitation = db.invitations.get((day, person_id))
  if day < db.today(now) or (news is :withdrawn) != (invitation is none) { return none }

  date = date_in_words(day)
  (subject, body) = match news {
    :invited => {
      plan = try next_step(db, person_id, (try invitation).skill_id)
      (
        "Come back to the mending café on {date}",
        "We'd love to see you again. {try when_and_where(db, day)}\n\n{plan}\n\nPlease reply to say whether you can come.",
      )
    }
    :changed => (
      "A change to the mending café on {date}",
      "Our plans have changed. {try when_and_where(db, day)}",
    )
    :withdrawn => (
      "Your practice on {date} is off",
      "We're sorry, but we can't offer you practice on {date} after all.",
    )
    :moved => (
      "The mending café has moved to {date}",
      "{about_old_day(db, letter)}\n\n{try when_and_where(db, day)}\n\nPlease reply to say whether you can come on the new day.",
    )
  }

  (subject, "Hello {(try db.people.get(person_id)).name},\n\n{body}\n")
}

fn date_in_words(day: Date) -> Text { zone.format("%A, %B %-d", day.start_of_day()) }

// A letter about another session on that day may have arrived first, and this mustn't undo it.
fn about_old_day(db: State, letter: Letter) -> Text {
  moved = "We've had to move the café that was planned for {date_in_words(letter.day)}."
  if db.invitations.get((letter.day, letter.person_id))?.is_owed_news() != true { return moved }
  "{moved} Another has taken its place, and you're invited to that one too."
}

fn when_and_where(db: State, day: Date) -> Text? {
  Session { starts, place, .. } = try db.sessions.get(day)
  start = zone.format("%A, %B %-d, at %H:%M", day.at(starts))
  if place.is_blank() { "We meet on {start}." } else { "We meet on {start} ({place})." }
}

fn next_step(db: State, person_id: Str, skill_id: Str) -> Text? {
  stage = try (try db.trainings.get((person_id, skill_id))).next_stage()
  "Your next step in {(try db.skills.get(skill_id)).name} is to {stage.to_do.lower_ascii()}. {stage.meaning}"
}
