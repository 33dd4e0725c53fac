// The days on which the café is open.
part session_changes

import calls
import time { Date, TimeOfDay }
import tzdata
import server/backend { Now, Staff, User }
import ./access
import ./state { Blurb, Session, State }

pub data Arrangements { starts: TimeOfDay, place: Blurb }
pub type Timing = past | today | future

pub data SessionDay { key day: Date, arrangements: Arrangements, timing: Timing }

fn SessionDay.new(day: Date, saved: Session, today: Date) -> SessionDay {
  SessionDay {
    day,
    arrangements: Arrangements { starts: saved.starts, place: saved.place },
    timing: if day < today { :past } else if day == today { :today } else { :future },
  }
}

pub fn find(db: State, day: Date, now: Moment) -> SessionDay {
  saved = db.sessions.get(day) else fail calls.not_found("There's no session on that day.")
  SessionDay(day, saved, db.today(now))
}

pub fn check_not_over(db: State, day: Date, now: Moment) {
  if find(db, day, now).timing is :past { fail calls.invalid("That session is over.") }
}

pub spec fn is_upcoming(db: State, now: Moment, day: Date) -> Bool {
  db.sessions.row(day) is not none and day >= db.today(now)
}

// Whether `found` is the next session, or is none because none is planned.
pub spec fn is_next(db: State, now: Moment, found: Date?) -> Bool {
  next = found else return every day: Date { not is_upcoming(db, now, day) }
  is_upcoming(db, now, next) and every day: Date { day >= next or not is_upcoming(db, now, day) }
}

// Whether `found` is the first session after today, or is none because no later one is planned.
pub spec fn is_first_after_today(db: State, now: Moment, found: Date?) -> Bool {
  today = db.today(now)
  first = found else return every day: Date { day <= today or db.sessions.row(day) is none }
  first > today
    and db.sessions.row(first) is not none
    and every day: Date { day <= today or day >= first or db.sessions.row(day) is none }
}

// Today's session, if there is one, and those after it.
pub fn upcoming(db: State, now: Moment) -> List<Date> {
  claim every day: Date { result.has(day) == is_upcoming(db, now, day) }
  claim is_next(db, now, result.first()) and result.strictly_sorted((a, b) => a < b)

  // A proof doesn't know that the table has its dates in order, and there are only twelve a year.
  today = db.today(now)
  db.sessions.all().keys().filter(day => day >= today).sorted()
}

// The session that people are asked back to. Today's may have ended, so it never counts.
pub fn first_after_today(db: State, now: Moment) -> Date? {
  claim is_first_after_today(db, now, result)

  today = db.today(now)
  db.sessions.all().keys().filter(day => day > today).min()
}

// The latest session whose day has come.
pub fn latest_held(db: State, now: Moment) -> Date? {
  db.sessions.all().through(db.today(now)).reversed().limit(1).keys().first()
}

// The sessions are in order. `suggested_day` is a guess at the next one to add.
pub data Calendar { sessions: List<SessionDay>, suggested_day: Date, time_zone: Text }

export query calendar(user: User, db: State, now: Now) -> Calendar {
  today = db.today(now)
  sessions = access.all_sessions(db, access.viewer_for(db, user))
    .map((day, saved) => SessionDay(day, saved, today))
  suggested_day = if sessions.last() is some(latest) {
    a_month_after(latest.day) else today
  } else {
    today
  }

  Calendar { sessions, suggested_day, time_zone: db.time_zone }
}

// A monthly café keeps to a day such as the second Saturday. A fifth one counts as the last.
fn a_month_after(day: Date) -> Date? {
  month = try day.year_month().plus_months(1)
  alike = month.first_day().through(month.last_day()).filter(it => it.weekday() == day.weekday())
  alike.get(min((day.day - 1) / 7, alike.size - 1))
}

export mutation set_time_zone(_: Staff, edit db: State, name: Text) {
  if tzdata.load(name) is none { fail calls.invalid("That time zone isn't known.") }
  db.time_zone = name
}
