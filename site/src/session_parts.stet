// How a session's day, time and place are shown.
import locale
import time { Date }
import ../../src/sessions { SessionDay }

pub fn time_and_place(session: SessionDay) -> Text {
  (starts, place) = (locale.time(session.arrangements.starts), session.arrangements.place)
  if place.is_blank() { starts } else { "{starts} · {place}" }
}

pub view DayTile(day: Date) {
  <span class="day-tile" aria-hidden="true">
    <span>{locale.date(day, :short_month)}</span>
    <b>{day.day}</b>
  </span>
}
