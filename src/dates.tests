// The days and times that the tests share. A scene begins on Monday, March 1, 2027, unless it sets
// the clock.
import time { Date, TimeOfDay }
import server/scenarios { move_clock }
import ./sessions { Arrangements }

pub const november = Date { year: 2026, month: 11, day: 14 }
pub const december = Date { year: 2026, month: 12, day: 12 }
pub const january = Date { year: 2027, month: 1, day: 9 }
pub const february = Date { year: 2027, month: 2, day: 13 }
pub const february_20 = Date { ..february, day: 20 }
pub const february_27 = Date { ..february, day: 27 }
pub const april = Date { year: 2027, month: 4, day: 10 }

pub fn march(day: Int) -> Date { Date.of(2027, 3, day) else panic("March has no such day") }

pub const usual = Arrangements {
  starts: TimeOfDay { hour: 10, minute: 30, second: 0, ms: 0 },
  place: "Reading room",
}

pub const afternoon = Arrangements {
  ..usual,
  starts: TimeOfDay { ..usual.starts, hour: 14, minute: 0 },
}

// `now` is written as 2027-01-09T13:00:00Z.
pub fn set_clock(now: Str) {
  move_clock((time.parse(now) else panic("that's no time")) - Clock.now())
}
