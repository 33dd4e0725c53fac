import test_tabs { css }
import server/scenarios
import ./actors { organizer }
import ./dates { february, january, march }
import ./main { play }

test "the suggested day keeps to the same weekday of the month" {
  expect [6, 13, 28, 31].map(day => "{a_month_after(march(day)) else never}")
    == ["2027-04-03", "2027-04-10", "2027-04-25", "2027-04-28"]
  expect a_month_after(Date { year: 9999, month: 12, day: 1 }) is none
}

test "today's session is still coming up, and past ones go newest first" with scenarios, test_tabs {
  play(() => {
    olive = organizer()
    for day in [march(13), january, march(1), february] { olive.plan(day) }
    tab = olive.client.open_tab("/sessions")
    expect tab.texts(css("#upcoming a")) == ["Monday, March 1, 2027", "Saturday, March 13, 2027"]
    expect tab.texts(css("#past a")) == ["Saturday, February 13, 2027", "Saturday, January 9, 2027"]
    expect tab.count(css(".badge")) == 1
  })
}

test "the day follows the café's time zone" with scenarios {
  play(() => {
    olive = organizer()
    olive.plan(march(1))

    // It's still February there.
    olive.client.send(Server.sessions.set_time_zone("Pacific/Honolulu"))
    expect olive.client.send(Server.sessions.calendar()).sessions[0].timing is :future
    expect olive.client.send(Server.sessions.set_time_zone("Narnia")) fails e and e.kind is :invalid
  })
}

// The proofs take `today` on trust.
test "the day changes at the café's own midnight, east or west of UTC, and in summer too" {
  for (name, midnight, day) in [
    ("UTC", "2027-03-02T00:00:00Z", 2),
    ("Pacific/Auckland", "2027-03-01T11:00:00Z", 2),
    ("America/New_York", "2027-03-02T05:00:00Z", 2),
    ("America/New_York", "2027-03-20T04:00:00Z", 20),
  ] {
    (book, moment) = (State { time_zone: name }, time.parse(midnight) else never)
    expect book.today(moment - 1s) == march(day - 1) and book.today(moment) == march(day)
  }
}
