import tasks
import test_tabs { BrowserTab, css }
import time { Date }
import server/scenarios { checkpoint, kill, start, wait }
import ./actors { Actor, moving, organizer, signed_in }
import ./attendance
import ./booked_cafe { booked_cafe }
import ./cafe { Cafe }
import ./cards
import ./coverage
import ./dates { afternoon, february, february_20, february_27, january, march }
import ./inbox { emailed, letters_to }
import ./invitations
import ./main { play }
import ./sheet
import ./sign_ins
import ./steps { NewStep }

test "an organizer adds a session, changes it and calls it off" with scenarios, test_tabs {
  play(() => {
    olive = organizer()
    olive.plan(march(13))
    tab = olive.client.open_tab("/sessions")
    tab.click("Add a session")
    expect tab.value("Day") == "2027-04-10" and tab.value("Place") == "Reading room"
    tab.type("Day", "2027-03-13")
    tab.click("Add the session")
    expect tab.is_visible("There's already a session on that day.")
    tab.type("Day", "2027-04-10")
    tab.click("Add the session")

    tab.click("Saturday, April 10, 2027")
    tab.click("Change day, time or place")
    tab.type("Place", "Garden")
    tab.click("Save")
    expect tab.has_text(css("hgroup p"), "10:30") and tab.has_text(css("hgroup p"), "Garden")
    tab.click("Call off")
    tab.click("Call it off")
    expect tab.texts(css("#upcoming a")) == ["Saturday, March 13, 2027"]
  })
}

// ## Moving to another day

fn upcoming_days(cafe: Cafe) -> List<Date> {
  all = cafe.olive.client.send(Server.sessions.calendar()).sessions
  all.filter(it => it.timing is not :past).map(it => it.day)
}

// Each answer on a session's sheet, with the menders' first.
fn answers_to(cafe: Cafe, day: Date) -> Text {
  sheet = cafe.olive.client.send(Server.attendance.for_day(day))
  (sheet.menders + sheet.learners)
    .filter_map(guest => guest.answer.map(given => "{guest.name}:{given.name}"))
    .join(" ")
}

test "a session takes its invitations and seats with it, and no answer" with scenarios, test_tabs {
  play(() => {
    cafe = booked_cafe()
    expect cafe.move(february, february_20) == ""
    if each(false, true) {
      kill()
      start([])
    }

    expect upcoming_days(cafe) == [february_20, march(13)]
    expect cafe.seats(february_20) == "Ann:Meg Ben:Tom Lia:Meg"
    expect cafe.in_need(february_20) == "Joe" and answers_to(cafe, february_20) == ""
    expect cafe.ranking(february_20) == ["Dev Zippers Tom", "Eva Zippers Tom"]

    tab = cafe.lia.client.open_tab("/")
    expect tab.texts(css(".plan h2")) == ["Next café: Saturday, February 20, 2027"]
    expect tab.has_text(css(".plan"), "Are you coming?")
    expect tab.count(css(".plan [aria-pressed=true]")) == 0
  })
}

test "a seat that was lost stays lost, though the no that cost it is cleared" with scenarios {
  play(() => {
    cafe = booked_cafe()
    cafe.answer("Tom", :not_coming)
    expect cafe.move(february, february_20) == ""
    desk = cafe.desk(february_20)
    tom = desk.menders[1]
    expect (tom.name, tom.answer, tom.places_left) == ("Tom", none, 2)
    expect cafe.in_need(february_20) == "Ben Joe"
    expect cafe.fill(february_20).map(it => (it.person, it.mender, it.is_new))
      == [("Ben", "Tom", false), ("Dev", "Tom", true)]
  })
}

test "a move that's refused changes nothing, and a new time alone keeps the answers"
    with scenarios {
  play(() => {
    (cafe, since) = (booked_cafe(), checkpoint())
    olive = cafe.olive.client
    before = olive.send(Server.sessions.calendar())
    expect cafe.move(february, march(13), afternoon) == "There's already a session on that day."
    for day in [8, 9] {
      expect cafe.move(february, Date { ..january, day }, afternoon)
        == "Choose today or a later day."
    }

    expect cafe.move(january, Date { ..january, day: 16 })
      == "That session is over, so it can't be moved."
    expect olive.send(Server.sessions.calendar()) == before and emailed(since) == ""
    expect answers_to(cafe, february) == "Meg:coming Eva:not_coming Lia:coming"

    expect cafe.move(february, february, afternoon) == ""
    expect answers_to(cafe, february) == "Meg:coming Eva:not_coming Lia:coming"
    expect emailed(since) == "ann ben lia"
    expect letters_to("lia", since)[0]
      == "Hello Lia,\n\nOur plans have changed. We meet on Saturday, February 13, at 14:00 (Reading room)."
  })
}

test "a session can move to the café's own today, and no earlier" with scenarios {
  play(() => {
    cafe = booked_cafe()

    // It's the 11th there.
    cafe.olive.client.send(Server.sessions.set_time_zone("Pacific/Auckland"))
    expect cafe.move(february, Date { ..january, day: 10 }) == "Choose today or a later day."
    today = Date { ..january, day: 11 }
    expect cafe.move(february, today) == "" and cafe.seats(today) == "Ann:Meg Ben:Tom Lia:Meg"
  })
}

test "a session moves past another, which keeps its answers, and its old day starts empty"
    with scenarios, test_tabs {
  play(() => {
    cafe = booked_cafe()
    olive = cafe.olive.client
    cafe.invite("Lia", "Darning", march(13))
    cafe.answer("Lia", :coming, march(13))
    expect cafe.move(february, march(20), afternoon) == ""
    expect olive.open_tab("/").is_visible("Who to ask back on Mar 13")
    expect olive.open_tab("/invitations").value("Session") == "2027-03-13"

    tab = cafe.lia.client.open_tab("/")
    expect tab.texts(css(".plan h2"))
      == ["Next café: Saturday, March 13, 2027", "Saturday, March 20, 2027"]
    expect tab.count(css(".plan [aria-pressed=true]")) == 1
    expect tab.attribute("Yes from Lia", "aria-pressed") == "true"
    expect olive.send(Server.sheet.for_day(march(20))).session.arrangements == afternoon

    cafe.olive.plan(february)
    expect olive.send(Server.attendance.for_day(february)).learners.is_empty()
    expect answers_to(cafe, february) == "" and cafe.seats(march(13)) == "Lia:Meg"
    expect olive.send(Server.invitations.desk(february))?.menders[0].places_left == 2
  })
}

fn record_lias_repair(cafe: Cafe, session: Date) {
  step = NewStep { person_id: cafe.lia.id, skill_id: cafe.id("Darning"), stage: :repair, session }
  cafe.meg.client.send(Server.steps.record(step, ""))
}

test "a session that's snowed off is moved that morning, and its steps have the new day"
    with scenarios, test_tabs {
  play(() => {
    var cafe = booked_cafe()
    cafe.skip_to("2027-02-13T07:00:00Z")
    expect cafe.move(february, february_20) == ""
    tab = cafe.meg.client.open_tab("/")
    expect tab.texts(css("#seated h3")) == ["Saturday, February 20, 2027"]
    expect tab.texts(css("#seated .name")) == ["Ann", "Lia"]
    tab.close()

    cafe.skip_to("2027-02-20T11:00:00Z")
    record_lias_repair(cafe, february_20)
    expect cafe.meg.client.send(Server.cards.of_person(cafe.lia.id))[0].steps[2].session
      == february_20
    expect cafe.meg.client.send(Server.coverage.of_skills())
        .map(it => (it.skill.details.name, it.menders.size))
      == [("Zippers", 1), ("Darning", 2)]
  })
}

test "a session that has steps stays on its day" with scenarios {
  play(() => {
    var cafe = booked_cafe()
    cafe.skip_to("2027-02-13T11:00:00Z")
    record_lias_repair(cafe, february)
    expect cafe.move(february, february_20)
      == "Steps have been recorded at this session, so it has to stay on its day."
    expect cafe.move(february, february, afternoon) == ""
  })
}

test "of two organizers who move a session at once, one is refused, and so is a late answer"
    with scenarios {
  play(() => {
    cafe = booked_cafe()
    cafe.olive.client.send(Server.sign_ins.set_role(cafe.priya.id, :organizer))
    (organizers, days) = ([cafe.olive, signed_in("priya")], [february_20, february_27])
    simulate(only: [], () => {
      refusals = tasks.map_index(2, i => {
        _ = organizers[i].client.send(moving(february, days[i])) catch e { return e.message }
        ""
      })

      expect refusals.sorted() == ["", "There's no session on that day."]
      day = if refusals[0] == "" { february_20 } else { february_27 }
      expect cafe.lia.refusal(Server.attendance.answer(february, cafe.lia.id, :not_coming))
        == "There's no session on that day."
      expect upcoming_days(cafe) == [day, march(13)]
      expect cafe.seats(day) == "Ann:Meg Ben:Tom Lia:Meg"
    })
  })
}

test "calling off the old day is refused, until it has a session again" with scenarios {
  play(() => {
    cafe = booked_cafe()
    expect cafe.move(february, february_20) == ""
    expect cafe.olive.refusal(Server.sessions.cancel(february)) == "There's no session on that day."
    cafe.olive.plan(february)
    for day in [february, march(13), march(13)] {
      expect cafe.olive.refusal(Server.sessions.cancel(day)) == ""
    }

    expect upcoming_days(cafe) == [february_20]
  })
}

// ## The dialog

const clearing = "Every yes and no will be cleared, the menders' too. You'll have to tell the menders about the new day."

fn open_dialog(organizer: Actor, day: Date) -> BrowserTab {
  tab = organizer.client.open_tab("/sessions/{day}")
  tab.click("Change day, time or place")
  tab
}

test "the dialog says what a new day means, and saving opens the session on it"
    with scenarios, test_tabs {
  play(() => {
    (cafe, since) = (booked_cafe(), checkpoint())
    tab = open_dialog(cafe.olive, february)
    expect tab.value("Day") == "2027-02-13" and not tab.is_visible(clearing)
    tab.type("Day", "2027-02-20")
    expect tab.is_visible(clearing) and tab.texts(css("dialog li")) == ["Joe: 555 0100", "Meg"]

    tab.set_network(each(:ok, :lost_reply(1), :late_request(5s)))
    tab.click("Save")
    tab.set_network(:ok)
    expect emailed(since) == "ann ben lia"
    expect tab.address() == "/sessions/2027-02-20" and tab.count(css("dialog")) == 0
    expect tab.texts(css("h1")) == ["Saturday, February 20, 2027"]
    expect tab.texts(css("#notices")).all(it => it.is_blank())
    tab.click("Sessions")
    expect tab.texts(css("#upcoming a"))
      == ["Saturday, February 20, 2027", "Saturday, March 13, 2027"]
  })
}

test "the dialog gives the reason for a refusal, and can still change the time alone"
    with scenarios, test_tabs {
  play(() => {
    cafe = booked_cafe()
    tab = open_dialog(cafe.olive, february)
    tab.type("Starts at", "14:00")
    for (day, reason) in [
      ("2027-03-13", "There's already a session on that day."),
      ("2027-01-08", "Choose today or a later day."),
    ] {
      tab.type("Day", day)
      tab.click("Save")
      expect tab.texts(css("dialog .field-error")) == [reason]
        and tab.has_text(css("hgroup p"), "10:30")
    }

    tab.type("Day", "")
    tab.click("Save")
    expect tab.count(css("dialog .field-error")) == 1 and tab.has_text(css("hgroup p"), "10:30")

    tab.type("Day", "2027-02-13")
    expect not tab.is_visible(clearing)
    tab.click("Save")
    expect tab.count(css("dialog")) == 0 and tab.has_text(css("hgroup p"), "2:00")
    expect answers_to(cafe, february) == "Meg:coming Eva:not_coming Lia:coming"

    past = open_dialog(cafe.olive, january)
    past.type("Day", "2027-01-16")
    past.click("Save")
    expect past.is_visible("That session is over, so it can't be moved.")
      and not past.is_visible(clearing)
  })
}

test "screens that still show the old day can't move the session or answer for it"
    with scenarios, test_tabs {
  play(() => {
    cafe = booked_cafe()
    cafe.olive.client.send(Server.sign_ins.set_role(cafe.priya.id, :organizer))
    (first, second) = (open_dialog(cafe.olive, february), open_dialog(signed_in("priya"), february))
    lias = cafe.lia.client.open_tab("/")
    first.type("Day", "2027-02-20")
    second.type("Day", "2027-02-27")
    for tab in [second, lias] { tab.set_network(:late_request(5s)) }
    second.click("Save")
    lias.click("No from Lia")
    first.click("Save")
    for tab in [second, lias] { tab.set_network(:ok) }
    wait(30s)
    for tab in [second, lias] {
      expect tab.screen().contains("There's no session on that day.")
    }

    expect upcoming_days(cafe) == [february_20, march(13)]
    expect cafe.seats(february_20) == "Ann:Meg Ben:Tom Lia:Meg"
  })
}
