import calls { Seen }
import test_tabs { css }
import time { Date }
import server/scenarios { becomes_true, checkpoint, wait }
import ./actors { member, organizer }
import ./attendance
import ./busy_cafe { BusyCafe }
import ./class_cafe { Class }
import ./dates { april, february, january, march }
import ./inbox { letters_to }
import ./learning
import ./main { play }
import ./sessions
import ./small_cafe { SmallCafe }

test "a new book tells its organizer what it needs, and every screen works while it's empty"
    with scenarios, test_tabs {
  play(() => {
    olive = organizer()
    tab = olive.client.open_tab("/")
    expect tab.count(css(".to-do li")) == 5
    for screen in ["Invitations", "Skills", "Sessions"] {
      tab.click(screen)
      expect tab.count(css(".empty")) > 0
    }

    olive.vouch(olive.note("Meg"), olive.add_skill("Darning"))
    olive.plan(march(13))
    tab.click("Home")
    expect tab.texts(css(".to-do a"))
      == ["Put in your own name", "Note a visitor who would like to learn"]
  })
}

test "an organizer sees the thinnest skills, the first three to ask, and who can't sign in"
    with scenarios, test_tabs {
  play(() => {
    tab = BusyCafe().olive.client.open_tab("/")
    expect tab.is_visible("Next café: Saturday, March 13, 2027") and tab.count(css(".to-do")) == 0
    expect tab.texts(css(".washing-line h3"))
      == ["Leatherwork", "Darning", "Zippers", "Patching", "Hems"]
    expect tab.texts(css(".missing-sign-ins a")) == ["Noor Haddad", "Priya Nair"]
    expect tab.texts(css(".suggestions .name")) == ["Elsa Berg", "Lia Chen", "Ben Okafor"]
    tab.click("Invite Lia Chen for Darning")
    expect tab.texts(css(".suggestions .name")) == ["Elsa Berg", "Ben Okafor", "Carla Weiss"]
  })
}

test "a mender sees the next steps of those who are learning their skills"
    with scenarios, test_tabs {
  play(() => {
    tab = BusyCafe().meg.client.open_tab("/")
    expect tab.texts(css(".learners .name")) == ["Carla Weiss", "Lia Chen", "Lia Chen"]
    expect tab.texts(css(".learners small")) == ["Darning", "Darning", "Hems"]
    expect tab.texts(css(".learners .badge"))
      == ["Next: watch", "Next: repair alone", "Next: watch"]
    expect tab.is_visible("Record steps from Feb 13") and tab.count(css(".suggestions")) == 0
  })
}

test "on a session's day, a mender records from the first screen" with scenarios, test_tabs {
  play(() => {
    class = Class()
    tab = class.meg.client.open_tab("/")
    expect tab.is_visible("The café is open today")
    tab.click("Record that Lia watched: Darning")
    tab.click("Record the step")
    expect class.taken().map(step => step.session) == [march(1)]
  })
}

test "a learner sees their invitation and their next steps, and answers" with scenarios, test_tabs {
  play(() => {
    BusyCafe { olive, lia, darning, .. } = BusyCafe()
    olive.client.send(Server.invitations.invite(march(13), lia.id, darning))
    tab = lia.client.open_tab("/")
    expect tab.is_visible("You're invited to practice Darning.")
    expect tab.texts(css(".trail [aria-current] b")) == ["Repair alone", "Watch"]
    expect lia.client.send(Server.home.mine()).for_menders is none

    tab.click("Yes from Lia Chen")
    expect olive.client.send(Server.attendance.for_day(march(13))).learners[0].answer == :coming
  })
}

// ## Which session people are asked back to

test "on a café day, people are asked back to the session after it" with scenarios, test_tabs {
  play(() => {
    SmallCafe { olive, meg, lia, darning, .. } = SmallCafe("2027-01-09T13:00:00Z")
    meg.teach(lia.id, darning, [january])
    (tab, since) = (olive.client.open_tab("/"), checkpoint())
    expect tab.is_visible("The café is open today")
    expect tab.texts(css(".suggestions .name")) == ["Lia", "Ann"]
    expect tab.texts(css(".suggestions .person small"))
      == ["Darning · Next: help", "Darning · Next: watch"]
    expect tab.is_visible("Who to ask back on Feb 13")

    tab.click("Invite Ann for Darning")
    wait(30s)
    [letter] = letters_to("ann", since) else panic("there should be one")
    expect letter.contains("We meet on Saturday, February 13, at 10:30")

    tab.click("Invitations")
    expect tab.value("Session") == "2027-02-13"
    tab.type("Session", "{january}")
    expect tab.texts(css(".suggestions .name")) == ["Ann"]
  })
}

test "the ranking moves on at the café's own midnight, and stays there" with scenarios, test_tabs {
  play(() => {
    (zone, offset) = each(("America/Los_Angeles", "-08:00"), ("Pacific/Auckland", "+13:00"))
    (local_time, day, heading) = each(
      ("2027-01-08T23:59:00", january, "Jan 9"),
      ("2027-01-09T00:00:00", february, "Feb 13"),
      ("2027-01-09T09:00:00", february, "Feb 13"),
      ("2027-01-10T12:00:00", february, "Feb 13"),
    )

    olive = SmallCafe("{local_time}{offset}").olive
    olive.client.send(Server.sessions.set_time_zone(zone))
    tab = olive.client.open_tab("/")
    expect tab.is_visible("Who to ask back on {heading}")
    tab.click("See the whole list")
    expect tab.value("Session") == "{day}"
  })
}

test "screens that are left open overnight stop ranking for the day that has come"
    with scenarios, test_tabs {
  play(() => {
    olive = SmallCafe("2027-01-08T23:59:00Z").olive
    (home, desk) = (olive.client.open_tab("/"), olive.client.open_tab("/invitations"))
    expect home.is_visible("Who to ask back on Jan 9") and desk.value("Session") == "{january}"
    wait(70s)
    expect home.is_visible("Who to ask back on Feb 13") and desk.value("Session") == "{february}"
  })
}

test "with no later session, both screens offer to plan one, and today's has to be chosen"
    with scenarios, test_tabs {
  play(() => {
    olive = SmallCafe("2027-03-13T09:00:00Z").olive
    tab = olive.client.open_tab("/")
    expect tab.is_visible("The café is open today")
    for screen in ["Home", "Invitations"] {
      tab.click(screen)
      expect tab.is_visible("No later session is planned.") and tab.count(css(".suggestions")) == 0
      expect tab.attribute("Plan one", "href") == "/sessions"
    }

    expect tab.value("Session") == ""
    tab.type("Session", "{march(13)}")
    tab.click("Invite Ann for Darning")
    expect olive.client.send(Server.attendance.for_day(march(13))).learners.map(it => it.name)
      == ["Ann"]

    olive.plan(april)
    tab.click("Home")
    expect tab.is_visible("Who to ask back on Apr 10") and not tab.is_visible("Plan one")
    tab.click("Invitations")
    expect tab.value("Session") == "{april}"
  })
}

// ## Your own invitations

test "a learner sees and answers an invitation to the session after next"
    with scenarios, test_tabs {
  play(() => {
    small = SmallCafe("2027-01-10T12:00:00Z")
    (olive, lia, ben) = (small.olive, small.lia, member(small.olive, "Ben"))
    olive.enroll(ben.id, small.darning)
    small.invite(march(13), lia.id)
    tab = lia.client.open_tab("/")
    both: List<Text> = ["Next café: Saturday, February 13, 2027", "Saturday, March 13, 2027"]
    expect tab.texts(css(".plan h2")) == both
    expect tab.texts(css(".plan p")) == [
      "10:30 AM · Reading room",
      "10:30 AM · Reading room",
      "You're invited to practice Darning.",
    ]

    tab.click("Yes from Lia on Mar 13, 2027")
    expect tab.attribute("Yes from Lia on Mar 13, 2027", "aria-pressed") == "true"
    expect olive.client.send(Server.invitations.desk(march(13)))?.invited[0].answer == :coming
    expect olive.client.send(Server.attendance.for_day(february)).learners.is_empty()
    expect ben.client.send(Server.home.mine()).plans.map(it => it.session.day) == [february]

    small.invite(february, lia.id)
    expect becomes_true(3s, () => tab.count(css(".plan .success")) == 2)
    expect tab.texts(css(".plan h2")) == both

    olive.client.send(Server.invitations.withdraw(march(13), lia.id, Seen.of(some(Answer.coming))))
    expect becomes_true(3s, () => tab.texts(css(".plan h2")) == both[..1])
  })
}

type Stop = goes_away | puts_it_aside | removes_it | qualifies

test "an invitation whose learner has no step left to take is shown without its skill"
    with scenarios, test_tabs {
  play(() => {
    Class { olive, meg, lia, darning } = Class()
    olive.client.send(Server.invitations.invite(march(2), lia.id, darning))
    match each(Stop.all) {
      :goes_away => lia.client.send(Server.people.set_away(lia.id, true))
      :puts_it_aside => lia.client.send(Server.learning.put_aside(lia.id, darning, true))
      :removes_it => lia.client.send(Server.learning.remove(lia.id, darning))
      :qualifies => meg.teach(lia.id, darning, [january, february, march(1)])
    }

    tab = lia.client.open_tab("/")
    expect tab.texts(css(".plan .success")) == ["You're invited."]
    tab.click("No from Lia on Mar 2, 2027")
    expect olive.client.send(Server.invitations.desk(march(2)))?.invited[0].answer == :not_coming
  })
}

type Guest = learner | mender | organizer

test "whoever it is, Home has the next session and their own invitations, each with its answer"
    with scenarios, test_tabs {
  play(() => {
    small = SmallCafe("2027-01-09T23:50:00Z")
    olive = small.olive
    guest = match each(Guest.all) {
      :learner => copy small.lia
      :mender => copy small.meg
      :organizer => copy olive
    }

    // Someone else is invited to every session, and the guest to any of them, latest first.
    hems = olive.add_skill("Hems")
    olive.enroll(guest.id, hems)
    days = [january, february, march(13)]
    var invited = List<Date>()
    for day in reverse days {
      small.invite(day, small.ann)
      if each(false, true) {
        olive.client.send(Server.invitations.invite(day, guest.id, hems, even_without_seat: true))
        invited.push(day)
      }
    }

    next = each(january, february)
    if next == february { scenarios.move_clock(1h) }
    expected = days.filter(day => day == next or (day > next and invited.has(day)))
    tab = guest.client.open_tab("/")
    expect tab.texts(css(".day-tile span"))
      == expected.map(day => Text(["Jan", "Feb", "Mar"][day.month - 1]))
    for i, day in expected {
      card = ".plan:nth-of-type({i + 1})"
      expect tab.texts(css("{card} .success"))
        == if invited.has(day) { ["You're invited to practice Hems."] } else { [] }
      tab.click(css("{card} .coming"))
      for other in days {
        listed = olive.client.send(Server.attendance.for_day(other))
        has_said_yes = (listed.learners + listed.menders).any(it => it.answer == :coming)
        expect has_said_yes == (expected.has(other) and other <= day)
      }
    }
  })
}
