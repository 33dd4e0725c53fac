import test_tabs { css }
import server/scenarios { checkpoint, wait }
import ./attendance
import ./busy_cafe { BusyCafe }
import ./cafe { Class, january, organizer }
import ./main { play }
import ./small_cafe { SmallCafe }
import ./training { march }

test "a new book tells its organizer what it needs, and every screen works while it's empty"
    with scenarios, test_tabs {
  play(() => {
    olive = organizer()
    tab = olive.client.open_tab("/")
    expect tab.count(css(".to-do li")) == 5
    for screen in ["Invitations", "Skills", "Sessions"] {
      tab.click(screen)
      expect tab.count(css(".empty")) > 0
    }

    olive.vouch(olive.note("Meg"), olive.add_skill("Darning"))
    olive.plan(march(13))
    tab.click("Home")
    expect tab.texts(css(".to-do a"))
      == ["Put in your own name", "Note a visitor who would like to learn"]
  })
}

test "an organizer sees the thinnest skills, the first three to ask, and who can't sign in"
    with scenarios, test_tabs {
  play(() => {
    tab = BusyCafe().olive.client.open_tab("/")
    expect tab.is_visible("Next café: Saturday, March 13, 2027") and tab.count(css(".to-do")) == 0
    expect tab.texts(css(".washing-line h3"))
      == ["Leatherwork", "Darning", "Zippers", "Patching", "Hems"]
    expect tab.texts(css(".missing-sign-ins a")) == ["Noor Haddad", "Priya Nair"]
    expect tab.texts(css(".suggestions .name")) == ["Elsa Berg", "Lia Chen", "Ben Okafor"]
    tab.click("Invite Lia Chen for Darning")
    expect tab.texts(css(".suggestions .name")) == ["Elsa Berg", "Ben Okafor", "Carla Weiss"]
  })
}

test "a mender sees the next steps of those who are learning their skills"
    with scenarios, test_tabs {
  play(() => {
    tab = BusyCafe().meg.client.open_tab("/")
    expect tab.texts(css(".learners .name")) == ["Carla Weiss", "Lia Chen", "Lia Chen"]
    expect tab.texts(css(".learners small")) == ["Darning", "Darning", "Hems"]
    expect tab.texts(css(".learners .badge"))
      == ["Next: watch", "Next: repair alone", "Next: watch"]
    expect tab.is_visible("Record steps from Feb 13") and tab.count(css(".suggestions")) == 0
  })
}

test "on a session's day, a mender records from the first screen" with scenarios, test_tabs {
  play(() => {
    class = Class()
    tab = class.meg.client.open_tab("/")
    expect tab.is_visible("The café is open today")
    tab.click("Record that Lia watched: Darning")
    tab.click("Record the step")
    expect class.taken().map(step => step.session) == [march(1)]
  })
}

test "a learner sees their invitation and their next steps, and answers" with scenarios, test_tabs {
  play(() => {
    BusyCafe { olive, lia, darning, .. } = BusyCafe()
    olive.client.send(Server.invitations.invite(march(13), lia.id, darning))
    tab = lia.client.open_tab("/")
    expect tab.is_visible("You're invited to practice Darning.")
    expect tab.texts(css(".trail [aria-current] b")) == ["Repair alone", "Watch"]
    expect lia.client.send(Server.home.mine()).for_menders is none

    tab.click("Yes from Lia Chen")
    expect olive.client.send(Server.attendance.for_day(march(13))).learners[0].answer == :coming
  })
}

// ## Which session people are asked back to

test "on a café day, people are asked back to the session after it" with scenarios, test_tabs {
  play(() => {
    SmallCafe { olive, meg, lia, darning, .. } = SmallCafe("2027-01-09T13:00:00Z")
    meg.teach(lia.id, darning, [january])
    (tab, since) = (olive.client.open_tab("/"), checkpoint())
    expect tab.is_visible("The café is open today")
    expect tab.texts(css(".suggestions .name")) == ["Lia", "Ann"]
    expect tab.texts(css(".suggestions .person small"))
      == ["Darning · Next: help", "Darning · Next: watch"]
    expect tab.is_visible("Who to ask back on Feb 13")

    tab.click("Invite Ann for Darning")
    wait(30s)
    [letter] = since.outgoing_calls("MAIL ann@example.com") else panic("there should be one")
    expect letter.body.contains("We meet on Saturday, February 13, at 10:30")

    tab.click("Invitations")
    expect tab.value("Session") == "2027-02-13"
    tab.type("Session", "{january}")
    expect tab.texts(css(".suggestions .name")) == ["Ann"]
  })
}
